# Notes

## Rules that must always hold
1. At no instant do the running zones overload a pipe between them and the supply.
2. No soak pause is shorter than I asked for.
3. No run is longer than I allowed, and no zone gets more water than I asked for.
4. Nothing runs outside my window.
5. Every zone that's left short is named once, with the minutes that it's missing.
6. I'm told that the job is impossible only if it is, and then I'm told why, in figures that I can check.
7. Water isn't withheld from a short zone while it's free to run and its pipes have room.
8. Leaving out all the zones less important than some priority never gives a remaining zone more minutes.
9. A job that was fully watered before there were priorities gets the same timetable, whatever its priorities, unless it marks a zone.
10. A job that marks no zone gets exactly the output that it got before zones could be marked, unless that would break rule 8 or 15. If it fits at the first attempt, it gets it as quickly.
11. The opening run counts toward its zone's total, and the full soak pause follows it.
12. A marked zone that can run either gets its whole opening run, or I'm told that its mark was set aside, and never both.
13. A zone that's more important than the marked one gets at least what it gets in the same job unmarked. On a night that's short even unmarked, rule 8 wins if the two clash.
14. A night that's fully watered unmarked stays so when its mark is set aside. If the marked zone already had its whole opening run, the night stays fully watered and keeps that run.
15. A job that's fully watered without its priorities is fully watered with them.

Rules 1 to 7 hold for zones of every priority, and rules 1 to 8 and 15 whichever zone is marked. Two plans are always compared at the same attempts.

## Other rules
- All times are whole minutes, and "impossible" means that no timetable in whole minutes exists.
- A soak of 0 is one minute off, since two runs that touched would be one stretched run.
- A run may be shorter than the zone's longest, down to a minute, and the full soak pause still follows it. The last run needs no pause before the window ends.
- One zone may start at the very minute that another stops. No time is allowed for valves to close.
- A zone may be on a pipe that also has branches.
- A zone whose total is 0 gets no runs, and never makes a job impossible. A pipe whose limit is 0 is closed.
- On a short night, a less important zone may get nothing. It may also run earlier in the night than a more important one.
- More important zones win over the mark, and no shorter opening run is reserved.
- A marked zone that overloads a pipe by itself gets no runs (rule 1).
- More important zones' runs are moved to make room for the opening run. If the planner finds no way to do that without costing one of them a minute, the mark is set aside (rules 8 and 13). Each search for room gets twice as many attempts as sharing does.
- A job whose mark is set aside gets the unmarked plan, unless that would break rule 8.
- The opening run may take minutes from zones of its own priority or a less important one, even on a night that would fit without it, except as rule 14 says. That night is undecided, not impossible.
- The attempts at sharing may happen to water everything, and the verdict is then that the night fits.
- A zone that's impossible by itself is left out of the reasons about its pipes, and each pipe gets at most one reason. So mending the reasons given may bring up another.
- In an explanation, the time that a pipe's zones take is rounded up to a whole minute.
- On a short night the attempts are counted afresh for each priority: once to water everything down to that priority, and once to share it out. If a pipe is shown to be overcrowded, there's just one attempt to water everything. They're counted afresh again for the job with no mark, and for sharing with no priorities.
- A large job gets fewer attempts at sharing, down to a tenth: all of them up to 400 zones in a window of 500 minutes, a half up to twice that size, a third up to three times, and so on.
- Names are compared exactly, so "Pitch" and "Pitch " are two zones. Two pipes can't share one, nor can two zones, and in a job file a name can't be blank or hold only characters that take no space.
- When a name is printed, its control characters become � and its invisible direction marks are left out.
- A job file is refused if it has an unknown field, a second pipe with no "from", or a window that ends when it starts.
