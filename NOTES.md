# Notes

## Open questions
- **Do runs need seconds?** The spec gives no unit. All times are whole minutes, and "impossible" means that no timetable in whole minutes exists.
- **What does a soak pause of 0 mean?** Two runs that touch would be one stretched run, so a zone is always off for at least a minute between runs.
- **Do the clocks change during the night?** The spec names no date or time zone. Times are counted from the window's start, as on a clock that doesn't change. On a night when the clocks go forward, a controller that follows them would shorten a pause or a run.
- **Who should go short?** The planner misses the fewest minutes in all, so one zone that asks for too much can take the whole night. On a pipe that feeds one zone at a time, a zone that asks for one run of 600 minutes in a night of 480 leaves the others with nothing. The alternative is to serve first the zones that can be finished, or to share the shortfall out.
- **Should small sites be searched in full?** The planner can miss a timetable even for three zones, and a longer window can do worse than a shorter one. Take three zones that run one at a time, for at most 10 minutes, with totals of 20, 20 and 40 and soaks of 0, 60 and 30. They're fitted in 130 minutes or 140, but left `undecided` in 131 to 139. A full search would settle such jobs, but it would be a second planner to maintain.
- **Should names that look alike be refused?** "Pitch" and "Pitch " are two zones, which can't be told apart in the printed timetable. Refusing them would also refuse some files that are read today.
- **Is one reason enough for a mainline?** Each overcrowded pipe gets its own reason, which lists its zones. For 200 zones along an overcrowded mainline that came to 65 reasons and 11,000 lines. Giving just the worst would be shorter, but would hide other pipes that are too small.

## Rules that must always hold
1. At no instant do the running zones overload a pipe between them and the supply.
2. No soak pause is shorter than I asked for.
3. No run is longer than I allowed, and no zone gets more water than I asked for.
4. Nothing runs outside my window.
5. Every zone that's left short is named once, with the minutes that it's missing.
6. I'm told that the job is impossible only if it is, and then I'm told why, in figures that I can check.
7. Water isn't withheld from a short zone while it's free to run and its pipes have room.

## Other rules
- A run may be shorter than the zone's longest, down to a minute, and the full soak pause still follows it. The last run needs no pause before the window ends.
- One zone may start at the very minute that another stops. No time is allowed for valves to close.
- A zone may be on a pipe that also has branches.
- A zone whose total is 0 gets no runs, and never makes a job impossible. A pipe whose limit is 0 is closed.
- When not everything fits, the timetable is the one tried that misses the fewest minutes in all. The shortfall isn't shared out evenly, so a zone may get nothing.
- A zone that's impossible by itself is left out of the reasons about its pipes, and each pipe gets at most one reason. So mending the reasons given may bring up another.
- In an explanation, the time that a pipe's zones take is rounded up to a whole minute.
- If a pipe is shown to be overcrowded, only a tenth of the attempts are made, rounded up.
- Names are compared exactly. Two pipes can't share one, nor can two zones, and in a job file a name can't be blank or hold only characters that take no space.
- When a name is printed, its control characters become � and its invisible direction marks are left out.
- A job file is refused if it has an unknown field, a second pipe with no "from", or a window that ends when it starts.
