# Notes

## Rules that must always hold
These hold for zones of every priority, and whichever zone is marked. Two plans are always compared at the same attempts.

1. At no instant do the running zones overload a pipe between them and the supply.
2. No soak pause is shorter than I asked for, even after a short run or an opening run.
3. No run is longer than I allowed, and no zone gets more water than I asked for, counting any opening run.
4. Nothing runs outside my window.
5. Every zone that's left short is named once, with the minutes that it's missing.
6. I'm told that the job is impossible only if it is, and then I'm told why, in figures that I can check.
7. Water isn't withheld from a short zone while it's free to run and its pipes have room.
8. Leaving out all the zones less important than some priority never gives a remaining zone more minutes.
9. A job that's fully watered without its priorities is fully watered with them.
10. A marked zone that can run either gets its whole opening run, or I'm told that its mark was set aside, and never both.
11. A mark costs a more important zone none of the minutes that it gets with no mark, unless that clashes with rule 8 on a night that's short even then. It costs a fully watered night nothing if it's set aside, or if its zone already had the whole opening run, which it then keeps.

## Other rules
- A soak of 0 is one minute off, since two runs that touched would be one stretched run.
- A zone's last run needs no pause before the window ends, and one zone may start at the very minute that another stops.
- A zone may be on a pipe that also has branches. A pipe whose limit is 0 is closed.
- A zone whose total is 0 gets no runs, and never makes a job impossible.
- On a short night, a less important zone may get nothing. It may also run earlier in the night than a more important one.
- A job whose mark is set aside gets the plan that it would with no mark, unless that would break rule 8.
- The attempts at sharing may happen to water everything, and the verdict is then that the night fits.
- A zone that's impossible by itself is left out of the reasons about its pipes, and each pipe gets at most one reason. So mending the reasons given may bring up another.
- In an explanation, the time that a pipe's zones take is rounded up to a whole minute.
- On a short night the attempts are counted afresh for each priority: once to water everything down to that priority, and once to share it out. If a pipe is shown to be overcrowded, there's just one attempt to water everything. They're counted afresh again for the job with no mark, and for sharing with no priorities. Each search for room for an opening run gets twice as many attempts as sharing does.
- A large job gets fewer attempts at sharing, down to a tenth: all of them up to 400 zones in a window of 500 minutes, a half up to twice that size, a third up to three times, and so on.
- Names are compared exactly, so "Pitch" and "Pitch " are two zones. In a job file a name can't be blank or hold only characters that take no space.
- When a name is printed, its control characters become � and its invisible direction marks are left out.
- A job file is refused if it has an unknown field, a second pipe with no "from", or a window that ends when it starts.
