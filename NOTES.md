# Notes

## Open questions
- **Do runs need seconds?** The spec gives no unit. All times are whole minutes, and "impossible" means that no timetable in whole minutes exists.
- **What does a soak pause of 0 mean?** Two runs that touch would be one stretched run, so a zone is always off for at least a minute between runs.
- **Do the clocks change during the night?** The spec names no date or time zone. Times are counted from the window's start, as on a clock that doesn't change. On a night when the clocks go forward, a controller that follows them would shorten a pause or a run.

## Rules that must always hold
1. At no instant do the running zones overload a pipe between them and the supply.
2. No soak pause is shorter than I asked for.
3. No run is longer than I allowed, and no zone gets more water than I asked for.
4. Nothing runs outside my window.
5. Every zone that's left short is named, with the minutes that it's missing.
6. I'm told that the job is impossible only if it is, and then I'm told why.
