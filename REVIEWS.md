# Reviews

## 2027-01-06, at 97e0871

One bug, which costs a zone a few minutes. I saw no unsafe timetable, false reason, unnamed shortfall or panic.

### What I tried
- 20,000 drawn, tight jobs of 2 to 7 zones through the built command. Each was planned with priorities, without them, with a mark, and with its less important zones left out. Every timetable and reason passed test/run.py's checks. No zone lost a minute to a less important one, and no mark changed the reasons.
- About 80 odd files and options: wrong types, repeated fields, edge numbers and clock times, control characters in names, a file cut short or given twice, and a pipe that feeds itself.
- Up to 2,000 identical zones, nights built to fit exactly, one zone that asks for the whole night, 4,000 jobs with an overcrowded branch beside a lighter one, and six different marks on the course.
- Large short nights. 20,000 zones in four priorities took 58 s, and 2,000 along a mainline of 2,000 pipes took 25 s.
- The library, copied into another project: windows of a minute and a day, unknown and repeated marks, and a reason explained after the window changed.

### Bug: giving priorities can leave a zone short on a night that fits

```json
{"window": {"start": "22:00", "end": "22:55"},
 "pipes": [{"name": "main", "limit": 40}],
 "zones": [
  {"name": "A", "pipe": "main", "flow": 40, "total": 20, "longest_run": 30, "soak": 15, "priority": 1},
  {"name": "B", "pipe": "main", "flow": 30, "total": 15, "longest_run": 20, "soak": 30, "priority": 2},
  {"name": "C", "pipe": "main", "flow": 40, "total": 20, "longest_run": 5, "soak": 0, "priority": 4}]}
```

**The right answer** is "Every zone is fully watered." and exit code 0, which is what this job gets with the three priorities left out. README.md says "Priorities make no difference to a night that fits", and "Verdicts, reasons and exit codes are about the whole job, whatever the priorities."

**The program** leaves `"C" by 1 min` short, says "No timetable was found that fits everything, but one may exist.", and exits with 1. It still exits with 1 at `--attempts 100000`.

Of the 20,000 jobs, 14 fitted only without their priorities, and missed up to 5 minutes with them. Another 49 fitted only with them, and 11 fitted both ways but with different timetables. I haven't shown that rule 9 in NOTES.md is broken, since that covers only the jobs which fitted before there were priorities.

### For the owner to decide
README.md or NOTES.md allows each of these, but they could hurt a user.

1. **Should the command say when it sets a mark aside?** This is the open question in NOTES.md. In this job the marked zone comes on at 22:05. The output ends "Every zone is fully watered.", the exit code is 0, and `--summary` can't show it at all. The ticket says that the marked zone starts in the first minute. A mark on a random zone was set aside in 1,694 of the 20,000 tight jobs, and 277 of those exited with 0.

   ```json
   {"window": {"start": "22:00", "end": "23:20"},
    "pipes": [{"name": "main", "limit": 50}],
    "zones": [
     {"name": "A", "pipe": "main", "flow": 30, "total": 40, "longest_run": 20, "soak": 0, "priority": 4, "first": true},
     {"name": "B", "pipe": "main", "flow": 40, "total": 15, "longest_run": 5, "soak": 30, "priority": 1}]}
   ```

2. **May a mark be set aside when there's room for it, even on a small night that fits?** Here A comes on at 22:35, and `--attempts 20000` doesn't put it first either. With D left out and A at priority 1, the command prints a timetable in which A runs from 22:00 to 22:15 and B, C and E all get their totals. So no more important zone has to lose a minute. I found such room in 3 of the 1,694 jobs, without a full search.

   ```json
   {"window": {"start": "22:00", "end": "23:05"},
    "pipes": [{"name": "main", "limit": 60}, {"name": "side", "from": "main", "limit": 40}],
    "zones": [
     {"name": "A", "pipe": "side", "flow": 20, "total": 15, "longest_run": 15, "soak": 0, "priority": 4, "first": true},
     {"name": "B", "pipe": "main", "flow": 30, "total": 40, "longest_run": 5, "soak": 0, "priority": 1},
     {"name": "C", "pipe": "main", "flow": 30, "total": 10, "longest_run": 10, "soak": 10, "priority": 3},
     {"name": "D", "pipe": "main", "flow": 30, "total": 20, "longest_run": 15, "soak": 0, "priority": 4},
     {"name": "E", "pipe": "side", "flow": 40, "total": 20, "longest_run": 20, "soak": 20, "priority": 2}]}
   ```

3. **May marking a zone that already goes first cost water?** With no mark, this job is fully watered, and D has its whole opening run from 22:00 to 22:10. With the mark, A gets only 5 of its 10 minutes and the exit code is 1. `--attempts 1000` mends it. That kind of loss happened in 3 of the 20,000 jobs.

   ```json
   {"window": {"start": "22:00", "end": "23:30"},
    "pipes": [{"name": "main", "limit": 50}, {"name": "side", "from": "main", "limit": 40}],
    "zones": [
     {"name": "A", "pipe": "side", "flow": 30, "total": 10, "longest_run": 15, "soak": 10, "priority": 4},
     {"name": "B", "pipe": "main", "flow": 30, "total": 15, "longest_run": 30, "soak": 20, "priority": 2},
     {"name": "C", "pipe": "side", "flow": 20, "total": 30, "longest_run": 30, "soak": 30, "priority": 1},
     {"name": "D", "pipe": "main", "flow": 40, "total": 30, "longest_run": 10, "soak": 10, "priority": 2, "first": true},
     {"name": "E", "pipe": "side", "flow": 20, "total": 40, "longest_run": 10, "soak": 10, "priority": 1}]}
   ```

4. **May an overcrowded branch cost water on a branch that it doesn't compete with?** I put two branches of 50 on a supply of 1,000. In 49 of 1,620 jobs, a branch that was fully watered by itself went short once the other was overcrowded. One zone lost 10 of its 60 minutes. README.md says only that the planner doesn't always find the fairest timetable.

5. **Should the reasons for a long mainline be shorter?** Each overcrowded pipe keeps its own reason, as you asked, and each lists its zones again. With a zone on each of 200 pipes in a row, the output was over 14,000 lines. With 2,000 it was 1.2 million lines, or 38 MB.
