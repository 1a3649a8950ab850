# Reviews

## 2027-01-06, at 97e0871

One bug, which costs a zone a few minutes. I saw no unsafe timetable, false reason, unnamed shortfall or panic.

### What I tried
- 20,000 drawn, tight jobs of 2 to 7 zones through the built command. Each was planned with priorities, without them, with a mark, and with its less important zones left out. Every timetable and reason passed test/run.py's checks. No zone lost a minute to a less important one, and no mark changed the reasons.
- About 80 odd files and options: wrong types, repeated fields, edge numbers and clock times, control characters in names, a file cut short or given twice, and a pipe that feeds itself.
- Up to 2,000 identical zones, nights built to fit exactly, one zone that asks for the whole night, 4,000 jobs with an overcrowded branch beside a lighter one, and six different marks on the course.
- Large short nights. 20,000 zones in four priorities took 58 s, and 2,000 along a mainline of 2,000 pipes took 25 s.
- The library, copied into another project: windows of a minute and a day, unknown and repeated marks, and a reason explained after the window changed.

### Bug: giving priorities can leave a zone short on a night that fits

```json
{"window": {"start": "22:00", "end": "22:55"},
 "pipes": [{"name": "main", "limit": 40}],
 "zones": [
  {"name": "A", "pipe": "main", "flow": 40, "total": 20, "longest_run": 30, "soak": 15, "priority": 1},
  {"name": "B", "pipe": "main", "flow": 30, "total": 15, "longest_run": 20, "soak": 30, "priority": 2},
  {"name": "C", "pipe": "main", "flow": 40, "total": 20, "longest_run": 5, "soak": 0, "priority": 4}]}
```

**The right answer** is "Every zone is fully watered." and exit code 0, which is what this job gets with the three priorities left out. README.md says "Priorities make no difference to a night that fits", and "Verdicts, reasons and exit codes are about the whole job, whatever the priorities."

**The program** leaves `"C" by 1 min` short, says "No timetable was found that fits everything, but one may exist.", and exits with 1. It still exits with 1 at `--attempts 100000`.

Of the 20,000 jobs, 14 fitted only without their priorities, and missed up to 5 minutes with them. Another 49 fitted only with them, and 11 fitted both ways but with different timetables. I haven't shown that rule 9 in NOTES.md is broken, since that covers only the jobs which fitted before there were priorities.

### For the owner to decide
README.md or NOTES.md allows each of these, but they could hurt a user.

1. **Should the command say when it sets a mark aside?** This is the open question in NOTES.md. In this job the marked zone comes on at 22:05. The output ends "Every zone is fully watered.", the exit code is 0, and `--summary` can't show it at all. The ticket says that the marked zone starts in the first minute. A mark on a random zone was set aside in 1,694 of the 20,000 tight jobs, and 277 of those exited with 0.

   ```json
   {"window": {"start": "22:00", "end": "23:20"},
    "pipes": [{"name": "main", "limit": 50}],
    "zones": [
     {"name": "A", "pipe": "main", "flow": 30, "total": 40, "longest_run": 20, "soak": 0, "priority": 4, "first": true},
     {"name": "B", "pipe": "main", "flow": 40, "total": 15, "longest_run": 5, "soak": 30, "priority": 1}]}
   ```

2. **May a mark be set aside when there's room for it, even on a small night that fits?** Here A comes on at 22:35, and `--attempts 20000` doesn't put it first either. With D left out and A at priority 1, the command prints a timetable in which A runs from 22:00 to 22:15 and B, C and E all get their totals. So no more important zone has to lose a minute. I found such room in 3 of the 1,694 jobs, without a full search.

   ```json
   {"window": {"start": "22:00", "end": "23:05"},
    "pipes": [{"name": "main", "limit": 60}, {"name": "side", "from": "main", "limit": 40}],
    "zones": [
     {"name": "A", "pipe": "side", "flow": 20, "total": 15, "longest_run": 15, "soak": 0, "priority": 4, "first": true},
     {"name": "B", "pipe": "main", "flow": 30, "total": 40, "longest_run": 5, "soak": 0, "priority": 1},
     {"name": "C", "pipe": "main", "flow": 30, "total": 10, "longest_run": 10, "soak": 10, "priority": 3},
     {"name": "D", "pipe": "main", "flow": 30, "total": 20, "longest_run": 15, "soak": 0, "priority": 4},
     {"name": "E", "pipe": "side", "flow": 40, "total": 20, "longest_run": 20, "soak": 20, "priority": 2}]}
   ```

3. **May marking a zone that already goes first cost water?** With no mark, this job is fully watered, and D has its whole opening run from 22:00 to 22:10. With the mark, A gets only 5 of its 10 minutes and the exit code is 1. `--attempts 1000` mends it. That kind of loss happened in 3 of the 20,000 jobs.

   ```json
   {"window": {"start": "22:00", "end": "23:30"},
    "pipes": [{"name": "main", "limit": 50}, {"name": "side", "from": "main", "limit": 40}],
    "zones": [
     {"name": "A", "pipe": "side", "flow": 30, "total": 10, "longest_run": 15, "soak": 10, "priority": 4},
     {"name": "B", "pipe": "main", "flow": 30, "total": 15, "longest_run": 30, "soak": 20, "priority": 2},
     {"name": "C", "pipe": "side", "flow": 20, "total": 30, "longest_run": 30, "soak": 30, "priority": 1},
     {"name": "D", "pipe": "main", "flow": 40, "total": 30, "longest_run": 10, "soak": 10, "priority": 2, "first": true},
     {"name": "E", "pipe": "side", "flow": 20, "total": 40, "longest_run": 10, "soak": 10, "priority": 1}]}
   ```

4. **May an overcrowded branch cost water on a branch that it doesn't compete with?** I put two branches of 50 on a supply of 1,000. In 49 of 1,620 jobs, a branch that was fully watered by itself went short once the other was overcrowded. One zone lost 10 of its 60 minutes. README.md says only that the planner doesn't always find the fairest timetable.

5. **Should the reasons for a long mainline be shorter?** Each overcrowded pipe keeps its own reason, as you asked, and each lists its zones again. With a zone on each of 200 pipes in a row, the output was over 14,000 lines. With 2,000 it was 1.2 million lines, or 38 MB.

## 2027-01-06, second review, at 0ec3e61

Two new bugs, both rare, and both in jobs that mark a zone. Each costs an important zone some minutes. I saw no unsafe timetable, false reason, unnamed shortfall or panic. The code hasn't changed since the review above, so its bug and its questions still stand.

### What I tried
- Rules 9 and 10 in NOTES.md, against builds from before priorities (a6a0cc8) and before marks (50402bb). On 4,000 drawn jobs of 3 to 25 zones, at 1, 5 and 200 attempts, both held. Rule 9 applied to 1,229 of them.
- 30,000 tight jobs whose marked zone is of a middle priority, in search of bug 1.
- 20,000 jobs with and without a mark, comparing the more important zones' minutes. Marking a zone whose total is 0, or that overloads a pipe by itself, never changed anyone's minutes.
- 12,000 jobs at both 200 and 1,000 attempts. No night that fitted stopped fitting. Of 1,466 undecided jobs with no priorities, 11 fitted once their zones were listed in reverse.
- The fairness of 3,000 tight or overcrowded nights of 3 to 20 zones, against the command's own timetables for trimmed totals.
- About 50 odd files and options, such as a fourth decimal place, time zones, other encodings, a link, a full disk and the command's own output.
- 2,000 zones in nine priorities, which took up to 25 s with a mark set aside. With one-minute runs for a whole day, in four priorities and unmarked, they took 67 s.

### Bug 1: with a mark, adding a zone of priority 9 takes water from zones of priority 1

```json
{"window": {"start": "22:00", "end": "00:20"},
 "pipes": [{"name": "main", "limit": 60}],
 "zones": [
  {"name": "A", "pipe": "main", "flow": 55, "total": 10, "longest_run": 20, "soak": 60, "priority": 2, "first": true},
  {"name": "B", "pipe": "main", "flow": 25, "total": 45, "longest_run": 15, "soak": 30, "priority": 1},
  {"name": "C", "pipe": "main", "flow": 50, "total": 20, "longest_run": 30, "soak": 30, "priority": 1},
  {"name": "D", "pipe": "main", "flow": 45, "total": 30, "longest_run": 5, "soak": 20, "priority": 1},
  {"name": "E", "pipe": "main", "flow": 10, "total": 40, "longest_run": 15, "soak": 0, "priority": 1},
  {"name": "F", "pipe": "main", "flow": 35, "total": 20, "longest_run": 30, "soak": 30, "priority": 3},
  {"name": "Rough", "pipe": "main", "flow": 60, "total": 60, "longest_run": 30, "soak": 10, "priority": 9}]}
```

**The right answer** gives A to F their totals, and leaves only Rough short. With Rough left out, the command runs A from 22:00 to 22:10 and says "Every zone is fully watered." Rule 8 in NOTES.md, which holds "whichever zone is marked", says that no zone gets fewer minutes than it would with the less important zones left out. README.md says so too.

**The program** leaves `"B" by 3 min` and `"D" by 2 min` short, and gives Rough 37 minutes. It also sets the mark aside, so A first comes on at 22:42. At `--attempts 1000`, D is still 2 minutes short.

This happened in 3 of the 30,000 jobs. In the worst, two zones of priority 3 lost 8 minutes each.

### Bug 2: a mark takes minutes from a more important zone

```json
{"window": {"start": "22:00", "end": "00:05"},
 "pipes": [{"name": "main", "limit": 100}],
 "zones": [
  {"name": "A", "pipe": "main", "flow": 65, "total": 35, "longest_run": 10, "soak": 30, "priority": 2},
  {"name": "B", "pipe": "main", "flow": 55, "total": 15, "longest_run": 10, "soak": 15, "priority": 3},
  {"name": "C", "pipe": "main", "flow": 30, "total": 30, "longest_run": 10, "soak": 20, "priority": 1},
  {"name": "D", "pipe": "main", "flow": 100, "total": 40, "longest_run": 10, "soak": 15, "priority": 1},
  {"name": "E", "pipe": "main", "flow": 35, "total": 15, "longest_run": 15, "soak": 10, "priority": 1},
  {"name": "F", "pipe": "main", "flow": 40, "total": 15, "longest_run": 5, "soak": 30, "priority": 3, "first": true}]}
```

**The right answer** gives A all 35 of its minutes, whether or not F goes first. With no mark, every zone is fully watered and the exit code is 0. README.md says of a marked zone: "It never takes a minute from a more important zone. … If it finds no room, you get the plan that you would with no mark." NOTES.md lets the opening run take minutes only from zones of its own priority or a less important one.

**The program** runs F from 22:00, leaves `"A" by 5 min` short, and exits with 1. B and F, which are less important than A, get their totals. A is just as short at `--attempts 100000`.

This isn't bug 1 again: rule 8 holds here, since A also gets only 30 minutes with B and F left out. In 26 of the 20,000 jobs, the mark cost a more important zone up to 6 minutes. Seven of those were fully watered with no mark.

### For the owner to decide
README.md or NOTES.md allows each of these, but they could hurt a user.

1. **How uneven may the shares be?** README.md's figure for tiny sites, 262 fairest of 269, doesn't carry over to ordinary ones. Trimming the totals by hand raised the smallest share in 603 of the 3,000 nights, by more than 5 points in 35, and by 18 at most. Here F gets 15 of the 25 minutes that it could (60%), while every other zone gets at least 90%. With the totals trimmed to 23, 12, 23, 15, 15, 19 and 23, everything fits, which gives each zone at least 75%. `--attempts 1000` doesn't help.

   ```json
   {"window": {"start": "22:00", "end": "22:45"},
    "pipes": [{"name": "main", "limit": 100}, {"name": "p0", "from": "main", "limit": 50},
     {"name": "p1", "from": "p0", "limit": 60}, {"name": "p2", "from": "p1", "limit": 40}],
    "zones": [
     {"name": "A", "pipe": "p0", "flow": 25, "total": 45, "longest_run": 30, "soak": 45},
     {"name": "B", "pipe": "p2", "flow": 10, "total": 15, "longest_run": 30, "soak": 15},
     {"name": "C", "pipe": "main", "flow": 55, "total": 40, "longest_run": 30, "soak": 30},
     {"name": "D", "pipe": "p1", "flow": 25, "total": 20, "longest_run": 30, "soak": 0},
     {"name": "E", "pipe": "main", "flow": 45, "total": 20, "longest_run": 20, "soak": 10},
     {"name": "F", "pipe": "p1", "flow": 35, "total": 40, "longest_run": 15, "soak": 20},
     {"name": "G", "pipe": "p2", "flow": 10, "total": 60, "longest_run": 30, "soak": 30}]}
   ```

2. **May more attempts give a worse plan?** README.md offers `--attempts N` as the cure for a short or unfair night. Going from 200 to 1,000 made the plan less fair in 6 of the 6,000 jobs that had priorities, and in none of those without. In one marked job of 3,000 it set the mark aside, so that the zone came on half an hour late.

3. **Should a zone have a shortest run?** A run may be a single minute, and no time is allowed for the valves. On the course with no priorities, 30 of the 271 runs last one minute, and each counts as a full minute of water.
