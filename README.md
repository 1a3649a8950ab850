# Sprinkler run sequencer

A library that fits sprinkler runs into an overnight window, within each zone's soak pauses and the flow limit of every pipe upstream, and a small command that drives it from a file.

## The command

    stet build -o tmp/sprinklers
    tmp/sprinklers examples/park.json

```
On     Off    Min  Zone
23:00  23:10   10  Bowling green
23:10  23:22   12  Rose beds
23:10  23:35   25  Pitch
23:40  23:50   10  Bowling green
23:50  00:02   12  Rose beds
23:50  00:15   25  Pitch
00:20  00:30   10  Bowling green

Every zone is fully watered.
```

A job file is JSON, like [examples/park.json](examples/park.json). With no file, the command reads standard input.

| Field | What it has |
|-|-|
| `window` | `start` and `end`, as HH:MM. It may cross midnight. |
| `pipes` | Each one's `name`, its flow `limit`, and the pipe that it branches `from`, in any order. The supply is the one pipe with no `from`. |
| `zones` | Each one's `name`, `pipe` and `flow`, and its `total`, `longest_run` and `soak` in whole minutes. It may have a `priority`, from 1 (most important) to 9, which is otherwise 5. One zone may have `"first": true`, to [come on when the window opens](#letting-one-zone-go-first). |

Flows are in any one unit, with up to three decimal places. No number may be above a million.

**Clock changes aren't modelled.** Times are counted from the window's start, as on a clock that doesn't change. On a night when the clocks go forward or back, a controller that follows them could shorten a pause or stretch a run, and a printed time may not exist or may come twice.

If not everything fits, you still get a safe timetable, and the zones left short are named, the most important first. With a smaller supply and a shorter night:

    sed 's/100/70/; s/22.5/30/; s/00:45/00:40/' examples/park.json | tmp/sprinklers

```
On     Off    Min  Zone
23:00  23:10   10  Bowling green
23:10  23:35   25  Pitch
23:35  23:47   12  Rose beds
23:47  23:57   10  Bowling green
23:57  00:20   23  Pitch
00:20  00:31   11  Rose beds
00:31  00:40    9  Bowling green

Left short:
  "Bowling green" by 1 min
  "Rose beds" by 1 min
  "Pitch" by 2 min

No timetable can fit everything:
  Pipe "main" carries at most 70, so these zones run at most 1 at a time and take at least 104 min, but the window is 100 min.
    "Bowling green": 30 min at 45
    "Rose beds": 24 min at 30
    "Pitch": 50 min at 70
```

`--summary` prints only a table of the same plan, with the minutes that each zone asked for and gets. It has the same exit code, and also says if a [mark was set aside](#letting-one-zone-go-first).

    tmp/sprinklers --summary examples/park.json

```
Priority  Asked  Gets  Zone
       5     30    30  Bowling green
       5     24    24  Rose beds
       5     50    50  Pitch
```

| Exit code | Meaning |
|-|-|
| 0 | Every zone is fully watered. |
| 1 | Some zones are short, but a timetable that fits may exist. `--attempts N` tries more than the usual 200. |
| 2 | The options or the file are wrong. |
| 3 | The job is impossible, and the reasons are printed. |
| 4 | The output couldn't be written. |

## Who goes short

A job that's fully watered without its priorities is fully watered with them, at the same attempts. On a night that doesn't fit:

- More important zones are served first, even if that waters fewer minutes in all. Adding zones that are less important than all the rest never costs any of the rest a minute, at the same attempts, with or without a mark. A less important zone still gets the water that they can't use.
- Zones of one priority share their shortfall. A zone's share is the minutes that it gets, divided by the most that it could get with the site to itself, up to its total. The planner makes the smallest share as large as it can, then the next smallest, and so on.

**It doesn't always find the fairest timetable.** It keeps the fairest of those that it tries, and `--attempts N` tries more, within the [limits](#limits) below. Verdicts, reasons and exit codes are about the whole job, and not just its more important zones.

## Letting one zone go first

To see a zone run before you go home, give it `"first": true`. Left out or `false`, it isn't marked. Any other value is bad input, and so is a job that marks two zones.

    sed 's/"Rose beds",/"Rose beds", "first": true,/' examples/park.json | tmp/sprinklers

```
On     Off    Min  Zone
23:00  23:12   12  Rose beds
23:00  23:15   15  Pitch
23:15  23:25   10  Bowling green
23:30  23:55   25  Pitch
23:32  23:44   12  Rose beds
23:55  00:05   10  Bowling green
00:10  00:20   10  Pitch
00:35  00:45   10  Bowling green

Every zone is fully watered.
```

The marked zone's first run starts in the window's first minute. It lasts for the zone's longest run, its total or the window, whichever is least, and isn't trimmed to make the shares even. It counts toward the total, and the full soak pause follows it. The rest of the night is planned around it as usual.

That can leave zones short on a night that would fit without the mark. The exit code is then 1, since the mark is never a reason to call a job impossible. But if the night is fully watered with no mark, and the zone already has its whole opening run, marking it costs no water.

A marked zone gets no runs if its total is 0, or if it overloads a pipe by itself.

**More important zones win over the mark.** Each gets at least what it would with no mark, at the same attempts. The planner tries to move their runs out of the way. If it finds no room, it sets the mark aside, and reserves no shorter opening run. The output then ends with an empty line and this one, also under `--summary`, and the exit code is the plan's as usual:

    The mark on "Rose beds" was set aside for more important zones.

A night that's fully watered with no mark stays so when its mark is set aside. On a short night, the plan needn't be the unmarked one. To be sure of the opening run, make the zone as important as any other for that night.

There's one exception, on a night that's short even with no mark. Giving a more important zone its unmarked minutes can clash with the rule that adding less important zones never costs the rest a minute. If the planner finds no timetable that does both, that rule wins, and the more important zone gets less than it would with no mark.

## Limits

- Shares on ordinary sites are less even than the figure for tiny sites, below, suggests. On a night of seven zones, one got 60% though each could have had 75%.
- An overcrowded branch can cost another branch some minutes, even if the two don't compete for water.
- More attempts can give a worse plan. It may be less fair, or set a mark aside.
- A run may last just a minute, and no time is allowed for the valves.
- A long mainline can print very long reasons, since each overcrowded pipe lists its zones again. With a zone on each of 200 pipes in a row, that was over 14,000 lines.

## The library

Copy the folder sprinklers/ into your project, and add the line `folder sprinklers restricted` to your package.stet. [examples/demo.stet](examples/demo.stet) is a whole program that uses it.

```stet
import sprinklers { Site, Watering }

fn main() {
  var site = Site.new("main", limit: 100)
  site.add_pipe("north", from: "main", limit: 60)
  site.add_zone("green", "north", Watering { flow: 45, total: 30, longest_run: 10, soak: 30 })

  plan = sprinklers.plan(site, window: 100)  // minutes, up to a day
  for run in plan.timetable[0] { Console.print("minute {run.start} to {run.end}") }
  for short in plan.shortfalls { Console.print("{short.zone} is short") }
}
```

`add_zone` also takes a priority, as in `priority: 1`, which is 5 if it's left out. `site.mark_first("green")` marks a zone to go first, and fails with a `MarkError` if there's no such zone or another is marked already. `plan.mark_set_aside` has that zone's name if its mark was set aside, and is otherwise none.

`plan.verdict` is `complete`, `undecided` or `impossible` with its reasons, and `sprinklers.explain` puts a reason into words. There are four kinds:

- A zone overloads a pipe all by itself.
- A zone's runs and pauses outlast the window.
- A pipe can't carry its zones' water in time.
- So few of a pipe's zones can run at once that their turns take too long.

The last two may be about just the first part of the night, when soak pauses force the zones to start early. `explain` fails with `FalseReason` if the reason doesn't hold for the site and the window that you pass.

The planner goes through the night a minute at a time, and gives the water to the zones with the least time to spare. If some are left short, it tries again in their favor. A night of 2,000 zones takes well under a second if the first attempt fits, and about 10 seconds if all 200 are needed. That can double or triple if they're spread along a mainline of thousands of pipes.

If the night still doesn't fit, it adds the zones a priority at a time. It gives each zone a fair target from the water that its pipes can carry, and corrects the targets after each attempt. A course of 108 zones takes about a second, and an overcrowded night of 2,000 zones in four priorities under 10 seconds. The slowest such job that was tried took 43 seconds on four cores: it had a 24-hour window, and needed every attempt at every priority. A marked job that doesn't fit is also planned with no mark, and takes up to about twice as long: 7 seconds for that overcrowded night, and 54 for the slowest that was tried.

## How sure it is

**Proved,** for every site and window, and for zones of every priority:
- No pipe is overloaded at any instant, no pause is shortened, no run is stretched, no zone is overwatered, and nothing runs outside the window.
- A zone that's left short was on in every minute that its soak pause, its longest run and the room in its pipes allowed. That doesn't make the timetable the best one, since moving other runs might fit more.
- The zone marked `first` gets its whole opening run from the first minute, provided that no zone is more important and it doesn't overload a pipe by itself. The other rules here hold whichever zone is marked, so that run counts toward the total and has its full pause.
- The plan names the marked zone as set aside exactly when that zone can run and lacks its whole opening run.
- `plan` always ends, and never panics unless the check on its reasons, below, fails.
- The zones left short are exactly those that are named, once each, with their missing minutes and the most important first. The minutes watered and missing add up to those that you asked for. The verdict is `complete` exactly when none are missing.
- `explain` accepts every reason that `plan` gives, refuses any reason if the job can be done, and never panics.
- A site's pipes form one tree, and each pipe and zone is attached to the pipe that you named. No two pipes share a name, nor do two zones. The library refuses a new pipe or zone only if its name is taken or the pipe that feeds it is unknown.
- The mark goes to the zone that you named. It's refused exactly when there's no such zone, or another is marked already.

These proofs are about the values that the library returns. Reading the job file, wording a reason and printing the plan are only tested.

**Checked on every call,** by a check that's proved right:
- If the job is called impossible, there's at least one reason, and each reason rules out every timetable in whole minutes. The search for reasons only proposes, and `plan` would panic rather than return a false one.

**Only tested:**
- That no zone loses a minute to less important ones. Generated jobs, with and without a mark, are planned again with each number of priorities left out, and compared. The search starts from a timetable that repeats the more important zones' runs, which is tested on generated sites too.
- That a job which is fully watered without its priorities is so with them. It's tried on 300 drawn sites, with and without a mark, each in the shortest window that the planner can fit it in.
- That a mark costs a more important zone nothing, apart from the one exception, and that a fully watered night stays so if its mark is set aside or its marked zone already went first. Hundreds of drawn nights are planned with and without each such mark, and compared.
- That a night which fits keeps the timetable that it had before there were priorities. It's compared with a record of 28 tight nights.
- That a marked zone goes before more important ones when there's room. On 400 tiny sites that were also searched in full, it did on all 313 that had room, and a rough goes first on the course. The planner sometimes misses room that exists, and has done so on a night of just five zones that was fully watered.
- That the reasons are the same with a mark as without, and that a mark which is set aside changes nothing unless a zone would lose minutes to less important ones. Both are tried on generated sites. That a job with no mark keeps its output rests on the tests' recorded timetables.
- How fair the shares are. On 269 tiny short nights that were also searched in full, the plan was the fairest possible for 262. On the 108-zone course in the tests, every green and tee gets its total and every fairway at least 27 of its 30 minutes. With no priorities, every zone there gets at least three quarters.
- That the planner fits everything, or finds a reason, when it could. It doesn't always, and a longer window can even do worse than a shorter one. On 600 tiny sites that were also searched in full, it missed a timetable for 2 and a reason for 11, and said `undecided`. It fits at least 38 of 40 larger nights that were packed tight.
- That the search for reasons never proposes a false one, which would leave you with no plan. It's tried on generated sites with flows of any size, closed pipes and windows of up to a day.
- The words and figures of an explanation. On 400 generated nights, each name and figure is compared with a slow count. The division that rounds the minutes up is proved, but what's divided is only tested.
- The speed. test/run.py times the course and a short night of 2,000 zones, test/first.py times such nights with a mark, and test/speed.py compares long mainlines and other deep trees with short pipes.
- Reading the job file, the printed timetable and its clock times, the summary, the line about a mark, and that zones of one priority are listed in the file's order. test/run.py checks the printed timetables of sites with up to 20,000 zones, and works each printed reason out again from the job file.

[NOTES.md](NOTES.md) has the rules that must always hold, and the smaller ones.
