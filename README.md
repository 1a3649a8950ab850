# Sprinkler run sequencer

This program plans a night of watering for a groundskeeper. You describe your pipes, which branch like a tree from one supply, and your zones, which are groups of sprinklers that turn on together. It gives you a timetable that waters each zone in short runs, with pauses for the water to soak in, and that never overloads a pipe. If not everything fits, it tells you which zones are left short, and it calls the job impossible only when it can show why.

It's a library written in Stet, with a small command that drives it from a file.

## Planning a night

Describe the night in a JSON job file. This one is [examples/park.json](examples/park.json):

```json
{
  "window": {"start": "23:00", "end": "00:45"},
  "pipes": [
    {"name": "main", "limit": 100},
    {"name": "north", "from": "main", "limit": 60}
  ],
  "zones": [
    {"name": "Bowling green", "pipe": "north", "flow": 45, "total": 30, "longest_run": 10, "soak": 30},
    {"name": "Rose beds", "pipe": "north", "flow": 22.5, "total": 24, "longest_run": 12, "soak": 20},
    {"name": "Pitch", "pipe": "main", "flow": 70, "total": 50, "longest_run": 25, "soak": 15}
  ]
}
```

Build the command, and give it the file. With no file, it reads standard input.

    stet build -o tmp/sprinklers
    tmp/sprinklers examples/park.json

```
On     Off    Min  Zone
23:00  23:10   10  Bowling green
23:10  23:22   12  Rose beds
23:10  23:35   25  Pitch
23:40  23:50   10  Bowling green
23:50  00:02   12  Rose beds
23:50  00:15   25  Pitch
00:20  00:30   10  Bowling green

Every zone is fully watered.
```

The file has three parts:

| Field | What it says |
|-|-|
| `window` | The night runs from `start` to `end`, which are written as HH:MM. It may cross midnight. |
| `pipes` | Each pipe has its own `name`, a flow `limit`, and the pipe that it branches `from`. The supply is the one pipe with no `from`. They may come in any order. |
| `zones` | Each zone has its own `name`, and draws its `flow` from a `pipe`. It needs `total` minutes of water, in runs of at most `longest_run` minutes, with at least `soak` minutes between them. It may also have a [`priority`](#who-goes-short), and one zone may be marked [`first`](#letting-one-zone-go-first). |

Flows may be in any unit, as long as they're all in the same one.

With `--summary`, the command prints only the minutes that each zone asked for and gets. The plan and the exit code are the same.

    tmp/sprinklers --summary examples/park.json

```
Priority  Asked  Gets  Zone
       5     30    30  Bowling green
       5     24    24  Rose beds
       5     50    50  Pitch
```

| Exit code | Meaning |
|-|-|
| 0 | Every zone is fully watered. |
| 1 | Some zones are short, but a timetable that fits may exist. |
| 2 | The options or the file are wrong. |
| 3 | The job is impossible, and the reasons are printed. |
| 4 | The output couldn't be written. |

The planner goes through the night a minute at a time, and gives the water to the zones with the least time to spare. If some are left short, it makes another attempt in their favor. It usually makes up to 200 attempts at each search, and `--attempts N` changes that.

## When not everything fits

You still get a safe timetable, and the zones that are left short are named, the most important first. This example cuts the park's supply to 70, raises the rose beds' flow to 30, and ends the night five minutes sooner:

    sed 's/100/70/; s/22.5/30/; s/00:45/00:40/' examples/park.json | tmp/sprinklers

```
On     Off    Min  Zone
23:00  23:10   10  Bowling green
23:10  23:35   25  Pitch
23:35  23:47   12  Rose beds
23:47  23:57   10  Bowling green
23:57  00:20   23  Pitch
00:20  00:31   11  Rose beds
00:31  00:40    9  Bowling green

Left short:
  "Bowling green" by 1 min
  "Rose beds" by 1 min
  "Pitch" by 2 min

No timetable can fit everything:
  Pipe "main" carries at most 70, so these zones run at most 1 at a time and take at least 104 min, but the window is 100 min.
    "Bowling green": 30 min at 45
    "Rose beds": 24 min at 30
    "Pitch": 50 min at 70
```

There are four kinds of reason for calling a job impossible:

- A zone overloads a pipe all by itself.
- A zone's runs and pauses outlast the window.
- A pipe can't carry its zones' water in time.
- So few of a pipe's zones can run at once that their turns take too long.

The last two may be about just the first part of the night, when soak pauses force the zones to start early. The reasons and the exit code are always about the whole job, and not just its more important zones.

## Who goes short

A zone's `priority` is from 1, the most important, to 9. It's 5 if you leave it out. Wherever this page compares two plans, they're made with the same number of attempts.

- A job that's fully watered without its priorities is fully watered with them.
- On a night that doesn't fit, the more important zones are served first, even if that waters fewer minutes in all. A less important zone still gets the water that they can't use.
- Adding zones that are less important than all the rest never costs any of the rest a minute, whether or not a zone is marked to go first.
- Zones of one priority share their shortfall. A zone's share is the minutes that it gets, divided by the most that it could get with the site to itself, up to its total. The planner tries to make the smallest share as large as it can, then the next smallest, and so on.

## Letting one zone go first

To see a zone run before you go home, mark it with `"first": true`. A zone isn't marked if that's left out or `false`. Any other value is bad input, and so is a job that marks two zones. This example marks the rose beds:

    sed 's/"Rose beds",/"Rose beds", "first": true,/' examples/park.json | tmp/sprinklers

```
On     Off    Min  Zone
23:00  23:12   12  Rose beds
23:00  23:15   15  Pitch
23:15  23:25   10  Bowling green
23:30  23:55   25  Pitch
23:32  23:44   12  Rose beds
23:55  00:05   10  Bowling green
00:10  00:20   10  Pitch
00:35  00:45   10  Bowling green

Every zone is fully watered.
```

The marked zone's opening run starts in the window's first minute. It lasts for the zone's longest run, its total or the window, whichever is least, and it isn't trimmed to make the shares even. It counts toward the total, and the full soak pause follows it. A marked zone gets no runs if its total is 0, or if it overloads a pipe by itself.

**The opening run may take minutes from zones that are no more important than the marked one,** even on a night that would fit without it. The exit code is then 1, since a mark is never a reason to call a job impossible. But if the night is fully watered with no mark, and the zone already has its whole opening run, marking it costs no water.

**More important zones win over the mark.** Each gets at least what it would with no mark, apart from one rare case in the [limits](#limits). The planner tries to move their runs out of the way. If it finds no room, it sets the mark aside, and reserves no shorter opening run. The exit code is then the plan's as usual, and the output ends with an empty line and this one, also under `--summary`:

    The mark on "Rose beds" was set aside for more important zones.

A night that's fully watered with no mark stays so when its mark is set aside. On a short night, the plan may differ from the one with no mark. To be sure of the opening run, make the zone as important as any other for that night.

## Using the library

Copy the folder sprinklers/ into your project, and add the line `folder sprinklers restricted` to your package.stet. This program plans one zone, and [examples/demo.stet](examples/demo.stet) is a longer one that also prints the verdict.

```stet
import sprinklers { Site, Watering }

fn main() {
  var site = Site.new("main", limit: 100)
  site.add_pipe("north", from: "main", limit: 60)
  site.add_zone("green", "north", Watering { flow: 45, total: 30, longest_run: 10, soak: 30 })

  plan = sprinklers.plan(site, window: 100)  // minutes, up to a day
  for run in plan.timetable[0] { Console.print("minute {run.start} to {run.end}") }
  for short in plan.shortfalls { Console.print("{short.zone} is short") }
}
```

`add_zone` also takes a priority, as in `priority: 1`. `site.mark_first("green")` marks a zone to go first, and fails with a `MarkError` if there's no such zone or another is marked already. `plan.mark_set_aside` has that zone's name if its mark was set aside, and is otherwise none.

`plan.verdict` is `complete`, `undecided`, or `impossible` with its reasons. `sprinklers.explain` puts a reason into words, and fails with `FalseReason` if the reason doesn't hold for the site and the window that you pass.

## Limits

**What you can describe**
- All times are whole minutes, and "impossible" means that no timetable in whole minutes exists. A window lasts for up to a day.
- A flow has up to three decimal places, and no number may be above a million.
- Clock changes aren't modelled. Times are counted from the window's start, as on a clock that doesn't change. On a night when the clocks go forward or back, a controller that follows them could shorten a pause or stretch a run, and a printed time may not exist or may come twice.
- A run may last just a minute, and no time is allowed for the valves to open or close.

**What the planner can miss**
- It doesn't always find a timetable that fits, or a reason why none does. It then says that one may exist. More attempts may help, and a longer window can even do worse than a shorter one.
- It doesn't always find the fairest timetable, and keeps the fairest of those that it tries. On one night of seven zones, a zone got a share of 60% though each could have had 75%.
- An overcrowded branch can cost another branch some minutes, even if the two don't compete for water.
- It can miss room for an opening run and set the mark aside, even on a small night that's fully watered.
- On a night that's short even with no mark, two promises can clash: that a mark costs a more important zone nothing, and that adding less important zones costs the rest nothing. If the planner finds no timetable that keeps both, the second wins, and the more important zone gets less than it would with no mark.
- More attempts can give a worse plan. It may be less fair, or set a mark aside.

**Large sites**
- An overcrowded golf course of 108 zones takes about a second to plan. A night of 2,000 zones takes under a second if it fits at once, and about 10 seconds if it doesn't. The slowest such night that was tried, which had a 24-hour window and needed every attempt, took most of a minute on four cores.
- A marked job that doesn't fit takes up to twice as long, and thousands of pipes in a row can double or triple the time.
- A long row of pipes can print very long reasons, since each overcrowded pipe lists its zones again. With a zone on each of 200 pipes in a row, that was over 14,000 lines.

## What's proved, and what's only tested

**These are proved** of the values that the library returns, for every site and window, whatever the priorities and the mark:
- No pipe is overloaded at any instant, no pause is shortened, no run is stretched, no zone is overwatered, and nothing runs outside the window.
- A zone that's left short was on in every minute that its soak pause, its longest run and the room in its pipes allowed. That doesn't make the timetable the best one, since moving other runs might fit more.
- The zones left short are exactly those that are named, once each, with their missing minutes and the most important first. The minutes watered and missing add up to those that you asked for. The verdict is `complete` exactly when none are missing.
- The marked zone gets its whole opening run, provided that no zone is more important and it doesn't overload a pipe by itself.
- The plan names the marked zone as set aside exactly when that zone can run and lacks its whole opening run.
- `plan` always ends, and never panics unless the check on its reasons, below, fails.
- `explain` accepts every reason that `plan` gives, refuses any reason if the job can be done, and never panics.
- A site's pipes form one tree, and each pipe and zone is attached to the pipe that you named. No two pipes share a name, nor do two zones. The library refuses a new pipe or zone only if its name is taken or the pipe that feeds it is unknown.
- The mark goes to the zone that you named. It's refused exactly when there's no such zone, or another is marked already.

**This is checked on every call,** by a check that's proved right:
- If the job is called impossible, there's at least one reason, and each reason rules out every timetable. `plan` would panic rather than return a false one.

**These are only tested:**
- The promises that compare two plans are tried on generated nights. Those say that less important zones cost the rest nothing, that priorities don't spoil a night that fits, what a mark may cost, and that a mark doesn't change the reasons.
- How often the planner finds a timetable, a reason, the fairest shares or room for an opening run is compared with a search of every timetable on tiny sites. It seldom misses there, but it does less well on ordinary sites. Other tests check that it fits nearly all of some tightly packed nights, and shares out the water of an overcrowded golf course well.
- Generated sites test that the search for reasons never proposes a false one, which would leave you with no plan.
- The names and figures in an explanation are compared with a slow count.
- Reading the job file and printing the plan are tested on examples. That covers the clock times, the summary, the line about a mark, and the order of zones that have one priority. Some recorded timetables are also compared, so that a change to them is noticed.
- The scripts in test/ time the built command, and check what it prints against the job file, on sites of up to 20,000 zones.

[NOTES.md](NOTES.md) has the rules that must always hold, and the smaller ones that this page leaves out.
