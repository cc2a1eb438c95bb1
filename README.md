# Steel Offcut Rack

`offcuts` remembers the leftover steel from every job, and uses it in later cutting lists before
calling for new bars. It advises keeping or scrapping each leftover, from what past jobs have
needed, and prints labels for the rack. All lengths are whole millimeters.

Build it with `stet release -o out/offcuts`, and put `out` on your PATH.

## A first job

Give the width of the saw cut, the length of each material's new bars, and what's on the rack today.
It's all kept in `rack.json` in the current folder, or in the file that `--rack` names.

    offcuts init 3
    offcuts stock E250 "flat 50x10" 6000
    offcuts stock EN8 "round 25" 5000
    offcuts add E250 "flat 50x10" 1450 500
    offcuts add EN8 "round 25" 700

A job is a CSV file with the columns `grade`, `section`, `length`, `quantity` and, if you like,
`part`. Planning it prints a cutting list, and reserves the offcuts on that list.

    offcuts plan harrow-1 examples/harrow.csv

```
E250 flat 50x10: 2 offcuts and 2 new bars
Bar  Take    mm  Cut           Saw  Left  Advice
  1  R2     500  450             3    47  scrap: fits 0 of 1 recent job
  2  R1    1450  1200            3   247  scrap: fits 0 of 1 recent job
  3  new   6000  4x1200 + 450   15   735  keep: too few jobs to tell
  4  new   6000  1200            3  4797  keep: too long to scrap
```

The cutter then confirms the work, with any mistakes. Here one 1200 on bar 3 came out at 1150. The
job waits for the piece that it lacks, so it's planned and confirmed once more.

    offcuts confirm harrow-1 --cut 3=3x1200+1150+450
    offcuts plan harrow-1
    offcuts confirm harrow-1
    offcuts list

Each confirmation says what to do with every leftover, and prints a label for those that are kept.

```
+-----------------------------
| R5   1150 mm
| E250 flat 50x10
| from harrow-1
+-----------------------------
```

## Confirming

A bar that isn't mentioned was cut as listed. A confirmation can't be undone, so to check one first,
add `--dry-run`, which works with `plan` too.

| What happened | Add |
|-|-|
| Bar 3 gave other pieces than the list says | `--cut 3=3x1200+1150+450`, with all of its pieces |
| A piece from bar 3 is ruined | `--spoiled 3=1200` |
| Bar 4 wasn't cut | `--cut 4=none` |
| An offcut that isn't on the list was cut in its place | `--cut 4=none --cut R7=1200` |
| A new bar that isn't on the list was cut | `offcuts add` it first, and use its label as above |
| An offcut wasn't on the rack | `--missing R2` |
| The cutter disagrees with the advice on a bar's end | `--keep 2` or `--scrap 4` |

## Other commands

| Command | What it does |
|-|-|
| `list`, `jobs`, `setup` | Show the rack with today's advice, the jobs, or the saw and the stock |
| `show JOB` | Print a cutting list again |
| `labels`, `labels R4 R5`, `labels --job JOB` | Print labels and nothing else, for a printer |
| `release JOB` | Withdraw a cutting list and free its offcuts. The job waits for another |
| `cancel JOB` | Give up whatever hasn't been cut |
| `measure R4 730`, `remove R4` | Correct an offcut's length, or take it off the rack |
| `saw 2` | Change the saw cut, for lists made from now on |

The exit code is 1 if a command is refused, 2 for a bad argument or job file, 3 for trouble with the
rack file, and 4 if the command worked but its output was lost.

## Keep or scrap

A leftover is kept if any of these is true, and otherwise it's scrap:
- It could supply a piece for a job that's waiting for a cutting list.
- It could have supplied a piece for at least 2 of the last 50 jobs in its material.
- It's 2000 mm or longer.
- It's 300 mm or longer, and its material has had fewer than 5 jobs.

## What's proved, and what's tested

Proved:
- Pieces, saw losses and leftovers add up to each bar's length, both as planned and as confirmed.
- No offcut is on two cutting lists, or twice on one. Each has the grade, section and length that
  its list says. The planner isn't proved: its choices are checked on every call, before they're saved.
- A piece that's been cut only counts toward a need of its own grade, section and length, and a job
  is only finished when all of its needs are met or canceled.
- The advice is never to scrap what a waiting job could use, or to scrap a longer leftover than one
  that it would keep. That the commands follow the advice is only tested.
- Label numbers only go up.

Checked on every call: a new cutting list has exactly the pieces that the job lacks, in the right
grade and section. A rack file whose bars don't add up or whose reservations clash is refused.

Only tested: that offcuts are used before new bars, the thresholds of the advice, reading job files
and the cutter's remarks, that the rack then holds the right offcuts, all that's printed, that
`--dry-run` saves nothing, and that a crash or two commands at once can't half-save or lose a change.
The lists are also tested to need no more new bars than cutting the longest piece first would. They
aren't always the fewest possible.
