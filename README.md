# Steel Offcut Rack

`offcuts` remembers the leftover steel from every job, and uses it in later cutting lists before
calling for new bars. It advises keeping or scrapping each leftover, from what past jobs have
needed, and prints labels for the rack. All lengths are whole millimeters.

Build it with `stet release -o out/offcuts`, and put `out` on your PATH.

## A first job

Give the width of the saw cut, the lengths that each material can be bought in, and what's on the
rack today. It's all kept in `rack.json` in the current folder, or in the file that `--rack` names.

    offcuts init 3
    offcuts stock E250 "flat 50x10" 6000
    offcuts stock EN8 "round 25" 5000
    offcuts add E250 "flat 50x10" 1450 500
    offcuts add EN8 "round 25" 700

A job is a CSV file with the columns `grade`, `section`, `length`, `quantity` and, if you like,
`part`. Planning it prints a cutting list, and reserves the offcuts on that list. Lists are numbered
from 1 through the whole rack, so this one is headed `Cutting list 1 for harrow-1`. A dry run's list
has no number, and nor has one that was already out before lists were numbered.

    offcuts plan harrow-1 examples/harrow.csv

```
E250 flat 50x10: 2 offcuts and 2 new bars
Bar  Take    mm  Cut           Saw  Left  Advice
  1  R2     500  450             3    47  scrap: fits 0 of 1 recent job
  2  R1    1450  1200            3   247  scrap: fits 0 of 1 recent job
  3  new   6000  4x1200 + 450   15   735  keep: too few jobs to tell
  4  new   6000  1200            3  4797  keep: too long to scrap
```

Don't type ditto marks in a job. In CSV, a `"` at the start of a cell takes in everything up to the
next one, rows and all. So a job is refused, with the line, if a cell opens with a `"` that's
followed, apart from spaces, by a separator or the line's end, and runs on to a later line. That's
the rule's limit: any other quoted cell is read as it stands, so a stray `"drill` can still swallow
the rows down to a later `"`.

The cutter then confirms the work, with any mistakes. Here one 1200 on bar 3 came out at 1150. The
job waits for the piece that it lacks, so it's planned and confirmed once more.

    offcuts confirm harrow-1 --cut 3=3x1200+1150+450
    offcuts plan harrow-1
    offcuts confirm harrow-1
    offcuts list

Each confirmation says what to do with every leftover, and prints a label for those that are kept.

```
+-----------------------------
| R5   1150 mm
| E250 flat 50x10
| from harrow-1
+-----------------------------
```

## New bars and the yard

`stock` takes one to ten lengths that can be bought, in place of the earlier ones. The yard holds
whole, unlabeled bars of any length, up to 10,000 of a material. `receive` adds a delivery, and
`count` replaces all of a material's counts, or takes `none`. A length by itself is one bar, but one
under 1000 is refused as a likely number of bars. Write `12x6000` for twelve bars, or `1x12` for one
of 12 mm.

    offcuts stock E250 "channel 100x50" 5500 6000
    offcuts count E250 "channel 100x50" 1x6000
    offcuts receive E250 "channel 100x50" 10x6000+2x5500
    offcuts yard

```
Material               mm  In yard  On lists  To buy
E250 channel 100x50  6000       11         0       0
E250 channel 100x50  5500        2         0       0
```

A material is counted from its first `receive` or `count`. Until then its new bars are all planned
as bars to buy, are marked `new`, and are confirmed without a check.

A list takes offcuts first, then yard bars that no other list needs, and then as little steel to buy
as the planner can find. Once a material is counted, each of its new bars is marked `yard` or `buy`.
That's worked out whenever a sheet is printed. The yard serves lists in number order, with
unnumbered ones first, and each from the top. So after a delivery or a release, `show` may say
`yard` where the sheet said `buy`. The bars keep their numbers.

## Confirming

A bar that isn't mentioned was cut as listed. A confirmation can't be undone, so to check one first,
add `--dry-run`, which works with `plan` too. Add `--list 7`, with the number on the sheet that was
cut from, and the confirmation is refused unless that's the job's current list.

Each new bar that's cut leaves the yard. If a counted material has too few, the confirmation is
refused until they've been recorded with `receive`. It may take a bar that an older list relied on,
and that list then shows `buy`.

If a bar's `--length` isn't a stocked length, and the yard has none of it left, the bar comes off
its listed length's count. So a 6000 that's really 6022 needs no `receive`. Bars without `--length`
are taken first, then the others in order. The limit is that an unrecorded delivery of an odd length
passes for the listed bar, and leaves that count one too low. So `receive` it before confirming.

| What happened | Add |
|-|-|
| Bar 3 gave other pieces than the list says | `--cut 3=3x1200+1150+450`, with all of its pieces |
| A piece from bar 3 is ruined | `--spoiled 3=1200` |
| Bar 4 wasn't cut | `--cut 4=none` |
| New bar 3 was really 5500 mm long | `--length 3=5500` |
| Bar 2's end measures 1195 mm, whatever the sums say | `--left 2=1195` |
| An offcut that isn't on the list was cut in its place | `--cut 4=none --cut R7=1200` |
| A new bar that isn't on the list was cut | `offcuts add --from-yard` it first, and use its label as above |
| A listed offcut wasn't on the rack | `--missing R2` |
| The cutter disagrees with the advice on a bar's end | `--keep 2` or `--scrap 4` |

`add --from-yard` is refused unless the bars are in the yard, so leave out `--from-yard` for a
material that isn't counted.

An unlisted offcut is usually cut in place of a listed bar. So the confirmation is refused if one
gives a sound piece that the job asks for, and there are then more of those than the job lacks. If
the piece really was cut twice, give `--cut` or `--missing` for every listed bar that has it, as in
`--cut 1=1200 --cut R2=1200`. `--missing` is refused for an offcut that isn't on the list, so
`remove` that one.

`--left` can be given once for each bar that has a cut end, by its number or its label. It's about
the end that remains after any `--cut` and `--length`, and never a miscut or spoiled piece. The
advice, the label and the rack go by the measurement, and `Saw` takes up the difference. It's
refused if the pieces and that end alone are longer than the bar. If the tape is right, the bar was
longer than listed, so give a new bar's real `--length`. For an offcut, leave out `--left`, `--keep`
the end and `measure` it afterwards.

A term of `--cut` is the count and then the length. One whose count is greater than its length, such
as `450x4`, is refused as a slip for `4x450`, unless the job asks for pieces of that length in that
bar's steel. So `99x50` is accepted for a job of 50 mm spacers. If a refused term was true, split
it, so that 60 miscut pieces of 48 are `30x48+30x48`.

The rule has a limit, since it can't catch every slip. `450x4` is recorded as typed if the job also
asks for 4 mm pieces of that steel, and so is `50x99`, typed for `99x50`, if it fits on the bar.

### After a list is withdrawn

Once `release` or `cancel` has withdrawn a list, its sheet may still be at the saw. So the next
confirmation for a job of that name is refused without `--list`, in a dry run too. Later ones
aren't, so throw the old sheet away, or always give `--list`.

A withdrawn list can't be confirmed. Record any work that was done from it on the current list:
1. If the job has no list, plan it. A canceled job needs its file again, and if it's still on
   record, a new name and a file of just the pieces that it lacked.
2. `offcuts add --from-yard` each new bar that was cut, at its full length, to give it a label. If
   another job now holds an offcut that was cut, release that job.
3. Confirm with the current list's number. Give `--cut` each label that was cut, with all of its
   pieces. Give every other bar of the current list a `--cut` too, which is `none` if it wasn't cut.

Say that the old sheet had 4x450 on a new bar, and list 2 has them on the offcut R1. If the steel
is counted and the new bar is added as R2, this keeps R1 on the rack and labels the real end:

    offcuts add E250 "flat 50x10" 6000 --from-yard
    offcuts confirm a --list 2 --cut 1=none --cut R2=4x450

## Other commands

| Command | What it does |
|-|-|
| `list`, `jobs`, `setup` | Show the rack with today's advice, the jobs, or the saw and the stock |
| `show JOB` | Print a cutting list again |
| `labels`, `labels R4 R5`, `labels --job JOB` | Print labels and nothing else, for a printer |
| `release JOB` | Withdraw a cutting list and free its offcuts. The job waits for another |
| `cancel JOB` | Give up whatever hasn't been cut |
| `measure R4 730`, `remove R4` | Correct an offcut's length, or take it off the rack |
| `saw 2` | Change the saw cut, for lists made from now on |

The exit code is 1 if a command is refused, 2 for a bad argument or job file, 3 for trouble with the
rack file, and 4 if the command worked but its output was lost.

## Keep or scrap

A leftover is kept if any of these is true, and otherwise it's scrap:
- It could supply a piece for a job that's waiting for a cutting list.
- It could have supplied a piece for at least 2 of the last 50 jobs in its material.
- It's 2000 mm or longer.
- It's 300 mm or longer, and its material has had fewer than 5 jobs.
- It could supply all the pieces on one new bar of another job's current list, with that list's saw
  width. The bar may be marked `new`, `yard` or `buy`. In `list`, every job's list counts.

If only the last is true, the advice is `keep: saves b a new bar`, and names the first such job in
`jobs`. No list changes by itself. So once the leftover is on the rack, `release` that job and
`plan` it again, and give `--list` when you confirm it.

## What's proved, and what's tested

The proofs are about the changes that can be made to the rack. That each command makes the right
change, and saves what it made, is only tested.

Proved:
- Pieces, saw losses and leftovers add up to each bar's length, both as planned and as confirmed.
- A confirmation accounts for each listed bar once, or leaves it uncut. The rack then gains exactly
  the leftovers that are kept, each at its own length, in its bar's material and under a new label.
  It loses only the offcuts that were cut, and the listed ones that were reported missing. No other
  job changes.
- A confirmed bar is as long as its list says, unless it's a new bar and `--length` gave the length
  that's recorded.
- An end that's given with `--left` is recorded at exactly that length, and is on the rack at that
  length if it's kept. The saw loss takes up the difference and is never negative, so a bar that
  adds up may still have been measured wrongly. Every other end goes by the sums.
- No offcut is on two cutting lists, or twice on one. Each has the grade, section and length that
  its list says. A reserved offcut can't be measured, removed or cut for another job.
- The planner is offered just the material's free offcuts, and the yard bars that no list needs.
  What it does with them is checked or tested, as below.
- A yard count is never negative. A delivery adds just its bars, a count replaces just that
  material's, and taking a bar for the rack lowers one count by one. The other changes to offcuts,
  jobs, the saw and the stock leave the yard alone, apart from a confirmation.
- A confirmation takes exactly one bar from a counted material's yard for each new bar that it
  records as cut. Each comes off its own length's count, unless that length isn't stocked and has
  run out. The only other counts that can fall are the lengths that such bars were listed at.
- The number of bars to buy, of each length, is what the lists need beyond what's in the yard.
- A piece that's been cut only counts toward a need of its own grade, section and length, and a job
  is only finished when all of its needs are met or canceled.
- A confirmation scraps nothing that a job waiting for a cutting list could use, or that would save
  another job's list a new bar, unless the cutter asked to scrap that end, or reported a spoiled
  piece of that length on that bar.
- Within one sheet, confirmation or `list`, the advice is never to keep a leftover and scrap a
  longer one of the same steel.
- Adding, measuring or removing an offcut changes no other offcut and no job. Planning, releasing or
  canceling a job changes no other job, and of the offcuts only which ones that job holds.
- A rack never gives out a label's number twice, or forgets a job while its leftovers are there.
- Each new cutting list takes the next number, which stays with that job and those bars. A rack never
  gives out a list's number twice.
- A confirmation with `--list` is only recorded if that's the job's current list. Once a list is
  released or canceled, the next confirmation under that job's name is refused without `--list`.
- No confirmation is recorded with a `--cut` term whose count is greater than its length, unless the
  job asks for that length in that bar's steel.
- A command saves at most once, by replacing the rack file whole, and a change only succeeds if that
  save did. `--dry-run` and the commands that only show things write no file.

Checked on every call, since neither the planner nor a rack file can be taken on trust:
- A new cutting list has exactly the pieces that the job lacks, and takes only offcuts that are
  free. None of its pieces is on a new bar if it would fit on a free offcut, or on what's left of one
  that the list takes. A list that failed would stop the command, with nothing saved.
- A rack file is refused if its bars don't add up, its reservations clash, or a cutting list isn't
  what its job lacks or has a number that's still to be given. It's proved that no command makes a
  rack like that from one that passed.

Only tested:
- That the planner finds a list that passes those checks. It needs no more new bars than cutting the
  longest piece first would, starting from the shortest offcut, if there's one length and no yard.
  That isn't always the fewest.
- That a new list allows for the saw width that you set, and that each of its new bars is a stocked
  length or a free yard bar.
- That no piece is on a bar to buy while a free yard bar has room, that no new bar could be a
  shorter one of its kind, and how lists are ranked. So too that without free yard bars, several
  lengths never take more new steel than one of them alone.
- That a bar of an odd length is accepted for the listed one, and the order that bars are taken in.
- Which bars the yard serves first, and that the `buy` marks on the sheets match `To buy` in `yard`.
- That a true confirmation is accepted, takes the pieces from the list or from `--cut`, and heeds
  every remark. So too that every sound piece that the job lacks is counted, and no spoiled one.
- That measuring an end changes no piece's count and no yard count, and which `--left` is refused.
- That an offcut that isn't on the list is cut with the list's saw width, and when it's refused for
  giving a piece too many.
- Which of a job's pieces stay on record when it's canceled.
- The thresholds of the advice, which job it says is saved a bar, and that jobs stay in order.
- Reading the command line and job files, with their ditto marks, and which spellings are one
  material.
- All that's printed, including the labels, the number on a sheet, the refusals' messages, and the
  advice in `list` and on a cutting list.
- That the rack file reads back as it was saved, that one from before lists were numbered or
  there was a yard still opens, and that `init` never replaces one.
- That a refused command saves nothing, and that a crash or two commands at once can't half-save or
  lose a change.
