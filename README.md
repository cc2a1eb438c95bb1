# Steel Offcut Rack

`offcuts` is a command for a workshop that cuts steel bar. It remembers the leftovers from every
job, and uses them in later cutting lists before it calls for new bars. It advises keeping or
scrapping each leftover, and prints labels for the rack. All lengths are whole millimeters.

Build it with `stet release -o out/offcuts`, and put `out` on your PATH.

## A first job

Run these commands from the top of this project. First give the width of the saw cut, the lengths
that each material can be bought in, and the offcuts that are on the rack today. The program keeps
it all in `rack.json` in the current folder, or in the file that `--rack` names.

    offcuts init 3
    offcuts stock E250 "flat 50x10" 6000
    offcuts stock EN8 "round 25" 5000
    offcuts add E250 "flat 50x10" 1450 500
    offcuts add EN8 "round 25" 700

A job is a CSV file with the columns `grade`, `section`, `length`, `quantity` and, if you like,
`part`. Planning it prints a numbered cutting list, and reserves the offcuts on that list.

    offcuts plan harrow-1 examples/harrow.csv

```
Cutting list 1 for harrow-1

Part   Material           mm  Needed  To cut
frame  E250 flat 50x10  1200       6       6
brace  E250 flat 50x10   450       2       2
tine   EN8 round 25      300       8       8

E250 flat 50x10: 2 offcuts and 2 new bars
Bar  Take    mm  Cut           Saw  Left  Advice
  1  R2     500  450             3    47  scrap: fits 0 of 1 recent job
  2  R1    1450  1200            3   247  scrap: fits 0 of 1 recent job
  3  new   6000  4x1200 + 450   15   735  keep: too few jobs to tell
  4  new   6000  1200            3  4797  keep: too long to scrap

EN8 round 25: 1 offcut and 1 new bar
Bar  Take    mm  Cut    Saw  Left  Advice
  5  R3     700  2x300    6    94  scrap: fits 0 of 1 recent job
  6  new   5000  6x300   18  3182  keep: too long to scrap

Set all leftovers aside until the job is confirmed. The advice may change.
```

When the steel is cut, the cutter confirms the work, with the sheet's number and any mistakes. Here
one 1200 on bar 3 came out at 1150.

    offcuts confirm harrow-1 --list 1 --cut 3=3x1200+1150+450

The confirmation says what to do with every leftover, and prints a label like this one for each
that's kept.

```
+-----------------------------
| R5   1150 mm
| E250 flat 50x10
| from harrow-1
+-----------------------------
```

The job still lacks a piece, so plan and confirm it once more. Then see what's on the rack.

    offcuts plan harrow-1
    offcuts confirm harrow-1 --list 2
    offcuts list

## Everyday use

### Confirming the work

A bar that you don't mention was cut as listed. A confirmation can't be undone, so try it first with
`--dry-run`, which works with `plan` too. With `--list`, a confirmation is refused unless that's the
job's current list.

| What happened | What to add |
|-|-|
| Bar 3 gave other pieces than the list says. | `--cut 3=3x1200+1150+450`, with all of its pieces |
| A piece from bar 3 is ruined. | `--spoiled 3=1200` |
| Bar 4 wasn't cut. | `--cut 4=none` |
| New bar 3 was really 5500 mm long. | `--length 3=5500` |
| Bar 2's end measures 240 mm, whatever the sums say. | `--left 2=240` |
| R7, which isn't on the list, was cut in place of bar 4. | `--cut 4=none --cut R7=1200` |
| A listed offcut wasn't on the rack. | `--missing R2` |
| The cutter disagrees with the advice on a bar's end. | `--keep 2` or `--scrap 4` |

### Keeping or scrapping

A leftover is kept if any of these is true, and otherwise it's scrap:
- It could supply a piece for a job that's waiting for a cutting list.
- It could have supplied a piece for at least 2 of the last 50 jobs in its material.
- It's 2000 mm or longer.
- It's 300 mm or longer, and its material has had fewer than 5 jobs.
- It could supply all the pieces on one new bar of another job's list. No list changes by itself, so
  to save that bar, `release` that job and `plan` it again once the leftover is on the rack.

### Counting new bars

The yard holds whole, unlabeled bars. `stock` sets up to ten lengths that a material can be bought
in, `receive` adds a delivery, and `count` replaces all of a material's counts, or takes `none`.

    offcuts stock E250 "channel 100x50" 5500 6000
    offcuts count E250 "channel 100x50" 1x6000
    offcuts receive E250 "channel 100x50" 10x6000+2x5500
    offcuts yard

```
Material               mm  In yard  On lists  To buy
E250 channel 100x50  6000       11         0       0
E250 channel 100x50  5500        2         0       0
```

A list takes offcuts first, then yard bars that no other list needs, and then as little steel to buy
as the planner can find. A material is counted from its first `receive` or `count`, and from then on
its new bars are marked `yard` or `buy` in place of `new`. Each one that's cut leaves the yard, and
if the yard has too few, the confirmation is refused until you `receive` them.

### Other commands

| Command | What it does |
|-|-|
| `list`, `jobs`, `setup` | They show the rack with today's advice, the jobs, or the saw and the stock. |
| `show JOB` | It prints a cutting list again. |
| `labels`, `labels R4 R5`, `labels --job JOB` | They print labels and nothing else, for a printer. |
| `release JOB` | It withdraws a cutting list and frees its offcuts. The job waits for another. |
| `cancel JOB` | It gives up whatever hasn't been cut. |
| `measure R4 730`, `remove R4` | They correct an offcut's length, or take it off the rack. |
| `saw 2` | It changes the saw cut, for lists made from now on. |

The exit code is 1 if a command is refused, 2 for a bad argument or job file, 3 for trouble with the
rack file, and 4 if the command worked but its output was lost.

## Limits

- A `count` has to include bars that are at the saw but not yet confirmed, since the confirmation
  will take them off.
- Confirm work that was cut before you `cancel` its job. `cancel` withdraws a sheet as `release`
  does, and a withdrawn sheet can't be confirmed.
- A confirmation that's repeated without `--list` is recorded against the job's next list, if there
  is one.
- If a bar is marked `buy` and its length isn't stocked, release the job and plan it again.
- A tight job of pieces longer than every stocked length may be refused though it can be cut.
- A hard link to the rack file becomes a second rack.

## Rare cases

[NOTES.md](NOTES.md) has the finer rules behind these.

**Work was cut from a withdrawn sheet.** After a list is withdrawn, the next confirmation for a job
of that name needs `--list`. Later ones don't, so throw the old sheet away. Record its work on the
current list:
1. If the job has no list, plan it. A canceled job needs its file again, and if it's still on
   record, a new name and a file of just the pieces that it lacked.
2. Give each new bar that was cut a label, as below. If another job now holds an offcut that was
   cut, release that job.
3. Confirm with the current list's number. Give `--cut` each label that was cut, with all of its
   pieces. Give every other bar of the current list a `--cut` too, which is `none` if it wasn't cut.

**A new bar that isn't on the list was cut.** `add` it at its full length, with `--from-yard` if its
material is counted, and give its new label to `--cut`.

**A piece was cut twice.** An offcut that isn't on the list is refused if it gives the job a piece
too many, since it was probably cut in place of a listed bar. If both were cut, give `--cut` for
every listed bar that has the piece, as in `--cut 1=1200 --cut R2=1200`.

**An end is longer than its bar allows.** `--left` is refused if the pieces and that end add up to
more than the bar. If the tape is right, give a new bar's real `--length`. For an offcut, leave out
`--left`, `--keep` the end, and `measure` it afterwards.

**A bar is of an odd length.** If its `--length` isn't stocked and the yard has none of it left, the
bar comes off its listed length's count. So a 6000 that's really 6022 needs no `receive`. A real
delivery of an odd length does need one before you confirm, or that count ends up one too low.

**A count and a length are typed backwards.** A `--cut` term whose count is greater than its length,
such as `450x4`, is refused as a slip for `4x450`, unless the job asks for pieces of that length in
that steel. If a refused term was true, split it, so that 60 pieces of 48 are `30x48+30x48`. Not
every slip is caught: `50x99`, typed for `99x50`, is recorded if it fits on the bar.

**A job has ditto marks.** Don't type them, because in CSV a `"` at the start of a cell takes in
everything up to the next one. A job is refused if a lone `"` opens a cell that runs on to a later
line, but a stray `"drill` can still swallow the rows down to a later `"`.

## What's proved, and what's only tested

What's proved holds for every input. The proofs are about the changes that can be made to the rack.
That each command makes the right change, and saves what it made, is only tested. So is all that's
read or printed, including arguments, job files, spellings, sheets, labels and messages.

### Every millimeter is accounted for

It's proved that pieces, saw losses and leftovers add up to each bar's length, as planned and as
confirmed. A confirmation accounts for each listed bar once, or leaves it uncut, and a bar has its
listed length unless `--length` gave another for a new one. The rack gains exactly the leftovers
that are kept, each at its own length, in its bar's material and under a new label. An end that's
given with `--left` is recorded and kept at that length, and every other end goes by the sums. The
saw loss takes up the difference, so a bar that adds up may still have been measured wrongly.

It's only tested that the right saw width is used, for listed bars and for others, that a true
confirmation is accepted and heeds every remark, and which remarks are refused. It's also only
tested that measuring an end changes no piece's count and no yard count.

### An offcut goes to one job

It's proved that no offcut is on two lists, or twice on one, and that each has the grade, section
and length that its list says. A reserved offcut can't be measured, removed or cut for another job.

### A job gets the right pieces

It's proved that a piece only counts toward a need of its own grade, section and length, and that a
job is only finished when all of its needs are met or canceled. No `--cut` term is recorded whose
count is greater than its length, unless the job asks for that length in that steel.

Every new list is checked to have exactly the pieces that the job lacks, and to take only free
offcuts. A list that failed a check would stop the command, with nothing saved.

It's only tested that the planner finds a list that passes the checks, that every sound piece that
the job lacks is counted and no spoiled one, and which pieces stay on record after `cancel`.

### Steel in hand comes first

It's proved that the planner is offered just the material's free offcuts, and the yard bars that no
list needs. Every new list is checked to have no piece on a new bar that would fit on a free offcut,
or on what's left of one that the list takes.

It's only tested that yard bars come before bars to buy, that each new bar is a stocked length or a
free yard bar and no longer than it need be, and how lists are ranked. With one length and no yard,
the planner is tested to need no more new bars than cutting the longest piece first would, starting
from the shortest offcut. That isn't always the fewest. Without free yard bars, it's tested that
several stocked lengths never take more new steel than one of them alone.

### The yard's counts are right

It's proved that a count is never negative. A delivery adds just its bars, `count` replaces just
that material's, and taking a bar for the rack lowers one count by one. A confirmation takes exactly
one bar from a counted material's yard for each new bar that it records as cut. Each comes off its
own length's count, unless that length isn't stocked and has run out, and the only other counts that
can fall are the lengths that such bars were listed at. Nothing else changes the yard. The number of
bars to buy, of each length, is what the lists need beyond what's in the yard.

It's only tested that an odd bar is accepted for the listed one, in which order bars are served and
taken, and that the `buy` marks on the sheets match `To buy` in `yard`.

### Useful steel isn't scrapped

It's proved that a confirmation scraps nothing that a waiting job could use, or that would save
another job's list a new bar, unless the cutter asked to scrap that end, or reported a spoiled piece
of that length on that bar. Within one sheet, confirmation or `list`, the advice is never to keep a
leftover and scrap a longer one of the same steel.

The thresholds are only tested. So are the advice that's shown on a sheet and in `list`, the job
that it names, and that jobs stay in order.

### The right sheet is confirmed

It's proved that each list takes the next number, which stays with that job and those bars and is
never given out again. A confirmation with `--list` is only recorded if that's the job's current
list. Once a list is withdrawn, that name's next confirmation is refused without `--list`.

### The rack never forgets

It's proved that a label's number is never given out twice, and that a job isn't forgotten while its
leftovers are on the rack. A confirmation removes only the offcuts that were cut, and the listed
ones that were reported missing. Adding, measuring or removing an offcut changes no other offcut and
no job. Planning, releasing or canceling a job only changes which offcuts that job holds, and never
the offcuts themselves. Nothing that's done to one job changes another. A command saves at most
once, by replacing the rack file whole, and a change only succeeds if that save did. `--dry-run` and
the commands that only show things write no file.

The rack file is checked whenever it's read. It's refused if its bars don't add up, its reservations
clash, or a list isn't what its job lacks or has a number that's still to be given. It's proved that
no command makes a rack like that from one that passed.

It's only tested that the file reads back as it was saved, that older files still open, that `init`
never replaces one, that a refused command saves nothing, and that a crash or two commands at once
can't half-save or lose a change.
