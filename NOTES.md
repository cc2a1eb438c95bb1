# Notes

## Open questions
None.

## Rules that must always hold
1. Pieces, saw losses and leftovers add up to each bar's length, in whole millimeters.
2. An offcut that's reserved for one job is never offered to another.
3. A piece is cut only from the grade and section that the job asked for.
4. A cutting list has exactly the pieces that the job still needs, and a job isn't finished until
   all of them have been cut. A rack file that says otherwise is refused.
5. Steel in hand comes first. No piece is put on a new bar while a free offcut has room for it, or
   on a bar to buy if it fits a free yard bar, or what's left of one that the list takes.
6. I'm never advised to scrap a sound leftover that a waiting job could use, or that would save
   another job's list a new bar. My own `--scrap` stands even so.
7. The rack never forgets. A crash, a refused command or two people working at once can't lose or
   half-save a change, and an older rack file still opens.
8. A label's number is never used twice, and nor is a cutting list's.
9. Once a job's list is withdrawn, that name's next confirmation is recorded only if it names the
   current list, even if the job was forgotten in between.
10. A yard count is never negative, and changes only by bars received, counted, added to the rack or
    confirmed as cut. A confirmation takes exactly one bar from a counted material's yard for each
    new bar cut.
11. No yard bar is promised to two lists: the bars that `show` marks `buy` are exactly those that
    `yard` says to buy.
12. A measured end that's kept is on its label and on the rack at exactly the length that I gave.
    Measuring it never changes which pieces count as cut, or any yard count.

## Other rules

### Materials, the stock and the yard
- A material has to be stocked before it's used, which catches misspellings. Case, extra spaces and
  any spaces beside a section's x are ignored, and the x may be × or *. Nothing else is: 50x10 isn't
  10x50, and no grade stands in for another.
- A material is printed as it was first stocked. If a rack file already has two spellings of one
  steel, they stay apart, each with its own offcuts.
- `stock` replaces a material's lengths. The limit of ten is on different ones, and more is a bad
  argument. Three are printed as `5000 or 5500 or 6000`.
- The yard holds bars of any length, up to 10,000 of a material.
- In `receive` and `count`, terms of one length add up, and a length by itself is one bar. One under
  1000 is refused as a likely number of bars, and has to be written as `1x12`. A term with more bars
  than millimeters is refused too. A count or a length of 0 and `receive none` are bad arguments.
- A material that's counted stays counted, even with no bars. One that isn't has no bars in the
  yard, so its new bars are planned as bars to buy, and are confirmed without a check.
- `add --from-yard` is refused unless the bars are in the yard. Like a confirmation, it may take a
  bar that a list relies on.
- `yard` or `buy` is worked out whenever a sheet is printed. The yard serves lists in number order,
  with unnumbered ones first, and each from the top.

### Jobs and cutting lists
- A length is at most 100,000 mm, and a row's quantity at most 10,000. More is taken for a typing
  mistake. A number in a command that's too large for 64 bits is a bad argument.
- A `"` is lone if it's followed, apart from spaces of any kind, by a separator or the line's end.
  It's refused in the heading too. It's reported with its line, before any bad row except an earlier
  one with a quote in the middle of a cell.
- A job's name is taken exactly as typed, so `Harrow-1` and `harrow-1` are two jobs.
- A job is planned whole or not at all. Its name can't be used again, unless it was canceled with
  no good piece cut and no leftover on the rack.
- Each piece costs one saw cut, but a bar's last cut may be partial or not needed. No allowance is
  made for squaring a bar's end.
- A piece that's longer than every stocked length has to come from an offcut or a free yard bar. The
  search for a way to place all such pieces gives up after a fraction of a second.
- An offcut is used even when a new bar that's needed anyway has room for the piece. So is a free
  yard bar, when a bar to buy has room.
- A few lists are tried, and ranked by least steel to buy, then least from the yard, then fewest new
  bars, then least steel taken, then longest leftovers. Now and then the best of them takes more
  steel than it has to, and no slower search is wanted.
- When a list is made, none of its new bars could be swapped for a shorter one of its kind, free or
  to buy, that holds its pieces. It then keeps its saw width, and its bars' numbers and lengths,
  whatever happens to the saw, the stock or the yard.
- Lists are numbered from 1 through the whole rack. A dry run's list has no number, and nor has one
  that was already out before lists were numbered.
- Canceling a job that has no list out withdraws nothing. Nor does a withdrawal count if it was made
  before lists were numbered.

### Confirming
- A dry run is refused for the same reasons as a confirmation. If several apply, the first of these
  is reported: `--list`, a backwards term, each listed bar's remarks in order, any other offcut's, a
  piece too many, and a bar that the yard lacks.
- A `--list` that's wrong or needed is reported as that, even if the job is waiting, finished or
  unknown. Neither message gives the current number.
- Each `--cut` term is judged by itself for being typed backwards, and `--spoiled` isn't. A job asks
  for the piece on any of its rows, even one that's all cut. Over 100,000 pieces on one bar can't be
  right either way round, and is a bad argument.
- A bar can be given only one `--length` and one `--left`, even if the lengths agree, or it's named
  once by number and once by label.
- `--length` works for an uncounted material too. Bars without it leave the yard first, and then the
  others in order, even one that's given its listed length. A refusal names the real length of the
  first bar, in that order, that the yard lacks.
- `--left` is about the end that remains after any `--cut` and `--length`, and never a miscut or
  spoiled piece. The advice goes by it, and it may take all of the saw's loss.
- Whether a bar has an end for `--left` goes by the sums, as it does for `--keep`. So it's refused
  for a bar whose `Left` works out as 0, and for one that's uncut or missing.
- `--missing` is only for a listed offcut. Any other has to be taken off the rack with `remove`.
- Only a sound piece that the job asks for can be a piece too many, and not once every listed bar
  that has it has a `--cut` or `--missing`. `--spoiled` on a listed bar makes one piece fewer, but
  doesn't stand for its `--cut`.
- A piece counts from whichever bar it came. A sound one that the job doesn't lack is a leftover,
  and gets advice like one. A spoiled piece is always scrap.
- An offcut that's cut loses its label, and its leftovers get new ones. One that's measured or left
  uncut keeps its label. Labels are plain text on standard output.
- There's no warning for `--scrap` or a spoiled piece. The cutter has the steel in hand, and can
  `add` any sound part.

### Advice
- A job counts toward the advice from when it's first planned. Pieces that were canceled don't
  count.
- Whether a leftover saves a new bar goes by that list's saw width, and the bar may be marked `new`,
  `yard` or `buy`. In `list`, every job's list counts. If that's the only reason to keep it, the
  advice is `keep: saves b a new bar`, and names the first such job in `jobs`.
- Each leftover is judged by itself, so several may be kept to save the same bar, and two that could
  only supply its pieces between them aren't.
- Advice is worked out again at confirmation, and that's what decides. Nothing that's already on the
  rack is removed because its advice has changed.
