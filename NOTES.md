# Notes

## Open questions
None.

## Rules that must always hold
1. Pieces, saw losses and leftovers add up to each bar's length, in whole millimeters.
2. An offcut that's reserved for one job is never offered to another.
3. A piece is cut only from the grade and section that the job asked for.
4. A cutting list has exactly the pieces that the job still needs, and a job isn't finished until
   all of them have been cut. A rack file that says otherwise is refused.
5. Steel in hand comes first. No piece is put on a new bar while a free offcut has room for it, or on
   a bar to buy if it fits a free yard bar, or what's left of one that the list takes.
6. I'm never advised to scrap a sound leftover that a waiting job could use, or that would save
   another job's list a new bar. My own `--scrap` stands even so.
7. The rack never forgets. A crash, a refused command or two people working at once can't lose or
   half-save a change, and an older rack file still opens.
8. A label's number is never used twice, and nor is a cutting list's.
9. Once a job's list is withdrawn, that name's next confirmation is recorded only if it names the
   current list, even if the job was forgotten in between.
10. A yard count is never negative, and changes only by bars received, counted, added to the rack or
    confirmed as cut. A confirmation takes exactly one bar from a counted material's yard for each
    new bar cut.
11. No yard bar is promised to two lists: the bars that `show` marks `buy` are exactly those that
    `yard` says to buy.
12. A measured end that's kept is on its label and on the rack at exactly the length that I gave.
    Measuring it never changes which pieces count as cut, or any yard count.

## Other rules
- Each piece costs one saw cut, but a bar's last cut may be partial or not needed. No allowance is
  made for squaring a bar's end.
- Canceling a job that has no list out withdraws nothing. Nor does a withdrawal count if it was made
  before lists were numbered.
- A `--list` that's wrong or needed is reported as that, even if the job is waiting, finished or
  unknown. Neither message gives the current number. A number too large for 64 bits is a bad
  argument.
- The limit of ten stocked lengths is on different ones, and more is a bad argument. Three are
  printed as `5000 or 5500 or 6000`.
- In `receive` and `count`, terms of one length add up. A count or a length of 0, even by itself, a
  number too large for 64 bits and `receive none` are bad arguments.
- A material that's counted stays counted, even with no bars. One that isn't has no bars in the
  yard, so `add --from-yard` is refused for it.
- `add --from-yard` may take a bar that a list relies on, as a confirmation may.
- `--length` works for an uncounted material too, and its length needn't be stocked. Giving a bar
  twice is refused even if the lengths agree.
- A bar with `--length` waits its turn at the yard even if that's its listed length. A refusal names
  the real length of the first bar, in that order, that the yard lacks.
- Whether a bar has an end for `--left` goes by the sums, as it does for `--keep`. So it's refused
  for a bar whose `Left` works out as 0, and for one that's uncut or missing. So is a bar that's
  given twice, even if the lengths agree, or once by number and once by label.
- A measured end may take all of the saw's loss, so a `Saw` of 0 is accepted.
- A cutting list keeps the saw width and bar lengths that it was made with. A new saw width doesn't
  reach lists that are out.
- A material has to be stocked before it's used, which catches misspellings. Case, extra spaces and
  any spaces beside a section's x are ignored, and the x may be × or *. Nothing else is: 50x10 isn't
  10x50, and no grade stands in for another.
- A material is printed as it was first stocked. If a rack file already has two spellings of one
  steel, they stay apart, each with its own offcuts.
- A length is at most 100,000 mm, and a row's quantity at most 10,000. More is taken for a typing
  mistake.
- A ditto mark is refused in the heading too. It's reported before any bad row, except an earlier
  one with a quote in the middle of a cell. The spaces after it may be of any kind.
- A job's name is taken exactly as typed, so `Harrow-1` and `harrow-1` are two jobs.
- A job is planned whole or not at all. Its name can't be used again, unless it was canceled with
  no good piece cut and no leftover on the rack.
- A piece that's longer than every stocked length has to come from an offcut or a free yard bar. If
  the search for a way to place all such pieces finds none in a fraction of a second, the job is
  refused.
- An offcut is used even when a new bar that's needed anyway has room for the piece. So is a free
  yard bar, when a bar to buy has room.
- A few lists are tried, and ranked by least steel to buy, then least from the yard, then fewest new
  bars, then least steel taken, then longest leftovers. Now and then the best of them takes more
  steel than it has to, and no slower search is wanted.
- Without free yard bars, a list never takes more new steel than it would with any one of the
  stocked lengths alone.
- When a list is made, none of its new bars could be swapped for a shorter one of its kind, free or
  to buy, that holds its pieces. A later delivery or `stock` doesn't change its lengths.
- Each `--cut` term is judged by itself for being typed backwards, and `--spoiled` isn't. A job asks
  for the piece on any of its rows, even one that's all cut. Over 100,000 pieces on one bar can't be
  right either way round, and is a bad argument.
- An unlisted offcut's piece too many is reported before any bar that the yard lacks. `--spoiled` on
  a listed bar makes one piece fewer, but doesn't stand for its `--cut`.
- A piece counts only at its exact length, from whichever bar it came. Any other sound piece is a
  leftover, and gets advice like one. A spoiled piece is always scrap.
- An offcut that's cut loses its label, and its leftovers get new ones. One that's measured or left
  uncut keeps its label.
- Labels are plain text on standard output.
- A reserved offcut can't be measured, removed, or confirmed as cut for another job, until the job
  that holds it is released.
- The thresholds for keeping or scrapping are those in README.md.
- A job counts toward the advice from when it's first planned. Pieces that were canceled don't
  count.
- Each leftover is judged by itself, so several may be kept to save the same bar, and two that could
  only supply its pieces between them aren't.
- There's no undo, and no warning for `--scrap` or a spoiled piece. The cutter has the steel in
  hand, and can `add` any sound part.
- Advice is worked out again at confirmation, and that's what decides. Nothing that's already on the
  rack is removed because its advice has changed.
