# Notes

## Open questions
- **When is a leftover worth keeping?** The spec gives no threshold. The numbers in README.md
  are guesses for the workshop to correct, at the top of src/advice.stet.
- **Does each grade and section come in one length of new bar?** It's taken that it does.
- **Should an offcut be used even when a new bar that's needed anyway has room for the piece?** It
  is, since the spec puts offcuts before new bars.
- **What prints the labels?** No printer is named, so they're plain text on standard output.
- **Should a cutting list have a number to confirm it by?** It has none. If a job is released and
  planned again while the cutter still works from the old sheet, `confirm` records the new list.
- **Should a confirmation be undoable, or refuse unlikely lengths?** It's neither. `--cut 1=450x4`,
  typed for `4x450`, records 450 pieces of 4 mm, and labels an end of 2850 mm that's really 4188.
- **Should the cutter be warned before scrapping steel that a waiting job could use?** There's no
  warning for `--scrap`, or for a spoiled piece, even one of 4 m.
- **What if the cutter cuts an offcut that another job holds?** It can't be confirmed until that job
  is released, and that job then needs a new list.
- **Should a new saw width apply to lists that are out?** It doesn't, so after ten cuts with a blade
  that's 2 mm wider, the label is 20 mm too long until the offcut is measured.
- **Is a slower search for the fewest new bars wanted?** Now and then a list calls for one too many.
- **Are `Harrow-1` and `harrow-1` one job?** They're two. A job's name is taken exactly as typed.

## Rules that must always hold
1. Pieces, saw losses and leftovers add up to each bar's length, in whole millimeters.
2. An offcut that's reserved for one job is never offered to another.
3. A piece is cut only from the grade and section that the job asked for.
4. A cutting list has exactly the pieces that the job still needs, and a job isn't finished until
   all of them have been cut. A rack file that says otherwise is refused.
5. No piece is put on a new bar while a free offcut has room for it.
6. I'm never told to scrap a sound leftover that a waiting job could use.
7. The rack never forgets: a label's number is used once, and a crash, a refused command or two
   people working at once can't lose or half-save a change.

## Other rules
- Each piece costs one saw cut, but a bar's last cut may be partial or not needed. No allowance is
  made for squaring a bar's end.
- A cutting list keeps the saw width and bar lengths that it was made with.
- A material has to be stocked before it's used, which catches misspellings. Case, extra spaces and
  any spaces beside a section's x are ignored, and the x may be × or *. Nothing else is: 50x10 isn't
  10x50, and no grade stands in for another.
- A material is printed as it was first stocked. If a rack file already has two spellings of one
  steel, they stay apart, each with its own offcuts.
- A length is at most 100,000 mm, and a row's quantity at most 10,000. More is taken for a typing
  mistake.
- A job is planned whole or not at all. Its name can't be used again, unless it was canceled with
  no good piece cut and no leftover on the rack.
- A piece that's longer than a new bar has to come from an offcut. If the search for a way to place
  all such pieces finds none in a fraction of a second, the job is refused.
- A few lists are tried, and ranked by fewest new bars, then least steel taken, then longest
  leftovers.
- A piece counts only at its exact length, from whichever bar it came. Any other sound piece is a
  leftover, and gets advice like one. A spoiled piece is always scrap.
- An offcut that's cut loses its label, and its leftovers get new ones. One that's measured or left
  uncut keeps its label.
- A reserved offcut can't be measured, removed, or confirmed as cut for another job.
- A job counts toward the advice from when it's first planned. Pieces that were canceled don't count.
- The cutter's `--scrap` stands even if a waiting job could use that end. Rule 6 is about the advice.
- Advice is worked out again at confirmation, and that's what decides. Nothing that's already on the
  rack is removed because its advice has changed.
