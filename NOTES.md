# Notes

## Open questions
- **When is a leftover worth keeping?** The spec gives no threshold. The numbers in use are guesses
  for the workshop to correct.
- **Does each grade and section come in one length of new bar?** It's taken that it does.
- **Should an offcut be used even when a new bar that's needed anyway has room for the piece?** It
  is, since the spec puts offcuts before new bars.

## Rules that must always hold
1. Pieces, saw losses and leftovers add up to each bar's length, in whole millimeters.
2. An offcut that's reserved for one job is never offered to another.
3. A piece is cut only from the grade and section that the job asked for.
4. A cutting list has exactly the pieces that the job still needs, and a job isn't finished until
   all of them have been cut.
5. No piece is put on a new bar while a free offcut has room for it.
6. I'm never told to scrap a leftover that a waiting job could use.
7. The rack never forgets: a label's number is used once, and a crash, a refused command or two
   people working at once can't lose or half-save a change.
