# Reviews

## 2027-01-07, at 01bcb29

No bug found.

### What was tried
- 3,000 random workshops of six jobs each, through the built program and against a model of my own:
  offcuts, up to four stocked lengths, the yard and its `buy` marks, and confirmations that mix
  `--cut`, `--spoiled`, `--length`, `--left` and `--keep`. The tables, labels, rack and yard agreed.
- 1,000 rack files made by the build from before the yard. All opened, and gave the same lists and
  confirmations.
- 1,600 jobs built from a known way to cut them, and jobs of up to 10,000 rows.
- The edges of `--left`, spellings of a material, and job files with a byte-order mark, semicolons,
  Gurmukhi, stray quotes or the same content twice.
- A rack file that's cut short, edited or behind a link. Twenty plans and then forty confirmations
  at once, and 150 commands that were sent a kill at a random moment. None half-saved a change.

### For the owner to decide
These break no rule in SPEC.md, README.md or NOTES.md, but could hurt. The likeliest are first. Each
has a 3 mm saw, and unless it says otherwise, 6000 mm bars and a job `a` for 4x1200.

1. **Following the advice for a long end leaves a bar too many in the yard.** The yard has 2x6000,
   and the end measures 1210. `confirm a --left 1=1210` is refused, which is the open question in
   NOTES.md, and README.md says to give the real length. `--length 1=6022` is refused too, pointing
   to `receive`. After `receive … 6022` it's recorded, and `yard` still shows two bars of 6000 where
   one is left, so a later list says `yard` for a bar that has to be bought. A bar that's short, as
   in `--length 1=5500`, goes the same way. `count … 6000+6022`, in place of `receive`, gives the
   right count, but nothing says so. Should `--length` take the listed bar from the yard, or should
   the message point to `count`?
2. **A repeated confirmation can record the next list.** Run `confirm a --spoiled 1=1200`, `plan a`,
   and that confirmation again by mistake. It's recorded against list 2, and labels an end of 4797
   that doesn't exist. With `--list 1` it's refused. Should a job's second list need `--list`?
3. **A mistyped `--left` is believed, however far it is from the sums.** `--left 1=119`, for 1195,
   books 1081 mm to the saw and says to scrap the end. Should a large difference get a warning?
4. **A backwards `--cut` can fill the rack**, as README.md warns. For a job of 99 spacers of 50 mm,
   `--cut 1=50x99` labels pieces of 99 mm that don't exist, and an end of 900 that's really 753.
5. **A job that can be cut may be refused**, when many pieces are longer than every stocked length.
   Stock 3000, count 14x12000, and plan 7 each of 3800, 3200 and 4600, 2 each of 5200 and 6500, and
   5 each of 3400, 4800 and 3500. That's planned. With 10x500 too, which a bought bar could supply,
   it's refused with "a piece of 3200 mm doesn't fit". NOTES.md lets the search give up, but the
   message doesn't say that it did. This hit 14 of 1,000 tight jobs of that kind.
6. **A list may buy a bar when the yard is enough.** With 3x6000 in the yard, 3300+1200+1400,
   3400+1600+500 and 3000+2100+700 fit, but the list buys a fourth bar for the 500. NOTES.md allows
   it, and it was rare: 2 of 300 such jobs.
7. **Planning very many lengths is slow, and other changes to the rack wait for it.** With three
   lengths both in stock and in the yard, 100 rows of one material take 1 s, and 500 take 6 s. With
   ten of each, 2,000 rows take 100 s, which is far beyond a harrow or a trailer.
8. **Ditto marks in a hand-typed job file can drop a row.** If two rows end in a lone `"`, in a
   column that isn't read, such as `note`, CSV makes them one row. The second row's pieces are left
   out with no warning. A spreadsheet saves such marks safely.
