# Reviews

## 2027-01-07, at 01bcb29

No bug found.

### What was tried
- 3,000 random workshops of six jobs each, through the built program and against a model of my own:
  offcuts, up to four stocked lengths, the yard and its `buy` marks, and confirmations that mix
  `--cut`, `--spoiled`, `--length`, `--left` and `--keep`. The tables, labels, rack and yard agreed.
- 1,000 rack files made by the build from before the yard. All opened, and gave the same lists and
  confirmations.
- 1,600 jobs built from a known way to cut them, and jobs of up to 10,000 rows.
- The edges of `--left`, spellings of a material, and job files with a byte-order mark, semicolons,
  Gurmukhi, stray quotes or the same content twice.
- A rack file that's cut short, edited or behind a link. Twenty plans and then forty confirmations
  at once, and 150 commands that were sent a kill at a random moment. None half-saved a change.

### For the owner to decide
These break no rule in SPEC.md, README.md or NOTES.md, but could hurt. The likeliest are first. Each
has a 3 mm saw, and unless it says otherwise, 6000 mm bars and a job `a` for 4x1200.

1. **Following the advice for a long end leaves a bar too many in the yard.** The yard has 2x6000,
   and the end measures 1210. `confirm a --left 1=1210` is refused, which is the open question in
   NOTES.md, and README.md says to give the real length. `--length 1=6022` is refused too, pointing
   to `receive`. After `receive … 6022` it's recorded, and `yard` still shows two bars of 6000 where
   one is left, so a later list says `yard` for a bar that has to be bought. A bar that's short, as
   in `--length 1=5500`, goes the same way. `count … 6000+6022`, in place of `receive`, gives the
   right count, but nothing says so. Should `--length` take the listed bar from the yard, or should
   the message point to `count`?
2. **A repeated confirmation can record the next list.** Run `confirm a --spoiled 1=1200`, `plan a`,
   and that confirmation again by mistake. It's recorded against list 2, and labels an end of 4797
   that doesn't exist. With `--list 1` it's refused. Should a job's second list need `--list`?
3. **A mistyped `--left` is believed, however far it is from the sums.** `--left 1=119`, for 1195,
   books 1081 mm to the saw and says to scrap the end. Should a large difference get a warning?
4. **A backwards `--cut` can fill the rack**, as README.md warns. For a job of 99 spacers of 50 mm,
   `--cut 1=50x99` labels pieces of 99 mm that don't exist, and an end of 900 that's really 753.
5. **A job that can be cut may be refused**, when many pieces are longer than every stocked length.
   Stock 3000, count 14x12000, and plan 7 each of 3800, 3200 and 4600, 2 each of 5200 and 6500, and
   5 each of 3400, 4800 and 3500. That's planned. With 10x500 too, which a bought bar could supply,
   it's refused with "a piece of 3200 mm doesn't fit". NOTES.md lets the search give up, but the
   message doesn't say that it did. This hit 14 of 1,000 tight jobs of that kind.
6. **A list may buy a bar when the yard is enough.** With 3x6000 in the yard, 3300+1200+1400,
   3400+1600+500 and 3000+2100+700 fit, but the list buys a fourth bar for the 500. NOTES.md allows
   it, and it was rare: 2 of 300 such jobs.
7. **Planning very many lengths is slow, and other changes to the rack wait for it.** With three
   lengths both in stock and in the yard, 100 rows of one material take 1 s, and 500 take 6 s. With
   ten of each, 2,000 rows take 100 s, which is far beyond a harrow or a trailer.
8. **Ditto marks in a hand-typed job file can drop a row.** If two rows end in a lone `"`, in a
   column that isn't read, such as `note`, CSV makes them one row. The second row's pieces are left
   out with no warning. A spreadsheet saves such marks safely.

## 2027-01-07, at 116d5d5

No bug found. This review looked where the one above didn't, and that one's questions still stand.

### What was tried
- 200 workshops of 600 steps each, in three materials, through the built program and against a new
  model. They had many lists out at once, `release`, `cancel`, reused names, `--list`, `--missing`,
  offcuts that weren't listed, `measure`, `remove`, and changes to the saw, stock and yard under a
  list. The advice agreed well past 50 jobs. Dry runs matched, and no refusal changed the file.
- 6,000 jobs with offcuts and two to four stocked lengths, often with over-long pieces. None bought
  more steel than one length alone would, or more once there were bars in the yard.
- 300 rack files from three builds from before lists were numbered. Their jobs carried on as they
  did in those builds, which refuse a newer file and leave it alone.
- A rack of 20,000 past jobs, 100 materials and 5,000 offcuts. The slowest command took under 2 s.
- A save that runs out of room, closed input and output, signals during a plan, a rack file that's
  replaced during one, and the program's own output or rack given as a job.
- Job names that look like options, numbers or JSON, lengths such as `1,200`, and job files with
  repeated, blank or missing columns, tabs, inch marks or old Mac line ends.
- README.md's steps for recording the work from a withdrawn sheet.

### For the owner to decide
These break no rule in SPEC.md, README.md or NOTES.md, but could hurt. The likeliest are first. Each
has a 3 mm saw, and unless it says otherwise, 6000 mm bars and a job `a` for 4x1200.

1. **A stocktake while a list is at the saw takes its bars off twice.** The yard has 5x6000. Plan
   `a`, and let the cutter take its bar. `count … 4x6000`, which is what's standing there, and
   `confirm a`. `yard` then shows 3 where there are 4, so a bar will be bought for nothing. Should
   `count` and README.md say to include bars that are taken but not yet confirmed?
2. **An end is scrapped while another list buys a bar for a piece that it would supply.** After five
   jobs for 2x2997, count 1x6000, plan `a`, and plan `b` for 1x1100, whose bar is marked `buy`.
   `confirm a` says of its 1188 end "scrap: fits 1 of 7 recent jobs". Rule 6 only covers jobs that
   have no list. Should the advice also count pieces that a list has on bars to buy?
3. **Giving `--cut` only the piece that went wrong labels an end that doesn't exist.** One of the
   four comes out at 1150, and the cutter types `--cut 1=1150`. The end is labeled 4847 when it's
   really 1238, and the job asks for all four again. README.md does say to give all of a bar's
   pieces. Should a bar with fewer pieces than were listed get a line of its own in the output?
4. **A remark on an offcut that isn't listed leaves the listed one recorded as cut.** A job for
   1x1200 lists R1, of 1300, and the cutter uses R2, of 1400. `--cut R2=1200`, without
   `--cut 1=none`, strikes off R1 though it's still there, and labels a spare 1200 that doesn't
   exist. Likewise `--missing R11`, mistyped for R1, strikes off R11 and finishes the job with
   nothing cut. The output shows both, but they can't be undone. Should `--missing` be only for
   listed offcuts, and should an unlisted cut be refused when the job needs none of its pieces?
5. **`cancel` doesn't mention a list that's out.** If `a` has been cut from R1, of 5000, and is
   canceled before it's confirmed, the job is forgotten and the next list takes R1 at 5000. The
   message is "a is canceled, and its offcuts are free." Should it say to throw the sheet away, as
   `release` does, and how to record what was cut?
6. **A number of bars by itself is taken for a length.** With 10x6000 in the yard, `count … 12`,
   meaning twelve bars, replaces them with one bar of 12 mm. A section without its quotes goes the
   same way: `stock EN8 round 25 5000` stocks `round` in bars of 25 or 5000 mm. Both print what they
   did. Should a very short new bar be refused?
7. **`yard` may say to buy a length that can't be bought.** Count 1x7000, plan a job for 1x6500, and
   then `count … none`. The sheet and `yard` say to buy a 7000, though only 6000 is stocked. Should
   they say that the job needs planning again?
8. **A hard link to the rack file becomes a second rack** at the first save, with no warning. The
   two then give the same offcut, and the same list number, to different jobs. A symbolic link is
   safe. Should README.md say so?
