// Planning, releasing and canceling jobs.
import server/scenarios { read_file, run_command, write_file }
import ../main {
  expect_prints, expect_refused, harrow, in_workshop, output_of, plan_flat, with_harrow_planned,
  with_offcuts,
}

test "a cutting list takes offcuts before new bars, and reserves them" with scenarios {
  with_offcuts(() => {
    sheet = """
      Cutting list 1 for h1

      Part   Material           mm  Needed  To cut
      frame  E250 flat 50x10  1200       6       6
      brace  E250 flat 50x10   450       2       2
      tine   EN8 round 25      300       8       8

      E250 flat 50x10: 2 offcuts and 2 new bars
      Bar  Take    mm  Cut           Saw  Left  Advice
        1  R2     500  450             3    47  scrap: fits 0 of 1 recent job
        2  R1    1450  1200            3   247  scrap: fits 0 of 1 recent job
        3  new   6000  4x1200 + 450   15   735  keep: too few jobs to tell
        4  new   6000  1200            3  4797  keep: too long to scrap

      EN8 round 25: 1 offcut and 1 new bar
      Bar  Take    mm  Cut    Saw  Left  Advice
        5  R3     700  2x300    6    94  scrap: fits 0 of 1 recent job
        6  new   5000  6x300   18  3182  keep: too long to scrap

      Set all leftovers aside until the job is confirmed. The advice may change.
      """

    expect_prints("plan h1 harrow.csv", sheet)
    expect_prints("show h1", sheet)
    expect output_of("list").count("reserved for h1") == 3
    expect_refused("remove R1", 1, "R1 is reserved for h1: confirm or release that job first")
    expect run_command("plan h2 -", input: harrow).stdout.count(": 0 offcuts") == 2
  })
}

test "a dry run shows the same list, and saves nothing" with scenarios {
  with_offcuts(() => {
    saved = read_file("rack.json")
    preview = output_of("plan h1 harrow.csv --dry-run")
    expect read_file("rack.json") == saved
    sheet = output_of("plan h1 harrow.csv").replace("Cutting list 1 for", "Cutting list for")
    expect preview == "DRY RUN: nothing has been saved or reserved.\n\n{sheet}"
  })
}

test "a job that can't be planned in full reserves nothing" with scenarios {
  with_offcuts(() => {
    write_file("long.csv", "{harrow}\naxle,EN8,round 25,5001,1")
    expect_refused(
      "plan h1 long.csv",
      1,
      "a piece of 5001 mm doesn't fit: new bars of EN8 round 25 are 5000 mm, and no free offcut is left for it",
    )
    write_file("typo.csv", "{harrow}\naxle,EN9,round 25,900,1")
    expect_refused(
      "plan h1 typo.csv",
      1,
      "EN9 round 25 isn't stocked: check its spelling with `offcuts setup`, or add it with `offcuts stock`",
    )
    write_file("meters.csv", "{harrow}\naxle,EN8,round 25,1.8,1")
    expect_refused(
      "plan h1 meters.csv",
      2,
      "meters.csv: line 5: the length has to be whole millimeters, from 1 to 100000",
    )
    expect_refused("plan h1 lost.csv", 2, `"lost.csv": no such file or folder`)
  })
}

test "a job whose ditto marks would join two rows is refused" with scenarios {
  in_workshop(() => {
    write_file(
      "d.csv",
      """
        grade,section,length,quantity,note
        E250,flat 50x10,1200,4,drill
        E250,flat 50x10,900,2,"
        E250,flat 50x10,450,2,"

        """,
    )
    expect_refused(
      "plan d d.csv {each("", "--dry-run")}",
      2,
      `d.csv: line 3: a lone " opens a cell that runs on to a later line: if it's a ditto mark, write the words out`,
    )
  })
}

// The advice goes by the latest jobs, so the file has to keep their order.
test "jobs stay in the order that they came, and a name isn't used twice" with scenarios {
  in_workshop(() => {
    for name in ["z", "m", "a", "ਟਰਾਲੀ", "7"] { _ = output_of("plan {name} harrow.csv") }
    _ = output_of("cancel m")
    expect output_of("jobs").lines().map(line => "{line.cut(' ').0}")
      == ["Job", "z", "a", "ਟਰਾਲੀ", "7"]
    expect_refused(
      "plan a harrow.csv",
      1,
      "there's a job called a already: leave out the file to plan what it still needs, or name a new job",
    )
  })
}

test "releasing and canceling free a job's offcuts" with scenarios {
  with_offcuts(() => {
    listing = output_of("list")
    sheet = output_of("plan h1 harrow.csv")
    expect_refused("plan h1", 1, "h1 has a cutting list already: see it with `offcuts show`")
    _ = output_of("release h1")
    expect output_of("list").count("keep: a waiting job needs it") == 3
    expect_prints("jobs", "Job  Pieces  Cut  Status\nh1       16    0  waiting")
    expect output_of("plan h1") == sheet.replace("Cutting list 1 for", "Cutting list 2 for")
    _ = output_of("cancel h1")
    expect output_of("list") == listing
    expect_prints("jobs", "There are no jobs yet.")
  })
}

test "canceling a job that's partly cut keeps what was cut on record" with scenarios {
  with_harrow_planned(() => {
    _ = output_of("confirm h1 --cut 5=none --cut 6=300")
    _ = output_of("cancel h1")
    expect_prints("jobs", "Job  Pieces  Cut  Status\nh1        9    9  finished")
  })
}

test "a canceled job whose pieces were all miscut still has its leftovers and its name"
    with scenarios {
  in_workshop(() => {
    _ = plan_flat("h1", ["1200,2"])
    _ = output_of("confirm h1 --cut 1=2x1150")
    _ = output_of("cancel h1")
    expect output_of("labels --job h1").count("from h1") == 3
    expect_prints("jobs", "Job  Pieces  Cut  Status\nh1        0    0  finished")
    expect_refused(
      "plan h1 job.csv",
      1,
      "there's a job called h1 already: leave out the file to plan what it still needs, or name a new job",
    )
  })
}
