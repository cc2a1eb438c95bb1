// The advice to keep or scrap, on a sheet, in a confirmation and in `list`.
import server/scenarios
import ../main {
  bars_on, e250, expect_prints, in_workshop, output_of, plan_flat, rows_of, with_harrow_planned,
}

test "the next job is cut from the last one's leftovers" with scenarios {
  with_harrow_planned(() => {
    _ = output_of("confirm h1")
    sheet = output_of("plan h2 harrow.csv")
    expect sheet.contains("E250 flat 50x10: 2 offcuts and 1 new bar\n")
    expect sheet.contains("EN8 round 25: 1 offcut and 0 new bars\n")
    expect sheet.contains("758  keep: fits 2 of 2 recent jobs\n")
  })
}

test "an end that would be scrap is kept while another job is waiting for it" with scenarios {
  with_harrow_planned(() => {
    _ = plan_flat("pins", ["247,1"])
    expect output_of("show h1").contains("247  keep: saves pins a new bar\n")
    expect output_of("confirm h1 --dry-run").contains("247  label R4, keep: saves pins a new bar\n")

    _ = output_of("release pins")
    expect output_of("show h1").contains("247  keep: a waiting job needs it\n")
    record = output_of("confirm h1")
    expect record.contains("247  label R4, keep: a waiting job needs it\n")
    expect record.contains(" 47  scrap: fits 0 of 2 recent jobs\n")
    expect output_of("plan pins").contains("1 offcut and 0 new bars")
  })
}

test "an end is kept for a waiting job just if it measures long enough" with scenarios {
  with_harrow_planned(() => {
    _ = plan_flat("pins", ["248,1"])
    _ = output_of("release pins")
    for (remarks, row) in [
      ("", "3 247 scrap: fits 0 of 2 recent jobs"),
      ("--left 2=248", "2 248 label R4, keep: a waiting job needs it"),
      ("--left 2=248 --scrap 2", "2 248 scrap: the cutter's choice"),
    ] {
      expect rows_of("confirm h1 --dry-run {remarks}").has("2 R1 1450 1200 {row}")
    }

    expect rows_of("confirm h1 --left 3=247")[2]
      == "3 new 6000 4x1200 + 450 503 247 scrap: fits 0 of 2 recent jobs"
  })
}

// After five jobs that left nothing, an end of under 2000 mm is scrap unless a job could use it.
fn with_past_jobs(scene: fn()) {
  in_workshop(() => {
    for number in 1..=5 {
      _ = plan_flat("p{number}", ["2997,2"])
      _ = output_of("confirm p{number}")
    }

    scene()
  })
}

test "an end is kept if it would save another job's list a new bar" with scenarios {
  with_past_jobs(() => {
    _ = output_of("count {e250} 1x6000")
    _ = plan_flat("a", ["1200,4"])
    _ = plan_flat("b", ["1100,1"])
    expect bars_on("show b") == ["buy 6000"]
    expect_prints(
      "confirm a",
      """
        Bar  Took    mm  Good pieces  Saw  Left  What to do
          1  new   6000  4x1200        12  1188  label R1, keep: saves b a new bar

        a is finished.

        +-----------------------------
        | R1   1188 mm
        | E250 flat 50x10
        | from a
        +-----------------------------
        """,
    )

    // No list changes by itself.
    expect bars_on("show b") == ["buy 6000"]
    _ = output_of("release b")
    expect bars_on("plan b") == ["R1 1188"]
  })
}

test "a sheet's advice counts the other jobs' lists, and list counts them all" with scenarios {
  with_past_jobs(() => {
    expect plan_flat("a", ["1500,4"]).contains("1491  scrap: fits 0 of 6 recent jobs\n")
    _ = output_of("add {e250} 1500 1499")
    expect rows_of("list") == [
      "R1 E250 flat 50x10 1500 keep: saves a a new bar",
      "R2 E250 flat 50x10 1499 scrap: fits 0 of 6 recent jobs",
    ]

    // An end of 1491 holds both of b's pieces only if b's own list has a 1 mm saw.
    _ = output_of("remove R1 R2")
    _ = plan_flat("b", ["745,2"])
    expect output_of("show a").contains("1491  scrap: fits 1 of 7 recent jobs\n")
    _ = output_of("saw 1")
    expect output_of("show a").contains("1491  scrap: fits 1 of 7 recent jobs\n")
    _ = output_of("release b")
    _ = output_of("plan b")
    _ = output_of("saw 3")
    expect output_of("show a").contains("1491  keep: saves b a new bar\n")
    expect plan_flat("c", ["1500,3"]).contains("1491  keep: saves b a new bar\n")
  })
}

test "a miscut or measured end can save a bar too, unless it's spoiled or scrapped" with scenarios {
  with_past_jobs(() => {
    _ = plan_flat("a", ["1200,4"])
    _ = plan_flat("b", ["1190,1"])
    for (remarks, row) in [
      ("", "1 new 6000 4x1200 12 1188 scrap: fits 0 of 7 recent jobs"),
      ("--left 1=1190", "1 new 6000 4x1200 10 1190 label R1, keep: saves b a new bar"),
      ("--left 1=1190 --scrap 1", "1 new 6000 4x1200 10 1190 scrap: the cutter's choice"),
      ("--cut 1=3x1200+1199", "1199 label R1, keep: saves b a new bar (miscut)"),
      ("--spoiled 1=1200", "1200 scrap: spoiled"),
    ] {
      expect rows_of("confirm a --dry-run {remarks}").has(row)
    }
  })
}
