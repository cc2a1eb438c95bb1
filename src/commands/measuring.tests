// Giving a new bar's real length with --length, and an end's with --left.
import server/scenarios { run_command, write_file }
import ../main {
  bars_on, channel, e250, expect_prints, expect_refused, in_workshop, output_of, plan_flat, rows_of,
  too_few, with_harrow_planned,
}

test "--length decides a new bar's sums and leftover, and which bar leaves the yard"
    with scenarios {
  with_harrow_planned(() => {
    _ = output_of("count {e250} 2x6000+5500+7300")
    remarks = "--length 3=7300 --cut 3=5x1200+450 --length 4=5500 --length 6=1815"
    record = rows_of("confirm h1 {remarks}")
    expect record[2..6] == [
      "3 new 7300 5x1200 + 450 18 832 label R4, keep: too few jobs to tell",
      "4 new 5500 3 4297 label R5, keep: too long to scrap",
      "1200 label R6, keep: too few jobs to tell (miscut)",
      "5 R3 700 2x300 6 94 scrap: fits 0 of 1 recent job",
    ]
    expect record[6] == "6 new 1815 6x300 15 0"
    expect rows_of("yard") == ["E250 flat 50x10 6000 2 0 0"]
  })
}

test "a --length that can't be true is refused" with scenarios {
  with_harrow_planned(() => {
    confirm = each("confirm h1", "confirm h1 --dry-run")
    _ = output_of("count {e250} 2x6000")
    _ = output_of("add {e250} 1300")
    for (remarks, message) in [
      ("1=500", "bar 1 is an offcut, and --length is only for new bars"),
      ("R1=1500", "bar 2 is an offcut, and --length is only for new bars"),
      ("R4=1300 --cut R4=1200", "R4 is an offcut, and --length is only for new bars"),
      ("4=6000 --cut 4=none", "bar 4 wasn't cut, so it can't be given a --length"),
      ("4=6000 --length 4=6000", "bar 4 is given more than one --length"),
      ("3=5261", "bar 3 is too short for those pieces and their saw cuts"),
      ("7=6000", "bar 7 isn't on the cutting list"),
    ] {
      expect_refused("{confirm} --length {remarks}", 1, message)
    }

    _ = output_of("count {e250} 1x6000")
    expect_refused("{confirm} --length 3=5262", 1, too_few(5262))
    for typed in ["0", "100001", "5.5", "1x5500", "none"] {
      expect_refused("{confirm} --length 3={typed}", 2, "{typed} isn't a length in mm")
    }

    expect run_command("{confirm} --length 5500").exit_code == 2
  })
}

test "a bar that was a little long leaves the yard as the bar that was listed" with scenarios {
  in_workshop(() => {
    _ = output_of("count {e250} 2x6000")
    _ = plan_flat("a", ["1200,4"])
    expect_prints(
      "confirm a --length 1=6022 --left 1=1210",
      """
        Bar  Took    mm  Good pieces  Saw  Left  What to do
          1  new   6022  4x1200        12  1210  label R1, keep: too few jobs to tell

        a is finished.

        +-----------------------------
        | R1   1210 mm
        | E250 flat 50x10
        | from a
        +-----------------------------
        """,
    )
    expect rows_of("yard") == ["E250 flat 50x10 6000 1 0 0"]
  })
}

test "an odd --length takes the listed bar last, and only if its own length has run out"
    with scenarios {
  in_workshop(() => {
    confirm = each("confirm a", "confirm a --dry-run")
    _ = plan_flat("a", ["5000,2"])
    _ = output_of("stock {e250} 5500 6000")
    for (bars, remarks, lacking) in [
      ("2x6000", "--length 1=5500", 5500),
      ("1x6000", "--length 1=6022", 6022),
      ("1x6000", "--length 2=6022 --length 1=6030", 6022),
      ("1x6000", "--length 1=6022 --length 2=6000", 6000),
      ("2x5500", "--length 1=5500 --length 2=6022", 6022),
    ] {
      _ = output_of("count {e250} {bars}")
      expect_refused("{confirm} {remarks}", 1, too_few(lacking))
    }

    _ = output_of("count {e250} 3x6000+6022")
    _ = output_of("confirm a --length 1=6022 --length 2=6022")
    expect rows_of("yard") == ["E250 flat 50x10 6000 2 0 0", "E250 flat 50x10 5500 0 0 0"]
  })
}

const braces = """
  part,grade,section,length,quantity
  brace,E250,flat 50x10,1200,5
  rail,E250,channel 100x50,3660,1
  cross,E250,channel 100x50,1830,1
  """

// Job a has 1200 on R1, 4x1200 on bar 2, and 3660 + 1830 on bar 3, whose steel is counted.
fn with_braces_planned(scene: fn()) {
  in_workshop(() => {
    _ = output_of("stock {channel} 6000")
    _ = output_of("add {e250} 1520")
    write_file("braces.csv", braces)
    expect bars_on("plan a braces.csv") == ["R1 1520", "new 6000", "new 6000"]
    _ = output_of("count {channel} 6000+6100")
    scene()
  })
}

test "a measured end is shown, advised on and labeled at that length" with scenarios {
  with_braces_planned(() => {
    expect_prints(
      "confirm a --cut 2=3x1200+1150 --left 2=1195 --dry-run",
      """
        DRY RUN: nothing has been saved or reserved.

        Bar  Took    mm  Good pieces  Saw  Left  What to do
          1  R1    1520  1200           3   317  label R2, keep: too few jobs to tell
          2  new   6000  3x1200        55  1195  label R3, keep: too few jobs to tell
                                           1150  label R4, keep: too few jobs to tell (miscut)
          3  new   6000  3660 + 1830    6   504  label R5, keep: too few jobs to tell

        a still needs these. Plan it again, with no file, to cut them.
        Part   Material           mm  Needed  To cut
        brace  E250 flat 50x10  1200       5       1
        """,
    )
    expect_prints(
      "confirm a --left 1=290 --keep 1 --dry-run",
      """
        DRY RUN: nothing has been saved or reserved.

        Bar  Took    mm  Good pieces  Saw  Left  What to do
          1  R1    1520  1200          30   290  label R2, keep: the cutter's choice
          2  new   6000  4x1200        12  1188  label R3, keep: too few jobs to tell
          3  new   6000  3660 + 1830    6   504  label R4, keep: too few jobs to tell

        a is finished.
        """,
    )

    expect_refused(
      "confirm a --cut 2=none --left 2=1100",
      1,
      "bar 2 has no cut end to keep or scrap",
    )
    expect_refused("confirm a --left 1=310 --left R1=310", 1, "bar 1 is given more than one --left")
    expect_refused("confirm a --left 1=0", 2, "0 isn't a length in mm")

    expect_prints(
      "confirm a --left R1=290 --left 2=1190 --length 3=6100 --left 3=580",
      """
        Bar  Took    mm  Good pieces  Saw  Left  What to do
          1  R1    1520  1200          30   290  scrap: fits 0 of 1 recent job
          2  new   6000  4x1200        10  1190  label R2, keep: too few jobs to tell
          3  new   6100  3660 + 1830   30   580  label R3, keep: too few jobs to tell

        a is finished.

        +-----------------------------
        | R2   1190 mm
        | E250 flat 50x10
        | from a
        +-----------------------------
        | R3   580 mm
        | E250 channel 100x50
        | from a
        +-----------------------------
        """,
    )
    expect_prints(
      "list",
      """
        Label  Material               mm  Advice
        R3     E250 channel 100x50   580  keep: too few jobs to tell
        R2     E250 flat 50x10      1190  keep: too few jobs to tell
        """,
    )
    expect_prints(
      "yard",
      """
        Material               mm  In yard  On lists  To buy
        E250 channel 100x50  6000        1         0       0
        """,
    )
  })
}

test "--left measures an offcut that isn't on the list, and leaves a spoiled piece as it is"
    with scenarios {
  with_harrow_planned(() => {
    _ = output_of("add {e250} 3000")
    record = rows_of("confirm h1 --left R4=550 --cut 4=none --cut R4=2x1200 --spoiled R4=1200")
    expect record[5..7]
      == ["- R4 3000 1200 50 550 label R7, keep: too few jobs to tell", "1200 scrap: spoiled"]
    expect output_of("labels R7").contains("| R7   550 mm\n")
  })
}

test "a measured end can take all of the saw's loss, and no more" with scenarios {
  with_harrow_planned(() => {
    for (remarks, most, row) in [
      ("--left 2", 250, "2 R1 1450 1200 0 250 scrap: fits 0 of 1 recent job"),
      ("--left 3", 750, "3 new 6000 4x1200 + 450 0 750 label R4, keep: too few jobs to tell"),
      (
        "--length 3=6100 --left 3",
        850,
        "3 new 6100 4x1200 + 450 0 850 label R4, keep: too few jobs to tell",
      ),
      (
        "--cut 3=4x1200+500 --left 3",
        700,
        "3 new 6000 4x1200 0 700 label R4, keep: a waiting job needs it",
      ),
    ] {
      expect rows_of("confirm h1 --dry-run {remarks}={most}").has(row)
      expect_refused(
        "confirm h1 {remarks}={most + 1}",
        1,
        "bar {row[..1]} is too short for its pieces and that --left, even with no saw loss",
      )
    }
  })
}

test "a --left that can't be true is refused" with scenarios {
  with_harrow_planned(() => {
    confirm = each("confirm h1", "confirm h1 --dry-run")
    _ = output_of("add {e250} 1300")
    for (remarks, message) in [
      ("1=2 --cut 1=498", "bar 1 has no cut end to keep or scrap"),
      ("6=3 --length 6=1818", "bar 6 has no cut end to keep or scrap"),
      ("R1=1400 --cut 2=none", "bar 2 has no cut end to keep or scrap"),
      ("R4=1300", "R4 has no cut end to keep or scrap"),
      ("1=40 --missing R2", "bar 1 has remarks that contradict each other"),
      ("3=700 --left 3=700", "bar 3 is given more than one --left"),
      ("R4=90 --left r4=80 --cut R4=1200", "R4 is given more than one --left"),
      ("3=100000", "bar 3 is too short for its pieces and that --left, even with no saw loss"),
      ("7=100", "bar 7 isn't on the cutting list"),
      ("R5=100", "R5 isn't on the rack"),
    ] {
      expect_refused("{confirm} --left {remarks}", 1, message)
    }

    for typed in ["0", "-5", "100001", "5.5", "1x700", "none"] {
      expect_refused("{confirm} --left 3={typed}", 2, "{typed} isn't a length in mm")
    }

    expect run_command("{confirm} --left 700").exit_code == 2
  })
}
