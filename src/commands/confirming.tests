// Confirming a list, with mistakes, backwards terms and offcuts that weren't listed.
import server/scenarios { read_file, run_command, write_file }
import ../main {
  backwards, e250, en8, expect_prints, expect_refused, in_workshop, output_of, plan_flat, surplus,
  with_harrow_planned, with_late_offcut,
}

test "confirming uses up the offcuts, and labels the leftovers that are kept" with scenarios {
  with_harrow_planned(() => {
    expect_prints(
      "confirm h1",
      """
        Bar  Took    mm  Good pieces   Saw  Left  What to do
          1  R2     500  450             3    47  scrap: fits 0 of 1 recent job
          2  R1    1450  1200            3   247  scrap: fits 0 of 1 recent job
          3  new   6000  4x1200 + 450   15   735  label R4, keep: too few jobs to tell
          4  new   6000  1200            3  4797  label R5, keep: too long to scrap
          5  R3     700  2x300           6    94  scrap: fits 0 of 1 recent job
          6  new   5000  6x300          18  3182  label R6, keep: too long to scrap

        h1 is finished.

        +-----------------------------
        | R4   735 mm
        | E250 flat 50x10
        | from h1
        +-----------------------------
        | R5   4797 mm
        | E250 flat 50x10
        | from h1
        +-----------------------------
        | R6   3182 mm
        | EN8 round 25
        | from h1
        +-----------------------------
        """,
    )

    expect output_of("labels") == output_of("labels R5 R4 R6")
    _ = output_of("add {en8} 100")
    expect output_of("labels --job h1") == output_of("labels R5 R4 R6")
    expect_refused(each("confirm h1", "plan h1", "cancel h1"), 1, "h1 is finished")
  })
}

test "a dry run of confirm saves nothing, and prints no labels" with scenarios {
  with_harrow_planned(() => {
    saved = read_file("rack.json")
    preview = output_of("confirm h1 --dry-run")
    expect preview.starts_with("DRY RUN") and preview.ends_with("h1 is finished.\n")
    expect read_file("rack.json") == saved
  })
}

test "mistakes are accounted for, and the next list makes up what they cost" with scenarios {
  with_harrow_planned(() => {
    remarks =
      "--missing R2 --cut 3=3x1200+1250+450 --scrap 4 --cut 5=none --spoiled 6=2x300 --keep 2"
    expect output_of("confirm h1 {remarks}").cut_text("\n+--").0 == """
      Bar  Took    mm  Good pieces   Saw  Left  What to do
        2  R1    1450  1200            3   247  label R4, keep: the cutter's choice
        3  new   6000  3x1200 + 450   15   685  label R5, keep: a waiting job needs it
                                          1250  label R6, keep: a waiting job needs it (miscut)
        4  new   6000  1200            3  4797  scrap: the cutter's choice
        6  new   5000  4x300          18  3182  label R7, keep: a waiting job needs it
                                           300  scrap: spoiled
                                           300  scrap: spoiled

      R2 is missing, and is off the rack.
      R3 wasn't cut, and keeps its label.

      h1 still needs these. Plan it again, with no file, to cut them.
      Part   Material           mm  Needed  To cut
      frame  E250 flat 50x10  1200       6       1
      brace  E250 flat 50x10   450       2       1
      tine   EN8 round 25      300       8       4

      """

    expect_refused("confirm h1", 1, "h1 has no cutting list: make one with `offcuts plan`")
    expect output_of("plan h1").count("2 offcuts and 0 new bars") == 2
    expect output_of("confirm h1").contains("h1 is finished.")
  })
}

test "a confirmation with a bad remark records nothing" with scenarios {
  with_harrow_planned(() => {
    expect_refused(
      "confirm h1 --cut 1=450+48",
      1,
      "bar 1 is too short for those pieces and their saw cuts",
    )
    expect_refused("confirm h1 --missing 7", 1, "bar 7 isn't on the cutting list")
    expect_refused("confirm h1 --cut 1=4.5", 2, "4.5 isn't lengths in mm, such as 3x1200+450")
    expect_refused("confirm h1 --keep first", 2, "first isn't a bar's number or a label")
    expect_refused("confirm h2", 1, "there's no job called h2")
  })
}

test "of several refusals that apply, the same one always comes first" with scenarios {
  with_harrow_planned(() => {
    _ = output_of("add {e250} 1300")
    for (remarks, start) in [
      // A backwards term comes first, then the list's bars in order, and then any others.
      ("--length 1=500 --cut 3=1200x4", "bar 3 has 1200x4"),
      ("--length 1=500 --cut R9=1200x4", "R9 isn't on the rack"),
      ("--cut 4=9000 --length 2=1450", "bar 2 is an offcut"),
      ("--cut R9=1200 --missing 4", "bar 4 is a new bar"),
      // Each of these is about one bar.
      ("--missing 1 --length 1=500", "bar 1 has remarks that contradict"),
      ("--missing 4 --spoiled 4=none", "bar 4 has remarks that contradict"),
      ("--length 1=500 --length 1=500", "bar 1 is an offcut"),
      ("--left 3=7 --left 3=7 --length 3=9 --length 3=9", "bar 3 is given more than one --length"),
      ("--cut 3=none --length 3=9 --left 3=7 --left 3=7", "bar 3 is given more than one --left"),
      ("--cut 1=600 --left 1=7 --left 1=7", "bar 1 is given more than one --left"),
      ("--cut 3=none --length 3=6000 --keep 3", "bar 3 wasn't cut"),
      ("--cut 1=600 --keep 1 --spoiled 1=9", "bar 1 is too short for those pieces"),
      ("--cut 1=500 --left 1=100 --spoiled 1=9", "bar 1 has no cut end"),
      ("--left 1=100 --spoiled 1=9", "bar 1 is too short for its pieces and that --left"),
      // A piece too many comes last.
      ("--cut R4=1200 --spoiled 6=9", "bar 6 didn't have that many pieces"),
    ] {
      outcome = run_command("confirm h1 {remarks}")
      expect outcome.exit_code == 1 and outcome.stderr.starts_with("offcuts: {start}")
    }
  })
}

test "a count and a length that are typed the wrong way round are refused" with scenarios {
  with_late_offcut(() => {
    for confirm in ["confirm a", "confirm a --dry-run"] {
      expect_refused("{confirm} --cut 1=450x4", 1, backwards("bar 1", 450, 4))
    }

    // These wouldn't fit on the bar either, but that isn't the cutter's mistake.
    expect_refused("confirm a --cut 1=450+1200x4", 1, backwards("bar 1", 1200, 4))

    _ = plan_flat("b", ["50,100"])
    expect_refused("confirm a --cut 1=99x50", 1, backwards("bar 1", 99, 50))
    expect output_of("confirm a --cut 1=4x450").contains("| R2   4188 mm\n")
  })
}

test "more spacers than their length are accepted for a job that asks for them" with scenarios {
  in_workshop(() => {
    _ = plan_flat("b", ["50,100"])
    expect_prints(
      "confirm b --cut 1=99x50",
      """
        Bar  Took    mm  Good pieces  Saw  Left  What to do
          1  new   6000  99x50        297   753  label R1, keep: a waiting job needs it

        b still needs these. Plan it again, with no file, to cut them.
        Part  Material         mm  Needed  To cut
              E250 flat 50x10  50     100       1

        +-----------------------------
        | R1   753 mm
        | E250 flat 50x10
        | from b
        +-----------------------------
        """,
    )
  })
}

// Bar 1 is the flat R1, and bar 2 is a new round one. R2 and R3 aren't on the list.
table Target  | typed: Str | shown: Str | is_flat: Bool {
  by_number   | "1"        | "bar 1"    | true
  by_label    | "R1"       | "bar 1"    | true
  new_bar     | "2"        | "bar 2"    | false
  stray_flat  | "R2"       | "R2"       | true
  stray_round | "R3"       | "R3"       | false
}

// With so few values, counts and lengths often tie, and often match what the job asks for.
type Tiny = Int where 1 <= it <= 4

test "a --cut is refused just if a term has more pieces than millimeters, of a piece not asked for" (
  flat: Tiny,
  round: Tiny,
  target: Target,
  terms: [(Tiny, Tiny); 2],
) with scenarios {
  in_workshop(() => {
    rows = "E250,flat 50x10,{flat},1\nEN8,round 25,{round},1"
    write_file("pins.csv", "grade,section,length,quantity\n{rows}")
    _ = output_of("add {e250} 1000")
    _ = output_of("plan pins pins.csv")
    _ = output_of("add {e250} 1000")
    _ = output_of("add {en8} 1000")

    typed = terms.map(((count, length)) => "{count}x{length}").join("+")
    listed = if target is :stray_flat | :stray_round {
      "--cut 1={flat} --cut 2={round}"
    } else {
      ""
    }

    command = "confirm pins --cut {target.typed}={typed} {listed}"
    asked = if target.is_flat { flat } else { round }
    if terms.first_where(((count, length)) => count > length and length != asked) is some(term) {
      expect_refused(command, 1, backwards(target.shown, term.0, term.1))
    } else {
      end = (if target == :new_bar { 5000 } else { 1000 })
        - terms.sum(((count, length)) => count * (length + 3))
      expect output_of(command).contains("   {end} mm\n")
    }
  })
}

test "a piece is still asked for once it's all cut, and --spoiled isn't second-guessed"
    with scenarios {
  in_workshop(() => {
    _ = plan_flat("b", ["50,100", "5990,1"])
    _ = output_of("confirm b --cut 1=100x50 --cut 2=none")
    _ = output_of("plan b")
    record = output_of("confirm b --cut 1=51x50+4x4+4 --spoiled 1=5x4")
    expect record.count("(miscut)") == 51 and record.count("scrap: spoiled") == 5
  })
}

test "an offcut that was taken by mistake counts only if it's the right steel" with scenarios {
  with_harrow_planned(() => {
    _ = output_of("add {e250} 1300")
    _ = output_of("add {en8} 1300")
    right = output_of("confirm h1 --cut 4=none --cut R4=1200 --dry-run")
    expect right.contains("The new bar 4 wasn't cut.") and right.contains("h1 is finished.")

    wrong = output_of("confirm h1 --cut 4=none --cut R5=1200")
    expect wrong.contains("frame  E250 flat 50x10  1200       6       1\n")
    expect wrong.contains("| R8   1200 mm\n| EN8 round 25\n")
  })
}

// Job c has 1200 on R1, which is 1300. R2 is 1400, and is free.
fn with_two_offcuts(scene: fn()) {
  in_workshop(() => {
    _ = output_of("add {e250} 1300 1400")
    expect plan_flat("c", ["1200,1"]).contains("1  R1    1300")
    scene()
  })
}

test "a listed offcut isn't struck off for a remark on one that isn't listed" with scenarios {
  with_two_offcuts(() => {
    confirm = each("confirm c", "confirm c --dry-run")
    expect_refused("{confirm} --cut R2=1200", 1, surplus("R2"))
    expect_refused(
      "{confirm} --missing R2",
      1,
      "R2 isn't on the cutting list: if it's really gone, take it off the rack with `offcuts remove`",
    )
  })
}

test "a piece that was really cut twice can be recorded" with scenarios {
  with_two_offcuts(() => {
    expect_prints(
      "confirm c --cut 1=1200 --cut R2=1200",
      """
        Bar  Took    mm  Good pieces  Saw  Left  What to do
          1  R1    1300  1200           3    97  scrap: fits 0 of 1 recent job
          -  R2    1400                 3   197  scrap: fits 0 of 1 recent job
                                           1200  label R3, keep: too few jobs to tell (miscut)

        c is finished.

        +-----------------------------
        | R3   1200 mm
        | E250 flat 50x10
        | from c
        +-----------------------------
        """,
    )
  })
}

test "an unlisted offcut is only doubted for a sound piece too many, that a bar is assumed to give"
    with scenarios {
  with_harrow_planned(() => {
    _ = output_of("add {e250} 3000")
    _ = output_of("add {en8} 3000")

    // Bars 2, 3 and 4 have 1200s.
    for remarks in [
      "--cut R4=1200 --cut 2=1200 --cut 4=1200",
      "--cut R4=2x1200 --cut 4=none",
      "--cut R4=2x1200 --spoiled R4=1200",
      "--cut R4=2x1200 --cut 2=1200 --cut 3=4x1200+450 --spoiled 4=1200",
      "--cut R4=1200+450 --cut 4=none",
    ] {
      expect_refused("confirm h1 {remarks}", 1, surplus("R4"))
    }

    for remarks in [
      "--cut R4=2x1200 --missing R1 --cut 3=4x1200+450 --cut 4=1200",
      "--cut R4=1200 --spoiled 3=1200",
      "--cut R4=1200 --spoiled R4=1200",
      "--cut R4=1199",
      "--cut R5=1200",
      "--cut 4=2x1200 --cut R4=450 --cut 1=none",
    ] {
      expect output_of("confirm h1 --dry-run {remarks}").ends_with("h1 is finished.\n")
    }

    // The listed bar that was replaced needn't have been bought.
    _ = output_of("count {e250} 1x6000")
    expect_refused("confirm h1 --cut R4=1200", 1, surplus("R4"))
  })
}
