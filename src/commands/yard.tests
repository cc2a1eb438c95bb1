// Counting the yard, and sharing its bars among the lists.
import server/scenarios { run_command, write_file }
import ../main {
  bars_on, channel, e250, en8, expect_prints, expect_refused, in_workshop, no_length, output_of,
  rows_of, too_few, with_harrow_planned, with_rack_file, write_flat_job,
}

test "a delivery adds to the yard, and a count replaces it" with scenarios {
  in_workshop(() => {
    expect_prints("yard", "No material is counted yet.")
    expect rows_of("count en8 'Round 25' none") == ["EN8 round 25 5000 0 0 0"]
    expect_prints(
      "receive {e250} 10x6000+2x5500+6000",
      """
        Material           mm  In yard  On lists  To buy
        E250 flat 50x10  6000       11         0       0
        E250 flat 50x10  5500        2         0       0
        """,
    )

    _ = output_of("receive {e250} 3x5500+12000")
    _ = output_of("stock {e250} 4000")
    expect rows_of("yard") == [
      "E250 flat 50x10 12000 1 0 0",
      "E250 flat 50x10 6000 11 0 0",
      "E250 flat 50x10 5500 5 0 0",
      "E250 flat 50x10 4000 0 0 0",
      "EN8 round 25 5000 0 0 0",
    ]

    expect rows_of("count {e250} 2x5500")
      == ["E250 flat 50x10 5500 2 0 0", "E250 flat 50x10 4000 0 0 0"]
    expect rows_of("count {e250} none") == ["E250 flat 50x10 4000 0 0 0"]
  })
}

test "the yard shows what the lists that are out still lack, even of a length that's dropped"
    with scenarios {
  with_harrow_planned(() => {
    _ = output_of("stock {e250} 5500")
    expect rows_of("receive {e250} 1x6000")
      == ["E250 flat 50x10 6000 1 2 1", "E250 flat 50x10 5500 0 0 0"]
    expect rows_of("count {e250} none")[0] == "E250 flat 50x10 6000 0 2 2"
    expect rows_of("count {e250} 3x6000")[0] == "E250 flat 50x10 6000 3 2 0"
  })
}

test "bars that are backwards, too many or malformed are refused" with scenarios {
  in_workshop(() => {
    command = "{each("receive", "count")} {e250}"
    too_many = "the yard can't hold over 10000 bars of one material"
    for count in [11, 6000, 200_000, Int.max_value()] {
      message = "{count}x10 has more bars than millimeters: did you mean 10x{count}?"
      expect_refused("{command} 1x6000+{count}x10", 1, message)
    }

    expect_refused("{command} 10001x20000", 1, too_many)
    expect_refused("{command} 5001x6000+5000x5500", 1, too_many)
    for bars in ["0", "0x6000", "12+2x", "2x", "6000+", "1x100001", "2x5.5", "none+6000"] {
      expect_refused("{command} {bars}", 2, "{bars} isn't bars, such as 10x6000+2x5500")
    }

    expect_refused("receive {e250} none", 2, "none isn't bars, such as 10x6000+2x5500")
    expect run_command("{command.replace("E250", "E205")} 6000").exit_code == 1
    expect_prints("yard", "No material is counted yet.")

    _ = output_of("{command} 5000x5000+5000x6000")
    expect_refused("receive {e250} 1x10", 1, too_many)
    _ = output_of("receive {en8} 10x10")
    _ = output_of("count {e250} 10000x10000")
  })
}

test "a number of bars by itself isn't taken for a length" with scenarios {
  in_workshop(() => {
    _ = output_of("count {e250} 10x6000")
    expect_refused("{each("count", "receive")} {e250} 12", 1, no_length(12))
    expect rows_of("count {e250} 1x12")
      == ["E250 flat 50x10 6000 0 0 0", "E250 flat 50x10 12 1 0 0"]
  })
}

table Typed  | number: Int {
  least      | 1
  dozen      | 12
  just_under | 999
  meter      | 1000
  usual      | 6000
}

test "the yard only gains a bar of under a meter if its count was typed too" (
  terms: [(Bool, Typed); 3],
  is_delivery: Bool,
  is_spaced: Bool,
) with scenarios {
  in_workshop(() => {
    typed = terms.map(((has_count, term)) => "{if has_count { "1x" } else { "" }}{term.number}")
    bars = typed.join(if is_spaced { " + " } else { "+" })
    command = "{if is_delivery { "receive" } else { "count" }} {e250} '{bars}'"
    if terms.first_where(((has_count, term)) => not has_count and term.number < 1000)
        is some(slip) {
      expect_refused(command, 1, no_length(slip.1.number))
    } else {
      rows = rows_of(command)
      for (_, term) in terms {
        expect rows.has("E250 flat 50x10 {term.number} {terms.count(other => other.1 == term)} 0 0")
      }
    }
  })
}

test "add --from-yard moves bars to the rack, but only if they're all there" with scenarios {
  in_workshop(() => {
    expect_refused("add {e250} 6000 --from-yard", 1, too_few(6000))
    _ = output_of("count {e250} 2x6000+5500")
    expect_refused("add {e250} 6000 5000 --from-yard", 1, too_few(5000))
    expect_refused("add {e250} 5500 5500 --from-yard", 1, too_few(5500))

    expect output_of("add --from-yard {e250} 6000 5500") == output_of("labels R1 R2")
    _ = output_of("add {e250} 6000")
    expect rows_of("yard") == ["E250 flat 50x10 6000 1 0 0"]
  })
}

test "the new bars that are cut leave the yard, and have to be there" with scenarios {
  with_harrow_planned(() => {
    _ = output_of("count {e250} 1x6000+5x5500")
    for confirm in ["confirm h1", "confirm h1 --dry-run", "confirm h1 --spoiled 4=1200"] {
      expect_refused(confirm, 1, too_few(6000))
    }

    // Bar 6 is of a material that isn't counted.
    record = output_of("confirm h1 --cut 4=none")
    expect record.contains("3  new   6000") and record.contains("6  new   5000")
    expect rows_of("yard") == ["E250 flat 50x10 6000 0 0 0", "E250 flat 50x10 5500 5 0 0"]
  })
}

test "a delivery or a release turns buy into yard, from the top of the oldest list" with scenarios {
  with_harrow_planned(() => {
    _ = output_of("plan h2 harrow.csv")
    _ = output_of("count {e250} 1x6000")
    expect bars_on("show h1")
      == ["R2 500", "R1 1450", "yard 6000", "buy 6000", "R3 700", "new 5000"]
    expect bars_on("show h2") == ["buy 6000", "buy 6000", "new 5000"]

    _ = output_of("receive {e250} 2x6000")
    expect bars_on("show h1")[2..4] == ["yard 6000", "yard 6000"]
    expect bars_on("show h2") == ["yard 6000", "buy 6000", "new 5000"]

    // h1 is still the older job, but now has the newer list.
    _ = output_of("release h1")
    expect bars_on("plan h1 --dry-run")[2..4] == ["yard 6000", "buy 6000"]
    expect bars_on("plan h1")[2..4] == ["yard 6000", "buy 6000"]
    expect bars_on("show h2") == ["yard 6000", "yard 6000", "new 5000"]
  })
}

test "a piece that's longer than the stock needs a yard bar that no list has" with scenarios {
  in_workshop(() => {
    write_flat_job("axle.csv", ["7000,1"])
    _ = output_of("stock {e250} 6000 5500")
    _ = output_of("receive {e250} 12000")
    expect bars_on("plan a axle.csv") == ["yard 12000"]
    expect_refused(
      "plan b axle.csv",
      1,
      "a piece of 7000 mm doesn't fit: new bars of E250 flat 50x10 are 5500 or 6000 mm, and no free offcut is left for it",
    )

    _ = output_of("release a")
    expect bars_on("plan b axle.csv") == ["yard 12000"]
  })
}

type Crew = a | b | c
type Few = Int where 1 <= it <= 3

// Lengths are in steps of 2000 mm for a bar, and of 1900 mm for a piece.
type Errand =
  | plan(Crew, Few, Few)
  | confirm(Crew, Few?)
  | release(Crew)
  | receive(Few, Few)
  | count(Few, Few)
  | stock(Few, Few)

fn Errand.run(self) {
  command = match self {
    :plan(crew, size, quantity) => {
      write_flat_job("job.csv", ["{size * 1900},{quantity}"])
      _ = run_command("cancel {crew.name}")
      "plan {crew.name} job.csv"
    }
    :confirm(crew, some(size)) => "confirm {crew.name} --length 1={size * 2000}"
    :confirm(crew, none) => "confirm {crew.name}"
    :release(crew) => "release {crew.name}"
    :receive(count, size) => "receive {e250} {count}x{size * 2000}"
    :count(count, size) => "count {e250} {count}x{size * 2000}"
    :stock(one, other) => "stock {e250} {one * 2000} {other * 2000}"
  }

  // An errand may well be refused, such as confirming a job that has no list.
  expect run_command(command).exit_code <= 1
}

test "the sheets never promise more bars than the yard has, and mark buy just what it says to buy" (
  errands: [Errand; 10],
) with scenarios {
  in_workshop(() => {
    _ = output_of("count {e250} none")
    for errand in errands { errand.run() }

    names = rows_of("jobs").map(row => "{row.cut(' ').0}")
    bars = names.flat_map(name => bars_on("show {name}"))
    rows = rows_of("yard").map(row => row.words().list()[3..].filter_map(cell => cell.to_int()))
    for row in rows {
      [length, in_yard, on_lists, to_buy] = row else panic("a row has four numbers")
      promised = bars.count(bar => bar == "yard {length}")
      expect promised == min(in_yard, on_lists) and promised + to_buy == on_lists
      expect bars.count(bar => bar == "buy {length}") == to_buy
    }

    expect rows.sum(row => row[2]) == bars.count(bar => not bar.starts_with("R"))
  })
}

// The rack has a 2000 mm offcut, and was saved before there was a yard.
const channel_rack = `{"saw_width":3,"stock":[[{"grade":"E250","section":"channel 100x50"},6000]],"offcuts":[[1,{"material":{"grade":"E250","section":"channel 100x50"},"length":2000}]],"next_label":2,"jobs":{},"next_list":1,"withdrawn":[]}`

const rails = """
  part,grade,section,length,quantity
  rail,E250,channel 100x50,3660,2
  cross,E250,channel 100x50,1830,3
  """

const drawbars = """
  part,grade,section,length,quantity
  cross,E250,channel 100x50,1830,3
  drawbar,E250,channel 100x50,1400,4
  """

test "two jobs share a yard of one bar, and a delivery of another length is cut" with scenarios {
  with_rack_file(channel_rack, () => {
    write_file("a.csv", rails)
    write_file("b.csv", drawbars)
    expect_prints(
      "stock {channel} 6000 5500",
      "New bars of E250 channel 100x50 are 5500 or 6000 mm long.",
    )
    expect_prints(
      "count {channel} 1x6000",
      """
        Material               mm  In yard  On lists  To buy
        E250 channel 100x50  6000        1         0       0
        E250 channel 100x50  5500        0         0       0
        """,
    )

    expect_prints(
      "plan a a.csv",
      """
        Cutting list 1 for a

        Part   Material               mm  Needed  To cut
        rail   E250 channel 100x50  3660       2       2
        cross  E250 channel 100x50  1830       3       3

        E250 channel 100x50: 1 offcut and 2 new bars
        Bar  Take    mm  Cut          Saw  Left  Advice
          1  R1    2000  1830           3   167  scrap: fits 0 of 1 recent job
          2  yard  6000  3660 + 1830    6   504  keep: too few jobs to tell
          3  buy   5500  3660 + 1830    6     4  scrap: fits 0 of 1 recent job

        Set all leftovers aside until the job is confirmed. The advice may change.
        """,
    )

    expect_prints(
      "plan b b.csv",
      """
        Cutting list 2 for b

        Part     Material               mm  Needed  To cut
        cross    E250 channel 100x50  1830       3       3
        drawbar  E250 channel 100x50  1400       4       4

        E250 channel 100x50: 0 offcuts and 2 new bars
        Bar  Take    mm  Cut     Saw  Left  Advice
          1  buy   6000  4x1400   12   388  keep: too few jobs to tell
          2  buy   5500  3x1830    9     1  scrap: fits 0 of 2 recent jobs

        Set all leftovers aside until the job is confirmed. The advice may change.
        """,
    )

    expect_refused("confirm a", 1, too_few(5500).replace("flat 50x10", "channel 100x50"))
    expect_prints(
      "receive {channel} 1x6000",
      """
        Material               mm  In yard  On lists  To buy
        E250 channel 100x50  6000        2         2       0
        E250 channel 100x50  5500        0         2       2
        """,
    )

    expect_prints(
      "confirm a --length 3=6000",
      """
        Bar  Took    mm  Good pieces  Saw  Left  What to do
          1  R1    2000  1830           3   167  scrap: fits 0 of 2 recent jobs
          2  new   6000  3660 + 1830    6   504  label R2, keep: too few jobs to tell
          3  new   6000  3660 + 1830    6   504  label R3, keep: too few jobs to tell

        a is finished.

        +-----------------------------
        | R2   504 mm
        | E250 channel 100x50
        | from a
        +-----------------------------
        | R3   504 mm
        | E250 channel 100x50
        | from a
        +-----------------------------
        """,
    )

    expect_prints(
      "yard",
      """
        Material               mm  In yard  On lists  To buy
        E250 channel 100x50  6000        0         1       1
        E250 channel 100x50  5500        0         1       1
        """,
    )
  })
}
