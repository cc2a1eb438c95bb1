// Finding the rack file, refusing a damaged one, and opening those that older versions saved.
import server/scenarios { read_file, run_command, write_file }
import ../main {
  backwards, bars_on, e250, en8, expect_prints, expect_refused, heading_of, in_workshop,
  list_needed, no_length, output_of, plan_flat, rows_of, surplus, with_harrow_planned,
  with_rack_file, write_flat_job, wrong_list,
}

test "--rack names another rack, which has to be started first" with scenarios {
  in_workshop(() => {
    expect_refused(
      "--rack yard.json {each("list", "saw 2")}",
      3,
      "there's no rack file here: name it with --rack, or start one with `offcuts init`",
    )

    _ = output_of("--rack yard.json init 0")
    expect_prints(
      "setup --rack yard.json",
      "The saw cut is 0 mm wide.\nNo material is stocked yet.",
    )
  })
}

fn saved_rack() -> Text { read_file("rack.json") else panic("the rack was saved") }

fn write_edited(saved: Str, was: Str, now: Str) {
  expect saved.contains(was)
  write_file("rack.json", saved.replace(was, now))
}

// Expects a command to refuse the rack file, and to leave it as it was.
fn expect_damaged(command: Str) {
  damaged = saved_rack()
  outcome = run_command(command)
  expect outcome.exit_code == 3 and outcome.stderr.contains("the rack file is damaged")
  expect saved_rack() == damaged
}

test "a damaged rack file is reported, and never overwritten" with scenarios {
  in_workshop(() => {
    _ = output_of("add {en8} 700")
    saved = saved_rack()
    damaged = each("", saved.first_bytes(40), saved.replace(`"next_label":2`, `"next_label":1`))
    write_file("rack.json", damaged)
    expect_damaged("add {en8} 500")
  })
}

test "a rack file that was edited to break a rule is refused" with scenarios {
  with_harrow_planned(() => {
    (was, now) = each(
      (`"leftover":47`, `"leftover":48`),
      (`"job":"h1"`, `"job":"h2"`),
      (`"label":2`, `"label":1`),
      (`"next_list":2`, `"next_list":1`),
    )
    write_edited(saved_rack(), was, now)
    expect_damaged("plan h2 harrow.csv")
  })
}

test "a rack file whose cutting list isn't what its job lacks is refused" with scenarios {
  with_harrow_planned(() => {
    (was, now) = each(
      (`"quantity":6`, `"quantity":7`),
      (`"quantity":6`, `"quantity":5`),
      (`"quantity":6,"cut":0`, `"quantity":6,"cut":1`),
      (`"length":450},"quantity"`, `"length":451},"quantity"`),
      (`"round 25"},"length":300}`, `"round 32"},"length":300}`),
      (
        `"pieces":[1200],"saw_loss":3,"leftover":4797`,
        `"pieces":[1199],"saw_loss":3,"leftover":4798`,
      ),
    )
    write_edited(saved_rack(), was, now)
    expect_refused(
      each("show h1", "confirm h1"),
      3,
      "the rack file is damaged, and has been left as it is: the cutting list for h1 isn't what that job lacks",
    )
  })
}

test "a rack file that was edited to use up the labels or drop a material is refused"
    with scenarios {
  in_workshop(() => {
    _ = output_of("plan h1 harrow.csv")
    saved = saved_rack()
    write_edited(saved, `"next_label":1`, `"next_label":9223372036854775807`)
    expect_refused("add {en8} 500", 1, "the rack file has no label numbers left")
    write_edited(saved, `"next_list":2`, `"next_list":9223372036854775807`)
    expect_refused("plan h2 harrow.csv", 1, "the rack file has no list numbers left")
    write_edited(saved, `"round 25"},[5000]`, `"round 32"},[5000]`)
    expect_refused(
      "confirm h1",
      1,
      "EN8 round 25 isn't stocked: check its spelling with `offcuts setup`, or add it with `offcuts stock`",
    )
  })
}

// This was saved before lists had numbers. Job a has 4x450 on a new bar, and R1 is free.
const unnumbered_rack = `{"saw_width":3,"stock":[[{"grade":"E250","section":"flat 50x10"},6000]],"offcuts":[[1,{"material":{"grade":"E250","section":"flat 50x10"},"length":2000}]],"next_label":2,"jobs":{"a":{"needs":[{"part":"","piece":{"material":{"grade":"E250","section":"flat 50x10"},"length":450},"quantity":4,"cut":0}],"cuttings":[{"bar":{"material":{"grade":"E250","section":"flat 50x10"},"length":6000,"saw_width":3,"pieces":[450,450,450,450],"saw_loss":12,"leftover":4188}}]}}}`

test "a list in an older rack file stays without a number, and can be confirmed" with scenarios {
  with_rack_file(unnumbered_rack, () => {
    expect plan_flat("b", ["50,100"]).starts_with("Cutting list 1 for b\n")
    expect heading_of("show a") == "Cutting list for a"
    expect output_of("confirm a").contains("| R2   4188 mm\n")
  })
}

test "no number names a list that has none" with scenarios {
  with_rack_file(unnumbered_rack, () => {
    expect_refused("confirm a --list 1", 1, wrong_list(1, "a has a different cutting list now"))
  })
}

test "withdrawing a list that has no number makes --list needed too" with scenarios {
  with_rack_file(unnumbered_rack, () => {
    write_flat_job("a.csv", ["450,4"])
    (withdraw, plan_again) = each(("release a", "plan a"), ("cancel a", "plan a a.csv"))
    _ = output_of(withdraw)
    expect heading_of(plan_again) == "Cutting list 1 for a"
    expect_refused("confirm a", 1, list_needed("a has a different cutting list now"))
    expect rows_of("confirm a --list 1")[0]
      == "1 R1 2000 4x450 12 188 scrap: fits 0 of 1 recent job"
  })
}

test "an unnumbered list is served first, and shows buy once its bar has been taken"
    with scenarios {
  with_rack_file(unnumbered_rack, () => {
    _ = output_of("remove R1")
    _ = output_of("count {e250} 6000")
    write_flat_job("spacers.csv", ["50,100"])
    expect bars_on("plan b spacers.csv") == ["buy 6000"] and bars_on("show a") == ["yard 6000"]
    _ = output_of(each("confirm b", "add {e250} 6000 --from-yard"))
    expect bars_on("show a") == ["buy 6000"]
  })
}

// This was saved while a material had one length. List 2, for job a, holds R1, and list 1 for that
// job was withdrawn.
const one_length_rack = `{"saw_width":3,"stock":[[{"grade":"E250","section":"flat 50x10"},6000]],"offcuts":[[1,{"material":{"grade":"E250","section":"flat 50x10"},"length":2000,"reservation":{"job":"a","position":0}}]],"next_label":2,"jobs":{"a":{"needs":[{"part":"","piece":{"material":{"grade":"E250","section":"flat 50x10"},"length":1900},"quantity":1,"cut":0},{"part":"","piece":{"material":{"grade":"E250","section":"flat 50x10"},"length":5000},"quantity":1,"cut":0}],"cuttings":[{"label":1,"bar":{"material":{"grade":"E250","section":"flat 50x10"},"length":2000,"saw_width":3,"pieces":[1900],"saw_loss":3,"leftover":97}},{"bar":{"material":{"grade":"E250","section":"flat 50x10"},"length":6000,"saw_width":3,"pieces":[5000],"saw_loss":3,"leftover":997}}],"list_number":2}},"next_list":3,"withdrawn":["a"]}`

test "a rack file from when a material had one length keeps all that it held" with scenarios {
  with_rack_file(one_length_rack, () => {
    sheet = output_of("show a")
    expect sheet.starts_with("Cutting list 2 for a") and sheet.contains("2  new   6000  5000")
    expect output_of("saw 3").ends_with("E250   flat 50x10         6000\n")
    _ = output_of("stock {e250} 5500 6500")
    expect output_of("show a") == sheet
    expect_refused("remove R1", 1, "R1 is reserved for a: confirm or release that job first")
    expect_refused("confirm a", 1, list_needed("a has a different cutting list now"))
    expect output_of("confirm a --list 2").contains("| R2   997 mm\n")
    expect plan_flat("b", ["50,100"]).starts_with("Cutting list 3 for b")
  })
}

test "an older rack file that was edited to break a rule is refused" with scenarios {
  (was, now) = each(
    (`"job":"a"`, `"job":"b"`),
    (`"next_label":2`, `"next_label":1`),
    (`"next_list":3`, `"next_list":2`),
    (`"flat 50x10"},6000`, `"flat 50x12"},6000`),
  )
  with_rack_file(one_length_rack.replace(was, now), () => expect_damaged("list"))
}

// This was saved in version 2 of the format. Job h has 450 on R2, 1200 on R1 and 4x1200 on a new
// bar that the yard lacks. R3 is free.
const empty_yard_rack = `{"stet_version":2,"saw_width":3,"stock":[[{"grade":"E250","section":"flat 50x10"},[6000]]],"offcuts":[[1,{"material":{"grade":"E250","section":"flat 50x10"},"length":1450,"reservation":{"job":"h","position":1}}],[2,{"material":{"grade":"E250","section":"flat 50x10"},"length":500,"reservation":{"job":"h","position":0}}],[3,{"material":{"grade":"E250","section":"flat 50x10"},"length":1300}]],"next_label":4,"jobs":{"h":{"needs":[{"part":"frame","piece":{"material":{"grade":"E250","section":"flat 50x10"},"length":1200},"quantity":5,"cut":0},{"part":"brace","piece":{"material":{"grade":"E250","section":"flat 50x10"},"length":450},"quantity":1,"cut":0}],"cuttings":[{"label":2,"bar":{"material":{"grade":"E250","section":"flat 50x10"},"length":500,"saw_width":3,"pieces":[450],"saw_loss":3,"leftover":47}},{"label":1,"bar":{"material":{"grade":"E250","section":"flat 50x10"},"length":1450,"saw_width":3,"pieces":[1200],"saw_loss":3,"leftover":247}},{"bar":{"material":{"grade":"E250","section":"flat 50x10"},"length":6000,"saw_width":3,"pieces":[1200,1200,1200,1200],"saw_loss":12,"leftover":1188}}],"list_number":1}},"next_list":2,"withdrawn":[],"yards":[[{"grade":"E250","section":"flat 50x10"},{"bars":[]}]]}`

test "a rack file of version 2 opens, and its job carries on" with scenarios {
  with_rack_file(empty_yard_rack, () => {
    expect_refused("confirm h --cut R3=1200", 1, surplus("R3"))
    expect_refused("confirm h --length 1=500 --cut 3=1200x4", 1, backwards("bar 3", 1200, 4))
    expect_refused("receive {e250} 6000x2+12", 1, no_length(12))
    expect_prints(
      "confirm h --missing R2 --spoiled R1=1200 --scrap 2 --cut 3=none",
      """
        Bar  Took    mm  Good pieces  Saw  Left  What to do
          2  R1    1450                 3   247  scrap: the cutter's choice
                                           1200  scrap: spoiled

        R2 is missing, and is off the rack.
        The new bar 3 wasn't cut.

        h still needs these. Plan it again, with no file, to cut them.
        Part   Material           mm  Needed  To cut
        frame  E250 flat 50x10  1200       5       5
        brace  E250 flat 50x10   450       1       1
        """,
    )

    expect_prints(
      "plan h",
      """
        Cutting list 2 for h

        Part   Material           mm  Needed  To cut
        frame  E250 flat 50x10  1200       5       5
        brace  E250 flat 50x10   450       1       1

        E250 flat 50x10: 1 offcut and 1 new bar
        Bar  Take    mm  Cut           Saw  Left  Advice
          1  R3    1300  1200            3    97  scrap: fits 0 of 1 recent job
          2  buy   6000  4x1200 + 450   15   735  keep: too few jobs to tell

        Set all leftovers aside until the job is confirmed. The advice may change.
        """,
    )

    expect_prints("cancel h", "h is canceled, and its offcuts are free.")
    expect_refused("confirm h", 1, list_needed("there's no job called h"))
    expect_prints(
      "labels",
      """
        +-----------------------------
        | R3   1300 mm
        | E250 flat 50x10
        +-----------------------------
        """,
    )
  })
}
