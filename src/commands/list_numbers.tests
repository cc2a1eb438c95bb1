// The numbers on cutting lists, and confirming after a list is withdrawn.
import server/scenarios { read_file, run_command, write_file }
import ../main {
  e250, expect_prints, expect_refused, harrow, heading_of, in_workshop, list_needed, output_of,
  plan_flat, rows_of, with_harrow_planned, with_late_offcut, wrong_list,
}

test "lists are numbered through the whole rack, and only those that are saved" with scenarios {
  in_workshop(() => {
    write_file("long.csv", "{harrow}\naxle,EN8,round 25,5001,1")
    expect heading_of("plan h1 harrow.csv") == "Cutting list 1 for h1"
    expect output_of("plan h2 harrow.csv --dry-run").contains("\nCutting list for h2\n")
    expect run_command("plan h2 long.csv").exit_code == 1
    expect heading_of("plan h2 harrow.csv") == "Cutting list 2 for h2"
    _ = output_of("cancel h2")
    expect heading_of("plan h2 harrow.csv") == "Cutting list 3 for h2"
    expect heading_of("show h1") == "Cutting list 1 for h1"
    _ = output_of("confirm h1 --cut 1=none")
    expect heading_of("plan h1") == "Cutting list 4 for h1"
  })
}

test "--list has to be the number of that job's current list" with scenarios {
  with_harrow_planned(() => {
    confirm = each("confirm", "confirm --dry-run")
    _ = output_of("plan h2 harrow.csv")
    for number in [2, 3] {
      message = wrong_list(number, "h1 has a different cutting list now")
      expect_refused("{confirm} h1 --list {number}", 1, message)
    }

    _ = output_of("confirm h1 --list 1 --cut 1=none")
    expect_refused("{confirm} h1 --list 1", 1, wrong_list(1, "h1 has no cutting list"))
    expect output_of("confirm h2 --list 2").contains("h2 is finished.")
    expect_refused("{confirm} h2 --list 2", 1, wrong_list(2, "h2 is finished"))
    expect_refused("{confirm} h3 --list 2", 1, wrong_list(2, "there's no job called h3"))
  })
}

test "--list takes one whole number from 1 up" with scenarios {
  with_harrow_planned(() => {
    saved = read_file("rack.json")
    number = each("0", "-1", "1.0", "one", "R1", "''", "", "2 --list 1")
    expect run_command("confirm h1 --list {number}").exit_code == 2
    expect read_file("rack.json") == saved
  })
}

test "work from a withdrawn sheet isn't recorded as the list that replaced it" with scenarios {
  with_late_offcut(() => {
    (withdraw, plan_again) = each(("release a", "plan a"), ("cancel a", "plan a job.csv"))
    _ = output_of(withdraw)
    expect_prints(plan_again, """
      Cutting list 2 for a

      Part  Material          mm  Needed  To cut
            E250 flat 50x10  450       4       4

      E250 flat 50x10: 1 offcut and 0 new bars
      Bar  Take    mm  Cut    Saw  Left  Advice
        1  R1    2000  4x450   12   188  scrap: fits 0 of 1 recent job

      Set all leftovers aside until the job is confirmed. The advice may change.
      """)

    for confirm in ["confirm a", "confirm a --dry-run"] {
      expect_refused(confirm, 1, list_needed("a has a different cutting list now"))
    }

    expect plan_flat("b", ["50,100"]).starts_with("Cutting list 3 for b\n")
    expect_refused("confirm a --list 3", 1, wrong_list(3, "a has a different cutting list now"))
    expect_prints(
      "confirm a --list 2",
      """
        Bar  Took    mm  Good pieces  Saw  Left  What to do
          1  R1    2000  4x450         12   188  scrap: fits 1 of 2 recent jobs

        a is finished.
        """,
    )
  })
}

test "--list is needed from a withdrawal until that name's next confirmation" with scenarios {
  with_harrow_planned(() => {
    _ = output_of("plan h2 harrow.csv")
    _ = output_of("release h1")
    expect_refused("confirm h1", 1, list_needed("h1 has no cutting list"))
    _ = output_of("cancel h1")
    expect_refused("confirm h1", 1, list_needed("there's no job called h1"))
    expect output_of("confirm h2").contains("h2 is finished.")

    _ = output_of("plan h1 harrow.csv")
    _ = output_of("confirm h1 --list 3 --dry-run")
    expect_refused("confirm h1 --list 3 --missing 9", 1, "bar 9 isn't on the cutting list")
    expect_refused("confirm h1", 1, list_needed("h1 has a different cutting list now"))

    _ = output_of("confirm h1 --list 3 --cut 1=none")
    _ = output_of("plan h1")
    expect output_of("confirm h1").contains("h1 is finished.")
  })
}

test "canceling a job that has no list out withdraws nothing" with scenarios {
  with_late_offcut(() => {
    _ = output_of("confirm a --cut 1=none")
    _ = output_of("cancel a")
    _ = plan_flat("a", ["50,100"])
    expect output_of("confirm a").contains("a is finished.")
  })
}

test "work from a withdrawn sheet can be recorded as README.md says" with scenarios {
  with_late_offcut(() => {
    _ = output_of("release a")
    _ = output_of("plan a")
    is_counted = each(false, true)
    if is_counted { _ = output_of("count {e250} 2x6000") }
    _ = output_of("add {e250} 6000 {if is_counted { "--from-yard" } else { "" }}")
    expect output_of("confirm a --list 2 --cut 1=none --cut R2=4x450").contains("a is finished.")
    expect not is_counted or rows_of("yard") == ["E250 flat 50x10 6000 1 0 0"]
    expect_prints(
      "list",
      """
        Label  Material           mm  Advice
        R3     E250 flat 50x10  4188  keep: too long to scrap
        R1     E250 flat 50x10  2000  keep: too long to scrap
        """,
    )
  })
}
