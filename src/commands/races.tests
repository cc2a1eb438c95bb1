// Commands that run at once, or that are cut short.
import tasks
import server/scenarios { check_all_or_nothing, check_concurrent, run_command, start_command }
import ../main {
  bars_on, e250, in_workshop, output_of, plan_flat, rows_of, with_harrow_planned, with_late_offcut,
  write_flat_job,
}

// R4 is free, and every one of these plans would take it.
table Change   | arguments: Str {
  plan_one     | "plan h2 harrow.csv"
  plan_another | "plan h3 harrow.csv"
  confirm      | "confirm h1 --spoiled 3=1200"
  cancel       | "cancel h1"
  remove       | "remove R4"
  measure      | "measure R4 400"
  add          | "add {e250} 1300"
  release      | "release h1"
  confirm_list | "confirm h1 --list 1"
  cut_unlisted | "confirm h1 --cut 4=none --cut R4=1200"
  receive      | "receive {e250} 2x6000"
  count        | "count {e250} 1x6000"
  from_yard    | "add {e250} 6000 --from-yard"
}

fn with_free_offcut(scene: fn()) {
  with_harrow_planned(() => {
    _ = output_of("add {e250} 2500")
    _ = output_of("count {e250} 2x6000")
    scene()
  })
}

test "two commands at once act as if one ran after the other" (first: Change, second: Change)
    with scenarios {
  with_free_offcut(() => check_concurrent(first.arguments, second.arguments))
}

test "of six jobs that are planned at once, one gets the offcut and all are saved" with scenarios {
  with_free_offcut(() => {
    sheets = tasks.map([2, 3, 4, 5, 6, 7], number => output_of("plan h{number} harrow.csv"))
    expect sheets.count(sheet => sheet.contains("R4")) == 1
    expect output_of("jobs").count("planned") == 7
    for number in 2..=7 {
      expect sheets.count(sheet => sheet.contains("list {number} for")) == 1
    }
  })
}

test "of six jobs that are planned at once, two get the yard's two bars" with scenarios {
  in_workshop(() => {
    write_flat_job("spacers.csv", ["50,100"])
    _ = output_of("count {e250} 2x7000")
    bars = tasks.map([1, 2, 3, 4, 5, 6], number => bars_on("plan j{number} spacers.csv")[0])
    expect bars.count(bar => bar == "yard 7000") == 2 and bars.count(bar => bar == "buy 6000") == 4
  })
}

test "of six jobs that are confirmed at once, only those that the yard has bars for are recorded"
    with scenarios {
  in_workshop(() => {
    for number in 1..=6 { _ = plan_flat("j{number}", ["50,100"]) }
    _ = output_of("count {e250} 2x6000")
    codes = tasks.map([1, 2, 3, 4, 5, 6], number => run_command("confirm j{number}").exit_code)
    expect codes.sorted() == [0, 0, 1, 1, 1, 1]
    expect rows_of("yard") == ["E250 flat 50x10 6000 0 4 4"]
  })
}

test "a confirmation that races with a new list never records that list" with scenarios {
  with_late_offcut(() => {
    _ = tasks.map([["release a", "plan a"], ["confirm a"]], commands => {
      commands.map(command => run_command(command))
    })

    expect output_of("labels R1").contains("R1   2000 mm")
  })
}

test "whatever fails, a plan is saved whole or not at all" with scenarios {
  with_free_offcut(() => check_all_or_nothing(Change.plan_one.arguments))
}

test "whatever fails, a confirmation is saved whole or not at all" with scenarios {
  with_free_offcut(() => check_all_or_nothing(Change.confirm.arguments))
}

test "labels that were lost on the way to the printer can be printed again" with scenarios {
  with_harrow_planned(() => {
    process = start_command("confirm h1")
    process.close_output()
    expect process.wait_for_exit(1m) == 4
    expect output_of("labels --job h1").count("from h1") == 3
  })
}
