// Helpers for the tests in commands/, which run the real main on a simulated machine.
import server/scenarios { CommandResult, read_file, run_command, write_file }

// Materials, as they're typed in a command.
pub const e250 = "E250 'flat 50x10'"
pub const en8 = "EN8 'round 25'"
pub const channel = "E250 'channel 100x50'"

pub const harrow = """
  part,grade,section,length,quantity
  frame,E250,flat 50x10,1200,6
  brace,E250,flat 50x10,450,2
  tine,EN8,round 25,300,8
  """

// Runs a command that has to succeed, and returns what it printed.
pub fn output_of(command: Str) -> Text {
  outcome = run_command(command)
  expect outcome == CommandResult { stdout: outcome.stdout }
  outcome.stdout
}

// The rows of a table, without its heading or its padding.
pub fn rows_of(command: Str) -> List<Text> {
  output_of(command).lines()[1..].map(line => line.words().list().join(" "))
}

pub fn heading_of(command: Str) -> Text { output_of(command).lines()[0] }

// The Take and mm of each bar on a sheet.
pub fn bars_on(command: Str) -> List<Text> {
  output_of(command).lines().filter_map(line => {
    words = line.words().list()
    _ = try (try words.first()).to_int()
    "{words[1]} {words[2]}"
  })
}

pub fn expect_prints(command: Str, lines: Str) { expect output_of(command) == "{lines}\n" }

// Expects a command to fail in this way, and to leave the rack as it was.
pub fn expect_refused(command: Str, exit_code: u8, message: Str) {
  saved = read_file("rack.json")
  expect run_command(command) == CommandResult { exit_code, stderr: "offcuts: {message}\n" }
  expect read_file("rack.json") == saved
}

// Writes a job of flat bar, from rows such as "1200,4".
pub fn write_flat_job(file: Str, rows: [Str]) {
  lines = rows.map(row => "E250,flat 50x10,{row}\n").join("")
  write_file(file, "grade,section,length,quantity\n{lines}")
}

// Plans a new job of flat bar, and returns its sheet.
pub fn plan_flat(name: Str, rows: [Str]) -> Text {
  write_flat_job("job.csv", rows)
  output_of("plan {name} job.csv")
}

// A machine that has only this rack file.
pub fn with_rack_file(saved: Str, scene: fn()) {
  scenarios.run(main, autostart: false, files: [("rack.json", saved)], scene)
}

// A workshop with a 3 mm saw and two materials, whose rack is empty.
pub fn in_workshop(scene: fn()) {
  scenarios.run(main, autostart: false, files: [("harrow.csv", harrow)], () => {
    _ = output_of("init 3")
    _ = output_of("stock {e250} 6000")
    _ = output_of("stock {en8} 5000")
    scene()
  })
}

// R1 and R2 are flat, and R3 is round.
pub fn with_offcuts(scene: fn()) {
  in_workshop(() => {
    _ = output_of("add {e250} 1450 500")
    _ = output_of("add {en8} 700")
    scene()
  })
}

pub fn with_harrow_planned(scene: fn()) {
  with_offcuts(() => {
    _ = output_of("plan h1 harrow.csv")
    scene()
  })
}

// List 1, for job a in job.csv, has 4x450 on a new bar. R1 came later, and is 2000 mm and free.
pub fn with_late_offcut(scene: fn()) {
  in_workshop(() => {
    _ = plan_flat("a", ["450,4"])
    _ = output_of("add {e250} 2000")
    scene()
  })
}

// These are the refusals that tests in several files expect.
pub fn wrong_list(number: Int, reason: Str) -> Text {
  "list {number} can't be confirmed, since {reason}: check the job with `offcuts show`"
}

pub fn list_needed(reason: Str) -> Text {
  "a list was withdrawn, and {reason}: give --list with the number on the sheet that was cut from"
}

pub fn backwards(bar: Str, count: Int, length: Int) -> Text {
  "{bar} has {count}x{length}, but the job asks for no pieces of {length} mm in that steel: did you mean {length}x{count}?"
}

pub fn surplus(label: Str) -> Text {
  "{label} gives the job more of a piece than it lacks: give --cut BAR=none for the bar that it replaced, or if the piece was cut twice, --cut for every listed bar that has it"
}

pub fn too_few(length: Int) -> Text {
  "the yard has too few {length} mm bars of E250 flat 50x10: record any that came with `offcuts receive`"
}

pub fn no_length(number: Int) -> Text {
  "{number} looks like a number of bars: give their length too, as in {number}x6000, or write 1x{number} for one bar of {number} mm"
}
