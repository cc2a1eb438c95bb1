// Helpers for the tests in commands/, which run the real main on a simulated machine.
import unicode
import server/scenarios { CommandResult, read_file, run_command, write_file }

// Materials, as they're typed in a command.
pub const e250 = "E250 'flat 50x10'"
pub const en8 = "EN8 'round 25'"
pub const channel = "E250 'channel 100x50'"

pub const harrow = """
  part,grade,section,length,quantity
  frame,E250,flat 50x10,1200,6
  brace,E250,flat 50x10,450,2
  tine,EN8,round 25,300,8
  """

// Runs a command that has to succeed, and returns what it printed.
pub fn output_of(command: Str) -> Text {
  outcome = run_command(command)
  expect outcome == CommandResult { stdout: outcome.stdout }
  outcome.stdout
}

// The rows of a table, without its heading or its padding.
pub fn rows_of(command: Str) -> List<Text> {
  output_of(command).lines()[1..].map(line => line.words().list().join(" "))
}

pub fn heading_of(command: Str) -> Text { output_of(command).lines()[0] }

// The Take and mm of each bar on a sheet.
pub fn bars_on(command: Str) -> List<Text> {
  output_of(command).lines().filter_map(line => {
    words = line.words().list()
    _ = try (try words.first()).to_int()
    "{words[1]} {words[2]}"
  })
}

pub fn expect_prints(command: Str, lines: Str) { expect output_of(command) == "{lines}\n" }

// Expects a command to fail in this way, and to leave the rack as it was.
pub fn expect_refused(command: Str, exit_code: u8, message: Str) {
  saved = read_file("rack.json")
  expect run_command(command) == CommandResult { exit_code, stderr: "offcuts: {message}\n" }
  expect read_file("rack.json") == saved
}

// Writes a job of flat bar, from rows such as "1200,4".
pub fn write_flat_job(file: Str, rows: [Str]) {
  lines = rows.map(row => "E250,flat 50x10,{row}\n").join("")
  write_file(file, "grade,section,length,quantity\n{lines}")
}

// Plans a new job of flat bar, and returns its sheet.
pub fn plan_flat(name: Str, rows: [Str]) -> Text {
  write_flat_job("job.csv", rows)
  output_of("plan {name} job.csv")
}

// A machine that has only this rack file.
pub fn with_rack_file(saved: Str, scene: fn()) {
  scenarios.run(main, autostart: false, files: [("rack.json", saved)], scene)
}

// A workshop with a 3 mm saw and two materials, whose rack is empty.
pub fn in_workshop(scene: fn()) {
  scenarios.run(main, autostart: false, files: [("harrow.csv", harrow)], () => {
    _ = output_of("init 3")
    _ = output_of("stock {e250} 6000")
    _ = output_of("stock {en8} 5000")
    scene()
  })
}

// R1 and R2 are flat, and R3 is round.
fn with_offcuts(scene: fn()) {
  in_workshop(() => {
    _ = output_of("add {e250} 1450 500")
    _ = output_of("add {en8} 700")
    scene()
  })
}

pub fn with_harrow_planned(scene: fn()) {
  with_offcuts(() => {
    _ = output_of("plan h1 harrow.csv")
    scene()
  })
}

// List 1, for job a in job.csv, has 4x450 on a new bar. R1 came later, and is 2000 mm and free.
pub fn with_late_offcut(scene: fn()) {
  in_workshop(() => {
    _ = plan_flat("a", ["450,4"])
    _ = output_of("add {e250} 2000")
    scene()
  })
}

// These are the refusals that tests in several files expect.
pub fn wrong_list(number: Int, reason: Str) -> Text {
  "list {number} can't be confirmed, since {reason}: check the job with `offcuts show`"
}

pub fn list_needed(reason: Str) -> Text {
  "a list was withdrawn, and {reason}: give --list with the number on the sheet that was cut from"
}

pub fn backwards(bar: Str, count: Int, length: Int) -> Text {
  "{bar} has {count}x{length}, but the job asks for no pieces of {length} mm in that steel: did you mean {length}x{count}?"
}

pub fn surplus(label: Str) -> Text {
  "{label} gives the job more of a piece than it lacks: give --cut BAR=none for the bar that it replaced, or if the piece was cut twice, --cut for every listed bar that has it"
}

pub fn too_few(length: Int) -> Text {
  "the yard has too few {length} mm bars of E250 flat 50x10: record any that came with `offcuts receive`"
}

pub fn no_length(number: Int) -> Text {
  "{number} looks like a number of bars: give their length too, as in {number}x6000, or write 1x{number} for one bar of {number} mm"
}

test "the saw and the stock can be changed" with scenarios {
  in_workshop(() => {
    expect_prints("stock en8 'Round 25' 5500", "New bars of EN8 round 25 are 5500 mm long.")
    _ = output_of("saw 2")
    expect_prints(
      "setup",
      """
        The saw cut is 2 mm wide.
        Grade  Section     New bar, mm
        E250   flat 50x10         6000
        EN8    round 25           5500
        """,
    )
  })
}

test "a material has up to ten different lengths, which are printed shortest first" with scenarios {
  in_workshop(() => {
    ten = "10 9 8 7 6 5 4 3 2 1"
    expect output_of("stock {en8} {ten} 5").contains(" 1 or 2 or 3 or 4 or 5 or 6 or 7 or")
    expect_refused("stock {en8} {ten} 11", 2, "a material can have at most 10 lengths")
    expect run_command("stock {en8} {each("", "6000 0", "6000 100001")}").exit_code == 2

    expect_prints(
      "stock {en8} 6000 5500 6000",
      "New bars of EN8 round 25 are 5500 or 6000 mm long.",
    )
    expect_prints(
      "setup",
      """
        The saw cut is 3 mm wide.
        Grade  Section      New bar, mm
        E250   flat 50x10          6000
        EN8    round 25    5500 or 6000
        """,
    )
  })
}

test "offcuts are added, measured, listed and removed" with scenarios {
  in_workshop(() => {
    expect_prints("list", "The rack is empty.")
    labels = """
      +-----------------------------
      | R1   700 mm
      | EN8 round 25
      +-----------------------------
      | R2   400 mm
      | EN8 round 25
      +-----------------------------
      """

    expect_prints("add {en8} 700 400", labels)
    expect_prints("labels", labels)
    _ = output_of("add e250 'Flat 50 x 10' 900 1300")
    expect output_of("measure R3 1450") == output_of("labels r3")
    expect_prints("remove R1", "R1 is off the rack.")
    expect_prints(
      "list",
      """
        Label  Material           mm  Advice
        R3     E250 flat 50x10  1450  keep: too few jobs to tell
        R4     E250 flat 50x10  1300  keep: too few jobs to tell
        R2     EN8 round 25      400  keep: too few jobs to tell
        """,
    )
  })
}

test "a refused command changes nothing" with scenarios {
  in_workshop(() => {
    _ = output_of("add {en8} 700")
    expect_refused("remove R1 R2", 1, "R2 isn't on the rack")
    expect_refused("remove 1", 2, "1 isn't a label, such as R12")
    expect_refused("init 4", 3, "there's a rack file here already")
    expect_refused(
      "add EN8 'round 52' 700",
      1,
      "EN8 round 52 isn't stocked: check its spelling with `offcuts setup`, or add it with `offcuts stock`",
    )

    expect run_command("add {en8} {each("0", "-5", "12.5", "100001")}").exit_code == 2
  })
}

test "a cutting list takes offcuts before new bars, and reserves them" with scenarios {
  with_offcuts(() => {
    sheet = """
      Cutting list 1 for h1

      Part   Material           mm  Needed  To cut
      frame  E250 flat 50x10  1200       6       6
      brace  E250 flat 50x10   450       2       2
      tine   EN8 round 25      300       8       8

      E250 flat 50x10: 2 offcuts and 2 new bars
      Bar  Take    mm  Cut           Saw  Left  Advice
        1  R2     500  450             3    47  scrap: fits 0 of 1 recent job
        2  R1    1450  1200            3   247  scrap: fits 0 of 1 recent job
        3  new   6000  4x1200 + 450   15   735  keep: too few jobs to tell
        4  new   6000  1200            3  4797  keep: too long to scrap

      EN8 round 25: 1 offcut and 1 new bar
      Bar  Take    mm  Cut    Saw  Left  Advice
        5  R3     700  2x300    6    94  scrap: fits 0 of 1 recent job
        6  new   5000  6x300   18  3182  keep: too long to scrap

      Set all leftovers aside until the job is confirmed. The advice may change.
      """

    expect_prints("plan h1 harrow.csv", sheet)
    expect_prints("show h1", sheet)
    expect output_of("list").count("reserved for h1") == 3
    expect_refused("remove R1", 1, "R1 is reserved for h1: confirm or release that job first")
    expect run_command("plan h2 -", input: harrow).stdout.count(": 0 offcuts") == 2
  })
}

test "an offcut is found when its section is typed another way" with scenarios {
  (stocked, typed) = each(
    ("flat 50mmx10mm", "flat 50mm x 10mm"),
    ("angle 1½ x 1½", "angle 1½x1½"),
    ("round Ø25", "round ø25"),
    ("flat 40x5", "flat\u{a0}40x5"),
  )
  in_workshop(() => {
    _ = output_of("stock E250 '{stocked}' 6000")
    _ = output_of("add E250 '{stocked}' 5000")
    write_file("bar.csv", "grade,section,length,quantity\nE250,{typed},900,1")
    expect output_of("plan h1 bar.csv").contains("1 offcut and 0 new bars")
  })
}

table Shape | word: Str {
  flat      | "flat"
  box       | "box"
  tube      | "tube ø"
  gurmukhi  | "ਪੱਤੀ"
}

table Side   | figure: Str {
  five       | "5"
  fifty      | "50"
  metric     | "50mm"
  inches     | "2\""
  fraction   | "1½"
  eleven_two | "11/2"
  gurmukhi   | "੫੦"
}

data Section { shape: Shape, width: Side, depth: Side }

table Gap  | typed: Str {
  single   | " "
  double   | "  "
  no_break | "\u{a0}"
}

table Times | sign: Str {
  letter    | "x"
  cross     | "×"
  star      | "*"
}

// One person's way of typing.
data Habit { is_upper: Bool, gap: Gap, times: Times, gap_before_x: Bool, gap_after_x: Bool }

// The grade and the section.
fn Habit.types(self, section: Section) -> (Text, Text) {
  gap = @gap.typed
  before = if @gap_before_x { gap } else { "" }
  after = if @gap_after_x { gap } else { "" }
  grade = "en{gap}8"
  size = "{section.width.figure}{before}{@times.sign}{after}{section.depth.figure}"
  typed = "{section.shape.word}{gap}{size}"
  if @is_upper { (unicode.upper(grade), unicode.upper(typed)) } else { (grade, typed) }
}

fn Habit.arguments(self, section: Section) -> Text {
  (grade, typed) = @types(section)
  "'{grade}' '{typed}'"
}

test "a job gets an offcut just if it's the same steel, however each person types it" (
  on_rack: Section,
  other: Section?,
  habits: [Habit; 4],
) with scenarios {
  wanted = other else on_rack
  in_workshop(() => {
    _ = output_of("stock {habits[0].arguments(on_rack)} 6000")
    _ = output_of("stock {habits[1].arguments(wanted)} 5000")
    _ = output_of("add {habits[2].arguments(on_rack)} 1000")
    (grade, section) = habits[3].types(wanted)
    cells = "{grade},\"{section.replace("\"", "\"\"")}\""
    write_file("bar.csv", "grade,section,length,quantity\n{cells},900,2")
    sheet = output_of("plan h1 bar.csv")
    offcuts = if wanted == on_rack { "1 offcut" } else { "0 offcuts" }
    expect sheet.contains("{offcuts} and 1 new bar") and sheet.contains("new   5000")
  })
}

test "a dry run shows the same list, and saves nothing" with scenarios {
  with_offcuts(() => {
    saved = read_file("rack.json")
    preview = output_of("plan h1 harrow.csv --dry-run")
    expect read_file("rack.json") == saved
    sheet = output_of("plan h1 harrow.csv").replace("Cutting list 1 for", "Cutting list for")
    expect preview == "DRY RUN: nothing has been saved or reserved.\n\n{sheet}"
  })
}

test "releasing and canceling free a job's offcuts" with scenarios {
  with_offcuts(() => {
    listing = output_of("list")
    sheet = output_of("plan h1 harrow.csv")
    expect_refused("plan h1", 1, "h1 has a cutting list already: see it with `offcuts show`")
    _ = output_of("release h1")
    expect output_of("list").count("keep: a waiting job needs it") == 3
    expect_prints("jobs", "Job  Pieces  Cut  Status\nh1       16    0  waiting")
    expect output_of("plan h1") == sheet.replace("Cutting list 1 for", "Cutting list 2 for")
    _ = output_of("cancel h1")
    expect output_of("list") == listing
    expect_prints("jobs", "There are no jobs yet.")
  })
}

test "a job that can't be planned in full reserves nothing" with scenarios {
  with_offcuts(() => {
    write_file("long.csv", "{harrow}\naxle,EN8,round 25,5001,1")
    expect_refused(
      "plan h1 long.csv",
      1,
      "a piece of 5001 mm doesn't fit: new bars of EN8 round 25 are 5000 mm, and no free offcut is left for it",
    )
    write_file("typo.csv", "{harrow}\naxle,EN9,round 25,900,1")
    expect_refused(
      "plan h1 typo.csv",
      1,
      "EN9 round 25 isn't stocked: check its spelling with `offcuts setup`, or add it with `offcuts stock`",
    )
    write_file("meters.csv", "{harrow}\naxle,EN8,round 25,1.8,1")
    expect_refused(
      "plan h1 meters.csv",
      2,
      "meters.csv: line 5: the length has to be whole millimeters, from 1 to 100000",
    )
    expect_refused("plan h1 lost.csv", 2, `"lost.csv": no such file or folder`)
  })
}

test "canceling a job that's partly cut keeps what was cut on record" with scenarios {
  with_harrow_planned(() => {
    _ = output_of("confirm h1 --cut 5=none --cut 6=300")
    _ = output_of("cancel h1")
    expect_prints("jobs", "Job  Pieces  Cut  Status\nh1        9    9  finished")
  })
}

test "a canceled job whose pieces were all miscut still has its leftovers and its name"
    with scenarios {
  in_workshop(() => {
    _ = plan_flat("h1", ["1200,2"])
    _ = output_of("confirm h1 --cut 1=2x1150")
    _ = output_of("cancel h1")
    expect output_of("labels --job h1").count("from h1") == 3
    expect_prints("jobs", "Job  Pieces  Cut  Status\nh1        0    0  finished")
    expect_refused(
      "plan h1 job.csv",
      1,
      "there's a job called h1 already: leave out the file to plan what it still needs, or name a new job",
    )
  })
}

// The advice goes by the latest jobs, so the file has to keep their order.
test "jobs stay in the order that they came, and a name isn't used twice" with scenarios {
  in_workshop(() => {
    for name in ["z", "m", "a", "ਟਰਾਲੀ", "7"] { _ = output_of("plan {name} harrow.csv") }
    _ = output_of("cancel m")
    expect output_of("jobs").lines().map(line => "{line.cut(' ').0}")
      == ["Job", "z", "a", "ਟਰਾਲੀ", "7"]
    expect_refused(
      "plan a harrow.csv",
      1,
      "there's a job called a already: leave out the file to plan what it still needs, or name a new job",
    )
  })
}

test "a delivery adds to the yard, and a count replaces it" with scenarios {
  in_workshop(() => {
    expect_prints("yard", "No material is counted yet.")
    expect rows_of("count en8 'Round 25' none") == ["EN8 round 25 5000 0 0 0"]
    expect_prints(
      "receive {e250} 10x6000+2x5500+6000",
      """
        Material           mm  In yard  On lists  To buy
        E250 flat 50x10  6000       11         0       0
        E250 flat 50x10  5500        2         0       0
        """,
    )

    _ = output_of("receive {e250} 3x5500+12000")
    _ = output_of("stock {e250} 4000")
    expect rows_of("yard") == [
      "E250 flat 50x10 12000 1 0 0",
      "E250 flat 50x10 6000 11 0 0",
      "E250 flat 50x10 5500 5 0 0",
      "E250 flat 50x10 4000 0 0 0",
      "EN8 round 25 5000 0 0 0",
    ]

    expect rows_of("count {e250} 2x5500")
      == ["E250 flat 50x10 5500 2 0 0", "E250 flat 50x10 4000 0 0 0"]
    expect rows_of("count {e250} none") == ["E250 flat 50x10 4000 0 0 0"]
  })
}

test "the yard shows what the lists that are out still lack, even of a length that's dropped"
    with scenarios {
  with_harrow_planned(() => {
    _ = output_of("stock {e250} 5500")
    expect rows_of("receive {e250} 1x6000")
      == ["E250 flat 50x10 6000 1 2 1", "E250 flat 50x10 5500 0 0 0"]
    expect rows_of("count {e250} none")[0] == "E250 flat 50x10 6000 0 2 2"
    expect rows_of("count {e250} 3x6000")[0] == "E250 flat 50x10 6000 3 2 0"
  })
}

test "bars that are backwards, too many or malformed are refused" with scenarios {
  in_workshop(() => {
    command = "{each("receive", "count")} {e250}"
    too_many = "the yard can't hold over 10000 bars of one material"
    for count in [11, 6000, 200_000, Int.max_value()] {
      message = "{count}x10 has more bars than millimeters: did you mean 10x{count}?"
      expect_refused("{command} 1x6000+{count}x10", 1, message)
    }

    expect_refused("{command} 10001x20000", 1, too_many)
    expect_refused("{command} 5001x6000+5000x5500", 1, too_many)
    for bars in ["0", "0x6000", "12+2x", "2x", "6000+", "1x100001", "2x5.5", "none+6000"] {
      expect_refused("{command} {bars}", 2, "{bars} isn't bars, such as 10x6000+2x5500")
    }

    expect_refused("receive {e250} none", 2, "none isn't bars, such as 10x6000+2x5500")
    expect run_command("{command.replace("E250", "E205")} 6000").exit_code == 1
    expect_prints("yard", "No material is counted yet.")

    _ = output_of("{command} 5000x5000+5000x6000")
    expect_refused("receive {e250} 1x10", 1, too_many)
    _ = output_of("receive {en8} 10x10")
    _ = output_of("count {e250} 10000x10000")
  })
}

test "add --from-yard moves bars to the rack, but only if they're all there" with scenarios {
  in_workshop(() => {
    expect_refused("add {e250} 6000 --from-yard", 1, too_few(6000))
    _ = output_of("count {e250} 2x6000+5500")
    expect_refused("add {e250} 6000 5000 --from-yard", 1, too_few(5000))
    expect_refused("add {e250} 5500 5500 --from-yard", 1, too_few(5500))

    expect output_of("add --from-yard {e250} 6000 5500") == output_of("labels R1 R2")
    _ = output_of("add {e250} 6000")
    expect rows_of("yard") == ["E250 flat 50x10 6000 1 0 0"]
  })
}

test "the new bars that are cut leave the yard, and have to be there" with scenarios {
  with_harrow_planned(() => {
    _ = output_of("count {e250} 1x6000+5x5500")
    for confirm in ["confirm h1", "confirm h1 --dry-run", "confirm h1 --spoiled 4=1200"] {
      expect_refused(confirm, 1, too_few(6000))
    }

    // Bar 6 is of a material that isn't counted.
    record = output_of("confirm h1 --cut 4=none")
    expect record.contains("3  new   6000") and record.contains("6  new   5000")
    expect rows_of("yard") == ["E250 flat 50x10 6000 0 0 0", "E250 flat 50x10 5500 5 0 0"]
  })
}

test "a delivery or a release turns buy into yard, from the top of the oldest list" with scenarios {
  with_harrow_planned(() => {
    _ = output_of("plan h2 harrow.csv")
    _ = output_of("count {e250} 1x6000")
    expect bars_on("show h1")
      == ["R2 500", "R1 1450", "yard 6000", "buy 6000", "R3 700", "new 5000"]
    expect bars_on("show h2") == ["buy 6000", "buy 6000", "new 5000"]

    _ = output_of("receive {e250} 2x6000")
    expect bars_on("show h1")[2..4] == ["yard 6000", "yard 6000"]
    expect bars_on("show h2") == ["yard 6000", "buy 6000", "new 5000"]

    // h1 is still the older job, but now has the newer list.
    _ = output_of("release h1")
    expect bars_on("plan h1 --dry-run")[2..4] == ["yard 6000", "buy 6000"]
    expect bars_on("plan h1")[2..4] == ["yard 6000", "buy 6000"]
    expect bars_on("show h2") == ["yard 6000", "yard 6000", "new 5000"]
  })
}

type Crew = a | b | c

type Few = Int where 1 <= it <= 3

// Lengths are in steps of 2000 mm for a bar, and of 1900 mm for a piece.
type Errand =
  | plan(Crew, Few, Few)
  | confirm(Crew, Few?)
  | release(Crew)
  | receive(Few, Few)
  | count(Few, Few)
  | stock(Few, Few)

fn Errand.run(self) {
  command = match self {
    :plan(crew, size, quantity) => {
      write_flat_job("job.csv", ["{size * 1900},{quantity}"])
      _ = run_command("cancel {crew.name}")
      "plan {crew.name} job.csv"
    }
    :confirm(crew, some(size)) => "confirm {crew.name} --length 1={size * 2000}"
    :confirm(crew, none) => "confirm {crew.name}"
    :release(crew) => "release {crew.name}"
    :receive(count, size) => "receive {e250} {count}x{size * 2000}"
    :count(count, size) => "count {e250} {count}x{size * 2000}"
    :stock(one, other) => "stock {e250} {one * 2000} {other * 2000}"
  }

  // An errand may well be refused, such as confirming a job that has no list.
  expect run_command(command).exit_code <= 1
}

test "the sheets never promise more bars than the yard has, and mark buy just what it says to buy" (
  errands: [Errand; 10],
) with scenarios {
  in_workshop(() => {
    _ = output_of("count {e250} none")
    for errand in errands { errand.run() }

    names = rows_of("jobs").map(row => "{row.cut(' ').0}")
    bars = names.flat_map(name => bars_on("show {name}"))
    rows = rows_of("yard").map(row => row.words().list()[3..].filter_map(cell => cell.to_int()))
    for row in rows {
      [length, in_yard, on_lists, to_buy] = row else panic("a row has four numbers")
      promised = bars.count(bar => bar == "yard {length}")
      expect promised == min(in_yard, on_lists) and promised + to_buy == on_lists
      expect bars.count(bar => bar == "buy {length}") == to_buy
    }

    expect rows.sum(row => row[2]) == bars.count(bar => not bar.starts_with("R"))
  })
}

// The rack has a 2000 mm offcut, and was saved before there was a yard.
const channel_rack = `{"saw_width":3,"stock":[[{"grade":"E250","section":"channel 100x50"},6000]],"offcuts":[[1,{"material":{"grade":"E250","section":"channel 100x50"},"length":2000}]],"next_label":2,"jobs":{},"next_list":1,"withdrawn":[]}`

const rails = """
  part,grade,section,length,quantity
  rail,E250,channel 100x50,3660,2
  cross,E250,channel 100x50,1830,3
  """

const drawbars = """
  part,grade,section,length,quantity
  cross,E250,channel 100x50,1830,3
  drawbar,E250,channel 100x50,1400,4
  """

test "two jobs share a yard of one bar, and a delivery of another length is cut" with scenarios {
  with_rack_file(channel_rack, () => {
    write_file("a.csv", rails)
    write_file("b.csv", drawbars)
    expect_prints(
      "stock {channel} 6000 5500",
      "New bars of E250 channel 100x50 are 5500 or 6000 mm long.",
    )
    expect_prints(
      "count {channel} 1x6000",
      """
        Material               mm  In yard  On lists  To buy
        E250 channel 100x50  6000        1         0       0
        E250 channel 100x50  5500        0         0       0
        """,
    )

    expect_prints(
      "plan a a.csv",
      """
        Cutting list 1 for a

        Part   Material               mm  Needed  To cut
        rail   E250 channel 100x50  3660       2       2
        cross  E250 channel 100x50  1830       3       3

        E250 channel 100x50: 1 offcut and 2 new bars
        Bar  Take    mm  Cut          Saw  Left  Advice
          1  R1    2000  1830           3   167  scrap: fits 0 of 1 recent job
          2  yard  6000  3660 + 1830    6   504  keep: too few jobs to tell
          3  buy   5500  3660 + 1830    6     4  scrap: fits 0 of 1 recent job

        Set all leftovers aside until the job is confirmed. The advice may change.
        """,
    )

    expect_prints(
      "plan b b.csv",
      """
        Cutting list 2 for b

        Part     Material               mm  Needed  To cut
        cross    E250 channel 100x50  1830       3       3
        drawbar  E250 channel 100x50  1400       4       4

        E250 channel 100x50: 0 offcuts and 2 new bars
        Bar  Take    mm  Cut     Saw  Left  Advice
          1  buy   6000  4x1400   12   388  keep: too few jobs to tell
          2  buy   5500  3x1830    9     1  scrap: fits 0 of 2 recent jobs

        Set all leftovers aside until the job is confirmed. The advice may change.
        """,
    )

    expect_refused("confirm a", 1, too_few(5500).replace("flat 50x10", "channel 100x50"))
    expect_prints(
      "receive {channel} 1x6000",
      """
        Material               mm  In yard  On lists  To buy
        E250 channel 100x50  6000        2         2       0
        E250 channel 100x50  5500        0         2       2
        """,
    )

    expect_prints(
      "confirm a --length 3=6000",
      """
        Bar  Took    mm  Good pieces  Saw  Left  What to do
          1  R1    2000  1830           3   167  scrap: fits 0 of 2 recent jobs
          2  new   6000  3660 + 1830    6   504  label R2, keep: too few jobs to tell
          3  new   6000  3660 + 1830    6   504  label R3, keep: too few jobs to tell

        a is finished.

        +-----------------------------
        | R2   504 mm
        | E250 channel 100x50
        | from a
        +-----------------------------
        | R3   504 mm
        | E250 channel 100x50
        | from a
        +-----------------------------
        """,
    )

    expect_prints(
      "yard",
      """
        Material               mm  In yard  On lists  To buy
        E250 channel 100x50  6000        0         1       1
        E250 channel 100x50  5500        0         1       1
        """,
    )
  })
}

test "a piece that's longer than the stock needs a yard bar that no list has" with scenarios {
  in_workshop(() => {
    write_flat_job("axle.csv", ["7000,1"])
    _ = output_of("stock {e250} 6000 5500")
    _ = output_of("receive {e250} 12000")
    expect bars_on("plan a axle.csv") == ["yard 12000"]
    expect_refused(
      "plan b axle.csv",
      1,
      "a piece of 7000 mm doesn't fit: new bars of E250 flat 50x10 are 5500 or 6000 mm, and no free offcut is left for it",
    )

    _ = output_of("release a")
    expect bars_on("plan b axle.csv") == ["yard 12000"]
  })
}

test "a job whose ditto marks would join two rows is refused" with scenarios {
  in_workshop(() => {
    write_file(
      "d.csv",
      """
        grade,section,length,quantity,note
        E250,flat 50x10,1200,4,drill
        E250,flat 50x10,900,2,"
        E250,flat 50x10,450,2,"

        """,
    )
    expect_refused(
      "plan d d.csv {each("", "--dry-run")}",
      2,
      `d.csv: line 3: a lone " opens a cell that runs on to a later line: if it's a ditto mark, write the words out`,
    )
  })
}

test "a number of bars by itself isn't taken for a length" with scenarios {
  in_workshop(() => {
    _ = output_of("count {e250} 10x6000")
    expect_refused("{each("count", "receive")} {e250} 12", 1, no_length(12))
    expect rows_of("count {e250} 1x12")
      == ["E250 flat 50x10 6000 0 0 0", "E250 flat 50x10 12 1 0 0"]
  })
}

table Typed  | number: Int {
  least      | 1
  dozen      | 12
  just_under | 999
  meter      | 1000
  usual      | 6000
}

test "the yard only gains a bar of under a meter if its count was typed too" (
  terms: [(Bool, Typed); 3],
  is_delivery: Bool,
  is_spaced: Bool,
) with scenarios {
  in_workshop(() => {
    typed = terms.map(((has_count, term)) => "{if has_count { "1x" } else { "" }}{term.number}")
    bars = typed.join(if is_spaced { " + " } else { "+" })
    command = "{if is_delivery { "receive" } else { "count" }} {e250} '{bars}'"
    if terms.first_where(((has_count, term)) => not has_count and term.number < 1000)
        is some(slip) {
      expect_refused(command, 1, no_length(slip.1.number))
    } else {
      rows = rows_of(command)
      for (_, term) in terms {
        expect rows.has("E250 flat 50x10 {term.number} {terms.count(other => other.1 == term)} 0 0")
      }
    }
  })
}
