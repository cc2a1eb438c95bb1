// Helpers for the tests in commands/, which run the real main on a simulated machine.
import unicode
import server/scenarios { CommandResult, read_file, run_command, write_file }

// Materials, as they're typed in a command.
pub const e250 = "E250 'flat 50x10'"
pub const en8 = "EN8 'round 25'"
const channel = "E250 'channel 100x50'"

const harrow = """
  part,grade,section,length,quantity
  frame,E250,flat 50x10,1200,6
  brace,E250,flat 50x10,450,2
  tine,EN8,round 25,300,8
  """

// Runs a command that has to succeed, and returns what it printed.
pub fn output_of(command: Str) -> Text {
  outcome = run_command(command)
  expect outcome == CommandResult { stdout: outcome.stdout }
  outcome.stdout
}

// The rows of a table, without its heading or its padding.
pub fn rows_of(command: Str) -> List<Text> {
  output_of(command).lines()[1..].map(line => line.words().list().join(" "))
}

pub fn heading_of(command: Str) -> Text { output_of(command).lines()[0] }

// The Take and mm of each bar on a sheet.
pub fn bars_on(command: Str) -> List<Text> {
  output_of(command).lines().filter_map(line => {
    words = line.words().list()
    _ = try (try words.first()).to_int()
    "{words[1]} {words[2]}"
  })
}

pub fn expect_prints(command: Str, lines: Str) { expect output_of(command) == "{lines}\n" }

// Expects a command to fail in this way, and to leave the rack as it was.
pub fn expect_refused(command: Str, exit_code: u8, message: Str) {
  saved = read_file("rack.json")
  expect run_command(command) == CommandResult { exit_code, stderr: "offcuts: {message}\n" }
  expect read_file("rack.json") == saved
}

// Writes a job of flat bar, from rows such as "1200,4".
pub fn write_flat_job(file: Str, rows: [Str]) {
  lines = rows.map(row => "E250,flat 50x10,{row}\n").join("")
  write_file(file, "grade,section,length,quantity\n{lines}")
}

// Plans a new job of flat bar, and returns its sheet.
pub fn plan_flat(name: Str, rows: [Str]) -> Text {
  write_flat_job("job.csv", rows)
  output_of("plan {name} job.csv")
}

// A machine that has only this rack file.
pub fn with_rack_file(saved: Str, scene: fn()) {
  scenarios.run(main, autostart: false, files: [("rack.json", saved)], scene)
}

// A workshop with a 3 mm saw and two materials, whose rack is empty.
pub fn in_workshop(scene: fn()) {
  scenarios.run(main, autostart: false, files: [("harrow.csv", harrow)], () => {
    _ = output_of("init 3")
    _ = output_of("stock {e250} 6000")
    _ = output_of("stock {en8} 5000")
    scene()
  })
}

// R1 and R2 are flat, and R3 is round.
fn with_offcuts(scene: fn()) {
  in_workshop(() => {
    _ = output_of("add {e250} 1450 500")
    _ = output_of("add {en8} 700")
    scene()
  })
}

pub fn with_harrow_planned(scene: fn()) {
  with_offcuts(() => {
    _ = output_of("plan h1 harrow.csv")
    scene()
  })
}

// List 1, for job a in job.csv, has 4x450 on a new bar. R1 came later, and is 2000 mm and free.
pub fn with_late_offcut(scene: fn()) {
  in_workshop(() => {
    _ = plan_flat("a", ["450,4"])
    _ = output_of("add {e250} 2000")
    scene()
  })
}

// These are the refusals that tests in several files expect.
pub fn wrong_list(number: Int, reason: Str) -> Text {
  "list {number} can't be confirmed, since {reason}: check the job with `offcuts show`"
}

pub fn list_needed(reason: Str) -> Text {
  "a list was withdrawn, and {reason}: give --list with the number on the sheet that was cut from"
}

pub fn backwards(bar: Str, count: Int, length: Int) -> Text {
  "{bar} has {count}x{length}, but the job asks for no pieces of {length} mm in that steel: did you mean {length}x{count}?"
}

pub fn surplus(label: Str) -> Text {
  "{label} gives the job more of a piece than it lacks: give --cut BAR=none for the bar that it replaced, or if the piece was cut twice, --cut for every listed bar that has it"
}

fn too_few(length: Int) -> Text {
  "the yard has too few {length} mm bars of E250 flat 50x10: record any that came with `offcuts receive`"
}

pub fn no_length(number: Int) -> Text {
  "{number} looks like a number of bars: give their length too, as in {number}x6000, or write 1x{number} for one bar of {number} mm"
}

test "the saw and the stock can be changed" with scenarios {
  in_workshop(() => {
    expect_prints("stock en8 'Round 25' 5500", "New bars of EN8 round 25 are 5500 mm long.")
    _ = output_of("saw 2")
    expect_prints(
      "setup",
      """
        The saw cut is 2 mm wide.
        Grade  Section     New bar, mm
        E250   flat 50x10         6000
        EN8    round 25           5500
        """,
    )
  })
}

test "a material has up to ten different lengths, which are printed shortest first" with scenarios {
  in_workshop(() => {
    ten = "10 9 8 7 6 5 4 3 2 1"
    expect output_of("stock {en8} {ten} 5").contains(" 1 or 2 or 3 or 4 or 5 or 6 or 7 or")
    expect_refused("stock {en8} {ten} 11", 2, "a material can have at most 10 lengths")
    expect run_command("stock {en8} {each("", "6000 0", "6000 100001")}").exit_code == 2

    expect_prints(
      "stock {en8} 6000 5500 6000",
      "New bars of EN8 round 25 are 5500 or 6000 mm long.",
    )
    expect_prints(
      "setup",
      """
        The saw cut is 3 mm wide.
        Grade  Section      New bar, mm
        E250   flat 50x10          6000
        EN8    round 25    5500 or 6000
        """,
    )
  })
}

test "offcuts are added, measured, listed and removed" with scenarios {
  in_workshop(() => {
    expect_prints("list", "The rack is empty.")
    labels = """
      +-----------------------------
      | R1   700 mm
      | EN8 round 25
      +-----------------------------
      | R2   400 mm
      | EN8 round 25
      +-----------------------------
      """

    expect_prints("add {en8} 700 400", labels)
    expect_prints("labels", labels)
    _ = output_of("add e250 'Flat 50 x 10' 900 1300")
    expect output_of("measure R3 1450") == output_of("labels r3")
    expect_prints("remove R1", "R1 is off the rack.")
    expect_prints(
      "list",
      """
        Label  Material           mm  Advice
        R3     E250 flat 50x10  1450  keep: too few jobs to tell
        R4     E250 flat 50x10  1300  keep: too few jobs to tell
        R2     EN8 round 25      400  keep: too few jobs to tell
        """,
    )
  })
}

test "a refused command changes nothing" with scenarios {
  in_workshop(() => {
    _ = output_of("add {en8} 700")
    expect_refused("remove R1 R2", 1, "R2 isn't on the rack")
    expect_refused("remove 1", 2, "1 isn't a label, such as R12")
    expect_refused("init 4", 3, "there's a rack file here already")
    expect_refused(
      "add EN8 'round 52' 700",
      1,
      "EN8 round 52 isn't stocked: check its spelling with `offcuts setup`, or add it with `offcuts stock`",
    )

    expect run_command("add {en8} {each("0", "-5", "12.5", "100001")}").exit_code == 2
  })
}

test "a cutting list takes offcuts before new bars, and reserves them" with scenarios {
  with_offcuts(() => {
    sheet = """
      Cutting list 1 for h1

      Part   Material           mm  Needed  To cut
      frame  E250 flat 50x10  1200       6       6
      brace  E250 flat 50x10   450       2       2
      tine   EN8 round 25      300       8       8

      E250 flat 50x10: 2 offcuts and 2 new bars
      Bar  Take    mm  Cut           Saw  Left  Advice
        1  R2     500  450             3    47  scrap: fits 0 of 1 recent job
        2  R1    1450  1200            3   247  scrap: fits 0 of 1 recent job
        3  new   6000  4x1200 + 450   15   735  keep: too few jobs to tell
        4  new   6000  1200            3  4797  keep: too long to scrap

      EN8 round 25: 1 offcut and 1 new bar
      Bar  Take    mm  Cut    Saw  Left  Advice
        5  R3     700  2x300    6    94  scrap: fits 0 of 1 recent job
        6  new   5000  6x300   18  3182  keep: too long to scrap

      Set all leftovers aside until the job is confirmed. The advice may change.
      """

    expect_prints("plan h1 harrow.csv", sheet)
    expect_prints("show h1", sheet)
    expect output_of("list").count("reserved for h1") == 3
    expect_refused("remove R1", 1, "R1 is reserved for h1: confirm or release that job first")
    expect run_command("plan h2 -", input: harrow).stdout.count(": 0 offcuts") == 2
  })
}

test "an offcut is found when its section is typed another way" with scenarios {
  (stocked, typed) = each(
    ("flat 50mmx10mm", "flat 50mm x 10mm"),
    ("angle 1½ x 1½", "angle 1½x1½"),
    ("round Ø25", "round ø25"),
    ("flat 40x5", "flat\u{a0}40x5"),
  )
  in_workshop(() => {
    _ = output_of("stock E250 '{stocked}' 6000")
    _ = output_of("add E250 '{stocked}' 5000")
    write_file("bar.csv", "grade,section,length,quantity\nE250,{typed},900,1")
    expect output_of("plan h1 bar.csv").contains("1 offcut and 0 new bars")
  })
}

table Shape | word: Str {
  flat      | "flat"
  box       | "box"
  tube      | "tube ø"
  gurmukhi  | "ਪੱਤੀ"
}

table Side   | figure: Str {
  five       | "5"
  fifty      | "50"
  metric     | "50mm"
  inches     | "2\""
  fraction   | "1½"
  eleven_two | "11/2"
  gurmukhi   | "੫੦"
}

data Section { shape: Shape, width: Side, depth: Side }

table Gap  | typed: Str {
  single   | " "
  double   | "  "
  no_break | "\u{a0}"
}

table Times | sign: Str {
  letter    | "x"
  cross     | "×"
  star      | "*"
}

// One person's way of typing.
data Habit { is_upper: Bool, gap: Gap, times: Times, gap_before_x: Bool, gap_after_x: Bool }

// The grade and the section.
fn Habit.types(self, section: Section) -> (Text, Text) {
  gap = @gap.typed
  before = if @gap_before_x { gap } else { "" }
  after = if @gap_after_x { gap } else { "" }
  grade = "en{gap}8"
  size = "{section.width.figure}{before}{@times.sign}{after}{section.depth.figure}"
  typed = "{section.shape.word}{gap}{size}"
  if @is_upper { (unicode.upper(grade), unicode.upper(typed)) } else { (grade, typed) }
}

fn Habit.arguments(self, section: Section) -> Text {
  (grade, typed) = @types(section)
  "'{grade}' '{typed}'"
}

test "a job gets an offcut just if it's the same steel, however each person types it" (
  on_rack: Section,
  other: Section?,
  habits: [Habit; 4],
) with scenarios {
  wanted = other else on_rack
  in_workshop(() => {
    _ = output_of("stock {habits[0].arguments(on_rack)} 6000")
    _ = output_of("stock {habits[1].arguments(wanted)} 5000")
    _ = output_of("add {habits[2].arguments(on_rack)} 1000")
    (grade, section) = habits[3].types(wanted)
    cells = "{grade},\"{section.replace("\"", "\"\"")}\""
    write_file("bar.csv", "grade,section,length,quantity\n{cells},900,2")
    sheet = output_of("plan h1 bar.csv")
    offcuts = if wanted == on_rack { "1 offcut" } else { "0 offcuts" }
    expect sheet.contains("{offcuts} and 1 new bar") and sheet.contains("new   5000")
  })
}

test "a dry run shows the same list, and saves nothing" with scenarios {
  with_offcuts(() => {
    saved = read_file("rack.json")
    preview = output_of("plan h1 harrow.csv --dry-run")
    expect read_file("rack.json") == saved
    sheet = output_of("plan h1 harrow.csv").replace("Cutting list 1 for", "Cutting list for")
    expect preview == "DRY RUN: nothing has been saved or reserved.\n\n{sheet}"
  })
}

test "releasing and canceling free a job's offcuts" with scenarios {
  with_offcuts(() => {
    listing = output_of("list")
    sheet = output_of("plan h1 harrow.csv")
    expect_refused("plan h1", 1, "h1 has a cutting list already: see it with `offcuts show`")
    _ = output_of("release h1")
    expect output_of("list").count("keep: a waiting job needs it") == 3
    expect_prints("jobs", "Job  Pieces  Cut  Status\nh1       16    0  waiting")
    expect output_of("plan h1") == sheet.replace("Cutting list 1 for", "Cutting list 2 for")
    _ = output_of("cancel h1")
    expect output_of("list") == listing
    expect_prints("jobs", "There are no jobs yet.")
  })
}

test "a job that can't be planned in full reserves nothing" with scenarios {
  with_offcuts(() => {
    write_file("long.csv", "{harrow}\naxle,EN8,round 25,5001,1")
    expect_refused(
      "plan h1 long.csv",
      1,
      "a piece of 5001 mm doesn't fit: new bars of EN8 round 25 are 5000 mm, and no free offcut is left for it",
    )
    write_file("typo.csv", "{harrow}\naxle,EN9,round 25,900,1")
    expect_refused(
      "plan h1 typo.csv",
      1,
      "EN9 round 25 isn't stocked: check its spelling with `offcuts setup`, or add it with `offcuts stock`",
    )
    write_file("meters.csv", "{harrow}\naxle,EN8,round 25,1.8,1")
    expect_refused(
      "plan h1 meters.csv",
      2,
      "meters.csv: line 5: the length has to be whole millimeters, from 1 to 100000",
    )
    expect_refused("plan h1 lost.csv", 2, `"lost.csv": no such file or folder`)
  })
}

test "confirming uses up the offcuts, and labels the leftovers that are kept" with scenarios {
  with_harrow_planned(() => {
    expect_prints(
      "confirm h1",
      """
        Bar  Took    mm  Good pieces   Saw  Left  What to do
          1  R2     500  450             3    47  scrap: fits 0 of 1 recent job
          2  R1    1450  1200            3   247  scrap: fits 0 of 1 recent job
          3  new   6000  4x1200 + 450   15   735  label R4, keep: too few jobs to tell
          4  new   6000  1200            3  4797  label R5, keep: too long to scrap
          5  R3     700  2x300           6    94  scrap: fits 0 of 1 recent job
          6  new   5000  6x300          18  3182  label R6, keep: too long to scrap

        h1 is finished.

        +-----------------------------
        | R4   735 mm
        | E250 flat 50x10
        | from h1
        +-----------------------------
        | R5   4797 mm
        | E250 flat 50x10
        | from h1
        +-----------------------------
        | R6   3182 mm
        | EN8 round 25
        | from h1
        +-----------------------------
        """,
    )

    expect output_of("labels") == output_of("labels R5 R4 R6")
    _ = output_of("add {en8} 100")
    expect output_of("labels --job h1") == output_of("labels R5 R4 R6")
    expect_refused(each("confirm h1", "plan h1", "cancel h1"), 1, "h1 is finished")
  })
}

test "a dry run of confirm saves nothing, and prints no labels" with scenarios {
  with_harrow_planned(() => {
    saved = read_file("rack.json")
    preview = output_of("confirm h1 --dry-run")
    expect preview.starts_with("DRY RUN") and preview.ends_with("h1 is finished.\n")
    expect read_file("rack.json") == saved
  })
}

test "mistakes are accounted for, and the next list makes up what they cost" with scenarios {
  with_harrow_planned(() => {
    remarks =
      "--missing R2 --cut 3=3x1200+1250+450 --scrap 4 --cut 5=none --spoiled 6=2x300 --keep 2"
    expect output_of("confirm h1 {remarks}").cut_text("\n+--").0 == """
      Bar  Took    mm  Good pieces   Saw  Left  What to do
        2  R1    1450  1200            3   247  label R4, keep: the cutter's choice
        3  new   6000  3x1200 + 450   15   685  label R5, keep: a waiting job needs it
                                          1250  label R6, keep: a waiting job needs it (miscut)
        4  new   6000  1200            3  4797  scrap: the cutter's choice
        6  new   5000  4x300          18  3182  label R7, keep: a waiting job needs it
                                           300  scrap: spoiled
                                           300  scrap: spoiled

      R2 is missing, and is off the rack.
      R3 wasn't cut, and keeps its label.

      h1 still needs these. Plan it again, with no file, to cut them.
      Part   Material           mm  Needed  To cut
      frame  E250 flat 50x10  1200       6       1
      brace  E250 flat 50x10   450       2       1
      tine   EN8 round 25      300       8       4

      """

    expect_refused("confirm h1", 1, "h1 has no cutting list: make one with `offcuts plan`")
    expect output_of("plan h1").count("2 offcuts and 0 new bars") == 2
    expect output_of("confirm h1").contains("h1 is finished.")
  })
}

test "an offcut that was taken by mistake counts only if it's the right steel" with scenarios {
  with_harrow_planned(() => {
    _ = output_of("add {e250} 1300")
    _ = output_of("add {en8} 1300")
    right = output_of("confirm h1 --cut 4=none --cut R4=1200 --dry-run")
    expect right.contains("The new bar 4 wasn't cut.") and right.contains("h1 is finished.")

    wrong = output_of("confirm h1 --cut 4=none --cut R5=1200")
    expect wrong.contains("frame  E250 flat 50x10  1200       6       1\n")
    expect wrong.contains("| R8   1200 mm\n| EN8 round 25\n")
  })
}

test "canceling a job that's partly cut keeps what was cut on record" with scenarios {
  with_harrow_planned(() => {
    _ = output_of("confirm h1 --cut 5=none --cut 6=300")
    _ = output_of("cancel h1")
    expect_prints("jobs", "Job  Pieces  Cut  Status\nh1        9    9  finished")
  })
}

test "a canceled job whose pieces were all miscut still has its leftovers and its name"
    with scenarios {
  in_workshop(() => {
    _ = plan_flat("h1", ["1200,2"])
    _ = output_of("confirm h1 --cut 1=2x1150")
    _ = output_of("cancel h1")
    expect output_of("labels --job h1").count("from h1") == 3
    expect_prints("jobs", "Job  Pieces  Cut  Status\nh1        0    0  finished")
    expect_refused(
      "plan h1 job.csv",
      1,
      "there's a job called h1 already: leave out the file to plan what it still needs, or name a new job",
    )
  })
}

test "a confirmation with a bad remark records nothing" with scenarios {
  with_harrow_planned(() => {
    expect_refused(
      "confirm h1 --cut 1=450+48",
      1,
      "bar 1 is too short for those pieces and their saw cuts",
    )
    expect_refused("confirm h1 --missing 7", 1, "bar 7 isn't on the cutting list")
    expect_refused("confirm h1 --cut 1=4.5", 2, "4.5 isn't lengths in mm, such as 3x1200+450")
    expect_refused("confirm h1 --keep first", 2, "first isn't a bar's number or a label")
    expect_refused("confirm h2", 1, "there's no job called h2")
  })
}

// The advice goes by the latest jobs, so the file has to keep their order.
test "jobs stay in the order that they came, and a name isn't used twice" with scenarios {
  in_workshop(() => {
    for name in ["z", "m", "a", "ਟਰਾਲੀ", "7"] { _ = output_of("plan {name} harrow.csv") }
    _ = output_of("cancel m")
    expect output_of("jobs").lines().map(line => "{line.cut(' ').0}")
      == ["Job", "z", "a", "ਟਰਾਲੀ", "7"]
    expect_refused(
      "plan a harrow.csv",
      1,
      "there's a job called a already: leave out the file to plan what it still needs, or name a new job",
    )
  })
}

test "lists are numbered through the whole rack, and only those that are saved" with scenarios {
  in_workshop(() => {
    write_file("long.csv", "{harrow}\naxle,EN8,round 25,5001,1")
    expect heading_of("plan h1 harrow.csv") == "Cutting list 1 for h1"
    expect output_of("plan h2 harrow.csv --dry-run").contains("\nCutting list for h2\n")
    expect run_command("plan h2 long.csv").exit_code == 1
    expect heading_of("plan h2 harrow.csv") == "Cutting list 2 for h2"
    _ = output_of("cancel h2")
    expect heading_of("plan h2 harrow.csv") == "Cutting list 3 for h2"
    expect heading_of("show h1") == "Cutting list 1 for h1"
    _ = output_of("confirm h1 --cut 1=none")
    expect heading_of("plan h1") == "Cutting list 4 for h1"
  })
}

test "--list has to be the number of that job's current list" with scenarios {
  with_harrow_planned(() => {
    confirm = each("confirm", "confirm --dry-run")
    _ = output_of("plan h2 harrow.csv")
    for number in [2, 3] {
      message = wrong_list(number, "h1 has a different cutting list now")
      expect_refused("{confirm} h1 --list {number}", 1, message)
    }

    _ = output_of("confirm h1 --list 1 --cut 1=none")
    expect_refused("{confirm} h1 --list 1", 1, wrong_list(1, "h1 has no cutting list"))
    expect output_of("confirm h2 --list 2").contains("h2 is finished.")
    expect_refused("{confirm} h2 --list 2", 1, wrong_list(2, "h2 is finished"))
    expect_refused("{confirm} h3 --list 2", 1, wrong_list(2, "there's no job called h3"))
  })
}

test "--list takes one whole number from 1 up" with scenarios {
  with_harrow_planned(() => {
    saved = read_file("rack.json")
    number = each("0", "-1", "1.0", "one", "R1", "''", "", "2 --list 1")
    expect run_command("confirm h1 --list {number}").exit_code == 2
    expect read_file("rack.json") == saved
  })
}

test "work from a withdrawn sheet isn't recorded as the list that replaced it" with scenarios {
  with_late_offcut(() => {
    (withdraw, plan_again) = each(("release a", "plan a"), ("cancel a", "plan a job.csv"))
    _ = output_of(withdraw)
    expect_prints(plan_again, """
      Cutting list 2 for a

      Part  Material          mm  Needed  To cut
            E250 flat 50x10  450       4       4

      E250 flat 50x10: 1 offcut and 0 new bars
      Bar  Take    mm  Cut    Saw  Left  Advice
        1  R1    2000  4x450   12   188  scrap: fits 0 of 1 recent job

      Set all leftovers aside until the job is confirmed. The advice may change.
      """)

    for confirm in ["confirm a", "confirm a --dry-run"] {
      expect_refused(confirm, 1, list_needed("a has a different cutting list now"))
    }

    expect plan_flat("b", ["50,100"]).starts_with("Cutting list 3 for b\n")
    expect_refused("confirm a --list 3", 1, wrong_list(3, "a has a different cutting list now"))
    expect_prints(
      "confirm a --list 2",
      """
        Bar  Took    mm  Good pieces  Saw  Left  What to do
          1  R1    2000  4x450         12   188  scrap: fits 1 of 2 recent jobs

        a is finished.
        """,
    )
  })
}

test "--list is needed from a withdrawal until that name's next confirmation" with scenarios {
  with_harrow_planned(() => {
    _ = output_of("plan h2 harrow.csv")
    _ = output_of("release h1")
    expect_refused("confirm h1", 1, list_needed("h1 has no cutting list"))
    _ = output_of("cancel h1")
    expect_refused("confirm h1", 1, list_needed("there's no job called h1"))
    expect output_of("confirm h2").contains("h2 is finished.")

    _ = output_of("plan h1 harrow.csv")
    _ = output_of("confirm h1 --list 3 --dry-run")
    expect_refused("confirm h1 --list 3 --missing 9", 1, "bar 9 isn't on the cutting list")
    expect_refused("confirm h1", 1, list_needed("h1 has a different cutting list now"))

    _ = output_of("confirm h1 --list 3 --cut 1=none")
    _ = output_of("plan h1")
    expect output_of("confirm h1").contains("h1 is finished.")
  })
}

test "canceling a job that has no list out withdraws nothing" with scenarios {
  with_late_offcut(() => {
    _ = output_of("confirm a --cut 1=none")
    _ = output_of("cancel a")
    _ = plan_flat("a", ["50,100"])
    expect output_of("confirm a").contains("a is finished.")
  })
}

test "work from a withdrawn sheet can be recorded as README.md says" with scenarios {
  with_late_offcut(() => {
    _ = output_of("release a")
    _ = output_of("plan a")
    is_counted = each(false, true)
    if is_counted { _ = output_of("count {e250} 2x6000") }
    _ = output_of("add {e250} 6000 {if is_counted { "--from-yard" } else { "" }}")
    expect output_of("confirm a --list 2 --cut 1=none --cut R2=4x450").contains("a is finished.")
    expect not is_counted or rows_of("yard") == ["E250 flat 50x10 6000 1 0 0"]
    expect_prints(
      "list",
      """
        Label  Material           mm  Advice
        R3     E250 flat 50x10  4188  keep: too long to scrap
        R1     E250 flat 50x10  2000  keep: too long to scrap
        """,
    )
  })
}

test "a count and a length that are typed the wrong way round are refused" with scenarios {
  with_late_offcut(() => {
    for confirm in ["confirm a", "confirm a --dry-run"] {
      expect_refused("{confirm} --cut 1=450x4", 1, backwards("bar 1", 450, 4))
    }

    // These wouldn't fit on the bar either, but that isn't the cutter's mistake.
    expect_refused("confirm a --cut 1=450+1200x4", 1, backwards("bar 1", 1200, 4))

    _ = plan_flat("b", ["50,100"])
    expect_refused("confirm a --cut 1=99x50", 1, backwards("bar 1", 99, 50))
    expect output_of("confirm a --cut 1=4x450").contains("| R2   4188 mm\n")
  })
}

test "more spacers than their length are accepted for a job that asks for them" with scenarios {
  in_workshop(() => {
    _ = plan_flat("b", ["50,100"])
    expect_prints(
      "confirm b --cut 1=99x50",
      """
        Bar  Took    mm  Good pieces  Saw  Left  What to do
          1  new   6000  99x50        297   753  label R1, keep: a waiting job needs it

        b still needs these. Plan it again, with no file, to cut them.
        Part  Material         mm  Needed  To cut
              E250 flat 50x10  50     100       1

        +-----------------------------
        | R1   753 mm
        | E250 flat 50x10
        | from b
        +-----------------------------
        """,
    )
  })
}

// Bar 1 is the flat R1, and bar 2 is a new round one. R2 and R3 aren't on the list.
table Target  | typed: Str | shown: Str | is_flat: Bool {
  by_number   | "1"        | "bar 1"    | true
  by_label    | "R1"       | "bar 1"    | true
  new_bar     | "2"        | "bar 2"    | false
  stray_flat  | "R2"       | "R2"       | true
  stray_round | "R3"       | "R3"       | false
}

// With so few values, counts and lengths often tie, and often match what the job asks for.
type Tiny = Int where 1 <= it <= 4

test "a --cut is refused just if a term has more pieces than millimeters, of a piece not asked for" (
  flat: Tiny,
  round: Tiny,
  target: Target,
  terms: [(Tiny, Tiny); 2],
) with scenarios {
  in_workshop(() => {
    rows = "E250,flat 50x10,{flat},1\nEN8,round 25,{round},1"
    write_file("pins.csv", "grade,section,length,quantity\n{rows}")
    _ = output_of("add {e250} 1000")
    _ = output_of("plan pins pins.csv")
    _ = output_of("add {e250} 1000")
    _ = output_of("add {en8} 1000")

    typed = terms.map(((count, length)) => "{count}x{length}").join("+")
    listed = if target is :stray_flat | :stray_round {
      "--cut 1={flat} --cut 2={round}"
    } else {
      ""
    }

    command = "confirm pins --cut {target.typed}={typed} {listed}"
    asked = if target.is_flat { flat } else { round }
    if terms.first_where(((count, length)) => count > length and length != asked) is some(term) {
      expect_refused(command, 1, backwards(target.shown, term.0, term.1))
    } else {
      end = (if target == :new_bar { 5000 } else { 1000 })
        - terms.sum(((count, length)) => count * (length + 3))
      expect output_of(command).contains("   {end} mm\n")
    }
  })
}

test "a piece is still asked for once it's all cut, and --spoiled isn't second-guessed"
    with scenarios {
  in_workshop(() => {
    _ = plan_flat("b", ["50,100", "5990,1"])
    _ = output_of("confirm b --cut 1=100x50 --cut 2=none")
    _ = output_of("plan b")
    record = output_of("confirm b --cut 1=51x50+4x4+4 --spoiled 1=5x4")
    expect record.count("(miscut)") == 51 and record.count("scrap: spoiled") == 5
  })
}

test "a delivery adds to the yard, and a count replaces it" with scenarios {
  in_workshop(() => {
    expect_prints("yard", "No material is counted yet.")
    expect rows_of("count en8 'Round 25' none") == ["EN8 round 25 5000 0 0 0"]
    expect_prints(
      "receive {e250} 10x6000+2x5500+6000",
      """
        Material           mm  In yard  On lists  To buy
        E250 flat 50x10  6000       11         0       0
        E250 flat 50x10  5500        2         0       0
        """,
    )

    _ = output_of("receive {e250} 3x5500+12000")
    _ = output_of("stock {e250} 4000")
    expect rows_of("yard") == [
      "E250 flat 50x10 12000 1 0 0",
      "E250 flat 50x10 6000 11 0 0",
      "E250 flat 50x10 5500 5 0 0",
      "E250 flat 50x10 4000 0 0 0",
      "EN8 round 25 5000 0 0 0",
    ]

    expect rows_of("count {e250} 2x5500")
      == ["E250 flat 50x10 5500 2 0 0", "E250 flat 50x10 4000 0 0 0"]
    expect rows_of("count {e250} none") == ["E250 flat 50x10 4000 0 0 0"]
  })
}

test "the yard shows what the lists that are out still lack, even of a length that's dropped"
    with scenarios {
  with_harrow_planned(() => {
    _ = output_of("stock {e250} 5500")
    expect rows_of("receive {e250} 1x6000")
      == ["E250 flat 50x10 6000 1 2 1", "E250 flat 50x10 5500 0 0 0"]
    expect rows_of("count {e250} none")[0] == "E250 flat 50x10 6000 0 2 2"
    expect rows_of("count {e250} 3x6000")[0] == "E250 flat 50x10 6000 3 2 0"
  })
}

test "bars that are backwards, too many or malformed are refused" with scenarios {
  in_workshop(() => {
    command = "{each("receive", "count")} {e250}"
    too_many = "the yard can't hold over 10000 bars of one material"
    for count in [11, 6000, 200_000, Int.max_value()] {
      message = "{count}x10 has more bars than millimeters: did you mean 10x{count}?"
      expect_refused("{command} 1x6000+{count}x10", 1, message)
    }

    expect_refused("{command} 10001x20000", 1, too_many)
    expect_refused("{command} 5001x6000+5000x5500", 1, too_many)
    for bars in ["0", "0x6000", "12+2x", "2x", "6000+", "1x100001", "2x5.5", "none+6000"] {
      expect_refused("{command} {bars}", 2, "{bars} isn't bars, such as 10x6000+2x5500")
    }

    expect_refused("receive {e250} none", 2, "none isn't bars, such as 10x6000+2x5500")
    expect run_command("{command.replace("E250", "E205")} 6000").exit_code == 1
    expect_prints("yard", "No material is counted yet.")

    _ = output_of("{command} 5000x5000+5000x6000")
    expect_refused("receive {e250} 1x10", 1, too_many)
    _ = output_of("receive {en8} 10x10")
    _ = output_of("count {e250} 10000x10000")
  })
}

test "add --from-yard moves bars to the rack, but only if they're all there" with scenarios {
  in_workshop(() => {
    expect_refused("add {e250} 6000 --from-yard", 1, too_few(6000))
    _ = output_of("count {e250} 2x6000+5500")
    expect_refused("add {e250} 6000 5000 --from-yard", 1, too_few(5000))
    expect_refused("add {e250} 5500 5500 --from-yard", 1, too_few(5500))

    expect output_of("add --from-yard {e250} 6000 5500") == output_of("labels R1 R2")
    _ = output_of("add {e250} 6000")
    expect rows_of("yard") == ["E250 flat 50x10 6000 1 0 0"]
  })
}

test "the new bars that are cut leave the yard, and have to be there" with scenarios {
  with_harrow_planned(() => {
    _ = output_of("count {e250} 1x6000+5x5500")
    for confirm in ["confirm h1", "confirm h1 --dry-run", "confirm h1 --spoiled 4=1200"] {
      expect_refused(confirm, 1, too_few(6000))
    }

    // Bar 6 is of a material that isn't counted.
    record = output_of("confirm h1 --cut 4=none")
    expect record.contains("3  new   6000") and record.contains("6  new   5000")
    expect rows_of("yard") == ["E250 flat 50x10 6000 0 0 0", "E250 flat 50x10 5500 5 0 0"]
  })
}

test "--length decides a new bar's sums and leftover, and which bar leaves the yard"
    with scenarios {
  with_harrow_planned(() => {
    _ = output_of("count {e250} 2x6000+5500+7300")
    remarks = "--length 3=7300 --cut 3=5x1200+450 --length 4=5500 --length 6=1815"
    record = rows_of("confirm h1 {remarks}")
    expect record[2..6] == [
      "3 new 7300 5x1200 + 450 18 832 label R4, keep: too few jobs to tell",
      "4 new 5500 3 4297 label R5, keep: too long to scrap",
      "1200 label R6, keep: too few jobs to tell (miscut)",
      "5 R3 700 2x300 6 94 scrap: fits 0 of 1 recent job",
    ]
    expect record[6] == "6 new 1815 6x300 15 0"
    expect rows_of("yard") == ["E250 flat 50x10 6000 2 0 0"]
  })
}

test "a --length that can't be true is refused" with scenarios {
  with_harrow_planned(() => {
    confirm = each("confirm h1", "confirm h1 --dry-run")
    _ = output_of("count {e250} 2x6000")
    _ = output_of("add {e250} 1300")
    for (remarks, message) in [
      ("1=500", "bar 1 is an offcut, and --length is only for new bars"),
      ("R1=1500", "bar 2 is an offcut, and --length is only for new bars"),
      ("R4=1300 --cut R4=1200", "R4 is an offcut, and --length is only for new bars"),
      ("4=6000 --cut 4=none", "bar 4 wasn't cut, so it can't be given a --length"),
      ("4=6000 --length 4=6000", "bar 4 is given more than one --length"),
      ("3=5261", "bar 3 is too short for those pieces and their saw cuts"),
      ("7=6000", "bar 7 isn't on the cutting list"),
    ] {
      expect_refused("{confirm} --length {remarks}", 1, message)
    }

    _ = output_of("count {e250} 1x6000")
    expect_refused("{confirm} --length 3=5262", 1, too_few(5262))
    for typed in ["0", "100001", "5.5", "1x5500", "none"] {
      expect_refused("{confirm} --length 3={typed}", 2, "{typed} isn't a length in mm")
    }

    expect run_command("{confirm} --length 5500").exit_code == 2
  })
}

test "a delivery or a release turns buy into yard, from the top of the oldest list" with scenarios {
  with_harrow_planned(() => {
    _ = output_of("plan h2 harrow.csv")
    _ = output_of("count {e250} 1x6000")
    expect bars_on("show h1")
      == ["R2 500", "R1 1450", "yard 6000", "buy 6000", "R3 700", "new 5000"]
    expect bars_on("show h2") == ["buy 6000", "buy 6000", "new 5000"]

    _ = output_of("receive {e250} 2x6000")
    expect bars_on("show h1")[2..4] == ["yard 6000", "yard 6000"]
    expect bars_on("show h2") == ["yard 6000", "buy 6000", "new 5000"]

    // h1 is still the older job, but now has the newer list.
    _ = output_of("release h1")
    expect bars_on("plan h1 --dry-run")[2..4] == ["yard 6000", "buy 6000"]
    expect bars_on("plan h1")[2..4] == ["yard 6000", "buy 6000"]
    expect bars_on("show h2") == ["yard 6000", "yard 6000", "new 5000"]
  })
}

type Crew = a | b | c

type Few = Int where 1 <= it <= 3

// Lengths are in steps of 2000 mm for a bar, and of 1900 mm for a piece.
type Errand =
  | plan(Crew, Few, Few)
  | confirm(Crew, Few?)
  | release(Crew)
  | receive(Few, Few)
  | count(Few, Few)
  | stock(Few, Few)

fn Errand.run(self) {
  command = match self {
    :plan(crew, size, quantity) => {
      write_flat_job("job.csv", ["{size * 1900},{quantity}"])
      _ = run_command("cancel {crew.name}")
      "plan {crew.name} job.csv"
    }
    :confirm(crew, some(size)) => "confirm {crew.name} --length 1={size * 2000}"
    :confirm(crew, none) => "confirm {crew.name}"
    :release(crew) => "release {crew.name}"
    :receive(count, size) => "receive {e250} {count}x{size * 2000}"
    :count(count, size) => "count {e250} {count}x{size * 2000}"
    :stock(one, other) => "stock {e250} {one * 2000} {other * 2000}"
  }

  // An errand may well be refused, such as confirming a job that has no list.
  expect run_command(command).exit_code <= 1
}

test "the sheets never promise more bars than the yard has, and mark buy just what it says to buy" (
  errands: [Errand; 10],
) with scenarios {
  in_workshop(() => {
    _ = output_of("count {e250} none")
    for errand in errands { errand.run() }

    names = rows_of("jobs").map(row => "{row.cut(' ').0}")
    bars = names.flat_map(name => bars_on("show {name}"))
    rows = rows_of("yard").map(row => row.words().list()[3..].filter_map(cell => cell.to_int()))
    for row in rows {
      [length, in_yard, on_lists, to_buy] = row else panic("a row has four numbers")
      promised = bars.count(bar => bar == "yard {length}")
      expect promised == min(in_yard, on_lists) and promised + to_buy == on_lists
      expect bars.count(bar => bar == "buy {length}") == to_buy
    }

    expect rows.sum(row => row[2]) == bars.count(bar => not bar.starts_with("R"))
  })
}

// The rack has a 2000 mm offcut, and was saved before there was a yard.
const channel_rack = `{"saw_width":3,"stock":[[{"grade":"E250","section":"channel 100x50"},6000]],"offcuts":[[1,{"material":{"grade":"E250","section":"channel 100x50"},"length":2000}]],"next_label":2,"jobs":{},"next_list":1,"withdrawn":[]}`

const rails = """
  part,grade,section,length,quantity
  rail,E250,channel 100x50,3660,2
  cross,E250,channel 100x50,1830,3
  """

const drawbars = """
  part,grade,section,length,quantity
  cross,E250,channel 100x50,1830,3
  drawbar,E250,channel 100x50,1400,4
  """

test "two jobs share a yard of one bar, and a delivery of another length is cut" with scenarios {
  with_rack_file(channel_rack, () => {
    write_file("a.csv", rails)
    write_file("b.csv", drawbars)
    expect_prints(
      "stock {channel} 6000 5500",
      "New bars of E250 channel 100x50 are 5500 or 6000 mm long.",
    )
    expect_prints(
      "count {channel} 1x6000",
      """
        Material               mm  In yard  On lists  To buy
        E250 channel 100x50  6000        1         0       0
        E250 channel 100x50  5500        0         0       0
        """,
    )

    expect_prints(
      "plan a a.csv",
      """
        Cutting list 1 for a

        Part   Material               mm  Needed  To cut
        rail   E250 channel 100x50  3660       2       2
        cross  E250 channel 100x50  1830       3       3

        E250 channel 100x50: 1 offcut and 2 new bars
        Bar  Take    mm  Cut          Saw  Left  Advice
          1  R1    2000  1830           3   167  scrap: fits 0 of 1 recent job
          2  yard  6000  3660 + 1830    6   504  keep: too few jobs to tell
          3  buy   5500  3660 + 1830    6     4  scrap: fits 0 of 1 recent job

        Set all leftovers aside until the job is confirmed. The advice may change.
        """,
    )

    expect_prints(
      "plan b b.csv",
      """
        Cutting list 2 for b

        Part     Material               mm  Needed  To cut
        cross    E250 channel 100x50  1830       3       3
        drawbar  E250 channel 100x50  1400       4       4

        E250 channel 100x50: 0 offcuts and 2 new bars
        Bar  Take    mm  Cut     Saw  Left  Advice
          1  buy   6000  4x1400   12   388  keep: too few jobs to tell
          2  buy   5500  3x1830    9     1  scrap: fits 0 of 2 recent jobs

        Set all leftovers aside until the job is confirmed. The advice may change.
        """,
    )

    expect_refused("confirm a", 1, too_few(5500).replace("flat 50x10", "channel 100x50"))
    expect_prints(
      "receive {channel} 1x6000",
      """
        Material               mm  In yard  On lists  To buy
        E250 channel 100x50  6000        2         2       0
        E250 channel 100x50  5500        0         2       2
        """,
    )

    expect_prints(
      "confirm a --length 3=6000",
      """
        Bar  Took    mm  Good pieces  Saw  Left  What to do
          1  R1    2000  1830           3   167  scrap: fits 0 of 2 recent jobs
          2  new   6000  3660 + 1830    6   504  label R2, keep: too few jobs to tell
          3  new   6000  3660 + 1830    6   504  label R3, keep: too few jobs to tell

        a is finished.

        +-----------------------------
        | R2   504 mm
        | E250 channel 100x50
        | from a
        +-----------------------------
        | R3   504 mm
        | E250 channel 100x50
        | from a
        +-----------------------------
        """,
    )

    expect_prints(
      "yard",
      """
        Material               mm  In yard  On lists  To buy
        E250 channel 100x50  6000        0         1       1
        E250 channel 100x50  5500        0         1       1
        """,
    )
  })
}

test "a piece that's longer than the stock needs a yard bar that no list has" with scenarios {
  in_workshop(() => {
    write_flat_job("axle.csv", ["7000,1"])
    _ = output_of("stock {e250} 6000 5500")
    _ = output_of("receive {e250} 12000")
    expect bars_on("plan a axle.csv") == ["yard 12000"]
    expect_refused(
      "plan b axle.csv",
      1,
      "a piece of 7000 mm doesn't fit: new bars of E250 flat 50x10 are 5500 or 6000 mm, and no free offcut is left for it",
    )

    _ = output_of("release a")
    expect bars_on("plan b axle.csv") == ["yard 12000"]
  })
}

const braces = """
  part,grade,section,length,quantity
  brace,E250,flat 50x10,1200,5
  rail,E250,channel 100x50,3660,1
  cross,E250,channel 100x50,1830,1
  """

// Job a has 1200 on R1, 4x1200 on bar 2, and 3660 + 1830 on bar 3, whose steel is counted.
fn with_braces_planned(scene: fn()) {
  in_workshop(() => {
    _ = output_of("stock {channel} 6000")
    _ = output_of("add {e250} 1520")
    write_file("braces.csv", braces)
    expect bars_on("plan a braces.csv") == ["R1 1520", "new 6000", "new 6000"]
    _ = output_of("count {channel} 6000+6100")
    scene()
  })
}

test "a measured end is shown, advised on and labeled at that length" with scenarios {
  with_braces_planned(() => {
    expect_prints(
      "confirm a --cut 2=3x1200+1150 --left 2=1195 --dry-run",
      """
        DRY RUN: nothing has been saved or reserved.

        Bar  Took    mm  Good pieces  Saw  Left  What to do
          1  R1    1520  1200           3   317  label R2, keep: too few jobs to tell
          2  new   6000  3x1200        55  1195  label R3, keep: too few jobs to tell
                                           1150  label R4, keep: too few jobs to tell (miscut)
          3  new   6000  3660 + 1830    6   504  label R5, keep: too few jobs to tell

        a still needs these. Plan it again, with no file, to cut them.
        Part   Material           mm  Needed  To cut
        brace  E250 flat 50x10  1200       5       1
        """,
    )
    expect_prints(
      "confirm a --left 1=290 --keep 1 --dry-run",
      """
        DRY RUN: nothing has been saved or reserved.

        Bar  Took    mm  Good pieces  Saw  Left  What to do
          1  R1    1520  1200          30   290  label R2, keep: the cutter's choice
          2  new   6000  4x1200        12  1188  label R3, keep: too few jobs to tell
          3  new   6000  3660 + 1830    6   504  label R4, keep: too few jobs to tell

        a is finished.
        """,
    )

    expect_refused(
      "confirm a --cut 2=none --left 2=1100",
      1,
      "bar 2 has no cut end to keep or scrap",
    )
    expect_refused("confirm a --left 1=310 --left R1=310", 1, "bar 1 is given more than one --left")
    expect_refused("confirm a --left 1=0", 2, "0 isn't a length in mm")

    expect_prints(
      "confirm a --left R1=290 --left 2=1190 --length 3=6100 --left 3=580",
      """
        Bar  Took    mm  Good pieces  Saw  Left  What to do
          1  R1    1520  1200          30   290  scrap: fits 0 of 1 recent job
          2  new   6000  4x1200        10  1190  label R2, keep: too few jobs to tell
          3  new   6100  3660 + 1830   30   580  label R3, keep: too few jobs to tell

        a is finished.

        +-----------------------------
        | R2   1190 mm
        | E250 flat 50x10
        | from a
        +-----------------------------
        | R3   580 mm
        | E250 channel 100x50
        | from a
        +-----------------------------
        """,
    )
    expect_prints(
      "list",
      """
        Label  Material               mm  Advice
        R3     E250 channel 100x50   580  keep: too few jobs to tell
        R2     E250 flat 50x10      1190  keep: too few jobs to tell
        """,
    )
    expect_prints(
      "yard",
      """
        Material               mm  In yard  On lists  To buy
        E250 channel 100x50  6000        1         0       0
        """,
    )
  })
}

test "--left measures an offcut that isn't on the list, and leaves a spoiled piece as it is"
    with scenarios {
  with_harrow_planned(() => {
    _ = output_of("add {e250} 3000")
    record = rows_of("confirm h1 --left R4=550 --cut 4=none --cut R4=2x1200 --spoiled R4=1200")
    expect record[5..7]
      == ["- R4 3000 1200 50 550 label R7, keep: too few jobs to tell", "1200 scrap: spoiled"]
    expect output_of("labels R7").contains("| R7   550 mm\n")
  })
}

test "a measured end can take all of the saw's loss, and no more" with scenarios {
  with_harrow_planned(() => {
    for (remarks, most, row) in [
      ("--left 2", 250, "2 R1 1450 1200 0 250 scrap: fits 0 of 1 recent job"),
      ("--left 3", 750, "3 new 6000 4x1200 + 450 0 750 label R4, keep: too few jobs to tell"),
      (
        "--length 3=6100 --left 3",
        850,
        "3 new 6100 4x1200 + 450 0 850 label R4, keep: too few jobs to tell",
      ),
      (
        "--cut 3=4x1200+500 --left 3",
        700,
        "3 new 6000 4x1200 0 700 label R4, keep: a waiting job needs it",
      ),
    ] {
      expect rows_of("confirm h1 --dry-run {remarks}={most}").has(row)
      expect_refused(
        "confirm h1 {remarks}={most + 1}",
        1,
        "bar {row[..1]} is too short for its pieces and that --left, even with no saw loss",
      )
    }
  })
}

test "a --left that can't be true is refused" with scenarios {
  with_harrow_planned(() => {
    confirm = each("confirm h1", "confirm h1 --dry-run")
    _ = output_of("add {e250} 1300")
    for (remarks, message) in [
      ("1=2 --cut 1=498", "bar 1 has no cut end to keep or scrap"),
      ("6=3 --length 6=1818", "bar 6 has no cut end to keep or scrap"),
      ("R1=1400 --cut 2=none", "bar 2 has no cut end to keep or scrap"),
      ("R4=1300", "R4 has no cut end to keep or scrap"),
      ("1=40 --missing R2", "bar 1 has remarks that contradict each other"),
      ("3=700 --left 3=700", "bar 3 is given more than one --left"),
      ("R4=90 --left r4=80 --cut R4=1200", "R4 is given more than one --left"),
      ("3=100000", "bar 3 is too short for its pieces and that --left, even with no saw loss"),
      ("7=100", "bar 7 isn't on the cutting list"),
      ("R5=100", "R5 isn't on the rack"),
    ] {
      expect_refused("{confirm} --left {remarks}", 1, message)
    }

    for typed in ["0", "-5", "100001", "5.5", "1x700", "none"] {
      expect_refused("{confirm} --left 3={typed}", 2, "{typed} isn't a length in mm")
    }

    expect run_command("{confirm} --left 700").exit_code == 2
  })
}

test "a bar that was a little long leaves the yard as the bar that was listed" with scenarios {
  in_workshop(() => {
    _ = output_of("count {e250} 2x6000")
    _ = plan_flat("a", ["1200,4"])
    expect_prints(
      "confirm a --length 1=6022 --left 1=1210",
      """
        Bar  Took    mm  Good pieces  Saw  Left  What to do
          1  new   6022  4x1200        12  1210  label R1, keep: too few jobs to tell

        a is finished.

        +-----------------------------
        | R1   1210 mm
        | E250 flat 50x10
        | from a
        +-----------------------------
        """,
    )
    expect rows_of("yard") == ["E250 flat 50x10 6000 1 0 0"]
  })
}

test "an odd --length takes the listed bar last, and only if its own length has run out"
    with scenarios {
  in_workshop(() => {
    confirm = each("confirm a", "confirm a --dry-run")
    _ = plan_flat("a", ["5000,2"])
    _ = output_of("stock {e250} 5500 6000")
    for (bars, remarks, lacking) in [
      ("2x6000", "--length 1=5500", 5500),
      ("1x6000", "--length 1=6022", 6022),
      ("1x6000", "--length 2=6022 --length 1=6030", 6022),
      ("1x6000", "--length 1=6022 --length 2=6000", 6000),
      ("2x5500", "--length 1=5500 --length 2=6022", 6022),
    ] {
      _ = output_of("count {e250} {bars}")
      expect_refused("{confirm} {remarks}", 1, too_few(lacking))
    }

    _ = output_of("count {e250} 3x6000+6022")
    _ = output_of("confirm a --length 1=6022 --length 2=6022")
    expect rows_of("yard") == ["E250 flat 50x10 6000 2 0 0", "E250 flat 50x10 5500 0 0 0"]
  })
}

test "a job whose ditto marks would join two rows is refused" with scenarios {
  in_workshop(() => {
    write_file(
      "d.csv",
      """
        grade,section,length,quantity,note
        E250,flat 50x10,1200,4,drill
        E250,flat 50x10,900,2,"
        E250,flat 50x10,450,2,"

        """,
    )
    expect_refused(
      "plan d d.csv {each("", "--dry-run")}",
      2,
      `d.csv: line 3: a lone " opens a cell that runs on to a later line: if it's a ditto mark, write the words out`,
    )
  })
}

// Job c has 1200 on R1, which is 1300. R2 is 1400, and is free.
fn with_two_offcuts(scene: fn()) {
  in_workshop(() => {
    _ = output_of("add {e250} 1300 1400")
    expect plan_flat("c", ["1200,1"]).contains("1  R1    1300")
    scene()
  })
}

test "a listed offcut isn't struck off for a remark on one that isn't listed" with scenarios {
  with_two_offcuts(() => {
    confirm = each("confirm c", "confirm c --dry-run")
    expect_refused("{confirm} --cut R2=1200", 1, surplus("R2"))
    expect_refused(
      "{confirm} --missing R2",
      1,
      "R2 isn't on the cutting list: if it's really gone, take it off the rack with `offcuts remove`",
    )
  })
}

test "a piece that was really cut twice can be recorded" with scenarios {
  with_two_offcuts(() => {
    expect_prints(
      "confirm c --cut 1=1200 --cut R2=1200",
      """
        Bar  Took    mm  Good pieces  Saw  Left  What to do
          1  R1    1300  1200           3    97  scrap: fits 0 of 1 recent job
          -  R2    1400                 3   197  scrap: fits 0 of 1 recent job
                                           1200  label R3, keep: too few jobs to tell (miscut)

        c is finished.

        +-----------------------------
        | R3   1200 mm
        | E250 flat 50x10
        | from c
        +-----------------------------
        """,
    )
  })
}

test "an unlisted offcut is only doubted for a sound piece too many, that a bar is assumed to give"
    with scenarios {
  with_harrow_planned(() => {
    _ = output_of("add {e250} 3000")
    _ = output_of("add {en8} 3000")

    // Bars 2, 3 and 4 have 1200s.
    for remarks in [
      "--cut R4=1200 --cut 2=1200 --cut 4=1200",
      "--cut R4=2x1200 --cut 4=none",
      "--cut R4=2x1200 --spoiled R4=1200",
      "--cut R4=2x1200 --cut 2=1200 --cut 3=4x1200+450 --spoiled 4=1200",
      "--cut R4=1200+450 --cut 4=none",
    ] {
      expect_refused("confirm h1 {remarks}", 1, surplus("R4"))
    }

    for remarks in [
      "--cut R4=2x1200 --missing R1 --cut 3=4x1200+450 --cut 4=1200",
      "--cut R4=1200 --spoiled 3=1200",
      "--cut R4=1200 --spoiled R4=1200",
      "--cut R4=1199",
      "--cut R5=1200",
      "--cut 4=2x1200 --cut R4=450 --cut 1=none",
    ] {
      expect output_of("confirm h1 --dry-run {remarks}").ends_with("h1 is finished.\n")
    }

    // The listed bar that was replaced needn't have been bought.
    _ = output_of("count {e250} 1x6000")
    expect_refused("confirm h1 --cut R4=1200", 1, surplus("R4"))
  })
}

test "a number of bars by itself isn't taken for a length" with scenarios {
  in_workshop(() => {
    _ = output_of("count {e250} 10x6000")
    expect_refused("{each("count", "receive")} {e250} 12", 1, no_length(12))
    expect rows_of("count {e250} 1x12")
      == ["E250 flat 50x10 6000 0 0 0", "E250 flat 50x10 12 1 0 0"]
  })
}

table Typed  | number: Int {
  least      | 1
  dozen      | 12
  just_under | 999
  meter      | 1000
  usual      | 6000
}

test "the yard only gains a bar of under a meter if its count was typed too" (
  terms: [(Bool, Typed); 3],
  is_delivery: Bool,
  is_spaced: Bool,
) with scenarios {
  in_workshop(() => {
    typed = terms.map(((has_count, term)) => "{if has_count { "1x" } else { "" }}{term.number}")
    bars = typed.join(if is_spaced { " + " } else { "+" })
    command = "{if is_delivery { "receive" } else { "count" }} {e250} '{bars}'"
    if terms.first_where(((has_count, term)) => not has_count and term.number < 1000)
        is some(slip) {
      expect_refused(command, 1, no_length(slip.1.number))
    } else {
      rows = rows_of(command)
      for (_, term) in terms {
        expect rows.has("E250 flat 50x10 {term.number} {terms.count(other => other.1 == term)} 0 0")
      }
    }
  })
}

test "of several refusals that apply, the same one always comes first" with scenarios {
  with_harrow_planned(() => {
    _ = output_of("add {e250} 1300")
    for (remarks, start) in [
      // A backwards term comes first, then the list's bars in order, and then any others.
      ("--length 1=500 --cut 3=1200x4", "bar 3 has 1200x4"),
      ("--length 1=500 --cut R9=1200x4", "R9 isn't on the rack"),
      ("--cut 4=9000 --length 2=1450", "bar 2 is an offcut"),
      ("--cut R9=1200 --missing 4", "bar 4 is a new bar"),
      // Each of these is about one bar.
      ("--missing 1 --length 1=500", "bar 1 has remarks that contradict"),
      ("--missing 4 --spoiled 4=none", "bar 4 has remarks that contradict"),
      ("--length 1=500 --length 1=500", "bar 1 is an offcut"),
      ("--left 3=7 --left 3=7 --length 3=9 --length 3=9", "bar 3 is given more than one --length"),
      ("--cut 3=none --length 3=9 --left 3=7 --left 3=7", "bar 3 is given more than one --left"),
      ("--cut 1=600 --left 1=7 --left 1=7", "bar 1 is given more than one --left"),
      ("--cut 3=none --length 3=6000 --keep 3", "bar 3 wasn't cut"),
      ("--cut 1=600 --keep 1 --spoiled 1=9", "bar 1 is too short for those pieces"),
      ("--cut 1=500 --left 1=100 --spoiled 1=9", "bar 1 has no cut end"),
      ("--left 1=100 --spoiled 1=9", "bar 1 is too short for its pieces and that --left"),
      // A piece too many comes last.
      ("--cut R4=1200 --spoiled 6=9", "bar 6 didn't have that many pieces"),
    ] {
      outcome = run_command("confirm h1 {remarks}")
      expect outcome.exit_code == 1 and outcome.stderr.starts_with("offcuts: {start}")
    }
  })
}
