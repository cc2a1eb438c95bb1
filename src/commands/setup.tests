// The saw, the stock and its spellings, and offcuts that are added by hand.
import unicode
import server/scenarios { run_command, write_file }
import ../main { en8, expect_prints, expect_refused, in_workshop, output_of }

test "the saw and the stock can be changed" with scenarios {
  in_workshop(() => {
    expect_prints("stock en8 'Round 25' 5500", "New bars of EN8 round 25 are 5500 mm long.")
    _ = output_of("saw 2")
    expect_prints(
      "setup",
      """
        The saw cut is 2 mm wide.
        Grade  Section     New bar, mm
        E250   flat 50x10         6000
        EN8    round 25           5500
        """,
    )
  })
}

test "a material has up to ten different lengths, which are printed shortest first" with scenarios {
  in_workshop(() => {
    ten = "10 9 8 7 6 5 4 3 2 1"
    expect output_of("stock {en8} {ten} 5").contains(" 1 or 2 or 3 or 4 or 5 or 6 or 7 or")
    expect_refused("stock {en8} {ten} 11", 2, "a material can have at most 10 lengths")
    expect run_command("stock {en8} {each("", "6000 0", "6000 100001")}").exit_code == 2

    expect_prints(
      "stock {en8} 6000 5500 6000",
      "New bars of EN8 round 25 are 5500 or 6000 mm long.",
    )
    expect_prints(
      "setup",
      """
        The saw cut is 3 mm wide.
        Grade  Section      New bar, mm
        E250   flat 50x10          6000
        EN8    round 25    5500 or 6000
        """,
    )
  })
}

test "offcuts are added, measured, listed and removed" with scenarios {
  in_workshop(() => {
    expect_prints("list", "The rack is empty.")
    labels = """
      +-----------------------------
      | R1   700 mm
      | EN8 round 25
      +-----------------------------
      | R2   400 mm
      | EN8 round 25
      +-----------------------------
      """

    expect_prints("add {en8} 700 400", labels)
    expect_prints("labels", labels)
    _ = output_of("add e250 'Flat 50 x 10' 900 1300")
    expect output_of("measure R3 1450") == output_of("labels r3")
    expect_prints("remove R1", "R1 is off the rack.")
    expect_prints(
      "list",
      """
        Label  Material           mm  Advice
        R3     E250 flat 50x10  1450  keep: too few jobs to tell
        R4     E250 flat 50x10  1300  keep: too few jobs to tell
        R2     EN8 round 25      400  keep: too few jobs to tell
        """,
    )
  })
}

test "a refused command changes nothing" with scenarios {
  in_workshop(() => {
    _ = output_of("add {en8} 700")
    expect_refused("remove R1 R2", 1, "R2 isn't on the rack")
    expect_refused("remove 1", 2, "1 isn't a label, such as R12")
    expect_refused("init 4", 3, "there's a rack file here already")
    expect_refused(
      "add EN8 'round 52' 700",
      1,
      "EN8 round 52 isn't stocked: check its spelling with `offcuts setup`, or add it with `offcuts stock`",
    )

    expect run_command("add {en8} {each("0", "-5", "12.5", "100001")}").exit_code == 2
  })
}

test "an offcut is found when its section is typed another way" with scenarios {
  (stocked, typed) = each(
    ("flat 50mmx10mm", "flat 50mm x 10mm"),
    ("angle 1½ x 1½", "angle 1½x1½"),
    ("round Ø25", "round ø25"),
    ("flat 40x5", "flat\u{a0}40x5"),
  )
  in_workshop(() => {
    _ = output_of("stock E250 '{stocked}' 6000")
    _ = output_of("add E250 '{stocked}' 5000")
    write_file("bar.csv", "grade,section,length,quantity\nE250,{typed},900,1")
    expect output_of("plan h1 bar.csv").contains("1 offcut and 0 new bars")
  })
}

table Shape | word: Str {
  flat      | "flat"
  box       | "box"
  tube      | "tube ø"
  gurmukhi  | "ਪੱਤੀ"
}

table Side   | figure: Str {
  five       | "5"
  fifty      | "50"
  metric     | "50mm"
  inches     | "2\""
  fraction   | "1½"
  eleven_two | "11/2"
  gurmukhi   | "੫੦"
}

data Section { shape: Shape, width: Side, depth: Side }

table Gap  | typed: Str {
  single   | " "
  double   | "  "
  no_break | "\u{a0}"
}

table Times | sign: Str {
  letter    | "x"
  cross     | "×"
  star      | "*"
}

// One person's way of typing.
data Habit { is_upper: Bool, gap: Gap, times: Times, gap_before_x: Bool, gap_after_x: Bool }

// The grade and the section.
fn Habit.types(self, section: Section) -> (Text, Text) {
  gap = @gap.typed
  before = if @gap_before_x { gap } else { "" }
  after = if @gap_after_x { gap } else { "" }
  grade = "en{gap}8"
  size = "{section.width.figure}{before}{@times.sign}{after}{section.depth.figure}"
  typed = "{section.shape.word}{gap}{size}"
  if @is_upper { (unicode.upper(grade), unicode.upper(typed)) } else { (grade, typed) }
}

fn Habit.arguments(self, section: Section) -> Text {
  (grade, typed) = @types(section)
  "'{grade}' '{typed}'"
}

test "a job gets an offcut just if it's the same steel, however each person types it" (
  on_rack: Section,
  other: Section?,
  habits: [Habit; 4],
) with scenarios {
  wanted = other else on_rack
  in_workshop(() => {
    _ = output_of("stock {habits[0].arguments(on_rack)} 6000")
    _ = output_of("stock {habits[1].arguments(wanted)} 5000")
    _ = output_of("add {habits[2].arguments(on_rack)} 1000")
    (grade, section) = habits[3].types(wanted)
    cells = "{grade},\"{section.replace("\"", "\"\"")}\""
    write_file("bar.csv", "grade,section,length,quantity\n{cells},900,2")
    sheet = output_of("plan h1 bar.csv")
    offcuts = if wanted == on_rack { "1 offcut" } else { "0 offcuts" }
    expect sheet.contains("{offcuts} and 1 new bar") and sheet.contains("new   5000")
  })
}
