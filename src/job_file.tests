fn problem_in(text: Str) -> Text {
  _ = parse(text) catch e { return e.message }
  "no problem"
}

fn problem_in_row(row: Str) -> Text { problem_in("grade,section,length,quantity\n{row}\n") }

test "a spreadsheet's file is read, whatever its column order, extra columns and blank rows" {
  text = "\u{feff}Quantity, Length ,Notes,Section,Grade,Part\r\n"
    + "12, 300,\"bend, then drill\",Round 25,en8,ਫਾਲਾ\r\n,,,,,\r\n\r\n"
  piece = Piece { material: Material { grade: "EN8", section: "round 25" }, length: 300 }
  expect parse(text) == [Need { part: "ਫਾਲਾ", piece, quantity: 12, cut: 0 }]
}

expect parse("grade\tsection\tlength\tquantity\nEN8\tround 25\t300\t2\n")[0].quantity == 2

test "a length is never rounded or guessed" {
  expect problem_in_row("EN8,round 25,{each("", "0", "-3", "1.2", "12in", "100001")},1")
    == "line 2: the length has to be whole millimeters, from 1 to 100000"
}

test "a quantity is never guessed" {
  expect problem_in_row("EN8,round 25,300,{each("", "0", "two", "10001")}")
    == "line 2: the quantity has to be a whole number, from 1 to 10000"
}

expect problem_in_row(",round 25,300,1").starts_with("line 2: the grade and the section")

expect problem_in_row("EN8,round 25,1,200,4")
  == "a row has a different number of cells than the header, on line 2"

expect problem_in_row("") == "the job has no pieces"
expect problem_in("grade,section,length\n") == "the first line has no column called quantity"
expect problem_in("") == "the first line has no column called grade"

test "any text is either read or refused" (text: Text) { _ = problem_in_row(text) }

// What's typed in a column that isn't read. Each ~ is the file's separator.
table Note           | typed: Str         | is_ditto: Bool {
  blank              | ""                 | false
  plain              | "drill"            | false
  empty_quotes       | "\"\""             | false
  inches             | "\"2\"\"~ bent\""  | false
  separator_first    | "\" ~ bent\""      | false
  two_lines          | "\"bend~\ndrill\"" | false
  quote_first        | "\"\"\"\ndrill\""  | false
  quote_last         | "\"bend~\"\"\n\""  | false
  ditto              | "\""               | true
  ditto_and_spaces   | "\"  "             | true
  ditto_and_no_break | "\"\u{a0}"         | true
}

table Separator | sign: Str {
  comma         | ","
  semicolon     | ";"
  tab           | "\t"
}

data Layout { separator: Separator, is_note_first: Bool, is_from_windows: Bool }

fn Layout.row(self, cells: Str, note: Str) -> Text {
  row = if @is_note_first { "{note}~{cells}\n" } else { "{cells}~{note}\n" }
  row.replace("~", @separator.sign).replace("\n", if @is_from_windows { "\r\n" } else { "\n" })
}

test "every row that's typed is read, or else the job is refused at its first ditto mark" (
  heading: Note,
  notes: List<Note>,
  layout: Layout,
) {
  var text = if layout.is_from_windows { "\u{feff}" } else { "" }, ditto_line: Int? = none
  for at, note in [heading] + notes + [Note.plain] {
    if note.is_ditto and ditto_line is none { ditto_line = text.count("\n") + 1 }
    cells = if at == 0 { "grade~section~length~quantity" } else { "EN8~round 25~{at}~1" }
    text.add(layout.row(cells, note.typed))
  }

  if ditto_line is some(line) {
    expect problem_in(text).starts_with("line {line}: a lone \"")
  } else {
    expect parse(text).map(need => Int(need.piece.length))
      == List.filled_by(notes.size + 1, at => at + 1)
  }
}

test "a ditto mark is found in a column that's read, and below a cell of two lines" {
  expect problem_in_row("\",\",300,1\nEN8,\",200,1\nEN8,\",100,1").starts_with("line 3: a lone")
  expect problem_in_row("\"EN\n8\",\",300,1\nEN8,\",200,1").starts_with("line 3: a lone")
}

test "an inch mark, or a quote that has no later line to run on to, isn't taken for a ditto mark" {
  expect problem_in_row("EN8,round 1\",300,1\nEN8,round 2\",200,1").starts_with("an unquoted cell")
  expect problem_in_row("EN8,round 25,300,\"") == "a quote isn't closed, on line 2"
}

expect problem_in("grade;section;length;quantity;\"\nEN8;round 25;300;1;drill\n")
  .starts_with("line 1: a lone")
