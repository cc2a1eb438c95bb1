fn problem_in(text: Str) -> Text {
  _ = parse(text) catch e { return e.message }
  "no problem"
}

fn problem_in_row(row: Str) -> Text { problem_in("grade,section,length,quantity\n{row}\n") }

test "a spreadsheet's file is read, whatever its column order, extra columns and blank rows" {
  text = "\u{feff}Quantity, Length ,Notes,Section,Grade,Part\r\n"
    + "12, 300,\"bend, then drill\",Round 25,en8,ਫਾਲਾ\r\n,,,,,\r\n\r\n"
  piece = Piece { material: Material { grade: "EN8", section: "round 25" }, length: 300 }
  expect parse(text) == [Need { part: "ਫਾਲਾ", piece, quantity: 12, cut: 0 }]
}

expect parse("grade\tsection\tlength\tquantity\nEN8\tround 25\t300\t2\n")[0].quantity == 2

test "a length is never rounded or guessed" {
  expect problem_in_row("EN8,round 25,{each("", "0", "-3", "1.2", "12in", "100001")},1")
    == "line 2: the length has to be whole millimeters, from 1 to 100000"
}

test "a quantity is never guessed" {
  expect problem_in_row("EN8,round 25,300,{each("", "0", "two", "10001")}")
    == "line 2: the quantity has to be a whole number, from 1 to 10000"
}

expect problem_in_row(",round 25,300,1").starts_with("line 2: the grade and the section")

expect problem_in_row("EN8,round 25,1,200,4")
  == "a row has a different number of cells than the header, on line 2"

expect problem_in_row("") == "the job has no pieces"
expect problem_in("grade,section,length\n") == "the first line has no column called quantity"
expect problem_in("") == "the first line has no column called grade"

test "any text is either read or refused" (text: Text) { _ = problem_in_row(text) }
