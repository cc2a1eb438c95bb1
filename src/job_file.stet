// Reads a job from CSV, as a spreadsheet saves it.
import csv
import unicode
import ./job { Need, Piece, Quantity }
import ./steel { Length, Material, Name }

pub data BadJob { message: Text }

const required_columns: List<Text> = ["grade", "section", "length", "quantity"]

pub fn parse(text: Str) -> List<Need> {
  separator = csv.guess_separator(text)

  // A quote that's left open in the heading hides its separators from that guess.
  in_heading = csv.guess_separator(text.cut('\n').0.replace("\"", ""))
  if (ditto_line(text, separator) else ditto_line(text, in_heading)) is some(line) {
    fail BadJob {
      message: "line {line}: a lone \" opens a cell that runs on to a later line: if it's a ditto mark, write the words out",
    }
  }

  var needs = List<Need>()
  {
    var reader = csv.named_reader(text, separator)
    reader.rename_columns(name => name.trim().lower_ascii())
    for column in required_columns {
      if not reader.names.has(column) {
        fail BadJob { message: "the first line has no column called {column}" }
      }
    }

    while reader.next() {
      if not reader.row.all(cell => cell.is_blank()) { needs.push(read_row(reader)) }
    }
  } catch csv.ParseError(e) {
    fail BadJob { message: "{e}" }
  }

  if needs.is_empty() { fail BadJob { message: "the job has no pieces" } }
  needs
}

// The first line on which a lone " opens a cell that runs on, and so would swallow the rows below.
// This goes by the raw text, since the reader may fail further down, and report that line.
fn ditto_line(text: Str, separator: csv.Separator) -> Int? {
  var rest = text.trim_prefix("\u{feff}").trim_end(), line = 1
  loop {
    (before, some(opened)) = rest.cut('"') else return none

    // The reader refuses a quote that's in the middle of a cell.
    if before.bytes.last() is some(byte) and byte != separator and byte != '\n' { return none }

    line += before.count("\n")
    (inside, after) = cut_at_closing_quote(opened)
    if inside.cut('\n') is (first_line, some(_))
        and unicode.trim(first_line.cut(separator).0).is_empty() {
      return line
    }

    line += inside.count("\n")
    rest = after
  }
}

// A doubled quote doesn't close a cell. One that's never closed takes all of the text.
fn cut_at_closing_quote(text: Str) -> (Str, Str) {
  var at = 0
  while text[at..].find('"') is some(offset) {
    quote = at + offset
    if text.get(quote + 1) != '"' { return (text[..quote], text[quote + 1..]) }
    at = quote + 2
  }

  (text, "")
}

fn read_row(reader: csv.Reader) -> Need {
  material = Material.read(cell(reader, "grade"), cell(reader, "section"))
    else fail bad_row(reader, "the grade and the section can't be blank or have control characters")
  length = whole_length(cell(reader, "length")) else fail bad_row(
    reader,
    "the length has to be whole millimeters, from 1 to {steel.max_length}",
  )
  quantity = whole_quantity(cell(reader, "quantity"))
    else fail bad_row(reader, "the quantity has to be a whole number, from 1 to {job.max_quantity}")
  part = cell(reader, "part")
  if not part.is_empty() and Name.of(part) is none {
    fail bad_row(reader, "the part's name can't have control characters")
  }

  Need { part, piece: Piece { material, length }, quantity, cut: 0 }
}

// A column that the file doesn't have is read as empty.
fn cell(reader: csv.Reader, column: Str) -> Text { unicode.trim(reader.get(column) else "") }

fn whole_length(text: Str) -> Length? { Length.of(try text.parse_digits(10)) }
fn whole_quantity(text: Str) -> Quantity? { Quantity.of(try text.parse_digits(10)) }

fn bad_row(reader: csv.Reader, problem: Str) -> BadJob {
  BadJob { message: "line {reader.line}: {problem}" }
}
