// Reads a job from CSV, as a spreadsheet saves it.
import csv
import unicode
import ./job { Need, Piece, Quantity }
import ./steel { Length, Material, Name }

pub data BadJob { message: Text }

const required_columns: List<Text> = ["grade", "section", "length", "quantity"]

pub fn parse(text: Str) -> List<Need> {
  var needs = List<Need>()
  {
    var reader = csv.named_reader(text, csv.guess_separator(text))
    reader.rename_columns(name => name.trim().lower_ascii())
    for column in required_columns {
      if not reader.names.has(column) {
        fail BadJob { message: "the first line has no column called {column}" }
      }
    }

    while reader.next() {
      if not reader.row.all(cell => cell.is_blank()) { needs.push(read_row(reader)) }
    }
  } catch csv.ParseError(e) {
    fail BadJob { message: "{e}" }
  }

  if needs.is_empty() { fail BadJob { message: "the job has no pieces" } }
  needs
}

fn read_row(reader: csv.Reader) -> Need {
  material = Material.read(cell(reader, "grade"), cell(reader, "section"))
    else fail bad_row(reader, "the grade and the section can't be blank or have control characters")
  length = whole_length(cell(reader, "length")) else fail bad_row(
    reader,
    "the length has to be whole millimeters, from 1 to {steel.max_length}",
  )
  quantity = whole_quantity(cell(reader, "quantity"))
    else fail bad_row(reader, "the quantity has to be a whole number, from 1 to {job.max_quantity}")
  part = cell(reader, "part")
  if not part.is_empty() and Name.of(part) is none {
    fail bad_row(reader, "the part's name can't have control characters")
  }

  Need { part, piece: Piece { material, length }, quantity, cut: 0 }
}

// A column that the file doesn't have is read as empty.
fn cell(reader: csv.Reader, column: Str) -> Text { unicode.trim(reader.get(column) else "") }

fn whole_length(text: Str) -> Length? { Length.of(try text.parse_digits(10)) }
fn whole_quantity(text: Str) -> Quantity? { Quantity.of(try text.parse_digits(10)) }

fn bad_row(reader: csv.Reader, problem: Str) -> BadJob {
  BadJob { message: "line {reader.line}: {problem}" }
}
