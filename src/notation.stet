// Reads the short forms that people type.
import ./batch { Batch }
import ./steel { Label, Length }
import ./work { Place }

// A whole bar that's shorter than this has to be typed with its count, as in 1x12.
const min_lone_length = 1000

// A number that was typed by itself, and is more likely a count of bars than a length.
pub data LoneCount { count: Int }

// Reads a label such as R12.
pub fn label(text: Str) -> Label? {
  digits = try (text.strip_prefix("R") else text.strip_prefix("r"))
  Label.of(try digits.parse_digits(10))
}

// Reads a bar's number or an offcut's label.
pub fn place(text: Str) -> Place? {
  if label(text) is some(offcut) { return :offcut(offcut) }
  :bar(try number(text))
}

pub fn millimeters(text: Str) -> Length? { Length.of(try number(text)) }

// Reads lengths as a cutting list prints them, such as 4x1200+450, or the word "none".
pub fn pieces(text: Str) -> List<Batch>? {
  if text == "none" { return [] }

  // No bar could give more pieces than it has millimeters.
  batches = (try terms(text)).map(term => term.batch)
  if batches.sum(batch => i128(batch.count)) > steel.max_length { none } else { batches }
}

// Reads whole bars, such as 10x6000+2x5500.
pub fn bars(text: Str) -> List<Batch>? {
  typed = try terms(text)
  for term in typed {
    if term.is_lone and term.batch.length < min_lone_length {
      fail LoneCount { count: term.batch.length }
    }
  }

  typed.map(term => term.batch)
}

// A batch as it was typed. It's lone if it had no count, which stands for one.
data Term { batch: Batch, is_lone: Bool }

fn terms(text: Str) -> List<Term>? {
  var found = List<Term>()
  for typed in text.split('+') {
    (first, second) = typed.cut('x')
    count = if second is none { 1 } else { try number(first) }
    length = try millimeters(second else first)
    if count < 1 { return none }
    found.push(Term { batch: Batch { length, count }, is_lone: second is none })
  }

  found
}

fn number(text: Str) -> Int? { Int.of(try text.trim().parse_digits(10)) }

expect place("3") == :bar(3) and place("R3") == :offcut(3) and place("bar") is none
expect pieces("2x1200 + 450") == [Batch { count: 2, length: 1200 }, Batch { count: 1, length: 450 }]
expect pieces("none") == []

expect pieces(each("", "0", "1200+", "0x500", "x500", "2x", "2x3x4", "1,200", "1.5", "100001x1"))
  is none

expect bars("1x12+1000") == [Batch { count: 1, length: 12 }, Batch { count: 1, length: 1000 }]
expect bars("6000+12+3") fails LoneCount { count: 12 }
expect bars(each("none", "12+2x")) is none

expect label("R12") == 12 and label("r1") == 1
expect label(each("12", "R", "R0", "R-1", "R1.5", "R99999999999999999999")) is none
