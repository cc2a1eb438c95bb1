// Reads the short forms that people type.
import ./packing { Batch }
import ./steel { Label, Length }
import ./work { Place, Term }

// A whole bar that's shorter than this has to be typed with its count, as in 1x12.
const min_lone_length = 1000

// Reads a label such as R12.
pub fn label(text: Str) -> Label? {
  digits = try (text.strip_prefix("R") else text.strip_prefix("r"))
  Label.of(try digits.parse_digits(10))
}

// Reads a bar's number or an offcut's label.
pub fn place(text: Str) -> Place? {
  if label(text) is some(offcut) { return :offcut(offcut) }
  :bar(try number(text))
}

pub fn millimeters(text: Str) -> Length? { Length.of(try number(text)) }

// Reads lengths as a cutting list prints them, such as 4x1200+450, or the word "none".
pub fn terms(text: Str) -> List<Term>? {
  var found = List<Term>(), pieces = 0
  if text == "none" { return found }

  for term in text.split('+') {
    (count, length) = try repeated_length(term)

    // No bar could give more pieces than it has millimeters.
    if count < 1 or count > steel.max_length - pieces { return none }
    pieces += count
    found.push(Term { count, length })
  }

  found
}

// Reads whole bars, such as 10x6000+2x5500.
pub fn bars(text: Str) -> List<Batch>? {
  var found = List<Batch>()
  for term in text.split('+') {
    (count, length) = try repeated_length(term)
    if count < 1 { return none }
    found.push(Batch { length, count })
  }

  found
}

// The first of these bars that's only a number, and more likely their count than their length.
pub fn lone_count(text: Str) -> Int? {
  text.split('+').filter_map(term => number(term)).first_where(lone => lone < min_lone_length)
}

fn repeated_length(term: Str) -> (Int, Length)? {
  (first, second) = term.cut('x')
  if second is some(length) {
    (try number(first), try millimeters(length))
  } else {
    (1, try millimeters(first))
  }
}

fn number(text: Str) -> Int? { Int.of(try text.trim().parse_digits(10)) }

expect place("3") == :bar(3) and place("R3") == :offcut(3) and place("bar") is none
expect terms("2x1200 + 450") == [Term { count: 2, length: 1200 }, Term { count: 1, length: 450 }]
expect terms("none") == []

expect terms(each("", "0", "1200+", "0x500", "x500", "2x", "2x3x4", "1,200", "1.5", "100001x1"))
  is none

expect label("R12") == 12 and label("r1") == 1
expect label(each("12", "R", "R0", "R-1", "R1.5", "R99999999999999999999")) is none
