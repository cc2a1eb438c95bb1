// The terms that everything else is measured and named in. All lengths are whole millimeters.
import json { Json }
import unicode

// No bar is 100 m long, so anything longer is a typing mistake.
pub const max_length = 100_000

pub type Length = Int where 1 <= it <= max_length

// A length that may be nothing, such as what's left of a bar.
pub type Millimeters = Int where 0 <= it <= max_length

pub const max_stocked = 10

// The lengths that a material can be bought in, shortest first.
pub type Stocked = List<Length>
  where 1 <= it.size <= max_stocked and every at in 1..it.size { it[at - 1] < it[at] }

// Repeats count once.
pub fn stocked(typed: [Length]) -> Stocked? { Stocked.of(Set.of(typed).keys().sorted()) }

pub fn one_of(lengths: [Length]) -> Text { lengths.map(length => "{length}").join(" or ") }

// The width of the saw's cut. It's 0 for a shear.
pub type SawWidth = Millimeters

// The number on an offcut's label, which is printed as R12.
pub type Label = Int where it >= 1

// Text that goes on labels and cutting lists.
pub type Name = Text where is_name(it), "can't be blank or have control characters"

fn is_name(text: Str) -> Bool {
  not text.is_blank() and not text.chars.any(c => c.is_unsafe_to_print())
}

// A grade and a section. Steel can only stand in for steel of an equal Material.
pub data Material { grade: Name, section: Name }

pub Material is Json

pub Material is Shown {
  fn text(self) -> Text { "{@grade} {@section}" }
}

// Tidies a typed material for printing, so that "e250", "Flat 50 X 10" becomes E250 flat 50x10.
pub fn Material.read(grade: Str, section: Str) -> Material? {
  Material {
    grade: try Name.of(single_spaced(grade).upper_ascii()),
    section: try Name.of(section_spelling(section)),
  }
}

// What all spellings of one steel have in common. It's for comparing, and is never saved or shown.
pub fn Material.key(self) -> (Text, Text) {
  (words_key(@grade), words_key(@section).replace(" x", "x").replace("x ", "x"))
}

fn words_key(text: Str) -> Text { unicode.name_key(unicode.words(text).join(" ")) }

fn single_spaced(text: Str) -> Text { unicode.trim(text).words().list().join(" ") }

fn section_spelling(section: Str) -> Text {
  var spelling = ""
  for word in single_spaced(section.lower_ascii().replace("×", "x").replace("*", "x")).words() {
    if not spelling.is_empty() and not continues_size(spelling, word) { spelling.add(" ") }
    spelling.add(word)
  }

  spelling
}

// Whether the gap between these is beside the x of a size, and not the x of "hex 20" or "box 40".
fn continues_size(before: Str, word: Str) -> Bool {
  if before.strip_suffix("x") is some(size) { return ends_in_digit(size) }
  ends_in_digit(before) and word.starts_with("x")
}

fn ends_in_digit(text: Str) -> Bool { text.bytes.last() is some(byte) and byte.is_digit() }
