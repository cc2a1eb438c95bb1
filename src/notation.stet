// Reads the short forms that people type.
import ./steel { Label }

// Reads a label such as R12.
pub fn label(text: Str) -> Label? {
  digits = try (text.strip_prefix("R") else text.strip_prefix("r"))
  Label.of(try digits.parse_digits(10))
}

expect label("R12") == 12 and label("r1") == 1
expect label(each("12", "R", "R0", "R-1", "R1.5", "R99999999999999999999")) is none
