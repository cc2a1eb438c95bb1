fn spelled(grade: Str, section: Str) -> Text? { Material.read(grade, section).map(m => "{m}") }

test "case, spacing and the sign for times don't make another material" {
  section = each("flat 50x10", " Flat  50 X 10 ", "FLAT 50×10", "flat 50 *10", "flat 50x 10")
  expect spelled(each("E250", " e250"), section) == "E250 flat 50x10"
}

expect spelled("en8", "Hex 20") == "EN8 hex 20"
expect spelled("E250", "box 40 x 40 x 3") == "E250 box 40x40x3"
expect Material.read("E250", "flat 5 10") != Material.read("E250", "flat 510")
expect Material.read("EN 8", "round") != Material.read("EN", "8 round")
expect spelled(" ", "flat") is none
expect spelled("E250", "") is none
expect spelled("E250", "flat\u{1b}[2J") is none

test "a material reads back as it's printed" (grade: Text, section: Text) {
  material = Material.read(grade, section) else return
  expect Material.read(material.grade, material.section) == material
}
