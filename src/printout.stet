// Lays out what the commands print.
import unicode
import ./rack { Rack }
import ./steel { Label }

const label_edge = "+-----------------------------\n"

// Labels to cut apart and tie to the offcuts.
pub fn labels(rack: Rack, wanted: [Label]) -> Text {
  var text = ""
  for label in wanted {
    offcut = rack.offcut(label)
    text.add("{label_edge}| R{label}   {offcut.length} mm\n| {offcut.material}\n")
  }

  if text.is_empty() { text } else { text + label_edge }
}

// The labels on the rack, by material and then from the longest offcut down.
pub fn rack_order(rack: Rack) -> List<Label> {
  rack.offcuts.keys().sorted_by(label => {
    offcut = rack.offcuts[label]
    ("{offcut.material}", -offcut.length, label)
  })
}

pub fn offcuts(rack: Rack) -> Text {
  if rack.offcuts.is_empty() { return "The rack is empty.\n" }

  var rows: List<List<Text>> = [["Label", "Material", "mm"]]
  for label in rack_order(rack) {
    offcut = rack.offcuts[label]
    rows.push(["R{label}", "{offcut.material}", "{offcut.length}"])
  }

  unicode.format_table(rows, [:left, :left, :right])
}

pub fn setup(rack: Rack) -> Text {
  saw = "The saw cut is {rack.saw_width} mm wide.\n"
  if rack.stock.is_empty() { return "{saw}No material is stocked yet.\n" }

  var rows: List<List<Text>> = [["Grade", "Section", "New bar, mm"]]
  for material, length in rack.stock { rows.push([material.grade, material.section, "{length}"]) }

  saw + unicode.format_table(rows, [:left, :left, :right])
}
