// All that the workshop remembers, and every way to change it.
import json { Json }
import ./steel { Label, Length, Material, SawWidth }

pub data Offcut { material: Material, length: Length }

pub type Rack {
  pub readonly saw_width: SawWidth,
  // The length of a new bar, for each material that the workshop uses.
  pub readonly stock: Map<Material, Length>,
  pub readonly offcuts: Map<Label, Offcut>,
  pub readonly next_label: Label,
}
  // Rule 7: the next label isn't on any offcut.
  claim every label, _ in @offcuts { label < @next_label }
  claim every method { @next_label >= old @next_label }

pub Rack is Json { is_saved = true }

pub type Refusal = unknown_material(Material) | unknown_offcut(Label)

pub fn Rack.new(saw_width: SawWidth) -> Rack {
  Rack { saw_width, stock: Map(), offcuts: Map(), next_label: 1 }
}

pub fn Rack.set_saw_width(edit self, saw_width: SawWidth) { @saw_width = saw_width }

pub fn Rack.set_stock(edit self, material: Material, length: Length) { @stock[material] = length }

// A material has to be stocked before it's used, so that a misspelling can't hide its offcuts.
pub fn Rack.new_bar_length(self, material: Material) -> Length {
  @stock.get(material) else fail Refusal.unknown_material(material)
}

pub fn Rack.offcut(self, label: Label) -> Offcut {
  @offcuts.get(label) else fail Refusal.unknown_offcut(label)
}

// Puts an offcut on the rack, and returns its label.
pub fn Rack.add(edit self, material: Material, length: Length) -> Label {
  claim if succeeds { result == old @next_label and result < @next_label }

  _ = @new_bar_length(material)
  label = @next_label
  @next_label += 1
  @offcuts[label] = Offcut { material, length }
  label
}

// Corrects the length of an offcut.
pub fn Rack.measure(edit self, label: Label, length: Length) {
  @offcuts[label] = Offcut { ..@offcut(label), length }
}

pub fn Rack.remove(edit self, label: Label) {
  _ = @offcut(label)
  _ = @offcuts.swap_remove(label)
}
