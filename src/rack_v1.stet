// The rack as it was saved while each material had one length of new bar. It's only ever read.
import json { Json }
import ./cutting_list { ListNumber }
import ./rack { Job, Offcut }
import ./steel { Label, Length, Material, Name, SawWidth }

pub type RackV1 {
  pub readonly saw_width: SawWidth,
  pub readonly stock: Map<Material, Length>,
  pub readonly offcuts: Map<Label, Offcut>,
  pub readonly next_label: Label,
  pub readonly jobs: Map<Name, Job>,
  pub readonly next_list: ListNumber = 1,
  pub readonly withdrawn: Set<Name> = Set(),
}
  // These are Rack's own claims, so that a damaged file is refused before it's upgraded.
  claim every name, entry in @jobs {
    every position, cutting in entry.cuttings {
      if cutting.label is some(label) {
        @offcuts.get(label) is some(offcut)
          and offcut.reservation is some(holder)
          and holder.job == name
          and holder.position == position
          and offcut.material == cutting.bar.material
          and offcut.length == cutting.bar.length
      }
    }
  }

  claim every label, offcut in @offcuts {
    if offcut.reservation is some(holder) {
      @jobs.get(holder.job) is some(entry)
        and entry.cuttings.get(holder.position) is some(cutting)
        and cutting.label == label
    }
  }

  claim every _, offcut in @offcuts { @stock.has(offcut.material) }

  claim every label, _ in @offcuts { label < @next_label }

  claim every _, entry in @jobs {
    if entry.list_number is some(number) { number < @next_list and not entry.cuttings.is_empty() }
  }

pub RackV1 is Json
