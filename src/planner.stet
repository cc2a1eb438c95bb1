// Chooses which bars one material's pieces are cut from.
import ./bar { Bar }
import ./cutting_list { Cutting }
import ./steel { Label, Length, Material, SawWidth }

pub data FreeOffcut { label: Label, length: Length }

// The steel that there is to cut from. There are as many new bars as it takes.
pub data Supply {
  material: Material,
  saw_width: SawWidth,
  offcuts: List<FreeOffcut>,
  new_bar_length: Length,
}

// A number of pieces of one length.
pub data Batch { length: Length, count: Int }

// A piece that's longer than a new bar, and that no offcut is left for.
pub data TooLong { material: Material, length: Length, new_bar_length: Length }

// Fills the offcuts first, from the shortest up, which saves the long ones for long pieces.
pub fn plan(supply: Supply, batches: [Batch]) -> List<Cutting> {
  var wanted = batches.sorted_by(batch => -batch.length), cuttings = List<Cutting>()
  for offcut in supply.offcuts.sorted_by(offcut => (offcut.length, offcut.label)) {
    bar = fill(supply, offcut.length, edit wanted)
    if not bar.pieces.is_empty() { cuttings.push(Cutting { label: offcut.label, bar }) }
  }

  while wanted.first() is some(longest) {
    if longest.length > supply.new_bar_length {
      fail TooLong {
        material: supply.material,
        length: longest.length,
        new_bar_length: supply.new_bar_length,
      }
    }

    cuttings.push(Cutting { label: none, bar: fill(supply, supply.new_bar_length, edit wanted) })
  }

  cuttings
}

// Takes pieces out of `wanted`, longest first, until no more fit on a bar of this length.
fn fill(supply: Supply, length: Length, edit wanted: List<Batch>) -> Bar {
  var pieces = List<Length>(), room: Int = length
  for edit batch in wanted {
    while batch.count > 0 and batch.length <= room {
      pieces.push(batch.length)
      batch.count -= 1
      room -= batch.length + supply.saw_width
    }
  }

  wanted.retain(batch => batch.count > 0)
  Bar.sawn(supply.material, length, supply.saw_width, pieces) else panic("the pieces had room")
}
