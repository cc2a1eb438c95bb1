// Chooses which bars one material's pieces are cut from.
import ./bar { Bar }
import ./cutting_list { Cutting }
import ./packing { Batch, Style }
import ./steel { Label, Length, Material, SawWidth }

pub data FreeOffcut { label: Label, length: Length }

// The steel that there is to cut from. There are as many new bars as it takes.
pub data Supply {
  material: Material,
  saw_width: SawWidth,
  offcuts: List<FreeOffcut>,
  new_bar_length: Length,
}

// A piece that's longer than a new bar, and that no offcut is left for.
pub data TooLong { material: Material, length: Length, new_bar_length: Length }

// Tries each style of packing on the offcuts, and each on the new bars, and returns the cheapest.
// That's a good list, though not always the best possible.
pub fn plan(supply: Supply, batches: [Batch]) -> List<Cutting> {
  var candidates = List<List<Cutting>>(), too_long: Length? = none
  for offcut_style in Style.all {
    var wanted = batches.sorted_by(batch => -batch.length)
    from_rack = fill_offcuts(supply, edit wanted, offcut_style)
    if wanted.first() is some(longest) and longest.length > supply.new_bar_length {
      too_long = too_long else longest.length
      continue
    }

    for style in Style.all {
      candidates.push(from_rack + fill_new_bars(supply, wanted, style))
    }
  }

  candidates.min_by(cuttings => cost(cuttings)) else fail TooLong {
    material: supply.material,
    length: too_long else panic("each style gives a list or a piece that's too long"),
    new_bar_length: supply.new_bar_length,
  }
}

// New bars count first, then the steel that's taken off the rack. Last, one long leftover is of
// more use than several short ones.
fn cost(cuttings: [Cutting]) -> (Int, Int, Int) {
  new_bars = cuttings.count(cutting => cutting.label is none)
  steel_taken = cuttings.sum(cutting => cutting.bar.length)
  (new_bars, steel_taken, -cuttings.sum(cutting => cutting.bar.leftover * cutting.bar.leftover))
}

// Goes from the shortest offcut up, which saves the long ones for long pieces.
fn fill_offcuts(supply: Supply, edit wanted: List<Batch>, style: Style) -> List<Cutting> {
  var cuttings = List<Cutting>()
  for offcut in supply.offcuts.sorted_by(offcut => (offcut.length, offcut.label)) {
    shortest = wanted.last() else break
    if shortest.length > offcut.length { continue }
    cuttings.push(Cutting {
      label: offcut.label,
      bar: fill(supply, offcut.length, edit wanted, style),
    })
  }

  cuttings
}

fn fill_new_bars(supply: Supply, take wanted: List<Batch>, style: Style) -> List<Cutting> {
  require wanted.all(batch => batch.length <= supply.new_bar_length)

  var cuttings = List<Cutting>()
  while not wanted.is_empty() {
    cuttings.push(Cutting {
      label: none,
      bar: fill(supply, supply.new_bar_length, edit wanted, style),
    })
  }

  cuttings
}

fn fill(supply: Supply, length: Length, edit wanted: List<Batch>, style: Style) -> Bar {
  pieces = packing.take_pieces(edit wanted, length, supply.saw_width, style)
  Bar.sawn(supply.material, length, supply.saw_width, pieces) else panic("the pieces had room")
}
