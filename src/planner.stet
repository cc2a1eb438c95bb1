// Chooses which bars one material's pieces are cut from.
import ./bar { Bar }
import ./cutting_list { Cutting }
import ./fitting
import ./packing { Batch, Style }
import ./steel { Label, Length, Material, SawWidth, Stocked }

pub data FreeOffcut { label: Label, length: Length }

// The steel that there is to cut from. There are as many new bars as it takes.
pub data Supply {
  material: Material,
  saw_width: SawWidth,
  offcuts: List<FreeOffcut>,
  stocked: Stocked,
}

fn Supply.longest_stocked(self) -> Length { @stocked[@stocked.size - 1] }

// A piece that's longer than a new bar, and that no offcut is left for.
pub data TooLong { material: Material, length: Length, stocked: Stocked }

// Returns a good list, though not always the best possible.
pub fn plan(supply: Supply, batches: [Batch]) -> List<Cutting> {
  cheapest(supply, Map(), batches) catch too_long {
    // Pieces that only an offcut can supply may have been crowded out, so they choose first.
    long = batches.filter(batch => batch.length > supply.longest_stocked())
    rest = batches.filter(batch => batch.length <= supply.longest_stocked())
    cheapest(supply, place_long_pieces(supply, long) else fail too_long, rest)
  }
}

// Finds an offcut for each of the pieces that are longer than a new bar.
fn place_long_pieces(supply: Supply, long: [Batch]) -> Map<Label, List<Length>>? {
  offcuts =
    shortest_first(supply.offcuts.filter(offcut => offcut.length > supply.longest_stocked()))
  pieces =
    long.sorted_by(batch => -batch.length).flat_map(batch => List.filled(batch.count, batch.length))
  fitted = try fitting.fit_all(offcuts.map(offcut => offcut.length), pieces, supply.saw_width)

  var placed = Map<Label, List<Length>>()
  for at, offcut in offcuts { placed[offcut.label] = fitted[at] }
  placed
}

// Tries each style of packing on the offcuts, and each on the new bars. `placed` has the pieces
// that some offcuts have been given already.
fn cheapest(supply: Supply, placed: Map<Label, List<Length>>, batches: [Batch]) -> List<Cutting> {
  var candidates = List<List<Cutting>>(), too_long: Length? = none
  for offcut_style in Style.all {
    var wanted = batches.sorted_by(batch => -batch.length)
    from_rack = fill_offcuts(supply, placed, edit wanted, offcut_style)
    if wanted.first() is some(longest) and longest.length > supply.longest_stocked() {
      too_long = too_long else longest.length
      continue
    }

    for style in Style.all {
      candidates.push(from_rack + fill_new_bars(supply, wanted, style))
    }
  }

  candidates.min_by(cuttings => cost(cuttings)) else fail TooLong {
    material: supply.material,
    length: too_long else panic("each style gives a list or a piece that's too long"),
    stocked: supply.stocked,
  }
}

// New bars count first, then the steel that's taken off the rack. Last, one long leftover is of
// more use than several short ones.
fn cost(cuttings: [Cutting]) -> (Int, Int, Int) {
  new_bars = cuttings.count(cutting => cutting.label is none)
  steel_taken = cuttings.sum(cutting => cutting.bar.length)
  (new_bars, steel_taken, -cuttings.sum(cutting => cutting.bar.leftover * cutting.bar.leftover))
}

// Going from the shortest offcut up saves the long ones for long pieces.
fn shortest_first(offcuts: [FreeOffcut]) -> List<FreeOffcut> {
  offcuts.sorted_by(offcut => (offcut.length, offcut.label))
}

fn fill_offcuts(
  supply: Supply,
  placed: Map<Label, List<Length>>,
  edit wanted: List<Batch>,
  style: Style,
) -> List<Cutting> {
  var cuttings = List<Cutting>()
  for offcut in shortest_first(supply.offcuts) {
    var pieces: List<Length> = placed.get(offcut.label) else []
    room = offcut.length - pieces.sum(piece => piece + supply.saw_width)
    if wanted.last() is some(shortest) and shortest.length <= room {
      pieces.append(packing.take_pieces(edit wanted, room, supply.saw_width, style))
    }

    if not pieces.is_empty() {
      cuttings.push(Cutting { label: offcut.label, bar: sawn(supply, offcut.length, pieces) })
    }
  }

  cuttings
}

fn fill_new_bars(supply: Supply, take wanted: List<Batch>, style: Style) -> List<Cutting> {
  require wanted.all(batch => batch.length <= supply.longest_stocked())

  var cuttings = List<Cutting>()
  while not wanted.is_empty() {
    pieces = packing.take_pieces(edit wanted, supply.longest_stocked(), supply.saw_width, style)
    cuttings.push(Cutting { label: none, bar: sawn(supply, supply.longest_stocked(), pieces) })
  }

  cuttings
}

fn sawn(supply: Supply, length: Length, pieces: [Length]) -> Bar {
  Bar.sawn(supply.material, length, supply.saw_width, pieces) else panic("the pieces had room")
}
