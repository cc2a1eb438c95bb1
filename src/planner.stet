// Chooses which bars one material's pieces are cut from.
import ./bar { Bar }
import ./cutting_list { Cutting }
import ./fitting
import ./new_bars { Aim }
import ./packing { Batch, Style }
import ./steel { Label, Length, Material, SawWidth, Stocked }

pub data FreeOffcut { label: Label, length: Length }

// The steel that there is to cut from. There are as many bars to buy as it takes.
pub data Supply {
  material: Material,
  saw_width: SawWidth,
  offcuts: List<FreeOffcut>,
  stocked: Stocked,
}

// A piece that's longer than every stocked length, and that no offcut is left for.
pub data TooLong { material: Material, length: Length, stocked: Stocked }

// A list as far as the steel in hand goes. `wanted` is the pieces that it leaves, longest first.
data Start { from_rack: List<Cutting>, wanted: List<Batch> }

fn Start.can_be_finished_with(self, length: Length) -> Bool {
  @wanted.all(batch => batch.length <= length)
}

// Returns a good list, though not always the best possible. Among those that it tries is the one
// that each stocked length would give by itself.
pub fn plan(supply: Supply, batches: [Batch]) -> List<Cutting> {
  var starts = starts_from(supply, Map(), batches)
  var tried = copy starts
  for length in reverse supply.stocked {
    if starts.any(start => start.can_be_finished_with(length)) { continue }

    // Pieces that are too long for this length may have been crowded out, so they choose first. If
    // they don't all fit, they won't along with those that are too long for a shorter one.
    long = batches.filter(batch => batch.length > length)
    rest = batches.filter(batch => batch.length <= length)
    placed = place_long_pieces(supply, long, length) else break
    tried.append(starts_from(supply, placed, rest))
  }

  cheapest(supply, tried) else fail TooLong {
    material: supply.material,
    length: starts[0].wanted[0].length,
    stocked: supply.stocked,
  }
}

// Finds an offcut for each of the pieces that are longer than `limit`.
fn place_long_pieces(supply: Supply, long: [Batch], limit: Length) -> Map<Label, List<Length>>? {
  offcuts = shortest_first(supply.offcuts.filter(offcut => offcut.length > limit))
  pieces =
    long.sorted_by(batch => -batch.length).flat_map(batch => List.filled(batch.count, batch.length))
  fitted = try fitting.fit_all(offcuts.map(offcut => offcut.length), pieces, supply.saw_width)

  var placed = Map<Label, List<Length>>()
  for at, offcut in offcuts { placed[offcut.label] = fitted[at] }
  placed
}

// Tries each style of packing on the offcuts. `placed` has the pieces that some of them have been
// given already.
fn starts_from(supply: Supply, placed: Map<Label, List<Length>>, batches: [Batch]) -> List<Start> {
  Style.all.map(style => {
    var wanted = batches.sorted_by(batch => -batch.length)
    from_rack = fill_offcuts(supply, placed, edit wanted, style)
    Start { from_rack, wanted }
  })
}

// Finishes each start with bars to buy, and returns the best list.
fn cheapest(supply: Supply, starts: [Start]) -> List<Cutting>? {
  // Several starts often leave the same pieces.
  var purchases = Map<List<Batch>, List<Cutting>>()
  possible =
    starts.filter(start => supply.stocked.any(length => start.can_be_finished_with(length)))
  for start in possible {
    _ = purchases.get_or_insert_by(start.wanted, () => cheapest_purchase(supply, start.wanted))
  }

  best = try possible.min_by(start => cost(start.from_rack, purchases[start.wanted]))
  best.from_rack + purchases[best.wanted].sorted_by(cutting => -cutting.bar.length)
}

// Tries each style of packing, with each stocked length and with a mix of them.
fn cheapest_purchase(supply: Supply, wanted: [Batch]) -> List<Cutting> {
  var aims = supply.stocked.map(length => Aim.at_least(length))
  if supply.stocked.size > 1 { aims.push(:least_waste) }

  bars = supply.stocked.map(length => Batch { length, count: Int.max_value() })
  var best: List<Cutting>? = none
  for aim in aims {
    for style in Style.all {
      var left = copy wanted
      to_buy = new_bars.fill(edit left, bars, supply.saw_width, style, aim)
        .map(bar => Cutting { label: none, bar: sawn(supply, bar.length, bar.pieces) })
      if best is not some(rival) or cost([], to_buy) < cost([], rival) { best = to_buy }
    }
  }

  best else panic("there's an aim and a style")
}

// Steel to buy counts first, then the number of new bars, then the steel that's taken off the rack.
// Last, one long leftover is of more use than several short ones.
fn cost(from_rack: [Cutting], to_buy: [Cutting]) -> (Int, Int, Int, Int) {
  (
    steel_in(to_buy),
    to_buy.size,
    steel_in(from_rack),
    -(squared_leftovers(from_rack) + squared_leftovers(to_buy)),
  )
}

fn steel_in(cuttings: [Cutting]) -> Int { cuttings.sum(cutting => cutting.bar.length) }

fn squared_leftovers(cuttings: [Cutting]) -> Int {
  cuttings.sum(cutting => cutting.bar.leftover * cutting.bar.leftover)
}

// Going from the shortest offcut up saves the long ones for long pieces.
fn shortest_first(offcuts: [FreeOffcut]) -> List<FreeOffcut> {
  offcuts.sorted_by(offcut => (offcut.length, offcut.label))
}

fn fill_offcuts(
  supply: Supply,
  placed: Map<Label, List<Length>>,
  edit wanted: List<Batch>,
  style: Style,
) -> List<Cutting> {
  var cuttings = List<Cutting>()
  for offcut in shortest_first(supply.offcuts) {
    var pieces: List<Length> = placed.get(offcut.label) else []
    room = offcut.length - pieces.sum(piece => piece + supply.saw_width)
    if wanted.last() is some(shortest) and shortest.length <= room {
      pieces.append(packing.take_pieces(edit wanted, room, supply.saw_width, style))
    }

    if not pieces.is_empty() {
      cuttings.push(Cutting { label: offcut.label, bar: sawn(supply, offcut.length, pieces) })
    }
  }

  cuttings
}

fn sawn(supply: Supply, length: Length, pieces: [Length]) -> Bar {
  Bar.sawn(supply.material, length, supply.saw_width, pieces) else panic("the pieces had room")
}
