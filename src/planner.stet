// Chooses which bars one material's pieces are cut from.
import ./bar { Bar }
import ./batch { Batch, one_by_one }
import ./cutting_list { Cutting }
import ./fitting
import ./new_bars { Aim, Filled }
import ./packing { Style }
import ./steel { Label, Length, Material, SawWidth, Stocked }

pub data FreeOffcut { label: Label, length: Length }

// The steel that there is to cut from. There are as many bars to buy as it takes.
pub data Supply {
  material: Material,
  saw_width: SawWidth,
  offcuts: List<FreeOffcut>,
  // The free yard bars, shortest first.
  yard: List<Batch>,
  stocked: Stocked,
}

// A piece that's longer than every stocked length, and that no offcut or yard bar is left for.
pub data TooLong { material: Material, length: Length, stocked: Stocked }

// A list as far as the steel in hand goes. `wanted` is the pieces that it leaves, longest first.
data Start { from_rack: List<Cutting>, from_yard: List<Cutting>, wanted: List<Batch> }

// The pieces that some offcuts and yard bars have been given already.
data Placed { on_offcuts: Map<Label, List<Length>> = Map(), in_yard: List<Filled> = [] }

fn Start.can_be_finished_with(self, length: Length) -> Bool {
  @wanted.all(batch => batch.length <= length)
}

// Returns a good list, though not always the best possible. Among those that it tries is the one
// that each stocked length would give by itself.
pub fn plan(supply: Supply, batches: [Batch]) -> List<Cutting> {
  starts = starts_from(supply, Placed {}, batches)
  var tried = copy starts
  for length in reverse supply.stocked {
    if starts.any(start => start.can_be_finished_with(length)) { continue }

    // Pieces that are too long for this length may have been crowded out, so they choose first. If
    // they don't all fit, they won't along with those that are too long for a shorter one.
    long = batches.filter(batch => batch.length > length)
    rest = batches.filter(batch => batch.length <= length)
    placed = place_long_pieces(supply, long, length) else break
    tried.append(starts_from(supply, placed, rest))
  }

  cheapest(supply, tried) else fail TooLong {
    material: supply.material,
    length: starts[0].wanted[0].length,
    stocked: supply.stocked,
  }
}

// Finds an offcut or a yard bar for each of the pieces that are longer than `limit`. The search
// gives a piece the first bar that will do, so offcuts come first, and then the shortest yard bars.
fn place_long_pieces(supply: Supply, long: [Batch], limit: Length) -> Placed? {
  offcuts = shortest_first(supply.offcuts.filter(offcut => offcut.length > limit))
  yard = one_by_one(supply.yard.filter(bar => bar.length > limit))
  pieces = one_by_one(long.sorted_by(batch => -batch.length))
  fitted =
    try fitting.fit_all(offcuts.map(offcut => offcut.length) + yard, pieces, supply.saw_width)

  var placed = Placed {}
  for at, offcut in offcuts { placed.on_offcuts[offcut.label] = fitted[at] }
  for at, given in fitted[offcuts.size..] {
    if not given.is_empty() {
      placed.in_yard.push(Filled { length: yard[at], pieces: given })
    }
  }

  placed
}

// Tries each style of packing on the offcuts and then the yard, with each way to choose yard bars.
fn starts_from(supply: Supply, placed: Placed, batches: [Batch]) -> List<Start> {
  var aims: List<Aim> = [:at_least(1)]
  if supply.yard.size > 1 { aims.append([:at_least(steel.max_length), :least_waste]) }

  var starts = List<Start>()
  for style in Style.all {
    var after_rack = batches.sorted_by(batch => -batch.length)
    from_rack = fill_offcuts(supply, placed.on_offcuts, edit after_rack, style)
    for aim in aims {
      var wanted = copy after_rack
      from_yard = fill_yard(supply, placed.in_yard, edit wanted, style, aim)
      starts.push(Start { from_rack, from_yard, wanted })
    }
  }

  starts
}

// Finishes each start with bars to buy, and returns the best list.
fn cheapest(supply: Supply, starts: [Start]) -> List<Cutting>? {
  // Several starts often leave the same pieces.
  var purchases = Map<List<Batch>, List<Cutting>>()
  possible =
    starts.filter(start => supply.stocked.any(length => start.can_be_finished_with(length)))
  for start in possible {
    _ = purchases.get_or_insert_by(start.wanted, () => cheapest_purchase(supply, start.wanted))
  }

  best =
    try possible.min_by(start => cost(start.from_rack, start.from_yard, purchases[start.wanted]))

  // The yard serves a list from the top, so of equal lengths its own bars have to stay first.
  best.from_rack
    + (best.from_yard + purchases[best.wanted]).sorted_by(cutting => -cutting.bar.length)
}

// Tries each style of packing, with each stocked length and with a mix of them.
fn cheapest_purchase(supply: Supply, wanted: [Batch]) -> List<Cutting> {
  var aims = supply.stocked.map(length => Aim.at_least(length))
  if supply.stocked.size > 1 { aims.push(:least_waste) }

  bars = supply.stocked.map(length => Batch { length, count: Int.max_value() })
  var best: List<Cutting>? = none
  for aim in aims {
    for style in Style.all {
      var left = copy wanted
      to_buy = new_bars.fill(edit left, bars, supply.saw_width, style, aim)
        .map(bar => new_bar(supply, bar))
      if best is not some(rival) or cost([], [], to_buy) < cost([], [], rival) { best = to_buy }
    }
  }

  best else panic("there's an aim and a style")
}

// Steel to buy counts first, then steel from the yard, the number of new bars and the steel that's
// taken off the rack. Last, one long leftover is of more use than several short ones.
fn cost(
  from_rack: [Cutting],
  from_yard: [Cutting],
  to_buy: [Cutting],
) -> (Int, Int, Int, Int, Int) {
  (
    steel_in(to_buy),
    steel_in(from_yard),
    from_yard.size + to_buy.size,
    steel_in(from_rack),
    -(squared_leftovers(from_rack) + squared_leftovers(from_yard) + squared_leftovers(to_buy)),
  )
}

fn steel_in(cuttings: [Cutting]) -> Int { cuttings.sum(cutting => cutting.bar.length) }

fn squared_leftovers(cuttings: [Cutting]) -> Int {
  cuttings.sum(cutting => cutting.bar.leftover * cutting.bar.leftover)
}

// Going from the shortest offcut up saves the long ones for long pieces.
fn shortest_first(offcuts: [FreeOffcut]) -> List<FreeOffcut> {
  offcuts.sorted_by(offcut => (offcut.length, offcut.label))
}

fn fill_offcuts(
  supply: Supply,
  placed: Map<Label, List<Length>>,
  edit wanted: List<Batch>,
  style: Style,
) -> List<Cutting> {
  var cuttings = List<Cutting>()
  for offcut in shortest_first(supply.offcuts) {
    var pieces: List<Length> = placed.get(offcut.label) else []
    top_up(edit pieces, offcut.length, edit wanted, supply.saw_width, style)
    if not pieces.is_empty() {
      cuttings.push(Cutting { label: offcut.label, bar: sawn(supply, offcut.length, pieces) })
    }
  }

  cuttings
}

// Rule 5: afterwards no wanted piece fits a free yard bar, or what's left of one that's taken.
fn fill_yard(
  supply: Supply,
  placed: [Filled],
  edit wanted: List<Batch>,
  style: Style,
  aim: Aim,
) -> List<Cutting> {
  var filled = copy placed, free = copy supply.yard
  for edit bar in filled {
    top_up(edit bar.pieces, bar.length, edit wanted, supply.saw_width, style)
    _ = new_bars.take_shortest(edit free, bar.length)
  }

  filled.append(new_bars.fill(edit wanted, free, supply.saw_width, style, aim))
  filled.map(bar => new_bar(supply, bar))
}

// Adds to the pieces of a bar of this length, until no more fit.
fn top_up(
  edit pieces: List<Length>,
  length: Length,
  edit wanted: List<Batch>,
  saw_width: SawWidth,
  style: Style,
) {
  room = length - pieces.sum(piece => piece + saw_width)
  if wanted.last() is some(shortest) and shortest.length <= room {
    pieces.append(packing.take_pieces(edit wanted, room, saw_width, style))
  }
}

fn new_bar(supply: Supply, bar: Filled) -> Cutting {
  Cutting { label: none, bar: sawn(supply, bar.length, bar.pieces) }
}

fn sawn(supply: Supply, length: Length, pieces: [Length]) -> Bar {
  Bar.sawn(supply.material, length, supply.saw_width, pieces) else panic("the pieces had room")
}
