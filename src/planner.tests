import ./samples { flat }

// Offcuts are labelled from 1, in the order that they're given.
fn supply_of(offcuts: [Length], new_bar_length: Length, saw_width: SawWidth) -> Supply {
  var free = List<FreeOffcut>()
  for at, length in offcuts { free.push(FreeOffcut { label: at + 1, length }) }
  Supply { material: flat(), saw_width, offcuts: free, yard: [], stocked: [new_bar_length] }
}

fn batches_of(pieces: [Length]) -> List<Batch> {
  Set.of(pieces).map(length => Batch { length, count: pieces.count(piece => piece == length) })
}

// Plans with a 3 mm saw and new bars of 6 m.
fn planned(offcuts: [Length], pieces: [Length]) -> Text {
  plan(supply_of(offcuts, 6000, 3), batches_of(pieces))
    .map(cutting => {
      source = if cutting.label is some(label) { "R{label}" } else { "new" }
      "{source} {cutting.bar.pieces}"
    })
    .join(", ")
}

expect planned([], [3000, 3000]) == "new [3000], new [3000]"
expect planned([2000, 950, 899], [900]) == "R2 [900]"
expect planned([900, 900], [900]) == "R1 [900]"
expect planned([1002], [500, 500]) == "R1 [500], new [500]"
expect planned([1003], [500, 500]) == "R1 [500, 500]"
expect planned([7000], [6500]) == "R1 [6500]"
expect planned([7000], [6500, 6500]) fails TooLong { length: 6500, .. }

test "a bar is saved where taking the longest piece first would waste one" {
  expect planned([], [2600, 2600, 1690, 1690, 1690, 1690])
    == "new [2600, 1690, 1690], new [2600, 1690, 1690]"
  expect planned([1003, 1100], [600, 500, 500, 490]) == "R1 [500, 500], R2 [600, 490]"
}

test "of lists that take the same steel, the one with the longest leftovers is chosen" {
  expect planned([1003], [600, 500, 500]) == "R1 [500, 500], new [600]"
}

test "a piece that fits a new bar doesn't crowd out those that only fit an offcut" {
  pieces: List<Length> = [2700, 1700, 1700, 1700, 1000]
  cuttings = plan(supply_of([3800, 4500], 1500, 3), batches_of(pieces))
  expect cuttings.map(cutting => (cutting.label, copy cutting.bar.pieces))
    == [(1, [1700, 1700]), (2, [2700, 1700]), (none, [1000])]
}

// Short lengths make exact fits and near misses common.
type Short = Int where 1 <= it <= 40
type Narrow = Int where 0 <= it <= 4

fn holds(length: Length, bar: Bar) -> Bool {
  Bar.sawn(bar.material, length, bar.saw_width, bar.pieces) is not none
}

// The yard serves these new bars from the top. No piece that's left to buy for may fit in the yard,
// and each bar has to be the shortest of its kind that holds its pieces.
fn expect_yard_first(supply: Supply, new: [Bar]) {
  var free = supply.yard.flat_map(bar => List.filled(bar.count, bar.length))
  var from_yard = List<Bar>(), to_buy = List<Bar>()
  for bar in new {
    if free.find(bar.length) is some(at) {
      _ = free.remove(at)
      from_yard.push(bar)
    } else {
      to_buy.push(bar)
    }
  }

  for bar in from_yard {
    expect free.all(length => length >= bar.length or not holds(length, bar))
  }

  for bar in to_buy {
    expect supply.stocked.first_where(length => holds(length, bar)) == bar.length
    for piece in bar.pieces {
      expect free.all(length => length < piece) and from_yard.all(taken => taken.leftover < piece)
    }
  }
}

// Each piece has to be planned once, and none on a new bar if an offcut has room for it. New bars
// come last, longest first.
fn expect_sound_list(supply: Supply, lengths: [Length]) {
  cuttings = plan(supply, batches_of(lengths))
  expect cuttings.flat_map(cutting => copy cutting.bar.pieces).sorted() == lengths.sorted()
  expect cuttings.all(cutting => not cutting.bar.pieces.is_empty())

  new = cuttings.filter(cutting => cutting.label is none)
  expect cuttings.last_items(new.size) == new
  expect new.map(cutting => -cutting.bar.length).is_sorted()
  expect_yard_first(supply, new.map(cutting => copy cutting.bar))

  on_new_bars =
    cuttings.filter(cutting => cutting.label is none).flat_map(cutting => copy cutting.bar.pieces)
  for offcut in supply.offcuts {
    used = cuttings.filter(cutting => cutting.label == offcut.label)
    expect used.size <= 1 and used.all(cutting => cutting.bar.length == offcut.length)
    room =
      offcut.length - used.sum(cutting => cutting.bar.pieces.sum(piece => piece + supply.saw_width))
    expect on_new_bars.all(piece => piece > room)
  }
}

test "each piece is planned once, and none is on a new bar if an offcut has room for it" (
  offcuts: List<Short>,
  pieces: List<Short>,
  saw_width: Narrow,
) {
  supply = supply_of(offcuts.map(offcut => Length(offcut)), 40, saw_width)
  expect_sound_list(supply, pieces.map(piece => Length(piece)))
}

// An offcut that's made by joining pieces end to end, so it's known that they can be cut from it.
data Joined { first: Short, others: [Short?; 2], slack: Narrow }

fn Joined.pieces(self) -> List<Length> {
  [Length(@first)] + @others.filter_map(other => Length(try other))
}

fn Joined.length(self, saw_width: SawWidth) -> Length {
  @pieces().sum(piece => piece + saw_width) - saw_width + @slack
}

test "a job that can be cut is planned, however short the new bars are" (
  joined: [Joined; 4],
  new_bar_length: Short,
  for_new_bars: List<Short>,
  saw_width: Narrow,
) {
  var pieces = for_new_bars.map(piece => Length(min(piece, new_bar_length)))
  var offcuts = List<Length>()
  for offcut in joined {
    offcuts.push(offcut.length(saw_width))
    pieces.extend(offcut.pieces())
  }

  expect_sound_list(supply_of(offcuts, new_bar_length, saw_width), pieces)
}

// The usual method by hand: each piece, longest first, goes on the first bar that has room.
fn new_bars_by_hand(offcuts: [Short], pieces: [Short], saw_width: Int) -> Int {
  var rooms: List<Int> = offcuts.sorted().map(offcut => Int(offcut))
  for piece in pieces.sorted().reversed() {
    if rooms.all(room => room < piece) { rooms.push(40) }
    at = rooms.find_where(room => room >= piece) else panic("a new bar has room")
    rooms[at] -= piece + saw_width
  }

  rooms.size - offcuts.size
}

test "it never calls for more new bars than the method by hand" (
  offcuts: List<Short>,
  pieces: List<Short>,
  saw_width: Narrow,
) {
  supply = supply_of(offcuts.map(offcut => Length(offcut)), 40, saw_width)
  cuttings = plan(supply, batches_of(pieces.map(piece => Length(piece))))
  expect cuttings.count(cutting => cutting.label is none)
    <= new_bars_by_hand(offcuts, pieces, saw_width)
}

fn Supply.stocking(self, lengths: [Length]) -> Supply {
  Supply { ..self, stocked: steel.stocked(lengths) else panic("there are 1 to 10") }
}

fn Supply.with_yard(self, bars: [Length]) -> Supply {
  Supply { ..self, yard: batches_of(bars).sorted_by(bar => bar.length) }
}

// The lengths of the bars that are planned, with a 3 mm saw.
fn bars_for(
  stocked: [Length],
  pieces: [Length],
  offcuts: [Length] = [],
  yard: [Length] = [],
) -> List<Length> {
  supply = supply_of(offcuts, 1, 3).stocking(stocked).with_yard(yard)
  plan(supply, batches_of(pieces)).map(cutting => cutting.bar.length)
}

expect bars_for([5500, 6000], [3660, 1830]) == [5500]
expect bars_for([5500, 6000], [3660, 1837]) == [5500]
expect bars_for([5500, 6000], [3660, 1838]) == [6000]
expect bars_for([5500, 6000], [6001]) fails TooLong { length: 6001, .. }

test "the least steel is bought, and then the fewest bars" {
  expect bars_for([2500, 6000], [2400, 2400]) == [2500, 2500]
  expect bars_for([3000, 6000], [2900, 2900]) == [6000]
}

test "lengths are mixed where that takes less than any one of them" {
  expect bars_for([4000, 6000], [5000, 1990, 1990, 1990, 1990, 990]) == [6000, 4000, 4000]
  expect bars_for([3000, 5000], [2890, 2490, 2490, 1490, 1490]) == [5000, 3000, 3000]
}

test "long pieces get the offcuts if that lets a shorter length be bought" {
  expect bars_for([1500, 6000], [2700, 1700, 1700, 1700, 1000], offcuts: [3800, 4500])
    == [3800, 4500, 1500]
}

fn new_steel(supply: Supply, pieces: [Length]) -> Int? {
  cuttings = plan(supply, batches_of(pieces)) catch _ { return none }
  cuttings.sum(cutting => if cutting.label is none { cutting.bar.length } else { 0 })
}

test "several lengths never take more new steel than one of them alone" (
  joined: List<Joined>,
  stocked: [Short; 3],
  others: List<Short>,
  saw_width: Narrow,
) {
  lengths = stocked.map(length => Length(length))
  var pieces = others.map(piece => Length(min(piece, stocked.max() else 1)))
  offcuts = joined.first_items(3).map(offcut => offcut.length(saw_width))
  for offcut in joined.first_items(3) { pieces.extend(offcut.pieces()) }

  supply = supply_of(offcuts, 1, saw_width).stocking(lengths)
  expect_sound_list(supply, pieces)
  for length in lengths {
    alone = new_steel(supply.stocking([length]), pieces) else continue
    expect new_steel(supply, pieces) is some(mixed) and mixed <= alone
  }
}

expect bars_for([5500], [3660, 1830], yard: [6000]) == [6000]
expect bars_for([6000], [1000, 4000], yard: [1000]) == [6000, 1000]
expect bars_for([6000], [1000, 4000], yard: [999]) == [6000]
expect bars_for([6000], [6500], yard: [7000]) == [7000]
expect bars_for([6000], [6500, 6500], yard: [7000]) fails TooLong { length: 6500, .. }

test "the least steel is taken from the yard, and then the fewest bars" {
  expect bars_for([6000], [3660, 1830], yard: [5500, 6000]) == [5500]
  expect bars_for([6000], [2400, 2400], yard: [2500, 2500, 6000]) == [2500, 2500]
  expect bars_for([6000], [1490, 1490, 690, 490, 490], yard: [2000, 3000, 6000]) == [3000, 2000]
  expect bars_for([6000], [2900, 2900], yard: [3000, 3000, 6000]) == [6000]
}

test "a piece that can be bought for doesn't crowd out those that only fit the yard" {
  expect bars_for([1500], [2700, 1700, 1700, 1700, 1000], yard: [3800, 4500]) == [4500, 3800, 1500]
}

test "the search for a place for long pieces isn't lost among equal yard bars" {
  lengths: List<Length> = [2400, 1900, 1800, 1000]
  pieces = lengths.flat_map(length => List.filled(11, length))
  expect_sound_list(supply_of([], 1500, 3).with_yard(List.filled(11, Length(6500))), pieces)
}

test "offcuts come first, then the yard, and no new bar is longer than it need be" (
  offcuts: List<Short>,
  yard: List<Short>,
  stocked: Short,
  pieces: List<Short>,
  saw_width: Narrow,
) {
  supply = supply_of(offcuts.map(offcut => Length(offcut)), 1, saw_width)
    .stocking([stocked, 40])
    .with_yard(yard.map(bar => Length(bar * 2)))
  expect_sound_list(supply, pieces.map(piece => Length(piece)))
}

test "a job that the offcuts and the yard can supply is planned, however short the stock is" (
  joined: [(Joined, Bool); 4],
  spare: List<Short>,
  stocked: [Short; 2],
  to_buy: List<Short>,
  saw_width: Narrow,
) {
  var pieces = to_buy.map(piece => Length(min(piece, stocked[0])))
  var offcuts = List<Length>(), yard = spare.first_items(3).map(bar => Length(bar))
  for (bar, is_in_yard) in joined {
    edit lengths = if is_in_yard { yard } else { offcuts }
    lengths.push(bar.length(saw_width))
    pieces.extend(bar.pieces())
  }

  supply = supply_of(offcuts, 1, saw_width).stocking([stocked[0], stocked[1]]).with_yard(yard)
  expect_sound_list(supply, pieces)
}
