// Ways to choose a length for each new bar, when there are several.
import ./bar { span }
import ./batch { Batch }
import ./packing { Style }
import ./steel { Length, SawWidth }

// A yard may hold thousands of lengths, so only this many are compared for each bar.
const max_trials = steel.max_stocked

// A bar, and the pieces that it has been given.
pub data Filled { length: Length, pieces: List<Length> }

// Which length to fill next. The pieces then move to the shortest bar that holds them.
pub type Aim =
  // The shortest that's this long and holds the longest piece, or else the longest that there is.
  | at_least(Length)
  | least_waste  // The one that has the smallest share of it left over.

// Takes pieces out of `wanted`, which is sorted longest first, until none fits on a bar that's
// left. `bars` is sorted shortest first.
pub fn fill(
  edit wanted: List<Batch>,
  take bars: List<Batch>,
  saw_width: SawWidth,
  style: Style,
  aim: Aim,
) -> List<Filled> {
  var filled = List<Filled>()
  while wanted.last() is some(shortest)
      and bars.last() is some(longest)
      and shortest.length <= longest.length {
    room = match aim {
      :at_least(least) => {
        bars[first_of_length(bars, min(max(least, wanted[0].length), longest.length))].length
      }
      :least_waste => least_wasteful(wanted, bars, saw_width, style)
    }

    pieces = packing.take_pieces(edit wanted, room, saw_width, style)
    lengths = bars.size
    loop {
      filled.push(Filled { length: take_shortest(edit bars, span(pieces, saw_width)), pieces })

      // A large quantity needn't be packed afresh for each bar, until a length runs out.
      if bars.size < lengths
          or not packing.take_again(edit wanted, pieces, longest.length, saw_width) {
        break
      }
    }
  }

  filled
}

// Takes out the shortest bar that's at least this long, and returns its length. There has to be
// one.
pub fn take_shortest(edit bars: List<Batch>, least: Int) -> Length {
  at = first_of_length(bars, least)
  length = bars[at].length
  bars[at].count -= 1
  if bars[at].count == 0 { _ = bars.remove(at) }
  length
}

// The position of the shortest of these bars that's at least this long.
fn first_of_length(bars: [Batch], length: Int) -> Int {
  bars.partition_point(bar => bar.length < length)
}

// Of equally wasteful lengths it prefers the longest, which makes for fewer bars.
fn least_wasteful(wanted: [Batch], bars: [Batch], saw_width: SawWidth, style: Style) -> Length {
  usable = bars[first_of_length(bars, wanted[wanted.size - 1].length)..]
  var best: Length = 1, best_used = 0
  for from_top in 0..usable.size by usable.size.ceil_div(max_trials) {
    bar = usable[usable.size - 1 - from_top]
    var trial = copy wanted
    pieces = packing.take_pieces(edit trial, bar.length, saw_width, style)
    used = pieces.sum()
    if used * best > best_used * bar.length {
      best = bar.length
      best_used = used
    }
  }

  best
}
