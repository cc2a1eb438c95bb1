// Searches for a way to cut all of some pieces from a given set of bars.
import ./steel { Length, SawWidth }

// The search can take exponential time, so it gives up after a fraction of a second.
const max_steps = 50_000_000

// Returns the pieces for each of the bars, or none if it finds no way. It's quickest with the
// longest pieces first.
pub fn fit_all(bars: [Length], pieces: [Length], saw_width: SawWidth) -> List<List<Length>>? {
  var fitted = List.filled(bars.size, List<Length>())
  for at, bar in try choose_bars(bars, pieces, saw_width) { fitted[bar].push(pieces[at]) }
  fitted
}

// Puts each piece on the first bar with room, and moves the piece before it when there's none.
fn choose_bars(bars: [Length], pieces: [Length], saw_width: SawWidth) -> List<Int>? {
  // Each piece is charged one saw cut. The last one needs none, so each bar is credited with one.
  var rooms: List<Int> = bars.map(length => length + saw_width)
  var chosen = List<Int>(), bar = 0

  // The room that this piece was last tried in. A yard has many equal bars, and none does better.
  var tried: Int? = none
  for _ in 0..max_steps {
    piece = pieces.get(chosen.size) else return chosen
    if bar == rooms.size {
      bar = try chosen.pop()
      rooms[bar] += pieces[chosen.size] + saw_width
      tried = rooms[bar]
      bar += 1
    } else if piece + saw_width > rooms[bar] or rooms[bar] == tried {
      bar += 1
    } else {
      rooms[bar] -= piece + saw_width
      chosen.push(bar)
      tried = none

      // Swapping equal pieces changes nothing, so the next of them needn't try earlier bars.
      if pieces.get(chosen.size) != piece { bar = 0 }
    }
  }

  none
}

expect fit_all([39, 40], [37, 16, 15, 7, 3], 0) == [[16, 15, 7], [37, 3]]
expect fit_all([39, 40], [37, 16, 15, 7, 3], 1) is none
expect fit_all([], [1], 0) is none
