// Ways to choose the pieces for one bar.
import ./batch { Batch }
import ./steel { Length, SawWidth }

// None of these is always the best over a whole job, so the planner tries them all.
pub type Style =
  | longest_first  // Keeps taking the longest piece that fits.
  // Takes the longest piece that fits, and fills the rest as fully as can be.
  | longest_then_fullest
  | fullest  // Leaves as little of the bar as can be.

// Takes pieces out of `wanted`, which is sorted longest first, until no more fit on a bar of this
// length. Returns them longest first.
pub fn take_pieces(
  edit wanted: List<Batch>,
  length: Length,
  saw_width: SawWidth,
  style: Style,
) -> List<Length> {
  // Each piece is charged one saw cut. The last one needs none, so the bar is credited with one.
  var pieces = List<Length>(), room = length + saw_width
  for edit batch in wanted {
    while takes_greedily(style, pieces.size)
        and batch.count > 0
        and batch.length + saw_width <= room {
      pieces.push(batch.length)
      batch.count -= 1
      room -= batch.length + saw_width
    }
  }

  for at in fullest_choice(wanted, room, saw_width) {
    pieces.push(wanted[at].length)
    wanted[at].count -= 1
  }

  wanted.retain(batch => batch.count > 0)
  pieces.sorted_by(piece => -piece)
}

// Takes out the pieces that were just taken once more, if more of each are wanted than a bar of
// this length could hold. No style can tell that from any larger number, so it would choose them
// again, on this bar or a shorter one.
pub fn take_again(
  edit wanted: List<Batch>,
  pieces: [Length],
  length: Length,
  saw_width: SawWidth,
) -> Bool {
  runs = pieces.chunks_by(piece => piece)
  for run in runs {
    batch = wanted.get(position_of(wanted, run[0])) else return false
    if batch.length != run[0] or batch.count <= (length + saw_width) / (run[0] + saw_width) {
      return false
    }
  }

  for run in runs { wanted[position_of(wanted, run[0])].count -= run.size }
  true
}

fn position_of(wanted: [Batch], length: Length) -> Int {
  wanted.partition_point(batch => batch.length > length)
}

table takes_greedily(style: Style, taken: Size) -> Bool {
  :longest_first        | _ => true
  :longest_then_fullest | 0 => true
  _                     | _ => false
}

// Solves the subset sum exactly. Returns the position in `wanted` of each piece to take. Of equally
// full choices it prefers long pieces, since short ones are easier to place later.
fn fullest_choice(wanted: [Batch], room: Int, saw_width: SawWidth) -> List<Size> {
  var sums = Sums.up_to(room)
  for at, batch in wanted {
    if sums.largest == room { break }
    for _ in 0..batch.count {
      if not sums.add_piece(batch.length + saw_width, at) { break }
    }
  }

  var choice = List<Size>(), total = sums.largest
  while total > 0 {
    at = sums.last_piece[total]
    choice.push(at)
    total -= wanted[at].length + saw_width
  }

  choice
}

// The totals that some of the pieces so far add up to, as one bit for each millimeter.
type Sums {
  limit: Int,
  words: List<u64>,
  largest: Int,
  // For each total, the piece that first reached it. The rest of that total is earlier pieces.
  last_piece: List<Size>,
}

fn Sums.up_to(limit: Int) -> Sums {
  var words = List.filled(limit / 64 + 1, u64(0))
  words[0] = 1
  Sums { limit, words, largest: 0, last_piece: List.filled(limit + 1, Size(0)) }
}

// Returns whether the piece reached a new total. If it didn't, another like it won't either.
fn Sums.add_piece(edit self, width: Int, piece: Size) -> Bool {
  if width > @limit { return false }

  whole_words = width / 64
  shift = width % 64
  var has_grown = false

  // Going down means that a total is only built on those from before this piece.
  for at in reverse whole_words..@words.size {
    var shifted = @words[at - whole_words] <<% shift
    if shift > 0 and at > whole_words { shifted |= @words[at - whole_words - 1] >> (64 - shift) }

    var fresh = shifted & ~@words[at]
    @words[at] |= fresh
    while fresh != 0 {
      total = at * 64 + fresh.trailing_zeros()
      if total > @limit { break }
      @last_piece[total] = piece
      @largest = max(@largest, total)
      has_grown = true
      fresh &= fresh - 1
    }
  }

  has_grown
}
