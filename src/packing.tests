// Tries every number of each batch's pieces.
fn slow_fullest(wanted: [Batch], room: Int, saw_width: Int) -> Int {
  first = wanted.first() else return 0
  var best = 0
  for count in 0..=first.count {
    used = count * (first.length + saw_width)
    if used <= room {
      best = max(best, used + slow_fullest(wanted[1..], room - used, saw_width))
    }
  }

  best
}

// These span several words of bits.
type PieceLength = Int where 1 <= it <= 200
type BarLength = Int where 1 <= it <= 600
type Few = Int where 1 <= it <= 3

test "the fullest choice is as full as any, and takes only pieces that are wanted" (
  rows: [(PieceLength, Few); 5],
  length: BarLength,
  saw_width: Few,
) {
  batches =
    rows.map(((piece, count)) => Batch { length: piece, count }).sorted_by(batch => -batch.length)
  var wanted = copy batches
  pieces = take_pieces(edit wanted, length, saw_width, :fullest)
  expect pieces.sum(piece => piece + saw_width)
    == slow_fullest(batches, length + saw_width, saw_width)
  expect pieces.size + wanted.sum(batch => batch.count) == batches.sum(batch => batch.count)
}

fn taken(style: Style) -> List<Length> {
  lengths: List<Length> = [510, 500, 400, 250, 230]
  var wanted = lengths.map(length => Batch { length, count: 2 })
  take_pieces(edit wanted, 1000, 0, style)
}

expect taken(:longest_first) == [510, 400]
expect taken(:longest_then_fullest) == [510, 250, 230]
expect taken(:fullest) == [500, 500]

type Many = Int where 1 <= it <= 30

test "pieces are only taken again if packing afresh would choose them" (
  rows: [(PieceLength, Many); 3],
  length: BarLength,
  saw_width: Few,
  style: Style,
) {
  var wanted = Map
    .of(rows, row => row)
    .map((piece, count) => Batch { length: piece, count })
    .sorted_by(batch => -batch.length)
  pieces = take_pieces(edit wanted, length, saw_width, style)
  var afresh = copy wanted
  if take_again(edit wanted, pieces, length, saw_width) {
    expect take_pieces(edit afresh, length, saw_width, style) == pieces
  }

  expect wanted == afresh
}

test "pieces are taken again until a bar could hold all that are left" {
  var wanted: List<Batch> = [Batch { length: 30, count: 7 }]
  expect take_again(edit wanted, [30, 30, 30], 96, 3)
    and take_again(edit wanted, [30, 30, 30], 96, 3)
  expect not take_again(edit wanted, [30, 30, 30], 96, 3) and wanted[0].count == 1
}
