// What a job needs, and how much of that has been cut.
import ./steel { Length, Material }

// A larger quantity on one row is taken for a typing mistake.
pub const max_quantity = 10_000

pub type Quantity = Int where 1 <= it <= max_quantity
pub type CutCount = Int where 0 <= it <= max_quantity

// Pieces of one material and length are interchangeable, whatever part they're for.
pub data Piece { material: Material, length: Length }

// One row of a job. `part` is the workshop's name for it, and may be empty.
pub data Need { part: Text, piece: Piece, quantity: Quantity, cut: CutCount } where cut <= quantity

pub fn Need.uncut(self) -> CutCount { @quantity - @cut }

pub spec fn uncut_count(needs: [Need], piece: Piece) -> Int {
  needs.sum(need => if need.piece == piece { need.quantity - need.cut } else { 0 })
}

// How many of each piece are still to be cut.
pub fn uncut_pieces(needs: [Need]) -> Map<Piece, Int> {
  claim every piece: Piece { (result.get(piece) else 0) == uncut_count(needs, piece) }

  var counts = Map<Piece, Int>()
  for need in needs {
    if need.uncut() > 0 { counts.get_or_insert(need.piece, 0) += need.uncut() }
  }

  counts
}

// Counts a piece against the first row that lacks one. Returns false if none does.
pub fn count_as_cut(edit needs: List<Need>, piece: Piece) -> Bool {
  claim result == (uncut_count(old needs, piece) > 0)
  claim every other: Piece {
    uncut_count(needs, other)
      == uncut_count(old needs, other) - if result and other == piece { 1 } else { 0 }
  }

  at = needs.find_where(need => need.uncut() > 0 and need.piece == piece) else return false
  needs[at].cut += 1
  true
}

// The job as it would be if it had only ever asked for the pieces that have been cut.
pub fn cut_so_far(needs: [Need]) -> List<Need> {
  needs.filter_map(need => Need { ..need, quantity: try Quantity.of(need.cut) })
}

test "rows of the same piece add up, and those that are cut are left out" {
  tine = Piece { material: Material { grade: "EN8", section: "round 25" }, length: 300 }
  needs = [
    Need { part: "front", piece: tine, quantity: 4, cut: 1 },
    Need { part: "axle", piece: Piece { ..tine, length: 1800 }, quantity: 1, cut: 1 },
    Need { part: "rear", piece: tine, quantity: 5, cut: 0 },
  ]

  expect uncut_pieces(needs) == Map.of_pairs([(tine, 8)])
}
