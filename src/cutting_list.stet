// A cutting list says which bar each of a job's pieces comes from.
import ./bar { Bar }
import ./job { Need, Piece, uncut_count }
import ./steel { Label, Length, Material }

// The number at the head of a cutting list, which tells its sheet from any other.
pub type ListNumber = Int where it >= 1

// One bar of a cutting list. Only an offcut has a label.
pub data Cutting { label: Label?, bar: Bar }

// Claims use this, and code uses `is_new`, so that one slip can't change both.
pub spec fn is_new_bar(cutting: Cutting) -> Bool { cutting.label is none }

pub fn Cutting.is_new(self) -> Bool { @label is none }

pub spec fn count_among(material: Material, lengths: [Length], piece: Piece) -> Int {
  if material == piece.material { lengths.count(length => length == piece.length) } else { 0 }
}

spec fn count_on(bar: Bar, piece: Piece) -> Int { count_among(bar.material, bar.pieces, piece) }

pub spec fn listed_count(cuttings: [Cutting], piece: Piece) -> Int {
  cuttings.sum(cutting => count_on(cutting.bar, piece))
}

// Whether a cutting list yields the pieces that are still needed, and no others.
pub fn is_exact(cuttings: [Cutting], needs: [Need]) -> Bool {
  claim if result {
    every piece: Piece { listed_count(cuttings, piece) == uncut_count(needs, piece) }
  }

  listed_pieces(cuttings) == job.uncut_pieces(needs)
}

fn listed_pieces(cuttings: [Cutting]) -> Map<Piece, Int> {
  claim every piece: Piece { (result.get(piece) else 0) == listed_count(cuttings, piece) }

  var counts = Map<Piece, Int>()
  for cutting in cuttings { tally(edit counts, cutting.bar) }
  counts
}

fn tally(edit counts: Map<Piece, Int>, bar: Bar) {
  claim every piece: Piece {
    (counts.get(piece) else 0) == ((old counts).get(piece) else 0) + count_on(bar, piece)
  }

  for at, length in bar.pieces {
    invariant every piece: Piece {
      (counts.get(piece) else 0)
        == ((old counts).get(piece) else 0) + count_among(bar.material, bar.pieces[..at], piece)
    }

    counts.get_or_insert(Piece { material: bar.material, length }, 0) += 1
  }
}

// Whether each piece of this material that's on a new bar is longer than `room`.
pub spec fn none_would_fit(cuttings: [Cutting], material: Material, room: Int) -> Bool {
  every cutting in cuttings {
    if is_new_bar(cutting) and cutting.bar.material == material {
      every piece in cutting.bar.pieces { piece > room }
    }
  }
}

// The shortest piece of each material that's on a new bar.
pub fn shortest_on_new_bars(cuttings: [Cutting]) -> Map<Material, Length> {
  claim every cutting in cuttings {
    if is_new_bar(cutting) {
      every piece in cutting.bar.pieces {
        result.get(cutting.bar.material) is some(shortest) and shortest <= piece
      }
    }
  }

  var shortest = Map<Material, Length>()
  for cutting in cuttings {
    if cutting.is_new() and cutting.bar.pieces.min() is some(piece) {
      material = cutting.bar.material
      shortest[material] = min(piece, shortest.get(material) else piece)
    }
  }

  shortest
}
