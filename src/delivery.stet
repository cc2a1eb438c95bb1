// Counts the pieces that came off a bar against what their job needs.
import ./bar { Bar }
import ./cutting_list { count_among }
import ./job { Need, Piece, uncut_count }
import ./steel { Length }

// What became of the pieces of one bar.
pub type Delivery {
  pub readonly bar: Bar,
  // The pieces that the job needed.
  pub readonly good: List<Length>,
  // Sound steel, of a length or a material that the job has no use for.
  pub readonly spare: List<Length>,
  pub readonly spoiled: List<Length>,
}
  claim @good.sum() + @spare.sum() + @spoiled.sum() == @bar.pieces.sum()

pub spec fn Delivery.good_count(self, piece: Piece) -> Int {
  count_among(@bar.material, @good, piece)
}

// Each of the `ruined` lengths spoils one of the bar's pieces of that length.
pub fn deliver(edit needs: List<Need>, bar: Bar, ruined: [Length]) -> Delivery {
  claim result.bar == bar

  // Each piece that came off the bar is counted once, at its own length.
  claim every length: Length {
    result.good.count_of(length) + result.spare.count_of(length) + result.spoiled.count_of(length)
      == bar.pieces.count_of(length)
  }

  claim every length: Length { result.spoiled.count_of(length) <= ruined.count_of(length) }

  // Rules 3 and 4: a need is only met by a good piece of its own material and length.
  claim every piece: Piece {
    uncut_count(needs, piece)
      == uncut_count(old needs, piece) - count_among(bar.material, result.good, piece)
  }

  var good = List<Length>(), spare = List<Length>(), spoiled = List<Length>()
  var unmatched = copy ruined
  for length in bar.pieces {
    invariant every other: Length {
      spoiled.count_of(other) + unmatched.count_of(other) == ruined.count_of(other)
    }

    if unmatched.find(length) is some(at) {
      spoiled.push(unmatched.swap_remove(at))
    } else if job.count_as_cut(edit needs, Piece { material: bar.material, length }) {
      good.push(length)
    } else {
      spare.push(length)
    }
  }

  Delivery { bar, good, spare, spoiled }
}
