// The arithmetic of sawing one bar.
import json { Json }
import ./steel { Length, Material, Millimeters, SawWidth }

// A new bar or an offcut, and the pieces that come off it, in order.
pub type Bar {
  pub readonly material: Material,
  pub readonly length: Length,
  pub readonly saw_width: SawWidth,
  pub readonly pieces: List<Length>,
  pub readonly saw_loss: Millimeters,
  pub readonly leftover: Millimeters,
}
  // Rule 1: every millimeter is accounted for.
  claim @pieces.sum() + @saw_loss + @leftover == @length

  // Each piece costs one width of the saw, except that the last cut may run off the bar's end.
  claim @saw_loss <= @pieces.size * @saw_width
  claim @saw_loss >= (@pieces.size - 1) * @saw_width
  claim if @leftover > 0 { @saw_loss == @pieces.size * @saw_width }

pub Bar is Json

// The length that pieces take up, with a cut between each and the next.
pub fn span(pieces: [Length], saw_width: SawWidth) -> Int {
  pieces.sum() + (pieces.size - 1) * saw_width
}

// Saws these pieces off a bar. Returns none if they don't fit.
pub fn Bar.sawn(material: Material, length: Length, saw_width: SawWidth, pieces: [Length]) -> Bar? {
  // Pieces fit exactly when there's room for them and for a cut between each and the next.
  claim (result is not none) == (pieces.sum() + (pieces.size - 1) * saw_width <= length)
  claim if result is some(bar) {
    bar.material == material
      and bar.length == length
      and bar.saw_width == saw_width
      and bar.pieces == pieces
  }

  var leftover: Millimeters = length, saw_loss: Millimeters = 0
  for at, piece in pieces {
    invariant pieces[..at].sum() + saw_loss + leftover == length
    invariant (at - 1) * saw_width <= saw_loss <= at * saw_width
    invariant if leftover > 0 { saw_loss == at * saw_width }

    if piece > leftover { return none }
    loss = min(saw_width, leftover - piece)
    leftover -= piece + loss
    saw_loss += loss
  }

  Bar { material, length, saw_width, pieces, saw_loss, leftover }
}

// What the saw took, if the bar's end is really this long. Returns none if it can't be.
pub fn Bar.saw_loss_with(self, end_length: Millimeters) -> Millimeters? {
  claim (result is not none) == (@pieces.sum() + end_length <= @length)
  claim if result is some(loss) { @pieces.sum() + loss + end_length == @length }

  Millimeters.of(@saw_loss + @leftover - end_length)
}
