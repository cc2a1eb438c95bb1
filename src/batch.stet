// A count and a length, as in 4x1200.
import ./steel { Length }

// A number of pieces, or of bars, of one length.
pub data Batch { length: Length, count: Int }

pub fn one_by_one(batches: [Batch]) -> List<Length> {
  batches.flat_map(batch => List.filled(batch.count, batch.length))
}
