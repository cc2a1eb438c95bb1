// The whole, unlabeled bars of one material that are in the yard.
import ./batch { Batch }
import ./steel { Length }

// More bars than this of one material are taken for a typing mistake.
pub const max_bars = 10_000

// Rule 10. A length that has run out has no entry.
pub type BarCount = Int where 1 <= it <= max_bars

pub data Yard { bars: Map<Length, BarCount> = Map() }

// A term is backwards if its count is greater than its length.
pub type Problem = backwards(Batch) | too_many

pub fn Yard.count(self, length: Length) -> Int { @bars.get(length) else 0 }

pub spec fn Yard.total(self) -> Int { @bars.values().sum() }

pub spec fn bars_among(terms: [Batch], length: Length) -> Int {
  terms.sum(term => if term.length == length { term.count } else { 0 })
}

// The yard as it would be with these bars too.
pub fn Yard.plus(self, terms: [Batch]) -> Yard {
  require terms.all(term => term.count >= 1)
  claim if succeeds {
    every length: Length {
      result.count(length) == @count(length) + bars_among(terms, length)
    }
  }

  claim succeeds
    == (terms.all(term => term.count <= term.length)
      and @total() + terms.sum(term => term.count) <= max_bars)

  if terms.first_where(term => term.count > term.length) is some(term) {
    fail Problem.backwards(term)
  }

  if @bars.values().sum(count => Int(count)) + terms.sum(term => term.count) > max_bars {
    fail Problem.too_many
  }

  var bars = copy @bars
  for term in terms {
    bars[term.length] = (bars.get(term.length) else 0) + term.count
  }

  Yard { bars }
}

// Takes out one bar. Returns false if there's none of this length.
pub fn Yard.take_bar(edit self, length: Length) -> Bool {
  claim result == ((old self).count(length) > 0)
  claim @total() == (old self).total() - if result { 1 } else { 0 }
  claim every other: Length {
    @count(other) == (old self).count(other) - if result and other == length { 1 } else { 0 }
  }

  count = @bars.get(length) else return false
  if count > 1 { @bars[length] = count - 1 } else { _ = @bars.swap_remove(length) }
  true
}
