// Sets the new bars on the cutting lists that are out against those in the yard.
import ./batch { Batch }
import ./cutting_list { Cutting, ListNumber, is_new_bar }
import ./rack { Job }
import ./steel { Length, Material, Name }
import ./yard { Yard, bars_among }

// A new bar, at this position on this job's list.
pub data ListedBar { job: Name, list: ListNumber?, position: Size, length: Length }

pub spec fn is_new_bar_of(cutting: Cutting, material: Material, length: Length) -> Bool {
  is_new_bar(cutting) and cutting.bar.material == material and cutting.bar.length == length
}

spec fn is_listed(jobs: Map<Name, Job>, material: Material, bar: ListedBar) -> Bool {
  jobs.get(bar.job) is some(entry)
    and entry.cuttings.get(bar.position) is some(cutting)
    and is_new_bar_of(cutting, material, bar.length)
}

pub spec fn on_lists(jobs: Map<Name, Job>, material: Material, length: Length) -> Int {
  jobs.values()
    .sum(entry => entry.cuttings.count(cutting => is_new_bar_of(cutting, material, length)))
}

pub spec fn of_length(bars: [ListedBar], length: Length) -> Int {
  bars.count(bar => bar.length == length)
}

// A material's new bars, in the order that the yard serves them: by list number, with unnumbered
// lists first in job order, and each list from the top.
pub fn listed(jobs: Map<Name, Job>, material: Material) -> List<ListedBar> {
  claim every length: Length {
    of_length(result, length) == on_lists(jobs, material, length)
  }

  claim every bar in result { is_listed(jobs, material, bar) }

  var bars = List<ListedBar>()
  for job, entry in jobs {
    for position, cutting in entry.cuttings {
      if cutting.is_new() and cutting.bar.material == material {
        bars.push(ListedBar { job, list: entry.list_number, position, length: cutting.bar.length })
      }
    }
  }

  bars.sorted_by(bar => bar.list else 0)
}

// The listed bars that the yard has run out of by their turn.
pub fn to_buy(jobs: Map<Name, Job>, material: Material, yard: Yard) -> List<ListedBar> {
  // Rule 11: each yard bar serves one listed bar, and none is bought while the yard has one over.
  claim every length: Length {
    of_length(result, length) == max(on_lists(jobs, material, length) - yard.count(length), 0)
  }

  claim every bar in result { is_listed(jobs, material, bar) }

  queue = listed(jobs, material)
  var seen = Map<Length, Int>(), lacking = List<ListedBar>()
  for at, bar in queue {
    invariant every length: Length { (seen.get(length) else 0) == of_length(queue[..at], length) }
    invariant every length: Length {
      of_length(lacking, length) == max(of_length(queue[..at], length) - yard.count(length), 0)
    }

    seen.increment(bar.length)
    if seen[bar.length] > yard.count(bar.length) { lacking.push(bar) }
  }

  lacking
}

// The yard bars that no list needs, shortest first.
pub fn free(jobs: Map<Name, Job>, material: Material, yard: Yard) -> List<Batch> {
  claim every length: Length {
    bars_among(result, length) == max(yard.count(length) - on_lists(jobs, material, length), 0)
  }

  needed = tally(listed(jobs, material))
  var bars = List<Batch>()
  for length, in_yard in yard.bars {
    count = in_yard - (needed.get(length) else 0)
    if count > 0 { bars.push(Batch { length, count }) }
  }

  bars.sorted_by(bar => bar.length)
}

// How many of these bars there are of each length.
pub fn tally(bars: [ListedBar]) -> Map<Length, Int> {
  claim every length: Length { (result.get(length) else 0) == of_length(bars, length) }

  var counts = Map<Length, Int>()
  for bar in bars { counts.increment(bar.length) }
  counts
}
