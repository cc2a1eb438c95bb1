// Learns from the jobs on record which leftovers are worth their place on the rack.
import ./bar { span }
import ./cutting_list { Cutting, is_new_bar }
import ./job { Need }
import ./rack { Job, Rack }
import ./steel { Length, Material, Name }

// Only this many of a material's latest jobs count, so that a dropped product is forgotten.
const remembered_jobs = 50

// A length that one job needed may never be needed again, but two make a habit.
const jobs_for_habit = 2

// Until a material has had this many jobs, leftovers from `default_keep_length` up are kept.
const jobs_to_learn = 5
const default_keep_length = 300

// A leftover this long is worth too much to scrap, whatever past jobs have needed.
const always_keep_length = 2000

// What the jobs on record have asked of one material.
pub data Demand {
  // The shortest piece of each of the latest jobs. Any leftover that long would have served it.
  shortest_by_job: List<Length>,
  // The uncut pieces of jobs that have no cutting list.
  awaited: List<Length>,
  // One for each job whose list has a new bar, oldest job first.
  savings: List<Saving>,
}

// The least steel that could supply all the pieces of one new bar on this job's list.
pub data Saving { job: Name, length: Int }

pub type Reason =
  | awaited
  | often_needed
  | long
  | still_learning
  | saves_bar(job: Name)
  | seldom_needed

// `served` is how many of the latest `jobs` needed a piece that the leftover could have supplied.
pub data Advice { reason: Reason, served: Int, jobs: Int }

pub fn Advice.is_kept(self) -> Bool { @reason is not :seldom_needed }

pub fn Demand.advise(self, length: Length) -> Advice {
  claim if any piece in @awaited { piece <= length } { result.is_kept() }
  claim if any saving in @savings { saving.length <= length } { result.is_kept() }

  served = @shortest_by_job.count(shortest => shortest <= length)
  jobs = @shortest_by_job.size
  reason: Reason = if @awaited.any(piece => piece <= length) {
    :awaited
  } else if served >= jobs_for_habit {
    :often_needed
  } else if length >= always_keep_length {
    :long
  } else if jobs < jobs_to_learn and length >= default_keep_length {
    :still_learning
  } else if @savings.first_where(saving => saving.length <= length) is some(first) {
    :saves_bar(first.job)
  } else {
    :seldom_needed
  }

  Advice { reason, served, jobs }
}

// `sheet` is the job whose cutting list the advice is printed on. That list's bars don't count.
pub fn Demand.of(rack: Rack, material: Material, sheet: Name? = none) -> Demand {
  claim result.covers(rack.jobs, material, sheet)

  var shortest_by_job = List<Length>(), awaited = List<Length>()
  for _, entry in rack.jobs {
    needs = entry.needs.filter(need => need.piece.material == material)
    if needs.map(need => need.piece.length).min() is some(shortest) {
      shortest_by_job.push(shortest)
    }

    if entry.cuttings.is_empty() {
      for need in needs {
        if need.uncut() > 0 { awaited.push(need.piece.length) }
      }
    }
  }

  savings = savings_of(rack.jobs, material, sheet)
  Demand { shortest_by_job: shortest_by_job.last_items(remembered_jobs), awaited, savings }
}

fn savings_of(jobs: Map<Name, Job>, material: Material, sheet: Name?) -> List<Saving> {
  claim every name, entry in jobs { name == sheet or has_savings(result, entry, material) }

  var savings = List<Saving>()
  for name, entry in jobs {
    if name != sheet and least_to_save_a_bar(entry.cuttings, material) is some(length) {
      savings.push(Saving { job: name, length })
    }
  }

  savings
}

fn least_to_save_a_bar(cuttings: [Cutting], material: Material) -> Int? {
  claim every length: Length {
    (result is some(least) and least <= length)
      == any cutting in cuttings { could_replace(cutting, material, length) }
  }

  cuttings
    .filter(cutting => cutting.is_new() and cutting.bar.material == material)
    .map(cutting => span(cutting.bar.pieces, cutting.bar.saw_width))
    .min()
}

// Rule 6: whether this steel is of use to a job, so that it mustn't be advised as scrap.
pub spec fn is_wanted(jobs: Map<Name, Job>, material: Material, length: Length) -> Bool {
  is_awaited(jobs, material, length) or saves_a_bar(jobs, material, length)
}

// Whether a job that has no cutting list lacks a piece that this steel could supply.
spec fn is_awaited(jobs: Map<Name, Job>, material: Material, length: Length) -> Bool {
  any _, entry in jobs {
    entry.cuttings.is_empty() and any need in entry.needs {
      need.cut < need.quantity and need.piece.material == material and need.piece.length <= length
    }
  }
}

// Whether this steel could supply all the pieces of a new bar, with that bar's saw width.
pub spec fn could_replace(cutting: Cutting, material: Material, length: Length) -> Bool {
  bar = cutting.bar
  is_new_bar(cutting)
    and bar.material == material
    and bar.pieces.sum() + (bar.pieces.size - 1) * bar.saw_width <= length
}

// Whether this steel would save some job's cutting list a new bar.
spec fn saves_a_bar(jobs: Map<Name, Job>, material: Material, length: Length) -> Bool {
  any _, entry in jobs {
    any cutting in entry.cuttings { could_replace(cutting, material, length) }
  }
}

pub spec fn Demand.covers(self, jobs: Map<Name, Job>, material: Material, sheet: Name?) -> Bool {
  (every _, entry in jobs { is_covered(@awaited, entry, material) })
    and (every name, entry in jobs { name == sheet or has_savings(@savings, entry, material) })
}

spec fn has_savings(savings: [Saving], entry: Job, material: Material) -> Bool {
  every length: Length {
    if any cutting in entry.cuttings { could_replace(cutting, material, length) } {
      any saving in savings { saving.length <= length }
    }
  }
}

spec fn is_covered(awaited: [Length], entry: Job, material: Material) -> Bool {
  every need in entry.needs {
    if entry.cuttings.is_empty() and need.piece.material == material and need.cut < need.quantity {
      awaited.has(need.piece.length)
    }
  }
}

// Rule 6: nobody is told to scrap what a job without a cutting list is waiting for.
pub proof fn awaited_steel_is_kept(
  rack: Rack,
  sheet: Name?,
  name: Name,
  need: Need,
  length: Length,
) {
  require rack.jobs.has(name) and rack.jobs[name].cuttings.is_empty()
  require rack.jobs[name].needs.has(need) and need.cut < need.quantity
  require need.piece.length <= length

  claim Demand.of(rack, need.piece.material, sheet).advise(length).is_kept()
}

// Rule 6: nor what would save a job's list a new bar, except on that job's own sheet.
pub proof fn steel_that_saves_a_bar_is_kept(
  rack: Rack,
  sheet: Name?,
  name: Name,
  cutting: Cutting,
  length: Length,
) {
  require name != sheet and rack.jobs.has(name) and rack.jobs[name].cuttings.has(cutting)
  require could_replace(cutting, cutting.bar.material, length)

  claim Demand.of(rack, cutting.bar.material, sheet).advise(length).is_kept()
}

// Nobody is told to keep a leftover and scrap a longer one of the same steel.
pub proof fn longer_is_kept_too(demand: Demand, shorter: Length, longer: Length) {
  require shorter <= longer

  claim if demand.advise(shorter).is_kept() { demand.advise(longer).is_kept() }
}

// The demand for each stocked material.
pub fn demands(rack: Rack) -> Map<Material, Demand> {
  claim every material, demand in result { demand.covers(rack.jobs, material, none) }

  Map.of(rack.stock.keys(), material => (material, Demand.of(rack, material)))
}
