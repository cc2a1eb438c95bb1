// All that the workshop remembers, and every way to change it.
import json { Json }
import ./batch { Batch }
import ./cutting_list { Cutting, ListNumber, listed_count }
import ./delivery { Delivery }
import ./job { Need, Piece, uncut_count }
import ./rack_v1 { RackV1 }
import ./steel { Label, Length, Material, Name, SawWidth, Stocked }
import ./yard { Yard, bars_among }

// `from_job` is the job that left it over, unless it was added by hand.
pub data Offcut { material: Material, length: Length, from_job: Name?, reservation: Reservation? }

// The job that holds an offcut, and the offcut's position in that job's cutting list.
pub data Reservation { job: Name, position: Size }

pub spec fn is_held_by(offcut: Offcut, name: Name) -> Bool {
  offcut.reservation is some(holder) and holder.job == name
}

pub spec fn freed(offcut: Offcut) -> Offcut { Offcut { ..offcut, reservation: none } }

// An offcut as it is once this job has let go of it.
pub spec fn freed_from(offcut: Offcut, name: Name) -> Offcut {
  if is_held_by(offcut, name) { freed(offcut) } else { offcut }
}

// `cuttings` is the cutting list that's out at the saw, and is empty if there isn't one. A list
// has a number, unless it's from a rack file that was saved before lists were numbered.
pub data Job { needs: List<Need>, cuttings: List<Cutting>, list_number: ListNumber? = none }

// Rules 3 and 4: a cutting list has as many of each material and length as its job lacks.
spec fn is_listed_exactly(entry: Job) -> Bool {
  entry.cuttings.is_empty() or every piece: Piece {
    listed_count(entry.cuttings, piece) == uncut_count(entry.needs, piece)
  }
}

pub spec fn lists_are_exact(jobs: Map<Name, Job>) -> Bool {
  every _, entry in jobs { is_listed_exactly(entry) }
}

spec fn list_numbers_differ(jobs: Map<Name, Job>) -> Bool {
  every name, entry in jobs {
    every other_name, other in jobs {
      name == other_name or entry.list_number is none or entry.list_number != other.list_number
    }
  }
}

pub spec fn has_list(jobs: Map<Name, Job>, name: Name) -> Bool {
  jobs.get(name) is some(entry) and not entry.cuttings.is_empty()
}

pub type Stage = waiting | planned | finished

pub fn Job.stage(self) -> Stage {
  claim (result == :finished)
    == (@cuttings.is_empty() and @needs.all(need => need.cut == need.quantity))

  if not @cuttings.is_empty() { return :planned }
  if @needs.any(need => need.uncut() > 0) { :waiting } else { :finished }
}

pub type Rack {
  pub readonly saw_width: SawWidth,
  // The lengths that can be bought, for each material that the workshop uses.
  pub readonly stock: Map<Material, Stocked>,
  pub readonly offcuts: Map<Label, Offcut>,
  pub readonly next_label: Label,
  // Oldest first.
  pub readonly jobs: Map<Name, Job>,
  pub readonly next_list: ListNumber = 1,
  // The names that have had a list withdrawn since they were last confirmed. This isn't kept in
  // the Job, since a canceled job may be forgotten while its sheet is still at the saw.
  pub readonly withdrawn: Set<Name> = Set(),
  // A material is counted if it's here, even with no bars.
  pub readonly yards: Map<Material, Yard> = Map(),
}
  // Rules 1 to 3: an offcut on a cutting list is on the rack, reserved for that one place, and of
  // the material and length that the list says.
  claim every name, entry in @jobs {
    every position, cutting in entry.cuttings {
      if cutting.label is some(label) {
        @offcuts.get(label) is some(offcut)
          and offcut.reservation is some(holder)
          and holder.job == name
          and holder.position == position
          and offcut.material == cutting.bar.material
          and offcut.length == cutting.bar.length
      }
    }
  }

  // An offcut is only held back while it's on a cutting list.
  claim every label, offcut in @offcuts {
    if offcut.reservation is some(holder) {
      @jobs.get(holder.job) is some(entry)
        and entry.cuttings.get(holder.position) is some(cutting)
        and cutting.label == label
    }
  }

  claim every _, offcut in @offcuts { @stock.has(offcut.material) }
  claim every material, _ in @yards { @stock.has(material) }

  // Rule 8: the next label isn't on any offcut.
  claim every label, _ in @offcuts { label < @next_label }
  claim every method { @next_label >= old @next_label }

  // A label stays with the same steel, and one that has been given out never comes back.
  claim every method {
    every label, offcut in @offcuts {
      if (old @offcuts).get(label) is some(was) {
        offcut.material == was.material
      } else {
        label >= old @next_label
      }
    }
  }

  // Rule 2: no one change takes an offcut from the job that holds it and gives it to another.
  claim every method {
    every label, was in old @offcuts {
      if was.reservation is not none {
        @offcuts.get(label) is some(now) and (now == was or now == freed(was))
      }
    }
  }

  // Rule 7: a job isn't forgotten while a label on the rack names it.
  claim every method {
    every _, offcut in @offcuts {
      if offcut.from_job is some(name) and (old @jobs).has(name) { @jobs.has(name) }
    }
  }

  // Rule 4. It can't be a plain claim, since a reader can't test one about every piece. So
  // rack_file tests it on loading, by `mismatched_job`, and every change has to keep it.
  claim every method {
    if lists_are_exact(old @jobs) { lists_are_exact(@jobs) }
  }

  // Rule 8: only a list that's out has a number, and it isn't one that's still to be given.
  claim every _, entry in @jobs {
    if entry.list_number is some(number) { number < @next_list and not entry.cuttings.is_empty() }
  }

  claim every method { @next_list >= old @next_list }

  // A number stays with the same job and bars, and one that has been given out never comes back.
  claim every method {
    every name, entry in @jobs {
      if entry.list_number is some(number) and number < old @next_list {
        (old @jobs).get(name) is some(was)
          and was.list_number == number
          and was.cuttings == entry.cuttings
      }
    }
  }

  claim every method {
    if list_numbers_differ(old @jobs) { list_numbers_differ(@jobs) }
  }

  // Rule 9: a withdrawal is only noted or settled as that job's own list is taken back.
  claim every method {
    every name: Name {
      @withdrawn.has(name) == (old @withdrawn).has(name)
        or (has_list(old @jobs, name) and not has_list(@jobs, name))
    }
  }

pub Rack is Json {
  is_saved = true
  version = 2
  fn upgrade(take was: RackV1) -> Rack {
    var stock = Map<Material, Stocked>()
    for material, length in was.stock { stock[material] = [length] }
    Rack {
      saw_width: was.saw_width,
      stock,
      offcuts: was.offcuts,
      next_label: was.next_label,
      jobs: was.jobs,
      next_list: was.next_list,
      withdrawn: was.withdrawn,
    }
  }
}

pub type Refusal =
  | unknown_material(Material)
  | unknown_offcut(Label)
  | reserved(label: Label, job: Name)
  | not_in_yard(Material, Length)
  | out_of_labels
  | out_of_list_numbers
  | unknown_job(Name)
  | job_exists(Name)
  | wrong_stage(job: Name, stage: Stage)
  // In these two, the stage is none if there's no such job.
  | list_needed(job: Name, stage: Stage?)
  | wrong_list(job: Name, stage: Stage?, named: ListNumber)

// Rule 2, as the workshop would see it broken: one offcut in two places on its cutting lists.
pub proof fn no_offcut_is_listed_twice(rack: Rack, a: Name, at_a: Size, b: Name, at_b: Size) {
  require rack.jobs.has(a) and at_a < rack.jobs[a].cuttings.size
  require rack.jobs.has(b) and at_b < rack.jobs[b].cuttings.size
  require a != b or at_a != at_b

  claim if rack.jobs[a].cuttings[at_a].label is some(label) {
    rack.jobs[b].cuttings[at_b].label != label
  }
}

// These say what a change leaves alone, for rules 7 and 10.
pub spec fn same_saw_stock_and_yards(was: Rack, now: Rack) -> Bool {
  same_saw_and_stock(was, now) and identical(now.yards, was.yards)
}

pub spec fn same_saw_and_stock(was: Rack, now: Rack) -> Bool {
  now.saw_width == was.saw_width and identical(now.stock, was.stock)
}

pub spec fn Rack.in_yard(self, material: Material, length: Length) -> Int {
  if @yards.get(material) is some(yard) { yard.count(length) } else { 0 }
}

pub spec fn Rack.yard_total(self, material: Material) -> Int {
  if @yards.get(material) is some(yard) { yard.total() } else { 0 }
}

pub spec fn same_but_yards(was: Rack, now: Rack) -> Bool {
  identical(now, Rack { ..was, yards: now.yards })
}

spec fn only_yard_changes(was: Rack, now: Rack, material: Material) -> Bool {
  same_but_yards(was, now) and every other: Material {
    other == material or now.yards.get(other) == was.yards.get(other)
  }
}

pub spec fn same_jobs_but(was: Rack, now: Rack, name: Name) -> Bool {
  every other: Name { other == name or now.jobs.get(other) == was.jobs.get(other) }
}

spec fn only_offcut_changes(was: Rack, now: Rack, label: Label) -> Bool {
  same_saw_stock_and_yards(was, now) and identical(now.jobs, was.jobs) and every other: Label {
    other == label or now.offcuts.get(other) == was.offcuts.get(other)
  }
}

spec fn only_frees_offcuts(was: Rack, now: Rack, name: Name) -> Bool {
  now.next_label == was.next_label
    and (every label, _ in now.offcuts { was.offcuts.has(label) })
    and (every label, offcut in was.offcuts { now.offcuts.get(label) == freed_from(offcut, name) })
}

pub spec fn only_reserves_offcuts(was: Rack, now: Rack, name: Name) -> Bool {
  (every label, _ in was.offcuts { now.offcuts.has(label) })
    and (every label, offcut in now.offcuts { was.offcuts.get(label) == freed_from(offcut, name) })
}

pub spec fn Rack.is_free(self, label: Label) -> Bool {
  @offcuts.get(label) is some(offcut) and offcut.reservation is none
}

pub fn Rack.new(saw_width: SawWidth) -> Rack {
  Rack { saw_width, stock: Map(), offcuts: Map(), next_label: 1, jobs: Map() }
}

// A job whose cutting list isn't what it lacks. Only a rack file that was edited can have one.
pub fn Rack.mismatched_job(self) -> Name? {
  claim if result is none { lists_are_exact(@jobs) }

  for name, entry in @jobs {
    if not entry.cuttings.is_empty() and not cutting_list.is_exact(entry.cuttings, entry.needs) {
      return name
    }
  }

  none
}

pub fn Rack.set_saw_width(edit self, saw_width: SawWidth) {
  claim identical(self, Rack { ..old self, saw_width })

  @saw_width = saw_width
}

pub fn Rack.set_stock(edit self, material: Material, lengths: Stocked) {
  claim identical(self, Rack { ..old self, stock: @stock })
  claim every other: Material {
    @stock.get(other) == if other == material { lengths } else { (old @stock).get(other) }
  }

  @stock[material] = lengths
}

// The stock's own spelling of a typed material, if it has one. An exact match comes first, since
// a rack file may hold two spellings, each with offcuts.
pub fn Rack.as_stocked(self, typed: Material) -> Material {
  if @stock.has(typed) { return typed }

  key = typed.key()
  for material, _ in @stock {
    if material.key() == key { return material }
  }

  typed
}

// A material has to be stocked before it's used, so that a misspelling can't hide its offcuts.
pub fn Rack.stocked(self, material: Material) -> Stocked {
  @stock.get(material) else fail Refusal.unknown_material(material)
}

// Adds a delivery to the yard.
pub fn Rack.receive(edit self, material: Material, terms: [Batch]) {
  claim if succeeds {
    @yards.has(material) and every length: Length {
      @in_yard(material, length) == (old self).in_yard(material, length) + bars_among(terms, length)
    }
  }

  claim only_yard_changes(old self, self, material)

  _ = @stocked(material)
  @yards[material] = (@yards.get(material) else Yard {}).plus(terms)
}

// Replaces all of a material's counts.
pub fn Rack.recount(edit self, material: Material, terms: [Batch]) {
  claim if succeeds {
    @yards.has(material)
      and every length: Length { @in_yard(material, length) == bars_among(terms, length) }
  }

  claim only_yard_changes(old self, self, material)

  _ = @stocked(material)
  @yards[material] = Yard {}.plus(terms)
}

// Takes a bar out of the yard, even one that a list relies on.
pub fn Rack.take_from_yard(edit self, material: Material, length: Length) {
  claim succeeds == ((old self).in_yard(material, length) > 0)
  claim if succeeds { @yard_total(material) == (old self).yard_total(material) - 1 }
  claim if succeeds {
    every other: Length {
      @in_yard(material, other)
        == (old self).in_yard(material, other) - if other == length { 1 } else { 0 }
    }
  }

  claim only_yard_changes(old self, self, material)
  claim @yards.has(material) == (old @yards).has(material)

  _ = @stocked(material)
  if not @yards.has(material) or not @yards[material].take_bar(length) {
    fail Refusal.not_in_yard(material, length)
  }
}

pub fn Rack.offcut(self, label: Label) -> Offcut {
  @offcuts.get(label) else fail Refusal.unknown_offcut(label)
}

pub fn Rack.free_offcut(self, label: Label) -> Offcut {
  offcut = @offcut(label)
  if offcut.reservation is some(holder) { fail Refusal.reserved(label, holder.job) }
  offcut
}

// Puts an offcut on the rack, and returns its label.
pub fn Rack.add(edit self, material: Material, length: Length, from_job: Name? = none) -> Label {
  claim succeeds == (@stock.has(material) and old @next_label < Int.max_value())
  claim if succeeds { result == old @next_label and @next_label == result + 1 }
  claim if succeeds {
    @offcuts.get(result) == Offcut { material, length, from_job, reservation: none }
  }

  claim only_offcut_changes(old self, self, old @next_label)

  _ = @stocked(material)
  label = @next_label
  @next_label = label.checked_add(1) else fail Refusal.out_of_labels
  @offcuts[label] = Offcut { material, length, from_job, reservation: none }
  label
}

// Corrects the length of an offcut.
pub fn Rack.measure(edit self, label: Label, length: Length) {
  claim succeeds == (old self).is_free(label)
  claim if succeeds {
    @offcuts.get(label) == Offcut { ..(old @offcuts)[label], length }
  }

  claim only_offcut_changes(old self, self, label)

  @offcuts[label] = Offcut { ..@free_offcut(label), length }
}

pub fn Rack.remove(edit self, label: Label) {
  claim succeeds == (old self).is_free(label)
  claim if succeeds { not @offcuts.has(label) }
  claim only_offcut_changes(old self, self, label) and @next_label == old @next_label

  _ = @free_offcut(label)
  _ = @offcuts.swap_remove(label)
}

pub fn Rack.job(self, name: Name) -> read Job {
  @jobs.get(name) else fail Refusal.unknown_job(name)
}

pub fn Rack.check_stage(self, name: Name, expected: Stage) {
  stage = @job(name).stage()
  if stage != expected { fail Refusal.wrong_stage(name, stage) }
}

// Rule 9: whether a confirmation that gives this number, or none, is of the job's current list.
pub spec fn Rack.means_current_list(self, name: Name, named: ListNumber?) -> Bool {
  if named is none { return not @withdrawn.has(name) }
  @jobs.get(name) is some(entry) and entry.list_number == named
}

pub fn Rack.check_list(self, name: Name, named: ListNumber?) {
  claim succeeds == @means_current_list(name, named)

  entry = @jobs.get(name)
  if named is some(number) {
    if entry?.list_number != number { fail Refusal.wrong_list(name, entry?.stage(), number) }
  } else if @withdrawn.has(name) {
    fail Refusal.list_needed(name, entry?.stage())
  }
}

pub fn Rack.add_job(edit self, name: Name, needs: [Need]) {
  claim fails == (old @jobs).has(name)
  claim if succeeds {
    @jobs[name].needs == needs and @jobs[name].cuttings.is_empty()
  }

  claim same_jobs_but(old self, self, name) and identical(self, Rack { ..old self, jobs: @jobs })

  if @jobs.has(name) { fail Refusal.job_exists(name) }
  @jobs[name] = Job { needs, cuttings: [] }
}

// Whether each offcut on a list is free, is as the list has it, and is only there once.
pub spec fn Rack.can_reserve(self, cuttings: [Cutting]) -> Bool {
  every at, cutting in cuttings {
    if cutting.label is some(label) {
      @offcuts.get(label) is some(offcut)
        and offcut.reservation is none
        and offcut.material == cutting.bar.material
        and offcut.length == cutting.bar.length
        and every earlier in 0..at { cuttings[earlier].label != label }
    }
  }
}

// Gives a job its cutting list, under the next number, and reserves its offcuts.
pub fn Rack.issue_list(edit self, name: Name, cuttings: [Cutting]) {
  require @jobs[name].cuttings.is_empty() and not cuttings.is_empty()
  proved require @can_reserve(cuttings)
  proved require every piece: Piece {
    listed_count(cuttings, piece) == uncut_count(@jobs[name].needs, piece)
  }

  claim if succeeds { only_reserves_offcuts(old self, self, name) }
  claim if succeeds {
    @jobs[name].cuttings == cuttings and @jobs[name].needs == (old @jobs)[name].needs
  }

  number = @next_list
  @next_list = number.checked_add(1) else fail Refusal.out_of_list_numbers
  for position, cutting in cuttings {
    invariant every label, _ in old @offcuts { @offcuts.has(label) }
    invariant every label, now in @offcuts {
      (old @offcuts).get(label) is some(was)
        and now == Offcut { ..was, reservation: now.reservation }
        and (now.reservation == was.reservation
          or (was.reservation is none
            and now.reservation is some(holder)
            and holder.job == name
            and holder.position < position
            and cuttings[holder.position].label == label))
    }

    invariant every at in 0..position {
      if cuttings[at].label is some(label) {
        @offcuts.get(label) is some(now)
          and now.reservation is some(holder)
          and holder.job == name
          and holder.position == at
          and now.material == cuttings[at].bar.material
          and now.length == cuttings[at].bar.length
      }
    }

    label = cutting.label else continue
    @offcuts[label].reservation = Reservation { job: name, position }
  }

  @jobs[name].cuttings = cuttings
  @jobs[name].list_number = number
}

// Withdraws a job's cutting list and frees its offcuts. The job waits for another.
pub fn Rack.release(edit self, name: Name) {
  claim succeeds == has_list(old @jobs, name)
  claim if succeeds {
    @jobs.get(name) == Job { ..(old @jobs)[name], cuttings: [], list_number: none }
  }

  claim if succeeds { only_frees_offcuts(old self, self, name) }
  claim same_saw_stock_and_yards(old self, self) and same_jobs_but(old self, self, name)
  claim if succeeds { @withdrawn.has(name) }

  @take_back_list(name)
  @withdrawn.add(name)
}

// Takes back a job's cutting list and frees its offcuts, so that its work can be recorded. That
// settles any withdrawal, so call `check_list` first.
pub fn Rack.close_list(edit self, name: Name) {
  claim succeeds == has_list(old @jobs, name)
  claim if succeeds {
    @jobs.get(name) == Job { ..(old @jobs)[name], cuttings: [], list_number: none }
  }

  claim if succeeds { only_frees_offcuts(old self, self, name) }
  claim same_saw_stock_and_yards(old self, self) and same_jobs_but(old self, self, name)
  claim if succeeds { not @withdrawn.has(name) }

  @take_back_list(name)
  _ = @withdrawn.swap_remove(name)
}

fn Rack.take_back_list(edit self, name: Name) {
  @check_stage(name, :planned)
  for position, cutting in @jobs[name].cuttings {
    invariant every label: Label { @offcuts.has(label) == (old @offcuts).has(label) }
    invariant every label, was in old @offcuts {
      if was.reservation is some(holder) and holder.job == name and holder.position < position {
        @offcuts[label] == Offcut { ..was, reservation: none }
      } else {
        @offcuts[label] == was
      }
    }

    if cutting.label is some(label) { @offcuts[label].reservation = none }
  }

  @jobs[name].cuttings = []
  @jobs[name].list_number = none
}

// Records a bar as cut for a job whose list has been closed. An offcut leaves the rack for good.
pub fn Rack.record_cut(edit self, name: Name, cutting: Cutting, ruined: [Length]) -> Delivery {
  require @jobs[name].cuttings.is_empty()
  claim if succeeds {
    every label: Label {
      @offcuts.get(label) == if cutting.label == label { none } else { (old @offcuts).get(label) }
    }
  }

  claim if succeeds {
    result.bar == cutting.bar and every length in result.spoiled { ruined.has(length) }
  }

  claim if succeeds {
    every piece: Piece {
      uncut_count(@jobs[name].needs, piece)
        == uncut_count((old @jobs)[name].needs, piece) - result.good_count(piece)
    }
  }

  claim same_saw_stock_and_yards(old self, self) and @next_label == old @next_label
  claim same_jobs_but(old self, self, name) and @jobs.has(name) and @jobs[name].cuttings.is_empty()

  if cutting.label is some(label) { @remove(label) }
  delivery.deliver(edit @jobs[name].needs, cutting.bar, ruined)
}

// Gives up the pieces that haven't been cut. A job is forgotten if it has no good pieces and no
// leftovers on the rack.
pub fn Rack.cancel(edit self, name: Name) {
  claim succeeds
    == ((old @jobs).get(name) is some(entry) and entry.needs.any(need => need.cut < need.quantity))
  claim if succeeds { only_frees_offcuts(old self, self, name) }
  claim same_saw_stock_and_yards(old self, self) and same_jobs_but(old self, self, name)
  claim @withdrawn.has(name) == ((old @withdrawn).has(name) or has_list(old @jobs, name))

  if @job(name).stage() == :planned { @release(name) }
  @check_stage(name, :waiting)
  needs = job.cut_so_far(@jobs[name].needs)
  if needs.is_empty() and @offcuts.all((_, offcut) => offcut.from_job != name) {
    @jobs.retain((other, _) => other != name)
  } else {
    @jobs[name].needs = needs
  }
}
