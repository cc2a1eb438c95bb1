// Works out what was really done at the saw, from a cutting list and the cutter's remarks on it.
import ./bar { Bar }
import ./batch { Batch, one_by_one }
import ./cutting_list { Cutting, is_new_bar }
import ./job { Need, Piece }
import ./rack { Job, Rack }
import ./steel { Label, Length, Material, Millimeters, Name }

// A bar's number on the cutting list, or the label of an offcut, which needn't be on the list.
pub type Place = bar(Int) | offcut(Label)

pub Place is Shown {
  fn text(self) -> Text {
    match self {
      :bar(number) => "bar {number}"
      :offcut(label) => "R{label}"
    }
  }
}

pub type Choice = keep | scrap

pub type Finding =
  | cut(List<Batch>)       // These came off the bar, in place of what the list says.
  | spoiled(List<Length>)  // These were among its pieces, and are ruined.
  | missing                // The offcut wasn't on the rack.
  | length(Length)         // The new bar was really this long.
  | left(Length)           // The bar's end measures this long, whatever the sums say.
  | end_choice(Choice)     // The cutter overrules the advice on the bar's end.

pub data Remark { place: Place, finding: Finding }

// What happened to one bar. It's untouched, or missing, if its cutting has no pieces.
pub data Work {
  place: Place,
  cutting: Cutting,
  spoiled: List<Length>,
  is_missing: Bool,
  // Whether its pieces are taken from the list, for want of a --cut or --missing.
  is_assumed: Bool,
  end_choice: Choice?,
  // Its length on the list, or none if it isn't on the list.
  listed_length: Length?,
  // Whether the cutter gave its real length, which may be the listed one.
  is_length_given: Bool,
  // The cutting stays as the sums have it, so that this can't affect its pieces or the yard.
  measured_end: Length?,
}

pub fn Work.end_length(self) -> Millimeters { @measured_end else @cutting.bar.leftover }

// In the order that they're looked for.
pub table Problem | message: Str {
  not_listed      | "isn't on the cutting list"
  contradiction   | "has remarks that contradict each other"
  offcut_length   | "is an offcut, and --length is only for new bars"
  length_twice    | "is given more than one --length"
  left_twice      | "is given more than one --left"
  new_bar_missing | "is a new bar: if it wasn't cut, give its pieces to --cut as none"
  stray_missing   | "isn't on the cutting list: if it's really gone, take it off the rack with `offcuts remove`"
  uncut_length    | "wasn't cut, so it can't be given a --length"
  too_much        | "is too short for those pieces and their saw cuts"
  no_end          | "has no cut end to keep or scrap"
  left_too_long   | "is too short for its pieces and that --left, even with no saw loss"
  not_its_piece   | "didn't have that many pieces of the spoiled length"
  surplus         | "gives the job more of a piece than it lacks: give --cut BAR=none for the bar that it replaced, or if the piece was cut twice, --cut for every listed bar that has it"
}

pub data BadRemark { place: Place, problem: Problem }

// A term whose count and length seem to have been typed the wrong way round.
pub data Backwards { place: Place, term: Batch }

// Whether these are the same steel under the same saw, whatever pieces come off it. A new bar may
// turn out to be of another length, which `has_true_length` covers.
pub spec fn is_same_bar(a: Cutting, b: Cutting) -> Bool {
  a.label == b.label
    and a.bar.material == b.bar.material
    and (is_new_bar(a) or a.bar.length == b.bar.length)
    and a.bar.saw_width == b.bar.saw_width
}

// Whether a cutting is of the bar that's at this place on the list, or on the rack and free.
pub spec fn is_bar_at(rack: Rack, listed: [Cutting], place: Place, cutting: Cutting) -> Bool {
  match place {
    :bar(number) => 1 <= number <= listed.size and is_same_bar(cutting, listed[number - 1])
    :offcut(label) => cutting.label == label
      and rack.offcuts.get(label) is some(offcut)
      and offcut.reservation is none
      and offcut.material == cutting.bar.material
      and offcut.length == cutting.bar.length
  }
}

// Whether a listed bar is as long as its list says, or as the cutter said that it was.
pub spec fn has_true_length(
  listed: [Cutting],
  remarks: [Remark],
  place: Place,
  cutting: Cutting,
) -> Bool {
  :bar(number) = place else return true
  cutting.bar.length == listed.get(number - 1)?.bar.length
    or was_said(remarks, place, cutting.label, :length(cutting.bar.length))
}

pub spec fn length_on_list(listed: [Cutting], place: Place) -> Length? {
  :bar(number) = place else return none
  listed.get(number - 1)?.bar.length
}

// Whether a remark names a bar, by its number or by its label.
pub spec fn is_about(remark: Remark, place: Place, label: Label?) -> Bool {
  remark.place == place or (remark.place is :offcut(named) and label == named)
}

pub spec fn was_said(remarks: [Remark], place: Place, label: Label?, finding: Finding) -> Bool {
  any remark in remarks { is_about(remark, place, label) and remark.finding == finding }
}

// Nothing is taken for missing, spoiled, measured or overruled unless the cutter said so of that
// bar. Only a listed one can be missing.
pub spec fn has_grounds(done: Work, remarks: [Remark]) -> Bool {
  label = done.cutting.label
  (if done.is_missing {
    done.place is :bar(_) and was_said(remarks, done.place, label, :missing)
  })
    and (if done.end_choice is some(choice) {
      was_said(remarks, done.place, label, :end_choice(choice))
    })
    and (if done.measured_end is some(length) {
      was_said(remarks, done.place, label, :left(length))
    })
    and (every length in done.spoiled { was_called_spoiled(remarks, done.place, label, length) })
}

// No measurement is dropped, or put on another bar.
pub spec fn has_every_measurement(works: [Work], remarks: [Remark]) -> Bool {
  every remark in remarks {
    if remark.finding is :left(length) {
      any done in works {
        is_about(remark, done.place, done.cutting.label) and done.measured_end == length
      }
    }
  }
}

// A measured end is on a bar that was cut, and long enough for it and its pieces.
spec fn has_possible_end(done: Work) -> Bool {
  bar = done.cutting.bar
  if done.measured_end is some(end_length) {
    not bar.pieces.is_empty() and bar.pieces.sum() + end_length <= bar.length
  }
}

pub spec fn was_called_spoiled(
  remarks: [Remark],
  place: Place,
  label: Label?,
  length: Length,
) -> Bool {
  any remark in remarks {
    is_about(remark, place, label) and spoils(remark.finding, length)
  }
}

spec fn spoils(finding: Finding, length: Length) -> Bool {
  finding is :spoiled(lengths) and lengths.has(length)
}

spec fn steel_at(rack: Rack, listed: [Cutting], place: Place) -> Material? {
  match place {
    :bar(number) => listed.get(number - 1)?.bar.material
    :offcut(label) => rack.offcuts.get(label)?.material
  }
}

pub spec fn are_right_way_round(remarks: [Remark], rack: Rack, entry: Job) -> Bool {
  every remark in remarks { is_right_way_round(remark, rack, entry) }
}

// Whether a remark only has more pieces than millimeters where the job asks for that very piece.
spec fn is_right_way_round(remark: Remark, rack: Rack, entry: Job) -> Bool {
  :cut(terms) = remark.finding else return true
  every term in terms {
    term.count <= term.length or any need in entry.needs {
      need.piece.length == term.length
        and need.piece.material == steel_at(rack, entry.cuttings, remark.place)
    }
  }
}

// A bar that has no remarks was cut as listed. Remarks are refused in three rounds:
// 1. A backwards term on any bar, by `refuse_backwards_terms`.
// 2. Each bar in turn, the list's first, by `starting_point` and then `Report.checked_bar`.
// 3. A piece too many, by `refuse_surplus`, which needs all of the bars.
pub fn as_done(rack: Rack, name: Name, remarks: [Remark]) -> List<Work> {
  claim if succeeds {
    rack.jobs.has(name) and every done in result {
      is_bar_at(rack, rack.jobs[name].cuttings, done.place, done.cutting)
    }
  }

  claim if succeeds {
    every done in result { has_grounds(done, remarks) }
  }

  claim if succeeds {
    every done in result {
      has_true_length(rack.jobs[name].cuttings, remarks, done.place, done.cutting)
    }
  }

  claim if succeeds {
    every done in result {
      done.listed_length == length_on_list(rack.jobs[name].cuttings, done.place)
    }
  }

  claim if succeeds { are_right_way_round(remarks, rack, rack.jobs[name]) }

  claim if succeeds { has_every_measurement(result, remarks) }
  claim if succeeds {
    every done in result { has_possible_end(done) }
  }

  // No bar of the list is left out, and no bar comes twice.
  claim if succeeds {
    every at, _ in rack.jobs[name].cuttings {
      at < result.size and result[at].place == :bar(at + 1)
    }
  }

  claim if succeeds {
    every later in 0..result.size {
      every at in 0..later { result[at].place != result[later].place }
    }
  }

  rack.check_stage(name, :planned)
  for remark in remarks { refuse_backwards_terms(remark, rack, name) }

  listed = rack.job(name).cuttings
  findings = findings_by_place(listed, remarks).entry_list()
  var works = List<Work>()
  for at, entry in findings {
    invariant works.size == at
    invariant every earlier in 0..at { works[earlier].place == findings[earlier].key }
    invariant every done in works { is_bar_at(rack, listed, done.place, done.cutting) }
    invariant every done in works { has_grounds(done, remarks) }
    invariant every done in works { has_true_length(listed, remarks, done.place, done.cutting) }
    invariant every done in works { done.listed_length == length_on_list(listed, done.place) }
    invariant every done in works { has_possible_end(done) }
    invariant every earlier in 0..at {
      is_measured_as(works[earlier].measured_end, findings[earlier].value)
    }

    works.push(amended(entry.key, starting_point(rack, listed, entry.key), entry.value))
  }

  refuse_surplus(works, rack.jobs[name].needs)
  works
}

// This comes before the pieces are fitted to their bar, since a backwards term often doesn't fit.
fn refuse_backwards_terms(remark: Remark, rack: Rack, name: Name) {
  proved require rack.jobs.has(name)
  claim if succeeds { is_right_way_round(remark, rack, rack.jobs[name]) }
  claim if is_right_way_round(remark, rack, rack.jobs[name]) { never fails Backwards }

  entry = rack.jobs[name]
  :cut(terms) = remark.finding else return
  for term in terms {
    if term.count <= term.length { continue }

    place = as_listed(remark.place, entry.cuttings)
    material = starting_point(rack, entry.cuttings, place).bar.material
    piece = Piece { material, length: term.length }
    if not entry.needs.any(need => need.piece == piece) { fail Backwards { place, term } }
  }
}

// The list's bars come first, in their order.
fn findings_by_place(listed: [Cutting], remarks: [Remark]) -> Map<Place, List<Finding>> {
  claim result.size >= listed.size
  claim every at in 0..listed.size { result.entry_list()[at].key == :bar(at + 1) }
  claim every place, found in result {
    every finding in found {
      any remark in remarks {
        remark.finding == finding and leads_to(remark.place, place, listed)
      }
    }
  }

  claim every remark in remarks { is_filed(remark, result, listed) }

  var findings = Map<Place, List<Finding>>()
  for at in 0..listed.size {
    invariant findings.size == at
    invariant every earlier in 0..at { findings.entry_list()[earlier].key == :bar(earlier + 1) }
    invariant every _, found in findings { found.is_empty() }

    findings[:bar(at + 1)] = []
  }

  for next, remark in remarks {
    invariant findings.size >= listed.size
    invariant every said in remarks[..next] { is_filed(said, findings, listed) }
    invariant every at in 0..listed.size { findings.entry_list()[at].key == :bar(at + 1) }
    invariant every place, found in findings {
      every finding in found {
        any said in remarks {
          said.finding == finding and leads_to(said.place, place, listed)
        }
      }
    }

    findings.get_or_insert(as_listed(remark.place, listed), []).push(remark.finding)
  }

  findings
}

spec fn is_filed(remark: Remark, findings: Map<Place, List<Finding>>, listed: [Cutting]) -> Bool {
  any place, found in findings {
    leads_to(remark.place, place, listed) and found.has(remark.finding)
  }
}

spec fn leads_to(named: Place, place: Place, listed: [Cutting]) -> Bool {
  named == place
    or (named is :offcut(label)
      and place is :bar(number)
      and 1 <= number <= listed.size
      and listed[number - 1].label == label)
}

// An offcut that's on the list goes by its number, however the cutter named it.
fn as_listed(place: Place, listed: [Cutting]) -> Place {
  claim leads_to(place, result, listed)

  :offcut(label) = place else return place
  if listed.find_where(cutting => cutting.label == label) is some(at) {
    :bar(at + 1)
  } else {
    place
  }
}

// The bar before any remarks: as the list has it, or else a free offcut with no pieces.
fn starting_point(rack: Rack, listed: [Cutting], place: Place) -> Cutting {
  claim if succeeds { is_bar_at(rack, listed, place, result) }
  claim if succeeds and place is :bar(number) { listed.get(number - 1) == result }

  match place {
    :bar(number) => listed.get(number - 1) else fail BadRemark { place, problem: :not_listed }
    :offcut(label) => {
      offcut = rack.free_offcut(label)
      bar = Bar.sawn(offcut.material, offcut.length, listed[0].bar.saw_width, [])
        else panic("no pieces always fit")
      Cutting { label, bar }
    }
  }
}

spec fn is_measured_as(measured_end: Length?, findings: [Finding]) -> Bool {
  (if measured_end is some(length) { findings.has(:left(length)) }) and every finding in findings {
    if finding is :left(length) { measured_end == length }
  }
}

fn amended(place: Place, start: Cutting, findings: [Finding]) -> Work {
  claim if succeeds { result.place == place and is_same_bar(result.cutting, start) }

  claim if succeeds {
    result.cutting.bar.length == start.bar.length
      or findings.has(:length(result.cutting.bar.length))
  }

  claim if succeeds {
    result.listed_length == if place is :bar(_) { start.bar.length } else { none }
  }

  claim if succeeds {
    is_measured_as(result.measured_end, findings) and has_possible_end(result)
  }

  claim if succeeds { result.is_missing == findings.has(:missing) }
  claim if succeeds and result.is_missing { place is :bar(_) }
  claim if succeeds and result.end_choice is some(choice) { findings.has(:end_choice(choice)) }
  claim if succeeds {
    every length in result.spoiled {
      any finding in findings { spoils(finding, length) }
    }
  }

  report = Report.of(findings)
  bar = report.checked_bar(place, start) catch Problem(problem) {
    fail BadRemark { place, problem }
  }

  Work {
    place,
    cutting: Cutting { ..start, bar },
    spoiled: report.spoiled,
    is_missing: report.is_missing,
    is_assumed: report.cuts.is_empty() and not report.is_missing,
    end_choice: report.end_choices.first(),
    listed_length: if place is :bar(_) { start.bar.length } else { none },
    is_length_given: not report.lengths.is_empty(),
    measured_end: report.measured_ends.first(),
  }
}

// All that the cutter said of one bar, by kind. It may not make sense.
data Report {
  cuts: List<List<Batch>> = [],
  spoiled: List<Length> = [],
  lengths: List<Length> = [],
  measured_ends: List<Length> = [],
  end_choices: List<Choice> = [],
  is_missing: Bool,
  // Any other remark than --missing says that the bar was there.
  is_seen: Bool,
}

fn Report.of(findings: [Finding]) -> Report {
  claim every length: Length {
    result.measured_ends.has(length) == findings.has(:left(length))
  }

  var report = Report {
    is_missing: findings.has(:missing),
    is_seen: findings.any(finding => finding != :missing),
  }

  for finding in findings {
    match finding {
      :cut(terms) => report.cuts.push(terms)
      :spoiled(lengths) => report.spoiled.extend(lengths)
      :length(length) => report.lengths.push(length)
      :left(length) => report.measured_ends.push(length)
      :end_choice(choice) => report.end_choices.push(choice)
      :missing => {}
    }
  }

  report
}

// The bar as it was really sawn. Every refusal that's about one bar's remarks is here, in order.
fn Report.checked_bar(self, place: Place, start: Cutting) -> Bar {
  if @is_contradictory() { fail Problem.contradiction }
  if not @lengths.is_empty() and not start.is_new() { fail Problem.offcut_length }
  if @lengths.size > 1 { fail Problem.length_twice }
  if @measured_ends.size > 1 { fail Problem.left_twice }
  if @is_missing and start.is_new() { fail Problem.new_bar_missing }
  if @is_missing and place is :offcut(_) { fail Problem.stray_missing }

  cut = @cuts.first().map(terms => one_by_one(terms))
  pieces: [Length] = if @is_missing { [] } else { cut else start.bar.pieces }
  if not @lengths.is_empty() and pieces.is_empty() { fail Problem.uncut_length }

  length = @lengths.first() else start.bar.length
  bar = Bar.sawn(start.bar.material, length, start.bar.saw_width, pieces) else fail Problem.too_much
  has_end = not pieces.is_empty() and bar.leftover > 0
  if not has_end and not (@end_choices.is_empty() and @measured_ends.is_empty()) {
    fail Problem.no_end
  }

  // Rule 1: a longer end comes out of the saw's loss, which can't be less than nothing.
  if @measured_ends.any(end_length => bar.saw_loss_with(end_length) is none) {
    fail Problem.left_too_long
  }

  if not are_among(@spoiled, pieces) { fail Problem.not_its_piece }
  bar
}

fn Report.is_contradictory(self) -> Bool {
  @cuts.size > 1
    or (@end_choices.has(:keep) and @end_choices.has(:scrap))
    or (@is_missing and @is_seen)
}

fn are_among(some_pieces: [Length], pieces: [Length]) -> Bool {
  some_pieces.all(
    length => some_pieces.count(other => other == length) <= pieces.count(piece => piece == length)
  )
}

// Refuses an unlisted offcut that gives a piece too many, while a listed bar is only assumed to
// have given that piece. It was most likely cut in that bar's place.
fn refuse_surplus(works: [Work], needs: [Need]) {
  strays = works.filter(done => done.place is :offcut(_))
  if strays.is_empty() { return }

  var sound = Map<Piece, Int>(), assumed = Set<Piece>()
  for done in works {
    for piece in done.sound_pieces() { sound.increment(piece) }
    if done.is_assumed { assumed.extend(done.as_pieces(done.cutting.bar.pieces)) }
  }

  // An assumed piece is on the list, so by rule 4 the job lacks it, and `lacking` has it.
  lacking = job.uncut_pieces(needs)
  for done in strays {
    if done.sound_pieces().any(piece => assumed.has(piece) and sound[piece] > lacking[piece]) {
      fail BadRemark { place: done.place, problem: :surplus }
    }
  }
}

fn Work.sound_pieces(self) -> List<Piece> {
  var lengths = copy @cutting.bar.pieces
  for length in @spoiled {
    _ = lengths.swap_remove(lengths.find(length) else panic("it's one of the bar's pieces"))
  }

  @as_pieces(lengths)
}

fn Work.as_pieces(self, lengths: [Length]) -> List<Piece> {
  lengths.map(length => Piece { material: @cutting.bar.material, length })
}
