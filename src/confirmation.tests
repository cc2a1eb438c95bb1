// Runs a workshop through generated steps, beside a plain model of its steel and its debts.
import ./bar { Bar }
import ./batch { Batch }
import ./job { Need }
import ./planner
import ./planning
import ./rack { Refusal }
import ./samples { cut, need_of }
import ./steel { Length, Material, SawWidth }

// With so few values, steps often meet on the same job, steel and length.
table Steel | grade: Str | section: Str {
  mild      | "E250"     | "flat 50x10"
  hard      | "EN8"      | "flat 50x10"
  thick     | "E250"     | "flat 50x12"
}

type JobName = harrow | trailer | tiller
type Span = Int where 1 <= it <= 12
type Few = Int where 1 <= it <= 4
type Narrow = Int where 0 <= it <= 5
type Slip = no_slip | cut_short | skipped | spoiled | lost | kept | scrapped | longer

// What the cutter finds a bar's end to be, beside the sums.
type Tape = unmeasured | shorter(Span) | longer(Narrow)

// The cutter also takes a recent offcut that isn't on the list, and cuts one of the list's lengths.
data Stray { age: Few, is_spoiled: Bool }

// The number that the cutter gives. A recent one may be withdrawn, confirmed or another job's.
type Sheet = unnamed | current | recent(Few)

type Event = issued(ListNumber) | withdrawn | confirmed

type Step =
  | add(Steel, Span)
  | measure(Few, Span)
  | remove(Few)
  | saw(Narrow)
  | stock(Steel, Span, Span)
  | receive(Steel, Span, Few)
  | count(Steel, (Span, Few)?)
  | add_from_yard(Steel, Span)
  | order(JobName, (Steel, Span, Few), (Steel, Span, Few))
  | confirm(JobName, Sheet, List<Slip>, Stray?, List<Tape>)
  | release(JobName)
  | cancel(JobName)

const saw = 3
const new_bar = 3000

fn Steel.material(self) -> Material { Material { grade: @grade, section: @section } }

// With its saw cut, a piece is a multiple of 250 mm, so it often ends a bar or nearly does.
fn piece_length(span: Span) -> Length { span * 250 - saw }

fn offcut_length(span: Span) -> Length { span * 250 - span % 5 }

// The shortest of these are too short for some pieces.
fn bar_length(span: Span) -> Length { 2000 + span * 250 }

type Model {
  saw_width: SawWidth = saw,
  stocked: Map<Material, List<Length>> = Map(),
  counted: Set<Material> = Set(),
  // One entry for each bar in the yard.
  yard: List<Piece> = [],
  offcuts: Map<Label, Piece> = Map(),
  labels_used: Set<Label> = Set(),
  // One entry for each piece that a job lacks.
  owed: Map<Text, List<Piece>> = Map(),
  // The cutting lists that are out, as they were when they were made.
  lists: Map<Text, List<Cutting>> = Map(),
  lists_issued: Int = 0,
  // What has happened to each name's lists, even if its job has been forgotten since.
  history: Map<Text, List<Event>> = Map(),
}

fn Model.record(edit self, name: Str, event: Event) { @history.get_or_insert(name, []).push(event) }

fn Model.current_list(self, name: Str) -> ListNumber? {
  :issued(number) = try @history.get(name)?.last() else return none
  number
}

// Rule 9: whether there's no doubt that the cutter worked from the list that's out.
fn Model.may_confirm(self, name: Str, named: ListNumber?) -> Bool {
  current = @current_list(name) else return false
  if named is some(number) { return number == current }
  @history[name].last_where(event => event is not :issued(_)) != :withdrawn
}

fn Model.withdraw(edit self, name: Str) {
  if @lists.swap_remove(name) is not none { @record(name, :withdrawn) }
}

// The label of one of the latest offcuts, which may have left the rack since.
fn Model.recent_label(self, age: Few) -> Label { max(@labels_used.size + 1 - age, 1) }

fn Model.holder(self, label: Label) -> Text? {
  for name, cuttings in @lists {
    if cuttings.any(cutting => cutting.label == label) { return name }
  }

  none
}

// Why an offcut can't be touched, if it can't.
fn Model.refusal(self, label: Label) -> Refusal? {
  if not @offcuts.has(label) { return :unknown_offcut(label) }
  :reserved(label, try @holder(label))
}

// Makes a change as a command does, which saves nothing if it's refused.
fn refusal_of(edit rack: Rack, change: fn(edit Rack) fails Refusal) -> Refusal? {
  var changed = copy rack
  change(edit changed) catch e { return e }
  rack = changed
  none
}

fn Model.set_stock(edit self, edit rack: Rack, kind: Steel, lengths: [Length]) {
  rack.set_stock(kind.material(), steel.stocked(lengths) else panic("there are 1 to 10"))
  @stocked[kind.material()] = lengths
}

fn Model.receive(edit self, edit rack: Rack, bar: Piece, count: Int) {
  rack.receive(bar.material, [Batch { length: bar.length, count }])
  @counted.add(bar.material)
  @yard.grow_by(count, bar)
}

fn new_bars_of(cuttings: [Cutting]) -> List<Bar> {
  cuttings.filter(cutting => cutting.label is none).map(cutting => copy cutting.bar)
}

// Takes a bar like this one out of the yard, if it has one.
fn serve(edit yard: List<Piece>, bar: Bar) -> Bool {
  _ = yard.remove(yard.find(Piece { material: bar.material, length: bar.length }) else return false)
  true
}

// Rule 5, of a list that's served after all those that are out.
fn Model.expect_yard_first(self, cuttings: [Cutting]) {
  var room = copy @yard
  for _, older in @lists {
    for bar in new_bars_of(older) { _ = serve(edit room, bar) }
  }

  var to_buy = List<Bar>(), ends = List<Piece>()
  for bar in new_bars_of(cuttings) {
    if not serve(edit room, bar) {
      to_buy.push(bar)
    } else if Length.of(bar.leftover) is some(length) {
      ends.push(Piece { material: bar.material, length })
    }
  }

  for bar in to_buy {
    expect @stocked[bar.material].has(bar.length)
    for free in (room + ends).filter(free => free.material == bar.material) {
      expect bar.pieces.all(piece => piece > free.length)
    }
  }
}

fn Model.plan(edit self, edit rack: Rack, name: Name) {
  var planned = copy rack
  planning.plan_job(edit planned, name) catch planner.TooLong(long) {
    expect @owed[name].has(Piece { material: long.material, length: long.length })
    expect @stocked[long.material].all(length => length < long.length)
    return
  }

  rack = planned
  cuttings = rack.jobs[name].cuttings
  expect cuttings.all(cutting => cutting.bar.saw_width == @saw_width)
  @expect_yard_first(cuttings)

  @lists[name] = cuttings
  @lists_issued += 1
  @record(name, :issued(@lists_issued))
}

fn Model.shelve(edit self, label: Label, material: Material, length: Length) {
  expect not @labels_used.has(label)
  @labels_used.add(label)
  @offcuts[label] = Piece { material, length }
}

fn slip_on(bar: Bar, is_offcut: Bool, slip: Slip) -> work.Finding? {
  first = bar.pieces[0]
  match slip {
    :no_slip => none
    :cut_short => cut([Length(first - 1)] + bar.pieces[1..])
    :skipped => cut(bar.pieces[1..])
    :spoiled => :spoiled([first])
    :lost => if is_offcut { :missing } else { cut([]) }
    :longer => if is_offcut { none } else { :length(bar.length + 250) }
    :kept => if bar.leftover > 0 { :end_choice(:keep) } else { none }
    :scrapped => if bar.leftover > 0 { :end_choice(:scrap) } else { none }
  }
}

// One bar as the cutter really cut it. If it's spoiled, that's its first piece.
data Sawing {
  place: work.Place,
  label: Label?,
  steel: Piece,
  pieces: List<Length>,
  is_spoiled: Bool,
  // Its length on the list, if the cutter gave its real one.
  listed_as: Length? = none,
  measured_end: Length? = none,
}

fn Sawing.end_by_sums(self, saw_width: SawWidth) -> Int {
  @steel.length - @pieces.sum(piece => piece + saw_width)
}

fn Sawing.sound_count(self, piece: Piece) -> Int {
  if @steel.material != piece.material { return 0 }
  @pieces[if @is_spoiled { 1 } else { 0 }..].count(length => length == piece.length)
}

// A confirmation that the cutter hands in, beside what really happened at the saw.
data Shift {
  name: Name,
  named: ListNumber?,
  listed: List<Cutting>,
  remarks: List<Remark> = [],
  sawings: List<Sawing> = [],
  lost: List<Label> = [],
}

fn Shift.saw_width(self) -> SawWidth { @listed[0].bar.saw_width }

// Confirms on a copy of the rack, with any further remarks, and returns the copy.
fn Shift.tried_on(self, take rack: Rack, more: [Remark] = []) -> Rack {
  _ = confirm(edit rack, @name, @named, @remarks + more)
  rack
}

fn Shift.cut_listed_bars(edit self, slips: [Slip]) {
  for at, cutting in copy @listed {
    place = work.Place.bar(at + 1)
    finding = slip_on(cutting.bar, cutting.label is not none, slips.get(at) else :no_slip)
    if finding is some(found) { @remarks.push(Remark { place, finding: found }) }
    if finding == :missing and cutting.label is some(label) { @lost.push(label) }
    if sawing_of(place, cutting, finding) is some(sawing) { @sawings.push(sawing) }
  }
}

// How a listed bar was cut, or none if it wasn't.
fn sawing_of(place: work.Place, cutting: Cutting, finding: work.Finding?) -> Sawing? {
  pieces = match finding {
    some(:cut(terms)) => terms.map(term => term.length)
    some(:missing) => []
    else => cutting.bar.pieces
  }

  if pieces.is_empty() { return none }
  length = if finding is some(:length(real)) { real } else { cutting.bar.length }
  Sawing {
    place,
    label: cutting.label,
    steel: Piece { material: cutting.bar.material, length },
    pieces,
    is_spoiled: finding is some(:spoiled(_)),
    listed_as: if finding is some(:length(_)) { cutting.bar.length } else { none },
  }
}

// Cuts the list's shortest piece from another offcut. Returns false if that has to be refused.
fn Model.cut_stray(self, edit rack: Rack, edit shift: Shift, stray: Stray) -> Bool {
  label = @recent_label(stray.age)
  if @holder(label) == shift.name { return true }

  place = work.Place.offcut(label)
  expect shift.tried_on(rack, [Remark { place, finding: :missing }]) fails _

  pieces: List<Length> = [shift.listed.flat_map(cutting => copy cutting.bar.pieces).min() else 1]
  shift.remarks.push(Remark { place, finding: cut(pieces) })
  if stray.is_spoiled {
    shift.remarks.push(Remark { place, finding: :spoiled(pieces) })
  }

  if @refusal(label) is some(refusal) {
    expect confirm(edit rack, shift.name, shift.named, shift.remarks) fails Refusal(given)
      and given == refusal
    return false
  }

  steel = @offcuts[label]
  if pieces[0] > steel.length {
    expect confirm(edit rack, shift.name, shift.named, shift.remarks) fails work.BadRemark(bad)
      and bad.problem == :too_much
    return false
  }

  shift.sawings.push(Sawing { place, label, steel, pieces, is_spoiled: stray.is_spoiled })
  if not stray.is_spoiled {
    @answer_for_surplus(rack, edit shift, place, Piece { ..steel, length: pieces[0] })
  }

  true
}

// A cutter who's asked about a piece too many says that the listed ones were cut as well.
fn Model.answer_for_surplus(self, rack: Rack, edit shift: Shift, place: work.Place, piece: Piece) {
  answers = shift.unconfirmed_bars(piece)
  sound = shift.sawings.sum(sawing => sawing.sound_count(piece))
  if answers.is_empty() or sound <= @owed[shift.name].count(owed => owed == piece) { return }

  expect shift.tried_on(rack) fails work.BadRemark(bad)
    and bad == work.BadRemark { place, problem: :surplus }
  shift.remarks.extend(answers)
}

// A --cut that repeats the list, for each bar with this piece that has no --cut or --missing.
fn Shift.unconfirmed_bars(self, piece: Piece) -> List<Remark> {
  var answers = List<Remark>()
  for at, cutting in @listed {
    place = work.Place.bar(at + 1)
    if cutting.bar.material == piece.material
        and cutting.bar.pieces.has(piece.length)
        and not @remarks.any(said => said.place == place and said.finding is :cut(_) | :missing) {
      answers.push(Remark { place, finding: cut(cutting.bar.pieces) })
    }
  }

  answers
}

// Takes the new bars that were cut. The cutter is refused until any that it lacks are received.
fn Model.take_from_yard(edit self, edit rack: Rack, shift: Shift) {
  wanted =
    shift.sawings.filter(sawing => sawing.label is none and @counted.has(sawing.steel.material))
  in_turn = wanted.filter(sawing => sawing.listed_as is none)
    + wanted.filter(sawing => sawing.listed_as is not none)
  loop {
    var yard = copy @yard
    lacking = @first_lacking(edit yard, in_turn) else {
      @yard = yard
      return
    }

    expect shift.tried_on(rack) fails Refusal(given)
      and given == :not_in_yard(lacking.material, lacking.length)
    @receive(edit rack, lacking, 1)
  }
}

// Takes these bars out of a yard until it comes to one that isn't there, and returns that one.
fn Model.first_lacking(self, edit yard: List<Piece>, sawings: [Sawing]) -> Piece? {
  for sawing in sawings {
    var bar = copy sawing.steel
    if not @stocked[bar.material].has(bar.length) and not yard.has(bar) {
      bar.length = sawing.listed_as else bar.length
    }

    _ = yard.remove(yard.find(bar) else return sawing.steel)
  }

  none
}

// Returns the remarks that can be true, and expects each of the others to be refused.
fn Shift.measure_ends(edit self, rack: Rack, tapes: [Tape]) -> List<Remark> {
  var measurements = List<Remark>()
  for at, sawing in copy @sawings {
    sums = sawing.end_by_sums(@saw_width())
    length = Length(match tapes.get(at) else :unmeasured {
      :unmeasured => continue
      :shorter(span) => max(sums - span * span * span, 1)
      :longer(extra) => max(sums + extra, 1)
    })

    remark = Remark { place: sawing.place, finding: :left(length) }
    if sums <= 0 {
      @expect_refused(rack, remark, :no_end)
    } else if sawing.pieces.sum() + length > sawing.steel.length {
      @expect_refused(rack, remark, :left_too_long)
    } else {
      @sawings[at].measured_end = length
      measurements.push(remark)
    }
  }

  measurements
}

fn Shift.expect_refused(self, rack: Rack, remark: Remark, problem: work.Problem) {
  expect @tried_on(rack, [remark]) fails work.BadRemark(bad)
    and bad == work.BadRemark { place: remark.place, problem }
}

// A cutter whose sheet is refused tries again with the current one, if there is one.
fn Model.hand_in(
  edit self,
  edit rack: Rack,
  name: Name,
  sheet: Sheet,
  slips: [Slip],
  stray: Stray?,
  tapes: [Tape],
) {
  named: ListNumber? = match sheet {
    :unnamed => none
    :current => @current_list(name)
    :recent(age) => max(@lists_issued + 1 - age, 1)
  }

  if @may_confirm(name, named) { return @confirm(edit rack, name, named, slips, stray, tapes) }

  was = copy rack
  expect confirm(edit rack, name, named, []) fails Refusal(_)
  expect rack == was
  if @current_list(name) is some(number) { @confirm(edit rack, name, number, slips, stray, tapes) }
}

fn Model.confirm(
  edit self,
  edit rack: Rack,
  name: Name,
  named: ListNumber?,
  slips: [Slip],
  stray: Stray?,
  tapes: [Tape],
) {
  var shift = Shift { name, named, listed: @lists[name] }
  shift.cut_listed_bars(slips)
  if stray is some(taken) and not @cut_stray(edit rack, edit shift, taken) { return }
  @take_from_yard(edit rack, shift)
  measurements = shift.measure_ends(rack, tapes)

  // Rule 12: the jobs and the yard are as they'd be if no end had been measured.
  unmeasured = shift.tried_on(rack)
  accounts = confirm(edit rack, name, named, measurements + shift.remarks).accounts
  expect rack.jobs == unmeasured.jobs and rack.yards == unmeasured.yards

  @close(shift, accounts)
}

// Records the work in the model, and compares that with the accounts that were given of it.
fn Model.close(edit self, shift: Shift, accounts: [Account]) {
  _ = @lists.swap_remove(shift.name)
  @record(shift.name, :confirmed)
  for label in shift.lost { _ = @offcuts.swap_remove(label) }
  expect accounts.size == shift.sawings.size
  for at, sawing in shift.sawings { @settle(shift.name, sawing, shift.saw_width(), accounts[at]) }

  for at, account in accounts {
    @expect_fair_scrap(shift.sawings[at], account, shift.remarks)
  }
}

// Rule 6, for the jobs as they stand now that the work is recorded.
fn Model.expect_fair_scrap(self, sawing: Sawing, account: Account, remarks: [Remark]) {
  var scrapped = account.leftovers.filter(leftover => leftover.label is none)
  if sawing.is_spoiled {
    at = scrapped.find_last_where(leftover => leftover.length == sawing.pieces[0])
    expect at is some(found) and scrapped.remove(found).decision is :spoiled
  }

  if remarks.has(Remark { place: account.place, finding: :end_choice(:scrap) }) {
    expect scrapped.remove(0).is_end
  }

  for name, pieces in @owed {
    if @lists.has(name) { continue }
    for piece in pieces.filter(piece => piece.material == sawing.steel.material) {
      expect scrapped.all(leftover => leftover.length < piece.length)
    }
  }

  for _, cuttings in @lists {
    for bar in new_bars_of(cuttings).filter(bar => bar.material == sawing.steel.material) {
      for leftover in scrapped {
        expect Bar.sawn(bar.material, leftover.length, bar.saw_width, bar.pieces) is none
      }
    }
  }
}

// Works out where one bar went, and compares that with the account that was given of it.
fn Model.settle(edit self, name: Name, sawing: Sawing, saw_width: SawWidth, account: Account) {
  material = sawing.steel.material
  var good = List<Length>(), left_over = List<Length>()
  for at, length in sawing.pieces {
    is_sound = at > 0 or not sawing.is_spoiled
    if is_sound and @owed[name].find(Piece { material, length }) is some(found) {
      _ = @owed[name].remove(found)
      good.push(length)
    } else {
      left_over.push(length)
    }
  }

  end: Int = sawing.measured_end else sawing.end_by_sums(saw_width)
  if Length.of(end) is some(length) { left_over.push(length) }

  expect account.label == sawing.label and account.delivery.good == good
  expect account.delivery.bar.material == material and account.delivery.bar.saw_width == saw_width
  expect account.leftovers.map(leftover => leftover.length).sorted() == left_over.sorted()
  expect good.sum() + account.saw_loss + left_over.sum() == sawing.steel.length

  if sawing.label is some(label) { _ = @offcuts.swap_remove(label) }
  for leftover in account.leftovers {
    expect (leftover.label is not none) == leftover.decision.is_kept()
    if leftover.label is some(label) { @shelve(label, material, leftover.length) }
  }
}

fn Model.take_step(edit self, edit rack: Rack, step: Step) {
  match step {
    :add(steel, span) => {
      length = offcut_length(span)
      @shelve(rack.add(steel.material(), length), steel.material(), length)
    }
    :measure(age, span) => {
      label = @recent_label(age)
      refusal = refusal_of(edit rack, (edit it) => it.measure(label, offcut_length(span)))
      expect refusal == @refusal(label)
      if refusal is none { @offcuts[label].length = offcut_length(span) }
    }
    :remove(age) => {
      label = @recent_label(age)
      refusal = refusal_of(edit rack, (edit it) => it.remove(label))
      expect refusal == @refusal(label)
      if refusal is none { _ = @offcuts.swap_remove(label) }
    }
    :saw(width) => {
      rack.set_saw_width(width)
      @saw_width = width
    }
    :stock(steel, one, other) => @set_stock(edit rack, steel, [bar_length(one), bar_length(other)])
    :receive(steel, span, count) => {
      @receive(edit rack, Piece { material: steel.material(), length: bar_length(span) }, count)
    }
    :count(steel, found) => {
      material = steel.material()
      var terms = List<Batch>()
      @counted.add(material)
      @yard.retain(bar => bar.material != material)
      if found is some((span, count)) {
        terms.push(Batch { length: bar_length(span), count })
        @yard.grow_by(count, Piece { material, length: bar_length(span) })
      }

      rack.recount(material, terms)
    }
    :add_from_yard(steel, span) => {
      bar = Piece { material: steel.material(), length: bar_length(span) }
      refusal = refusal_of(edit rack, (edit it) => it.take_from_yard(bar.material, bar.length))
      expect (refusal is none) == @yard.has(bar)
      if @yard.find(bar) is some(at) {
        _ = @yard.remove(at)
        @shelve(rack.add(bar.material, bar.length), bar.material, bar.length)
      }
    }
    :order(id, first, second) => {
      var needs = List<Need>(), pieces = List<Piece>()
      for (steel, span, quantity) in [first, second] {
        piece = Piece { material: steel.material(), length: piece_length(span) }
        needs.push(need_of(piece.material, piece.length, quantity))
        pieces.grow_by(quantity, piece)
      }

      if not rack.jobs.has(id.name) {
        rack.add_job(id.name, needs)
        @owed[id.name] = pieces
      }

      if stage_of(rack, id) == :waiting { @plan(edit rack, id.name) }
    }
    :confirm(id, sheet, slips, stray, tapes) =>
      @hand_in(edit rack, id.name, sheet, slips, stray, tapes)
    :release(id) => if stage_of(rack, id) == :planned {
      rack.release(id.name)
      @withdraw(id.name)
    }
    :cancel(id) => if stage_of(rack, id) is some(:planned | :waiting) {
      rack.cancel(id.name)
      @withdraw(id.name)
      @owed[id.name] = []
    }
  }
}

fn stage_of(rack: Rack, id: JobName) -> rack.Stage? { rack.jobs.get(id.name)?.stage() }

fn in_order(pieces: [Piece]) -> List<Piece> {
  pieces.sorted_by(piece => ("{piece.material}", piece.length))
}

fn Model.expect_matches(self, rack: Rack) {
  expect rack.mismatched_job() is none  // Or else the saved rack wouldn't load.
  expect rack.offcuts.size == @offcuts.size
  for label, offcut in rack.offcuts {
    expect @offcuts[label] == Piece { material: offcut.material, length: offcut.length }
    expect offcut.reservation.map(held => "{held.job}") == @holder(label)
  }

  var in_yard = List<Piece>()
  for material, yard in rack.yards {
    for length, count in yard.bars { in_yard.grow_by(count, Piece { material, length }) }
  }

  expect Set.of(rack.yards.keys()) == @counted and in_order(in_yard) == in_order(@yard)

  for name, pieces in @owed { expect pieces.is_empty() or rack.jobs.has(name) }

  var listed_labels = List<Label>()
  for name, entry in rack.jobs {
    expect (entry.stage() == :finished) == @owed[name].is_empty()
    expect entry.cuttings == (@lists.get(name) else [])
    expect entry.list_number == @current_list(name)
    var listed = List<Piece>()
    for cutting in entry.cuttings {
      material = cutting.bar.material
      listed.append(cutting.bar.pieces.map(length => Piece { material, length }))
      label = cutting.label else continue
      expect not listed_labels.has(label)
      expect @offcuts[label] == Piece { material, length: cutting.bar.length }
      listed_labels.push(label)
    }

    if entry.stage() == :planned { expect in_order(listed) == in_order(@owed[name]) }
  }
}

// Five jobs that took whole bars. After them, a leftover is scrap unless there's a reason for it.
fn Model.add_history(edit self, edit rack: Rack) {
  pieces = Steel.all.map(steel => Piece { material: steel.material(), length: new_bar })
  for number in 1..=5 {
    name: Name = "past {number}"
    rack.add_job(name, pieces.map(piece => need_of(piece.material, piece.length, 1)))
    @owed[name] = pieces
    @plan(edit rack, name)
    @confirm(edit rack, name, none, [], none, [])
  }
}

test "the rack and the jobs agree with a model after every step" (
  steps: List<Step>,
  has_history: Bool,
) {
  var rack = Rack.new(saw), model = Model {}
  for steel in Steel.all { model.set_stock(edit rack, steel, [new_bar]) }
  if has_history { model.add_history(edit rack) }
  for step in steps {
    model.take_step(edit rack, step)
    model.expect_matches(rack)
  }

  // Whatever went wrong, one more list finishes each job.
  for steel in Steel.all { model.set_stock(edit rack, steel, [new_bar]) }
  for id in JobName.all {
    if stage_of(rack, id) == :waiting { model.plan(edit rack, id.name) }
    model.take_step(edit rack, :confirm(id, :unnamed, [], none, []))
    model.expect_matches(rack)
  }

  expect model.owed.all((_, pieces) => pieces.is_empty())
}

// A bar that's a few mm off, and was counted either at that length or at the listed one.
data Odd { is_long: Bool, off: Few, was_measured_for_count: Bool }

test "the yard is left with the bars that are still standing, however the cut ones were counted" (
  bars: [Odd?; 4],
  standing: Narrow,
) {
  material = Steel.mild.material()
  var rack = Rack.new(saw)
  rack.set_stock(material, [new_bar])
  rack.add_job("a", [need_of(material, 2000, 4)])
  planning.plan_job(edit rack, "a")

  var counted = List<Length>.filled(standing, new_bar), remarks = List<Remark>()
  for at, bar in bars {
    counted.push(new_bar)
    odd = bar else continue
    length = Length(if odd.is_long { new_bar + odd.off } else { new_bar - odd.off })
    remarks.push(Remark { place: :bar(at + 1), finding: :length(length) })
    if odd.was_measured_for_count { counted[standing + at] = length }
  }

  rack.recount(material, counted.map(length => Batch { length, count: 1 }))
  _ = confirm(edit rack, "a", none, remarks)
  left = rack.yards[material]
  expect left.count(new_bar) == standing and left.bars.all((length, _) => length == new_bar)
}

// What became of a listed offcut, when the cutter took another for its pieces.
type Swap = unswapped | left_alone | lost | spoiled_first

test "an offcut that was swapped for another stays on the rack, or the cutter is asked about it" (
  swaps: [Swap; 3],
  is_mentioned: [Bool; 3],
) {
  material = Steel.mild.material()
  var rack = Rack.new(saw), remarks = List<Remark>(), is_any_left_out = false
  rack.set_stock(material, [new_bar])
  for _ in swaps { _ = rack.add(material, 1300) }
  rack.add_job("a", [need_of(material, 1200, 3)])
  planning.plan_job(edit rack, "a")

  var untouched = List<Label>()
  for at, swap in swaps {
    place = work.Place.offcut(at + 1)
    finding: work.Finding = match swap {
      :unswapped => continue
      :left_alone => cut([])
      :lost => :missing
      :spoiled_first => :spoiled([1200])
    }

    if swap == :left_alone { untouched.push(at + 1) }
    if is_mentioned[at] { remarks.push(Remark { place, finding }) } else { is_any_left_out = true }
    remarks.push(Remark { place: :offcut(rack.add(material, 1400)), finding: cut([1200]) })
  }

  if is_any_left_out {
    expect confirm(edit rack, "a", none, remarks) fails work.BadRemark { problem: :surplus, .. }
  } else {
    _ = confirm(edit rack, "a", none, remarks)
    expect rack.jobs["a"].stage() == :finished and rack.offcuts.keys().sorted() == untouched
  }
}
