// Lays out what the commands print.
import unicode
import ./advice { Advice, Demand }
import ./allotment
import ./confirmation { Confirmation }
import ./cutting_list { Cutting }
import ./job { Need }
import ./rack { Rack }
import ./shelving { Account, Leftover }
import ./steel { Label, Length, Material, Name }
import ./work { Work }

const label_edge = "+-----------------------------\n"
const reminder = "Set all leftovers aside until the job is confirmed. The advice may change.\n"

// Labels to cut apart and tie to the offcuts.
pub fn labels(rack: Rack, wanted: [Label]) -> Text {
  var text = ""
  for label in wanted {
    offcut = rack.offcut(label)
    text.add("{label_edge}| R{label}   {offcut.length} mm\n| {offcut.material}\n")
    if offcut.from_job is some(name) { text.add("| from {name}\n") }
  }

  if text.is_empty() { text } else { text + label_edge }
}

// The labels on the rack, by material and then from the longest offcut down.
pub fn rack_order(rack: Rack) -> List<Label> {
  rack.offcuts.keys().sorted_by(label => {
    offcut = rack.offcuts[label]
    ("{offcut.material}", -offcut.length, label)
  })
}

pub fn offcuts(rack: Rack) -> Text {
  if rack.offcuts.is_empty() { return "The rack is empty.\n" }

  demands = advice.demands(rack)
  var rows: List<List<Text>> = [["Label", "Material", "mm", "Advice"]]
  for label in rack_order(rack) {
    offcut = rack.offcuts[label]
    status = if offcut.reservation is some(holder) {
      "reserved for {holder.job}"
    } else {
      verdict(demands[offcut.material].advise(offcut.length))
    }

    rows.push(["R{label}", "{offcut.material}", "{offcut.length}", status])
  }

  unicode.format_table(rows, [:left, :left, :right])
}

fn verdict(given: Advice) -> Text {
  evidence = "fits {given.served} of {given.jobs.with_noun("recent job", "recent jobs")}"
  match given.reason {
    :awaited => "keep: a waiting job needs it"
    :often_needed => "keep: {evidence}"
    :long => "keep: too long to scrap"
    :still_learning => "keep: too few jobs to tell"
    :saves_bar(job) => "keep: saves {job} a new bar"
    :seldom_needed => if given.jobs == 0 { "scrap: short" } else { "scrap: {evidence}" }
  }
}

pub fn setup(rack: Rack) -> Text {
  saw = "The saw cut is {rack.saw_width} mm wide.\n"
  if rack.stock.is_empty() { return "{saw}No material is stocked yet.\n" }

  var rows: List<List<Text>> = [["Grade", "Section", "New bar, mm"]]
  for material, lengths in rack.stock {
    rows.push([material.grade, material.section, steel.one_of(lengths)])
  }

  saw + unicode.format_table(rows, [:left, :left, :right])
}

pub fn whole_yard(rack: Rack) -> Text {
  if rack.yards.is_empty() { return "No material is counted yet.\n" }

  yard(rack, rack.yards.keys().sorted_by(material => "{material}"))
}

// A row for each length that's stocked, in the yard or on a list. The materials have to be counted.
pub fn yard(rack: Rack, materials: [Material]) -> Text {
  var rows: List<List<Text>> = [["Material", "mm", "In yard", "On lists", "To buy"]]
  for material in materials {
    counted = rack.yards[material]
    on_lists = allotment.tally(allotment.listed(rack.jobs, material))
    to_buy = allotment.tally(allotment.to_buy(rack.jobs, material, counted))
    known = Set.of(rack.stock[material] + counted.bars.keys() + on_lists.keys())
    for length in reverse known.keys().sorted() {
      rows.push([
        "{material}",
        "{length}",
        "{counted.count(length)}",
        "{on_lists.get(length) else 0}",
        "{to_buy.get(length) else 0}",
      ])
    }
  }

  unicode.format_table(rows, [:left, :right, :right, :right, :right])
}

pub fn jobs(rack: Rack) -> Text {
  if rack.jobs.is_empty() { return "There are no jobs yet.\n" }

  var rows: List<List<Text>> = [["Job", "Pieces", "Cut", "Status"]]
  for name, entry in rack.jobs {
    pieces = entry.needs.sum(need => need.quantity)
    rows.push([name, "{pieces}", "{entry.needs.sum(need => need.cut)}", entry.stage().name])
  }

  unicode.format_table(rows, [:left, :right, :right])
}

// A job's pieces, and its cutting list if it has one. A dry run's list shows no number, since the
// next list that's saved will take it.
pub fn job_sheet(rack: Rack, name: Name, is_dry_run: Bool = false) -> Text {
  entry = rack.job(name)
  match entry.stage() {
    :finished => "{name} is finished.\n\n{parts(entry.needs)}"
    :waiting => "{name} is waiting for a cutting list.\n\n{parts(entry.needs)}"
    :planned => {
      title = if entry.list_number is some(number) and not is_dry_run {
        "Cutting list {number}"
      } else {
        "Cutting list"
      }

      "{title} for {name}\n\n{parts(entry.needs)}{cutting_tables(rack, name)}\n{reminder}"
    }
  }
}

fn parts(needs: [Need]) -> Text {
  var rows: List<List<Text>> = [["Part", "Material", "mm", "Needed", "To cut"]]
  for need in needs {
    piece = need.piece
    rows.push([
      need.part,
      "{piece.material}",
      "{piece.length}",
      "{need.quantity}",
      "{need.uncut()}",
    ])
  }

  unicode.format_table(rows, [:left, :left, :right, :right, :right])
}

// One table for each material. The bars are numbered from 1, through all of the tables.
fn cutting_tables(rack: Rack, name: Name) -> Text {
  var text = "", number = 0
  for group in rack.job(name).cuttings.chunks_by(cutting => copy cutting.bar.material) {
    material = group[0].bar.material
    demand = Demand.of(rack, material, name)
    to_buy = numbers_to_buy(rack, name, material)
    var rows: List<List<Text>> = [["Bar", "Take", "mm", "Cut", "Saw", "Left", "Advice"]]
    for cutting in group {
      number += 1
      bar = cutting.bar
      rows.push([
        "{number}",
        if cutting.is_new() and to_buy is some(numbers) {
          if numbers.has(number) { "buy" } else { "yard" }
        } else {
          source(cutting.label)
        },
        "{bar.length}",
        lengths(bar.pieces),
        "{bar.saw_loss}",
        "{bar.leftover}",
        if Length.of(bar.leftover) is some(length) { verdict(demand.advise(length)) } else { "" },
      ])
    }

    text.add("\n{material}: {steel_needed(group)}\n")
    text.add(unicode.format_table(rows, [:right, :left, :right, :left, :right, :right]))
  }

  text
}

// The numbers of a list's bars that the yard can't supply, or none if the material isn't counted.
fn numbers_to_buy(rack: Rack, name: Name, material: Material) -> Set<Int>? {
  lacking = allotment.to_buy(rack.jobs, material, try rack.yards.get(material))
  Set.of(lacking.filter(bar => bar.job == name).map(bar => bar.position + 1))
}

fn steel_needed(cuttings: [Cutting]) -> Text {
  new_bars = cuttings.count(cutting => cutting.is_new())
  from_rack = cuttings.size - new_bars
  "{from_rack.with_noun("offcut", "offcuts")} and {new_bars.with_noun("new bar", "new bars")}"
}

fn source(label: Label?) -> Text {
  if label is some(number) { "R{number}" } else { "new" }
}

// Writes lengths as in "4x1200 + 450".
fn lengths(pieces: [Length]) -> Text {
  pieces
    .chunks_by(length => length)
    .map(run => if run.size == 1 { "{run[0]}" } else { "{run.size}x{run[0]}" })
    .join(" + ")
}

// Where each bar went, and what the job still needs.
pub fn confirmed(rack: Rack, name: Name, outcome: Confirmation) -> Text {
  var paragraphs = List<Text>()
  if not outcome.accounts.is_empty() { paragraphs.push(ledger(outcome.accounts)) }
  if not outcome.uncut.is_empty() {
    paragraphs.push(outcome.uncut.map(done => uncut_line(done)).join(""))
  }

  lacking = rack.job(name).needs.filter(need => need.uncut() > 0)
  if lacking.is_empty() {
    paragraphs.push("{name} is finished.\n")
  } else {
    paragraphs.push(
      "{name} still needs these. Plan it again, with no file, to cut them.\n{parts(lacking)}"
    )
  }

  paragraphs.join("\n")
}

fn uncut_line(done: Work) -> Text {
  label = done.cutting.label else return "The new {done.place} wasn't cut.\n"
  if done.is_missing {
    "R{label} is missing, and is off the rack.\n"
  } else {
    "R{label} wasn't cut, and keeps its label.\n"
  }
}

fn ledger(accounts: [Account]) -> Text {
  var rows: List<List<Text>> = [["Bar", "Took", "mm", "Good pieces", "Saw", "Left", "What to do"]]
  for account in accounts { rows.append(account_rows(account)) }

  unicode.format_table(rows, [:right, :left, :right, :left, :right, :right])
}

// A bar's first leftover is on its own row, and any others are below it.
fn account_rows(account: Account) -> List<List<Text>> {
  bar = account.delivery.bar
  var cells: List<Text> = [
    if account.place is :bar(number) { "{number}" } else { "-" },
    source(account.label),
    "{bar.length}",
    lengths(account.delivery.good),
    "{account.saw_loss}",
  ]
  if account.leftovers.is_empty() { return [cells + ["0"]] }

  var rows = List<List<Text>>()
  for leftover in account.leftovers {
    rows.push(cells + ["{leftover.length}", instruction(leftover)])
    cells = List.filled(cells.size, "")
  }

  rows
}

fn instruction(leftover: Leftover) -> Text {
  reason = match leftover.decision {
    :advised(given) => verdict(given)
    :chosen(choice) => "{choice.name}: the cutter's choice"
    :spoiled => "scrap: spoiled"
  }

  miscut = if leftover.is_end or leftover.decision is :spoiled { "" } else { " (miscut)" }
  if leftover.label is some(label) { "label R{label}, {reason}{miscut}" } else { reason + miscut }
}

pub fn new_labels(rack: Rack, accounts: [Account]) -> Text {
  wanted = accounts.flat_map(account => account.leftovers.filter_map(leftover => leftover.label))
  if wanted.is_empty() { "" } else { "\n{labels(rack, wanted)}" }
}
