// offcuts [--rack FILE] COMMAND
//
// Reads the command line, runs one command on the rack file, and prints what it has to say.
import cli
import io
import system
import ./batch { Batch, one_by_one }
import ./confirmation
import ./cutting_list { ListNumber }
import ./job { Need }
import ./job_file
import ./messages
import ./notation
import ./planner
import ./planning
import ./printout
import ./rack { Rack, Refusal }
import ./rack_file
import ./steel { Label, Length, Material, Name, SawWidth }
import ./work { Place, Remark }
import ./yard

// Rule 7: the only way that anything is written is by replacing a file whole, under its lock.
claim never uses files except [files.read, io.update]

// Remembers leftover steel, and uses it in cutting lists before new bars. Lengths are in whole mm.
data Options {
  rack: cli.File?,  // the rack's file, if it isn't rack.json in this folder
  command: Command,
}

Options is cli.Cli { rack as "--rack FILE", command as "COMMAND" }

type Command =
  | init(saw_width: SawWidth)  // start a rack, for a saw cut this wide
  | saw(saw_width: SawWidth)  // change the width of the saw cut
  | stock(grade: Text, section: Text, lengths: Lengths)  // set the lengths that can be bought
  | setup  // show the saw and the stocked materials
  | receive(grade: Text, section: Text, bars: Text)  // add a delivery, as in 10x6000+2x5500
  | count(grade: Text, section: Text, bars: Text)  // replace a material's yard counts, or give none
  | yard  // show what's in the yard, and what to buy
  | add(grade: Text, section: Text, lengths: Lengths, Add)  // put offcuts on the rack
  | measure(label: Text, length: Length)  // correct an offcut's length
  | remove(labels: Labels)  // take offcuts off the rack
  | list  // show what's on the rack
  | labels(labels: List<Text>, Reprint)  // print these labels again, or all of them
  // plan a new job from a CSV file, or a waiting one
  | plan(job: Name, file: cli.FileOrDash?, Plan)
  | confirm(job: Name, Confirm)  // record the work, and print labels for the leftovers
  | show(job: Name)              // print a job and its cutting list again
  | jobs                         // list the jobs
  | release(job: Name)           // withdraw a job's cutting list, and free its offcuts
  | cancel(job: Name)            // give up what hasn't been cut of a job

data Add {
  from_yard: Bool,  // these are whole bars, to be taken out of the yard
}

data Reprint {
  job: Name?,  // only the leftovers of this job
}

// BAR is a number on the cutting list, or an offcut's label.
data Confirm {
  list: ListNumber?,            // the number on the sheet that was cut from
  cut: List<(Text, Text)>,      // what really came off a bar, as in 2=3x1200+1150 or 2=none
  spoiled: List<(Text, Text)>,  // which of a bar's pieces are ruined, as in 2=1200
  length: List<(Text, Text)>,   // how long a new bar really was, as in 3=5500
  left: List<(Text, Text)>,     // how long a bar's end measures, as in 2=1195
  missing: List<Text>,          // an offcut that wasn't on the rack
  keep: List<Text>,             // keep this bar's end, whatever the advice
  scrap: List<Text>,            // scrap this bar's end, whatever the advice
  dry_run: Bool,                // show what would be recorded, but save nothing
}

Confirm is cli.Cli {
  list as "--list N"
  cut as "--cut BAR=LENGTHS"
  spoiled as "--spoiled BAR=LENGTHS"
  length as "--length BAR=MM"
  left as "--left BAR=MM"
  missing as "--missing BAR"
  keep as "--keep BAR"
  scrap as "--scrap BAR"
}

data Plan {
  dry_run: Bool,  // print the list, but save and reserve nothing
}

type Lengths = List<Length> where it.size > 0
type Labels = List<Text> where it.size > 0

// An argument or a job's file that can't be understood.
data BadInput { message: Text }

fn read_material(rack: Rack, grade: Str, section: Str) -> Material {
  typed = Material.read(grade, section)
    else fail BadInput { message: "a grade or a section can't be blank or have control characters" }
  rack.as_stocked(typed)
}

fn with_stocked_spellings(rack: Rack, take needs: List<Need>) -> List<Need> {
  for edit need in needs { need.piece.material = rack.as_stocked(need.piece.material) }
  needs
}

fn read_label(text: Str) -> Label {
  notation.label(text) else fail BadInput { message: "{text} isn't a label, such as R12" }
}

fn read_place(text: Str) -> Place {
  notation.place(text) else fail BadInput { message: "{text} isn't a bar's number or a label" }
}

fn read_length(text: Str) -> Length {
  notation.millimeters(text) else fail BadInput { message: "{text} isn't a length in mm" }
}

fn read_pieces(text: Str) -> List<Batch> {
  notation.pieces(text)
    else fail BadInput { message: "{text} isn't lengths in mm, such as 3x1200+450" }
}

fn read_bars(text: Str) -> List<Batch> {
  notation.bars(text) else fail BadInput { message: "{text} isn't bars, such as 10x6000+2x5500" }
}

fn read_remarks(options: Confirm) -> List<Remark> {
  options.cut.map(((bar, text)) => remark(bar, :cut(read_pieces(text))))
    + options.spoiled.map(((bar, text)) => remark(bar, :spoiled(one_by_one(read_pieces(text)))))
    + options.length.map(((bar, text)) => remark(bar, :length(read_length(text))))
    + options.left.map(((bar, text)) => remark(bar, :left(read_length(text))))
    + options.missing.map(bar => remark(bar, :missing))
    + options.keep.map(bar => remark(bar, :end_choice(:keep)))
    + options.scrap.map(bar => remark(bar, :end_choice(:scrap)))
}

fn remark(bar: Str, finding: work.Finding) -> Remark { Remark { place: read_place(bar), finding } }

fn read_job(file: cli.FileOrDash) -> List<Need> {
  bytes = io.reader_or_stdin(file.path()).read_all() catch e { fail BadInput { message: "{e}" } }
  text = bytes.utf8() else fail BadInput { message: "{file.text()}: save it as CSV in UTF-8" }
  job_file.parse(text) catch e { fail BadInput { message: "{file.text()}: {e.message}" } }
}

fn labels_to_reprint(rack: Rack, names: [Text], from_job: Name?) -> List<Label> {
  labels = if names.is_empty() {
    printout.rack_order(rack)
  } else {
    names.map(name => read_label(name))
  }

  name = from_job else return labels
  _ = rack.job(name)
  labels.filter(label => rack.offcut(label).from_job == name)
}

// Makes a change, or in a dry run only shows what it would do.
fn change_or_try<E>(
  path: Path,
  is_dry_run: Bool,
  apply: pure fn(edit Rack) -> Text fails E,
) -> Text {
  claim if is_dry_run { io.update never called }

  if not is_dry_run { return rack_file.change(path, apply) }

  var rack = rack_file.load(path)
  "DRY RUN: nothing has been saved or reserved.\n\n{apply(edit rack)}"
}

spec fn only_looks(command: Command) -> Bool {
  match command {
    :setup | :yard | :list | :labels(_, _) | :show(_) | :jobs => true
    :plan(_, _, options) => options.dry_run
    :confirm(_, options) => options.dry_run
    :init(_) | :saw(_) | :stock(_, _, _) | :add(_, _, _, _) | :measure(_, _) | :remove(_) => false
    :receive(_, _, _) | :count(_, _, _) | :release(_) | :cancel(_) => false
  }
}

// Returns what to print.
fn run(path: Path, command: Command) -> Text {
  // Rule 7: a change is saved in one step, and is never reported as done unless that worked.
  claim io.update.calls.size <= 1
  claim if succeeds and not only_looks(command) { io.update returned _ }
  claim if only_looks(command) { io.update never called }

  match command {
    :init(saw_width) => {
      rack = Rack.new(saw_width)
      rack_file.create(path, rack)
      printout.setup(rack)
    }
    :saw(saw_width) => rack_file.change(path, (edit rack) => {
      rack.set_saw_width(saw_width)
      printout.setup(rack)
    })
    :stock(grade, section, typed) => rack_file.change(path, (edit rack) => {
      material = read_material(rack, grade, section)
      lengths = steel.stocked(typed)
        else fail BadInput { message: "a material can have at most {steel.max_stocked} lengths" }
      rack.set_stock(material, lengths)
      "New bars of {material} are {steel.one_of(lengths)} mm long.\n"
    })
    :setup => printout.setup(rack_file.load(path))
    :receive(grade, section, bars) => rack_file.change(path, (edit rack) => {
      material = read_material(rack, grade, section)
      rack.receive(material, read_bars(bars))
      printout.yard(rack, [material])
    })
    :count(grade, section, bars) => rack_file.change(path, (edit rack) => {
      material = read_material(rack, grade, section)
      rack.recount(material, if bars == "none" { [] } else { read_bars(bars) })
      printout.yard(rack, [material])
    })
    :yard => printout.whole_yard(rack_file.load(path))
    :add(grade, section, lengths, options) => rack_file.change(path, (edit rack) => {
      material = read_material(rack, grade, section)
      if options.from_yard {
        for length in lengths { rack.take_from_yard(material, length) }
      }

      labels = lengths.map(length => rack.add(material, length))
      printout.labels(rack, labels)
    })
    :measure(name, length) => rack_file.change(path, (edit rack) => {
      label = read_label(name)
      rack.measure(label, length)
      printout.labels(rack, [label])
    })
    :remove(names) => rack_file.change(path, (edit rack) => {
      labels = names.map(name => read_label(name))
      for label in labels { rack.remove(label) }
      labels.map(label => "R{label} is off the rack.\n").join("")
    })
    :list => printout.offcuts(rack_file.load(path))
    :labels(names, options) => {
      rack = rack_file.load(path)
      printout.labels(rack, labels_to_reprint(rack, names, options.job))
    }
    :plan(name, file, options) => {
      needs = file.map(named => read_job(named))
      change_or_try(path, options.dry_run, (edit rack) => {
        if needs is some(rows) { rack.add_job(name, with_stocked_spellings(rack, rows)) }
        planning.plan_job(edit rack, name)
        printout.job_sheet(rack, name, options.dry_run)
      })
    }
    :confirm(name, options) => change_or_try(path, options.dry_run, (edit rack) => {
      outcome = confirmation.confirm(edit rack, name, options.list, read_remarks(options))
      labels = if options.dry_run { "" } else { printout.new_labels(rack, outcome.accounts) }
      printout.confirmed(rack, name, outcome) + labels
    })
    :show(name) => printout.job_sheet(rack_file.load(path), name)
    :jobs => printout.jobs(rack_file.load(path))
    :release(name) => rack_file.change(path, (edit rack) => {
      rack.release(name)
      "{name} is waiting, and its offcuts are free. Throw its cutting list away.\n"
    })
    :cancel(name) => rack_file.change(path, (edit rack) => {
      rack.cancel(name)
      "{name} is canceled, and its offcuts are free.\n"
    })
  }
}

fn report(exit_code: u8, message: Str) -> u8 {
  io.report(exit_code, "offcuts: {system.unquoted_line(message)}")
}

fn main() -> u8 {
  options = cli.read<Options>("offcuts", reject_repeats: true) catch e { return cli.report(e) }
  output = run(options.rack?.path() else "rack.json", options.command) catch e {
    return match e {
      Refusal(reason) => report(1, messages.refusal(reason))
      planner.TooLong(piece) => report(1, messages.too_long(piece))
      work.BadRemark(bad) => report(1, messages.bad_remark(bad))
      work.Backwards(typed) => report(1, messages.backwards(typed))
      yard.Problem(problem) => report(1, messages.yard_problem(problem))
      notation.LoneCount(lone) => report(1, messages.lone_count(lone.count))
      BadInput(input) => report(2, input.message)
      rack_file.Problem(problem) => report(3, messages.file_problem(problem))
      io.Error(cause) => report(3, "{cause}")
    }
  }

  io.write_stdout(output) catch e {
    return report(4, "the command was carried out, but its output was lost: {e}")
  }

  0
}
