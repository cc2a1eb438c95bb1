// offcuts [--rack FILE] COMMAND
//
// Reads the command line, runs one command on the rack file, and prints what it has to say.
import cli
import io
import system
import ./messages
import ./notation
import ./printout
import ./rack { Rack, Refusal }
import ./rack_file
import ./steel { Label, Length, Material, SawWidth }

// Remembers leftover steel, and uses it in cutting lists before new bars. Lengths are in whole mm.
data Options {
  rack: cli.File?,  // the rack's file, if it isn't rack.json in this folder
  command: Command,
}

Options is cli.Cli { rack as "--rack FILE", command as "COMMAND" }

type Command =
  | init(saw_width: SawWidth)                          // start a rack, for a saw cut this wide
  | saw(saw_width: SawWidth)                           // change the width of the saw cut
  | stock(grade: Text, section: Text, length: Length)  // set the length of a material's new bars
  | setup                                              // show the saw and the stocked materials
  | add(grade: Text, section: Text, lengths: Lengths)  // put offcuts on the rack
  | measure(label: Text, length: Length)               // correct an offcut's length
  | remove(labels: Labels)                             // take offcuts off the rack
  | list                                               // show what's on the rack
  | labels(labels: List<Text>)                         // print these labels again, or all of them

type Lengths = List<Length> where it.size > 0
type Labels = List<Text> where it.size > 0

// An argument that can't be understood.
data BadInput { message: Text }

fn read_material(grade: Str, section: Str) -> Material {
  Material.read(grade, section)
    else fail BadInput { message: "a grade or a section can't be blank or have control characters" }
}

fn read_label(text: Str) -> Label {
  notation.label(text) else fail BadInput { message: "{text} isn't a label, such as R12" }
}

// Returns what to print.
fn run(path: Path, command: Command) -> Text {
  match command {
    :init(saw_width) => {
      rack = Rack.new(saw_width)
      rack_file.create(path, rack)
      printout.setup(rack)
    }
    :saw(saw_width) => rack_file.change(path, (edit rack) => {
      rack.set_saw_width(saw_width)
      printout.setup(rack)
    })
    :stock(grade, section, length) => rack_file.change(path, (edit rack) => {
      material = read_material(grade, section)
      rack.set_stock(material, length)
      "New bars of {material} are {length} mm long.\n"
    })
    :setup => printout.setup(rack_file.load(path))
    :add(grade, section, lengths) => rack_file.change(path, (edit rack) => {
      material = read_material(grade, section)
      labels = lengths.map(length => rack.add(material, length))
      printout.labels(rack, labels)
    })
    :measure(name, length) => rack_file.change(path, (edit rack) => {
      label = read_label(name)
      rack.measure(label, length)
      printout.labels(rack, [label])
    })
    :remove(names) => rack_file.change(path, (edit rack) => {
      labels = names.map(name => read_label(name))
      for label in labels { rack.remove(label) }
      labels.map(label => "R{label} is off the rack.\n").join("")
    })
    :list => printout.offcuts(rack_file.load(path))
    :labels(names) => {
      rack = rack_file.load(path)
      labels = names.map(name => read_label(name))
      printout.labels(rack, if labels.is_empty() { printout.rack_order(rack) } else { labels })
    }
  }
}

fn report(exit_code: u8, message: Str) -> u8 {
  io.report(exit_code, "offcuts: {system.unquoted_line(message)}")
}

fn main() -> u8 {
  options = cli.read<Options>("offcuts", reject_repeats: true) catch e { return cli.report(e) }
  output = run(options.rack?.path() else "rack.json", options.command) catch e {
    return match e {
      Refusal(reason) => report(1, messages.refusal(reason))
      BadInput(input) => report(2, input.message)
      rack_file.Problem(problem) => report(3, messages.file_problem(problem))
      io.Error(cause) => report(3, "{cause}")
    }
  }

  io.write_stdout(output) catch e {
    return report(4, "the command was carried out, but its output was lost: {e}")
  }

  0
}
