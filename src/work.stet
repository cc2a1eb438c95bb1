// Works out what was really done at the saw, from a cutting list and the cutter's remarks on it.
import ./bar { Bar }
import ./cutting_list { Cutting }
import ./rack { Rack }
import ./steel { Label, Length, Name }

// A bar's number on the cutting list, or the label of an offcut, which needn't be on the list.
pub type Place = bar(Int) | offcut(Label)

pub Place is Shown {
  fn text(self) -> Text {
    match self {
      :bar(number) => "bar {number}"
      :offcut(label) => "R{label}"
    }
  }
}

pub type Choice = keep | scrap

pub type Finding =
  | cut(List<Length>)      // These came off the bar, in place of what the list says.
  | spoiled(List<Length>)  // These were among its pieces, and are ruined.
  | missing                // The offcut wasn't on the rack.
  | end(Choice)            // The cutter overrules the advice on the bar's end.

pub data Remark { place: Place, finding: Finding }

// What happened to one bar. It's untouched, or missing, if its cutting has no pieces.
pub data Work {
  place: Place,
  cutting: Cutting,
  spoiled: List<Length>,
  is_missing: Bool,
  end: Choice?,
}

pub table Problem | message: Str {
  not_listed      | "isn't on the cutting list"
  contradiction   | "has remarks that contradict each other"
  too_much        | "is too short for those pieces and their saw cuts"
  not_its_piece   | "didn't have that many pieces of the spoiled length"
  new_bar_missing | "is a new bar: if it wasn't cut, give its pieces to --cut as none"
  no_end          | "has no cut end to keep or scrap"
}

pub data BadRemark { place: Place, problem: Problem }

// A bar that has no remarks was cut as listed.
pub fn as_done(rack: Rack, name: Name, remarks: [Remark]) -> List<Work> {
  rack.check_stage(name, :planned)
  listed = rack.job(name).cuttings
  var findings = Map<Place, List<Finding>>()
  for at in 0..listed.size { findings[:bar(at + 1)] = [] }
  for remark in remarks {
    findings.get_or_insert(as_listed(remark.place, listed), []).push(remark.finding)
  }

  findings.map((place, found) => amended(place, starting_point(rack, listed, place), found))
}

// An offcut that's on the list goes by its number, however the cutter named it.
fn as_listed(place: Place, listed: [Cutting]) -> Place {
  :offcut(label) = place else return place
  if listed.find_where(cutting => cutting.label == label) is some(at) {
    :bar(at + 1)
  } else {
    place
  }
}

fn starting_point(rack: Rack, listed: [Cutting], place: Place) -> Cutting {
  match place {
    :bar(number) => listed.get(number - 1) else fail BadRemark { place, problem: :not_listed }
    :offcut(label) => {
      offcut = rack.free_offcut(label)
      bar = Bar.sawn(offcut.material, offcut.length, listed[0].bar.saw_width, [])
        else panic("no pieces always fit")
      Cutting { label, bar }
    }
  }
}

fn amended(place: Place, listed: Cutting, findings: [Finding]) -> Work {
  if are_contradictory(findings) { fail BadRemark { place, problem: :contradiction } }

  var pieces = listed.bar.pieces, spoiled = List<Length>(), end: Choice? = none
  for finding in findings {
    match finding {
      :cut(lengths) => pieces = lengths
      :spoiled(lengths) => spoiled.extend(lengths)
      :missing => pieces = []
      :end(choice) => end = choice
    }
  }

  bar = Bar.sawn(listed.bar.material, listed.bar.length, listed.bar.saw_width, pieces)
    else fail BadRemark { place, problem: :too_much }
  work = Work {
    place,
    cutting: Cutting { ..listed, bar },
    spoiled,
    is_missing: findings.has(:missing),
    end,
  }

  if work.problem() is some(problem) { fail BadRemark { place, problem } }
  work
}

fn are_contradictory(findings: [Finding]) -> Bool {
  findings.count(finding => finding is :cut(_)) > 1
    or (findings.has(:end(:keep)) and findings.has(:end(:scrap)))
    or (findings.has(:missing) and findings.any(finding => finding != :missing))
}

fn Work.problem(self) -> Problem? {
  bar = @cutting.bar
  if @is_missing and @cutting.label is none { return :new_bar_missing }
  if @end is not none and (bar.pieces.is_empty() or bar.leftover == 0) { return :no_end }
  if @spoiled.any(
    length => @spoiled.count(other => other == length) > bar.pieces.count(piece => piece == length)
  ) {
    return :not_its_piece
  }

  none
}
