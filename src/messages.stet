// Words each refusal, with what to do about it.
import ./rack
import ./rack_file

pub fn refusal(reason: rack.Refusal) -> Text {
  match reason {
    :unknown_material(material) => "{material} isn't stocked: check its spelling with `offcuts setup`, or add it with `offcuts stock`"
    :unknown_offcut(label) => "R{label} isn't on the rack"
  }
}

pub fn file_problem(problem: rack_file.Problem) -> Text {
  match problem {
    :missing => "there's no rack file here: name it with --rack, or start one with `offcuts init`"
    :exists => "there's a rack file here already"
    :damaged(reason) => "the rack file is damaged, and has been left as it is: {reason}"
  }
}
