// Words each refusal, with what to do about it.
import ./batch { Batch }
import ./planner
import ./rack
import ./rack_file
import ./steel { Name }
import ./work
import ./yard

pub fn refusal(reason: rack.Refusal) -> Text {
  match reason {
    :unknown_material(material) => "{material} isn't stocked: check its spelling with `offcuts setup`, or add it with `offcuts stock`"
    :unknown_offcut(label) => "R{label} isn't on the rack"
    :reserved(label, job) => "R{label} is reserved for {job}: confirm or release that job first"
    :not_in_yard(material, length) => "the yard has too few {length} mm bars of {material}: record any that came with `offcuts receive`"
    :out_of_labels => "the rack file has no label numbers left"
    :out_of_list_numbers => "the rack file has no list numbers left"
    :unknown_job(job) => "there's no job called {job}"
    :job_exists(job) => "there's a job called {job} already: leave out the file to plan what it still needs, or name a new job"
    :wrong_stage(job, :waiting) => "{job} has no cutting list: make one with `offcuts plan`"
    :wrong_stage(job, :planned) => "{job} has a cutting list already: see it with `offcuts show`"
    :wrong_stage(job, :finished) => "{job} is finished"
    :list_needed(job, stage) => "a list was withdrawn, and {standing(job, stage)}: give --list with the number on the sheet that was cut from"
    :wrong_list(job, stage, named) => "list {named} can't be confirmed, since {standing(job, stage)}: check the job with `offcuts show`"
  }
}

// This never gives the current list's number, which has to be read from the sheet that was cut
// from.
fn standing(job: Name, stage: rack.Stage?) -> Text {
  match stage {
    none => "there's no job called {job}"
    some(:waiting) => "{job} has no cutting list"
    some(:planned) => "{job} has a different cutting list now"
    some(:finished) => "{job} is finished"
  }
}

pub fn file_problem(problem: rack_file.Problem) -> Text {
  match problem {
    :missing => "there's no rack file here: name it with --rack, or start one with `offcuts init`"
    :exists => "there's a rack file here already"
    :damaged(reason) => "the rack file is damaged, and has been left as it is: {reason}"
  }
}

pub fn yard_problem(problem: yard.Problem) -> Text {
  match problem {
    :backwards(term) => "{term.count}x{term.length} has more bars than millimeters: did you mean {term.length}x{term.count}?"
    :too_many => "the yard can't hold over {yard.max_bars} bars of one material"
  }
}

pub fn lone_count(count: Int) -> Text {
  "{count} looks like a number of bars: give their length too, as in {count}x6000, or write 1x{count} for one bar of {count} mm"
}

pub fn too_long(piece: planner.TooLong) -> Text {
  "a piece of {piece.length} mm doesn't fit: new bars of {piece.material} are {steel.one_of(piece.stocked)} mm, and no free offcut is left for it"
}

pub fn bad_remark(remark: work.BadRemark) -> Text { "{remark.place} {remark.problem.message}" }

pub fn backwards(typed: work.Backwards) -> Text {
  Batch { count, length } = typed.term
  "{typed.place} has {count}x{length}, but the job asks for no pieces of {length} mm in that steel: did you mean {length}x{count}?"
}
