import ./planning
import ./samples { cut, flat, need_of }

// Job a has 900 on bar 1, which is R1, and 2x2500 on bar 2. Job b holds R2, and R3 is free.
fn done_with(remarks: [(Place, Finding)]) -> List<Work> {
  var rack = Rack.new(3)
  rack.set_stock(flat(), [6000])
  for _ in 0..3 { _ = rack.add(flat(), 1000) }
  rack.add_job("a", [need_of(flat(), 900, 1), need_of(flat(), 2500, 2)])
  planning.plan_job(edit rack, "a")
  rack.add_job("b", [need_of(flat(), 900, 1)])
  planning.plan_job(edit rack, "b")

  // The job's list was made for the old saw, and so is its work.
  rack.set_saw_width(50)
  as_done(rack, "a", remarks.map(((place, finding)) => Remark { place, finding }))
}

fn leftovers_with(remarks: [(Place, Finding)]) -> List<Int> {
  done_with(remarks).map(work => Int(work.cutting.bar.leftover))
}

fn problem_with(remarks: [(Place, Finding)]) -> Problem? {
  _ = done_with(remarks) catch BadRemark(bad) { return bad.problem }
  none
}

expect leftovers_with([]) == [97, 994]
expect leftovers_with([(:bar(2), cut([2500, 2400, 900]))]) == [97, 191]
expect leftovers_with([(:offcut(1), cut([])), (:offcut(3), cut([900]))]) == [1000, 994, 97]
expect done_with([(:offcut(2), cut([900]))]) fails rack.Refusal.reserved(2, "b")
expect done_with([(:offcut(4), cut([900]))]) fails rack.Refusal.unknown_offcut(4)

test "remarks that can't be true are refused" {
  expect problem_with([(:bar(each(0, 3)), cut([]))]) == :not_listed
  expect problem_with([(:bar(2), cut([3000, 3000]))]) == :too_much
  expect problem_with([(:bar(2), :spoiled([900]))]) == :not_its_piece
  expect problem_with([(:bar(1), :spoiled([900])), (:offcut(1), :spoiled([900]))]) == :not_its_piece
  expect problem_with([(:bar(2), :missing)]) == :new_bar_missing
  expect problem_with([(:bar(1), cut([1000])), (:bar(1), :end_choice(:keep))]) == :no_end
  expect problem_with([(:bar(1), cut([])), (:bar(1), :end_choice(:scrap))]) == :no_end
  expect problem_with([(:bar(1), :end_choice(:keep)), (:bar(1), :end_choice(:scrap))])
    == :contradiction
  expect problem_with([(:bar(1), cut([800])), (:offcut(1), cut([900]))]) == :contradiction
  expect problem_with([(:bar(1), :missing), (:bar(1), cut([900]))]) == :contradiction
}
