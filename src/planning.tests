import ./bar { Bar }
import ./samples { flat, hard, need_of, stocked_rack }

// Plans a new job, and returns the label of each of its bars.
fn Rack.sources_for(edit self, name: Name, needs: [Need]) -> List<Label?> {
  @add_job(name, needs)
  plan_job(edit self, name)
  @job(name).cuttings.map(cutting => cutting.label)
}

test "a reserved offcut isn't offered again, even with room to spare, until it's freed" {
  var rack = stocked_rack()
  _ = rack.add(flat(), 2000)
  expect rack.sources_for("a", [need_of(flat(), 300, 1)]) == [1]
  expect rack.sources_for("b", [need_of(flat(), 300, 1)]) == [none]
  expect rack.remove(1) fails :reserved(1, "a")
  expect rack.measure(1, 100) fails :reserved(1, "a")

  if each(true, false) { rack.release("a") } else { rack.cancel("a") }
  expect rack.sources_for("c", [need_of(flat(), 300, 1)]) == [1]
}

test "an offcut of another grade or section isn't used" {
  var rack = stocked_rack()
  other = each(hard(), Material { ..flat(), section: "flat 50x12" })
  rack.set_stock(other, [6000])
  _ = rack.add(other, 2000)
  expect rack.sources_for("a", [need_of(flat(), 300, 1)]) == [none]
}

test "a released job can be planned again, and a canceled one is forgotten" {
  var rack = stocked_rack()
  _ = rack.sources_for("a", [need_of(flat(), 300, 1)])
  expect plan_job(edit rack, "a") fails :wrong_stage("a", :planned)
  expect rack.add_job("a", [need_of(flat(), 500, 1)]) fails :job_exists("a")
  rack.release("a")
  expect rack.release("a") fails :wrong_stage("a", :waiting)
  plan_job(edit rack, "a")
  rack.cancel("a")
  expect plan_job(edit rack, "a") fails :unknown_job("a")
}

test "an offcut is used however short it is, and however many are on the rack before it" {
  var rack = stocked_rack()
  length = each(1, 199, 6000, steel.max_length)
  for _ in 0..300 { _ = rack.add(flat(), length) }
  expect rack.sources_for("a", [need_of(flat(), length, 300)]).count(label => label is none) == 0
}

// Short lengths make exact fits and near misses common.
type Short = Int where 1 <= it <= 40

fn piece_of(is_hard: Bool, length: Short) -> Piece {
  Piece { material: if is_hard { hard() } else { flat() }, length }
}

test "no piece is on a new bar if an offcut that was free has room for it" (
  offcuts: List<(Bool, Short)>,
  jobs: [List<(Bool, Short)>; 3],
) {
  var rack = Rack.new(3), free = Map<Label, Piece>()
  for material in [flat(), hard()] { rack.set_stock(material, [40]) }
  for offcut in offcuts.map(((is_hard, length)) => piece_of(is_hard, length)) {
    free[rack.add(offcut.material, offcut.length)] = offcut
  }

  for at, rows in jobs {
    if rows.is_empty() { continue }
    name: Name = "job {at}"
    pieces = rows.map(((is_hard, length)) => piece_of(is_hard, length))
    taken = rack.sources_for(name, pieces.map(piece => need_of(piece.material, piece.length, 1)))
    cuttings = rack.job(name).cuttings
    for label, offcut in free {
      used = cuttings.filter(cutting => cutting.label == label)
      room = offcut.length - used.sum(cutting => cutting.bar.pieces.sum(piece => piece + 3))
      for cutting in cuttings.filter(cutting => cutting.bar.material == offcut.material) {
        expect cutting.label is not none or cutting.bar.pieces.all(piece => piece > room)
      }
    }

    free.retain((label, _) => not taken.has(label))
  }
}

fn cutting_of(label: Label?, length: Length, pieces: [Length]) -> Cutting {
  Cutting { label, bar: Bar.sawn(flat(), length, 3, pieces) else panic("they fit") }
}

test "the check on the planner catches a piece that an offcut has just room for" {
  var rack = stocked_rack()
  _ = rack.add(flat(), 500)
  expect not uses_offcuts_first(rack, [cutting_of(none, 6000, [900, 500])])
  expect uses_offcuts_first(rack, [cutting_of(none, 6000, [900, 501])])

  _ = rack.sources_for("a", [need_of(flat(), 300, 1)])
  listed = cutting_of(1, 500, [300])
  expect not uses_offcuts_first(rack, [listed, cutting_of(none, 6000, [197])])
  expect uses_offcuts_first(rack, [listed, cutting_of(none, 6000, [198])])
}
