fn flat() -> Material { Material { grade: "E250", section: "flat 50x10" } }

fn stocked_rack() -> Rack {
  var rack = Rack.new(3)
  rack.set_stock(flat(), 6000)
  rack
}

test "a label's number isn't used again after its offcut has gone" {
  var rack = stocked_rack()
  expect rack.add(flat(), 900) == 1
  rack.remove(1)
  expect rack.add(flat(), 900) == 2
  expect rack.remove(1) fails :unknown_offcut(1)
  expect rack.measure(1, 800) fails :unknown_offcut(1)
}

test "an offcut of a material that isn't stocked is refused" {
  var rack = stocked_rack()
  expect rack.add(Material { ..flat(), grade: "E205" }, 900) fails :unknown_material(_)
}

fn needs_of(material: Material, length: Length, quantity: job.Quantity) -> List<Need> {
  [Need { part: "", piece: Piece { material, length }, quantity, cut: 0 }]
}

// Plans a new job, and returns the label of each of its bars.
fn Rack.sources_for(edit self, name: Name, needs: [Need]) -> List<Label?> {
  @add_job(name, needs)
  @plan(name)
  @job(name).cuttings.map(cutting => cutting.label)
}

test "a reserved offcut isn't offered again, even with room to spare, until it's freed" {
  var rack = stocked_rack()
  _ = rack.add(flat(), 2000)
  expect rack.sources_for("a", needs_of(flat(), 300, 1)) == [1]
  expect rack.sources_for("b", needs_of(flat(), 300, 1)) == [none]
  expect rack.remove(1) fails :reserved(1, "a")
  expect rack.measure(1, 100) fails :reserved(1, "a")

  if each(true, false) { rack.release("a") } else { rack.cancel("a") }
  expect rack.sources_for("c", needs_of(flat(), 300, 1)) == [1]
}

test "an offcut of another grade or section isn't used" {
  var rack = stocked_rack()
  other = each(Material { ..flat(), grade: "EN8" }, Material { ..flat(), section: "flat 50x12" })
  rack.set_stock(other, 6000)
  _ = rack.add(other, 2000)
  expect rack.sources_for("a", needs_of(flat(), 300, 1)) == [none]
}

test "a released job can be planned again, and a canceled one is forgotten" {
  var rack = stocked_rack()
  _ = rack.sources_for("a", needs_of(flat(), 300, 1))
  expect rack.plan("a") fails :wrong_stage("a", :planned)
  expect rack.add_job("a", needs_of(flat(), 500, 1)) fails :job_exists("a")
  rack.release("a")
  expect rack.release("a") fails :wrong_stage("a", :waiting)
  rack.plan("a")
  rack.cancel("a")
  expect rack.plan("a") fails :unknown_job("a")
}
