fn flat() -> Material { Material { grade: "E250", section: "flat 50x10" } }
fn round() -> Material { Material { grade: "EN8", section: "round 25" } }

fn empty_rack() -> Rack {
  var rack = Rack.new(3)
  for material in [flat(), round()] { rack.set_stock(material, [6000]) }
  rack
}

fn add_waiting_job(edit rack: Rack, material: Material, length: Length) -> Name {
  name = "job {rack.jobs.size}"
  rack.add_job(name, [
    Need { part: "", piece: job.Piece { material, length }, quantity: 9, cut: 0 },
  ])
  name
}

fn add_jobs(edit rack: Rack, count: Int, material: Material, length: Length) {
  for _ in 0..count {
    name = add_waiting_job(edit rack, material, length)
    rack.plan(name)
  }
}

fn reason_for(rack: Rack, length: Length) -> Reason {
  Demand.of(rack, flat()).advise(length).reason
}

test "300 mm is kept until five jobs have shown that it isn't needed" {
  var rack = empty_rack()
  expect reason_for(rack, 299) == :seldom_needed
  add_jobs(edit rack, 4, flat(), 2500)
  expect reason_for(rack, 300) == :still_learning
  add_jobs(edit rack, 1, flat(), 2500)
  expect reason_for(rack, 1999) == :seldom_needed
  expect reason_for(rack, 2000) == :long
}

test "a length is kept once two jobs have needed it, and until they're 50 jobs old" {
  var rack = empty_rack()
  add_jobs(edit rack, 1, flat(), 120)
  expect reason_for(rack, 120) == :seldom_needed
  add_jobs(edit rack, 1, flat(), 120)
  add_jobs(edit rack, 48, flat(), 2500)
  expect Demand.of(rack, flat()).advise(120)
    == Advice { reason: :often_needed, served: 2, jobs: 50 }
  expect reason_for(rack, 119) == :seldom_needed
  add_jobs(edit rack, 1, flat(), 2500)
  expect reason_for(rack, 120) == :seldom_needed
}

test "jobs in another material neither teach nor crowd out" {
  var rack = empty_rack()
  add_jobs(edit rack, 2, flat(), 200)
  add_jobs(edit rack, 60, round(), 100)
  expect reason_for(rack, 100) == :seldom_needed
  expect reason_for(rack, 200) == :often_needed
}

test "a leftover is kept for a waiting job, until that job is planned or canceled" {
  var rack = empty_rack()
  name = add_waiting_job(edit rack, flat(), 80)
  expect reason_for(rack, 80) == :awaited and reason_for(rack, 79) == :seldom_needed
  if each(true, false) { rack.plan(name) } else { rack.cancel(name) }
  expect reason_for(rack, 80) == :seldom_needed
}
