import ./bar { Bar }
import ./planning
import ./samples { flat, need_of }

fn round() -> Material { Material { grade: "EN8", section: "round 25" } }

fn empty_rack() -> Rack {
  var rack = Rack.new(3)
  for material in [flat(), round()] { rack.set_stock(material, [6000]) }
  rack
}

fn add_waiting_job(edit rack: Rack, material: Material, length: Length) -> Name {
  name = "job {rack.jobs.size}"
  rack.add_job(name, [need_of(material, length, 9)])
  name
}

fn add_jobs(edit rack: Rack, count: Int, material: Material, length: Length) {
  for _ in 0..count {
    name = add_waiting_job(edit rack, material, length)
    planning.plan_job(edit rack, name)
  }
}

fn reason_for(rack: Rack, length: Length) -> Reason {
  Demand.of(rack, flat()).advise(length).reason
}

test "300 mm is kept until five jobs have shown that it isn't needed" {
  var rack = empty_rack()
  expect reason_for(rack, 299) == :seldom_needed
  add_jobs(edit rack, 4, flat(), 2500)
  expect reason_for(rack, 300) == :still_learning
  add_jobs(edit rack, 1, flat(), 2500)
  expect reason_for(rack, 1999) == :seldom_needed
  expect reason_for(rack, 2000) == :long
}

test "a length is kept once two jobs have needed it, and until they're 50 jobs old" {
  var rack = empty_rack()
  add_jobs(edit rack, 1, flat(), 120)
  expect reason_for(rack, 120) == :seldom_needed
  add_jobs(edit rack, 1, flat(), 120)
  add_jobs(edit rack, 48, flat(), 2500)
  expect Demand.of(rack, flat()).advise(120)
    == Advice { reason: :often_needed, served: 2, jobs: 50 }
  expect reason_for(rack, 119) == :seldom_needed
  add_jobs(edit rack, 1, flat(), 2500)
  expect reason_for(rack, 120) == :seldom_needed
}

test "jobs in another material neither teach nor crowd out" {
  var rack = empty_rack()
  add_jobs(edit rack, 2, flat(), 200)
  add_jobs(edit rack, 60, round(), 100)
  expect reason_for(rack, 100) == :seldom_needed
  expect reason_for(rack, 200) == :often_needed
}

test "a leftover is kept for a waiting job, until that job is planned or canceled" {
  var rack = empty_rack()
  name = add_waiting_job(edit rack, flat(), 80)
  expect reason_for(rack, 80) == :awaited and reason_for(rack, 79) == :seldom_needed
  if each(true, false) { planning.plan_job(edit rack, name) } else { rack.cancel(name) }
  expect reason_for(rack, 80) == :seldom_needed
}

// Steel this short is scrap unless a job has a use for it.
type Short = Int where 1 <= it <= 30
type Narrow = Int where 0 <= it <= 3
type Position = Int where 0 <= it <= 3

data Order { is_flat: Bool, saw_width: Narrow, length: Short, quantity: Short, is_replanned: Bool }

test "what would be scrap is kept for the first other job that it saves a whole new bar" (
  orders: [Order; 3],
  offcut: Short?,
  own: Position,
) {
  var rack = Rack.new(3)
  for material in [flat(), round()] { rack.set_stock(material, [30]) }
  if offcut is some(length) { _ = rack.add(flat(), length) }
  for order in orders {
    name: Name = "job {rack.jobs.size}"
    material = if order.is_flat { flat() } else { round() }
    rack.set_saw_width(order.saw_width)
    rack.add_job(name, [need_of(material, order.length, order.quantity)])
    planning.plan_job(edit rack, name)
  }

  // This puts the lists in another order than their jobs.
  for at, name in rack.jobs.keys() {
    if orders[at].is_replanned {
      rack.release(name)
      planning.plan_job(edit rack, name)
    }
  }

  sheet: Name? = rack.jobs.keys().get(own)
  demand = Demand.of(rack, flat(), sheet)
  for length in 1..=30 {
    saved = rack.jobs.keys().first_where(
      name => name != sheet and rack.jobs[name].cuttings.any(cutting => {
        bar = cutting.bar
        cutting.label is none
          and bar.material == flat()
          and Bar.sawn(flat(), length, bar.saw_width, bar.pieces) is not none
      })
    )

    given = demand.advise(length)
    expect given.reason
      == if given.served >= 2 {
        :often_needed
      } else if saved is some(name) {
        :saves_bar(name)
      } else {
        :seldom_needed
      }
  }
}
