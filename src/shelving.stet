// Decides what to do with each leftover of a job's bars, and puts those that are kept on the rack.
import ./advice { Advice, Demand, is_wanted }
import ./delivery { Delivery }
import ./rack { Job, Offcut, Rack, Refusal, same_saw_stock_and_yards }
import ./steel { Label, Length, Material, Millimeters, Name }
import ./work { Choice, Place, Work }

// Why a leftover is kept or scrapped.
pub type Decision = advised(Advice) | chosen(Choice) | spoiled

pub fn Decision.is_kept(self) -> Bool {
  match self {
    :advised(given) => given.is_kept()
    :chosen(choice) => choice == :keep
    :spoiled => false
  }
}

// A leftover that has a label has gone on the rack, and any other is scrap. It's either the bar's
// end or a piece that the job couldn't use.
pub data Leftover { length: Length, is_end: Bool, decision: Decision, label: Label? = none }

// Where all of one bar went. `label` is the one that it had, if it was an offcut.
pub type Account {
  pub readonly place: Place,
  pub readonly label: Label?,
  pub readonly delivery: Delivery,
  // These two are as the delivery's bar has them, unless the end was measured.
  pub readonly end_length: Millimeters,
  pub readonly saw_loss: Millimeters,
  pub readonly leftovers: List<Leftover>,
}
  // Rule 1, of the bar as it was really cut.
  claim @delivery.good.sum() + @saw_loss + @leftovers.sum(leftover => leftover.length)
    == @delivery.bar.length
  claim are_leftovers_of(@leftovers, @delivery, @end_length)

// Whether these are a bar's end, its spare pieces and its spoiled ones, each at its own length.
spec fn are_leftovers_of(leftovers: [Leftover], delivery: Delivery, end_length: Int) -> Bool {
  ends = if end_length > 0 { 1 } else { 0 }
  leftovers.size == ends + delivery.spare.size + delivery.spoiled.size
    and every at, leftover in leftovers {
      if at < ends {
        leftover.is_end and leftover.length == end_length
      } else if at < ends + delivery.spare.size {
        not leftover.is_end
          and leftover.length == delivery.spare[at - ends]
          and leftover.decision is :advised(_)
      } else {
        leftover.length == delivery.spoiled[at - ends - delivery.spare.size]
          and not leftover.is_end
          and leftover.decision is :spoiled
      }
    }
}

// Whether a leftover has a label just if it's kept, and is then a new, free offcut of its steel.
spec fn is_shelved(
  leftover: Leftover,
  material: Material,
  name: Name,
  was: Rack,
  now: Rack,
) -> Bool {
  label = leftover.label else return not leftover.decision.is_kept()
  leftover.decision.is_kept()
    and label >= was.next_label
    and now.offcuts.get(label)
      == Offcut { material, length: leftover.length, from_job: name, reservation: none }
}

spec fn has_label(leftovers: [Leftover], label: Label) -> Bool {
  any leftover in leftovers { leftover.label == label }
}

spec fn labels_differ(leftovers: [Leftover]) -> Bool {
  every later in 0..leftovers.size {
    every at in 0..later {
      leftovers[at].label is none or leftovers[at].label != leftovers[later].label
    }
  }
}

// Whether the rack has gained the kept leftovers, each under a label of its own, and nothing else.
pub spec fn gains_what_is_kept(accounts: [Account], name: Name, was: Rack, now: Rack) -> Bool {
  (every account in accounts {
    every leftover in account.leftovers {
      is_shelved(leftover, account.delivery.bar.material, name, was, now)
    }
  })
    and (every account in accounts { labels_differ(account.leftovers) })
    and (every later in 0..accounts.size {
      every at in 0..later {
        every leftover in accounts[at].leftovers {
          if leftover.label is some(label) { not has_label(accounts[later].leftovers, label) }
        }
      }
    })
    and (every label, _ in now.offcuts {
      was.offcuts.has(label) or any account in accounts { has_label(account.leftovers, label) }
    })
}

spec fn only_adds_offcuts(was: Rack, now: Rack) -> Bool {
  same_saw_stock_and_yards(was, now)
    and identical(now.jobs, was.jobs)
    and now.next_label >= was.next_label
    and every label: Label {
      label >= was.next_label or now.offcuts.get(label) == was.offcuts.get(label)
    }
}

// Whether a leftover is only scrap because of the cutter, or because no job has a use for it.
pub spec fn is_fair(
  leftover: Leftover,
  delivery: Delivery,
  end_choice: Choice?,
  jobs: Map<Name, Job>,
) -> Bool {
  leftover.decision.is_kept()
    or not is_wanted(jobs, delivery.bar.material, leftover.length)
    or if leftover.is_end {
      end_choice == :scrap
    } else {
      leftover.decision is :spoiled and delivery.spoiled.has(leftover.length)
    }
}

// Returns an account of each bar, in order. The advice is for the jobs as they stand now.
pub fn sort_leftovers(
  edit rack: Rack,
  name: Name,
  sawn: [Work],
  deliveries: [Delivery],
) -> List<Account> {
  require sawn.size == deliveries.size
  claim if succeeds {
    result.size == sawn.size and every at, account in result {
      account.place == sawn[at].place
        and account.label == sawn[at].cutting.label
        and account.delivery == deliveries[at]
        and account.end_length == sawn[at].end_length()
    }
  }

  claim if succeeds { gains_what_is_kept(result, name, old rack, rack) }
  claim if succeeds { only_adds_offcuts(old rack, rack) }
  claim if succeeds {
    every at, account in result {
      every leftover in account.leftovers {
        is_fair(leftover, account.delivery, sawn[at].end_choice, rack.jobs)
      }
    }
  }

  demands = advice.demands(rack)
  var accounts = List<Account>()
  for at, delivery in deliveries {
    invariant accounts.size == at and every earlier, account in accounts {
      account.place == sawn[earlier].place
        and account.label == sawn[earlier].cutting.label
        and account.delivery == deliveries[earlier]
        and account.end_length == sawn[earlier].end_length()
    }

    invariant only_adds_offcuts(old rack, rack)
    invariant gains_what_is_kept(accounts, name, old rack, rack)

    done = sawn[at]
    material = delivery.bar.material
    demand = demands.get(material) else fail Refusal.unknown_material(material)
    end_length = done.end_length()
    saw_loss = delivery.bar.saw_loss_with(end_length) else panic("a longer end has been refused")
    leftovers =
      shelve(edit rack, name, material, leftovers_of(delivery, end_length, demand, done.end_choice))
    accounts.push(Account {
      place: done.place,
      label: done.cutting.label,
      delivery,
      end_length,
      saw_loss,
      leftovers,
    })
  }

  accounts
}

// Puts those of one bar's leftovers that are kept on the rack, and fills in their labels.
fn shelve(
  edit rack: Rack,
  name: Name,
  material: Material,
  leftovers: [Leftover],
) -> List<Leftover> {
  claim if succeeds {
    result.size == leftovers.size and every at, leftover in result {
      leftover == Leftover { ..leftovers[at], label: leftover.label }
    }
  }

  claim if succeeds {
    result.sum(leftover => leftover.length) == leftovers.sum(leftover => leftover.length)
  }

  claim if succeeds {
    every leftover in result { is_shelved(leftover, material, name, old rack, rack) }
  }

  claim if succeeds { labels_differ(result) and only_adds_offcuts(old rack, rack) }
  claim if succeeds {
    every label, _ in rack.offcuts { (old rack).offcuts.has(label) or has_label(result, label) }
  }

  var shelved = List<Leftover>()
  for at, leftover in leftovers {
    invariant shelved.size == at and every earlier, done in shelved {
      done == Leftover { ..leftovers[earlier], label: done.label }
    }

    invariant every done in shelved { is_shelved(done, material, name, old rack, rack) }
    invariant labels_differ(shelved) and only_adds_offcuts(old rack, rack)

    label: Label? = if leftover.decision.is_kept() {
      rack.add(material, leftover.length, name)
    } else {
      none
    }

    shelved.push(Leftover { ..leftover, label })
  }

  shelved
}

fn leftovers_of(
  delivery: Delivery,
  end_length: Millimeters,
  demand: Demand,
  end_choice: Choice?,
) -> List<Leftover> {
  claim result.sum(leftover => leftover.length)
    == end_length + delivery.spare.sum() + delivery.spoiled.sum()
  claim are_leftovers_of(result, delivery, end_length)
  claim every jobs: Map<Name, Job> {
    if demand.covers(jobs, delivery.bar.material, none) {
      every leftover in result { is_fair(leftover, delivery, end_choice, jobs) }
    }
  }

  var leftovers = List<Leftover>()
  if Length.of(end_length) is some(length) {
    decision: Decision = if end_choice is some(choice) {
      :chosen(choice)
    } else {
      :advised(demand.advise(length))
    }

    leftovers.push(Leftover { length, is_end: true, decision })
  }

  for length in delivery.spare {
    leftovers.push(Leftover { length, is_end: false, decision: :advised(demand.advise(length)) })
  }

  for length in delivery.spoiled {
    leftovers.push(Leftover { length, is_end: false, decision: :spoiled })
  }

  leftovers
}
