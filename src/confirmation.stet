// Records a job's work once the cutter has done it, and sorts the leftovers.
import ./advice { Advice, Demand }
import ./delivery { Delivery }
import ./rack { Rack, Refusal }
import ./steel { Label, Length, Name }
import ./work { Choice, Place, Remark, Work }

// Why a leftover is kept or scrapped.
pub type Decision = advised(Advice) | chosen(Choice) | spoiled

pub fn Decision.is_kept(self) -> Bool {
  match self {
    :advised(given) => given.is_kept()
    :chosen(choice) => choice == :keep
    :spoiled => false
  }
}

// A leftover that has a label has gone on the rack, and any other is scrap. It's either the bar's
// end or a piece that the job couldn't use.
pub data Leftover { length: Length, is_end: Bool, decision: Decision, label: Label? = none }

// Where all of one bar went. `label` is the one that it had, if it was an offcut.
pub type Account {
  pub readonly place: Place,
  pub readonly label: Label?,
  pub readonly delivery: Delivery,
  pub readonly leftovers: List<Leftover>,
}
  // Rule 1, of the bar as it was really cut.
  claim @delivery.good.sum() + @delivery.bar.saw_loss + @leftovers.sum(leftover => leftover.length)
    == @delivery.bar.length

pub data Confirmation { accounts: List<Account>, uncut: List<Work> }

// The job is finished if every piece was cut. Otherwise it waits for a list for the rest.
pub fn confirm(edit rack: Rack, name: Name, remarks: [Remark]) -> Confirmation {
  works = work.as_done(rack, name, remarks)
  rack.release(name)

  uncut = works.filter(done => done.cutting.bar.pieces.is_empty())
  for done in uncut {
    if done.is_missing and done.cutting.label is some(label) { rack.remove(label) }
  }

  sawn = works.filter(done => not done.cutting.bar.pieces.is_empty())
  deliveries = sawn.map(done => rack.record_cut(name, done.cutting, done.spoiled))

  // Advice comes last, when it's known which pieces the job is still waiting for.
  demands = advice.demands(rack)
  var accounts = List<Account>()
  for at, delivery in deliveries {
    done = sawn[at]
    material = delivery.bar.material
    demand = demands.get(material) else fail Refusal.unknown_material(material)
    leftovers = leftovers_of(delivery, demand, done.end).map(leftover => {
      if not leftover.decision.is_kept() { return leftover }
      Leftover { ..leftover, label: rack.add(material, leftover.length, name) }
    })

    accounts.push(Account { place: done.place, label: done.cutting.label, delivery, leftovers })
  }

  Confirmation { accounts, uncut }
}

fn leftovers_of(delivery: Delivery, demand: Demand, end: Choice?) -> List<Leftover> {
  claim result.sum(leftover => leftover.length)
    == delivery.bar.leftover + delivery.spare.sum() + delivery.spoiled.sum()

  var leftovers = List<Leftover>()
  if Length.of(delivery.bar.leftover) is some(length) {
    decision: Decision = if end is some(choice) {
      :chosen(choice)
    } else {
      :advised(demand.advise(length))
    }

    leftovers.push(Leftover { length, is_end: true, decision })
  }

  for length in delivery.spare {
    leftovers.push(Leftover { length, is_end: false, decision: :advised(demand.advise(length)) })
  }

  for length in delivery.spoiled {
    leftovers.push(Leftover { length, is_end: false, decision: :spoiled })
  }

  leftovers
}
