// Records a job's work once the cutter has done it, and sorts the leftovers.
import ./advice { Advice, Demand }
import ./delivery { Delivery }
import ./rack { Rack }
import ./steel { Label, Length, Name }

// A leftover that has a label has gone on the rack, and any other is scrap.
pub data Leftover { length: Length, advice: Advice, label: Label? }

// Where all of one bar went. `label` is the one that it had, if it was an offcut.
pub type Account {
  pub readonly number: Int,
  pub readonly label: Label?,
  pub readonly delivery: Delivery,
  pub readonly leftovers: List<Leftover>,
}
  // Rule 1, of the bar as it was really cut.
  claim @delivery.good.sum() + @delivery.bar.saw_loss + @leftovers.sum(leftover => leftover.length)
    == @delivery.bar.length

pub fn confirm(edit rack: Rack, name: Name) -> List<Account> {
  cuttings = copy rack.job(name).cuttings
  rack.release(name)
  deliveries = cuttings.map(cutting => rack.record_cut(name, cutting))

  // Advice comes last, when it's known which pieces the job is still waiting for.
  demands = advice.demands(rack)
  var accounts = List<Account>()
  for at, delivery in deliveries {
    leftovers = sort_leftovers(edit rack, name, delivery, demands[delivery.bar.material])
    accounts.push(Account { number: at + 1, label: cuttings[at].label, delivery, leftovers })
  }

  accounts
}

fn sort_leftovers(
  edit rack: Rack,
  name: Name,
  delivery: Delivery,
  demand: Demand,
) -> List<Leftover> {
  claim if succeeds {
    result.sum(leftover => leftover.length) == delivery.bar.leftover + delivery.spare.sum()
  }

  var lengths = copy delivery.spare, leftovers = List<Leftover>()
  if Length.of(delivery.bar.leftover) is some(end) { lengths.push(end) }
  for length in lengths {
    given = demand.advise(length)
    label: Label? = if given.is_kept() {
      rack.add(delivery.bar.material, length, name)
    } else {
      none
    }

    leftovers.push(Leftover { length, advice: given, label })
  }

  leftovers
}
