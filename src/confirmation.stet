// Records a job's work once the cutter has done it.
import ./advice { is_awaited, saves_a_bar }
import ./cutting_list { Cutting, ListNumber }
import ./delivery { Delivery }
import ./job { Piece, uncut_count }
import ./rack { Rack, freed_from, same_jobs_but, same_saw_and_stock, same_setup }
import ./shelving { Account, Leftover }
import ./steel { Label, Length, Name }
import ./work { Remark, Work, is_about, is_bar_at, was_called_spoiled, was_said }
import ./yard_accounting { CutBar }

pub data Confirmation { accounts: List<Account>, uncut: List<Work> }

spec fn as_cut(account: Account) -> Cutting {
  Cutting { label: account.label, bar: account.delivery.bar }
}

spec fn as_cut_bar(account: Account, listed: [Cutting]) -> CutBar {
  CutBar { cutting: as_cut(account), listed_length: work.length_on_list(listed, account.place) }
}

// Whether this offcut was cut, or wasn't found.
spec fn took(outcome: Confirmation, label: Label) -> Bool {
  (any account in outcome.accounts { account.label == label })
    or (any done in outcome.uncut { done.is_missing and done.cutting.label == label })
}

// Whether the cutter asked for this leftover to be scrapped, or said that it was spoiled.
spec fn cutter_gave_up(leftover: Leftover, account: Account, remarks: [Remark]) -> Bool {
  if leftover.is_end {
    was_said(remarks, account.place, account.label, :end_choice(:scrap))
  } else {
    leftover.decision is :spoiled
      and was_called_spoiled(remarks, account.place, account.label, leftover.length)
  }
}

// Whether a bar's end is recorded at this length, and is on the rack at it if it has a label.
spec fn has_end_of(account: Account, length: Length, rack: Rack) -> Bool {
  account.leftovers.first() is some(end)
    and end.is_end
    and end.length == length
    and if end.label is some(label) { rack.offcuts.get(label)?.length == length }
}

// The job is finished if every piece was cut. Otherwise it waits for a list for the rest.
// `list` is the number on the cutter's sheet, if that was given.
pub fn confirm(edit rack: Rack, name: Name, list: ListNumber?, remarks: [Remark]) -> Confirmation {
  // Rule 9. A confirmation settles its own job's withdrawal, and no other.
  claim if not (old rack).means_current_list(name, list) { fails and identical(rack, old rack) }
  claim if succeeds {
    every other: Name {
      rack.withdrawn.has(other) == (other != name and (old rack).withdrawn.has(other))
    }
  }

  claim if succeeds {
    every remark in remarks {
      work.is_right_way_round(remark, old rack, (old rack).jobs[name])
    }
  }

  // Rule 1, through to the rack. Each account is of a real bar, whose kept leftovers are put there.
  claim if succeeds {
    every account in result.accounts {
      is_bar_at(old rack, (old rack).jobs[name].cuttings, account.place, as_cut(account))
    }
  }

  claim if succeeds {
    every account in result.accounts {
      work.has_true_length((old rack).jobs[name].cuttings, remarks, account.place, as_cut(account))
    }
  }

  claim if succeeds {
    shelving.gains_what_is_kept(result.accounts, name, old rack, rack)
  }

  // Rule 12. An end that wasn't measured goes by the sums.
  claim if succeeds {
    every remark in remarks {
      if remark.finding is :left(length) {
        any account in result.accounts {
          is_about(remark, account.place, account.label) and has_end_of(account, length, rack)
        }
      }
    }
  }

  claim if succeeds {
    every account in result.accounts {
      account.end_length == account.delivery.bar.leftover
        or (Length.of(account.end_length) is some(length)
          and was_said(remarks, account.place, account.label, :left(length)))
    }
  }

  // Every bar of the list is either accounted for or left uncut, and no bar is counted twice.
  claim if succeeds {
    every at, _ in (old rack).jobs[name].cuttings {
      (any account in result.accounts { account.place == :bar(at + 1) })
        or (any done in result.uncut { done.place == :bar(at + 1) })
    }
  }

  claim if succeeds {
    every later in 0..result.accounts.size {
      every at in 0..later { result.accounts[at].place != result.accounts[later].place }
    }
  }

  // Rule 2: what another job holds isn't touched.
  claim if succeeds {
    every label, offcut in (old rack).offcuts {
      if offcut.reservation is some(holder) and holder.job != name {
        rack.offcuts.get(label) == offcut
      }
    }
  }

  // Rules 3 and 4: the job lacks what it did before, less the good pieces in the accounts.
  claim if succeeds {
    every piece: Piece {
      uncut_count(rack.jobs[name].needs, piece)
        == uncut_count((old rack).jobs[name].needs, piece)
          - result.accounts
            .map(account => account.delivery)
            .sum(delivery => delivery.good_count(piece))
    }
  }

  // Rule 6, for every job that's waiting once the work is recorded, including this one.
  claim if succeeds {
    every account in result.accounts {
      every leftover in account.leftovers {
        if leftover.label is none
            and is_awaited(rack.jobs, account.delivery.bar.material, leftover.length) {
          cutter_gave_up(leftover, account, remarks)
        }
      }
    }
  }

  // Rule 6 again, for the lists. Every list that's still out is another job's.
  claim if succeeds {
    every account in result.accounts {
      every leftover in account.leftovers {
        if leftover.label is none
            and saves_a_bar(rack.jobs, account.delivery.bar.material, leftover.length) {
          cutter_gave_up(leftover, account, remarks)
        }
      }
    }
  }

  // Rule 7: an offcut only leaves if it was cut or the cutter said that it was missing. The rest
  // stay, freed from this job.
  claim if succeeds {
    every done in result.uncut { work.has_grounds(done, remarks) }
  }

  claim if succeeds {
    every done in result.uncut {
      if done.is_missing { done.place is :bar(_) }
    }
  }

  claim if succeeds {
    every account in result.accounts { not account.delivery.bar.pieces.is_empty() }
  }

  claim if succeeds {
    every label, offcut in (old rack).offcuts {
      rack.offcuts.get(label) == if took(result, label) { none } else { freed_from(offcut, name) }
    }
  }

  // Rule 10.
  claim if succeeds {
    yard_accounting.loses_new_bars(
      old rack,
      rack,
      result.accounts.map(account => as_cut_bar(account, (old rack).jobs[name].cuttings)),
    )
  }

  claim if succeeds {
    same_saw_and_stock(old rack, rack) and same_jobs_but(old rack, rack, name)
  }

  claim if succeeds { rack.jobs[name].cuttings.is_empty() }

  rack.check_list(name, list)
  works = work.as_done(rack, name, remarks)
  rack.close_list(name)

  uncut = works.filter(done => done.cutting.bar.pieces.is_empty())
  remove_missing(edit rack, uncut)
  sawn = works.filter(done => not done.cutting.bar.pieces.is_empty())
  yard_accounting.take_new_bars(edit rack, sawn)
  deliveries = record_cuts(edit rack, name, sawn)

  // Advice comes last, when it's known which pieces the job is still waiting for.
  accounts = shelving.sort_leftovers(edit rack, name, sawn, deliveries)
  prove accounts.map(account => account.delivery) == deliveries
  prove every done in sawn { work.has_grounds(done, remarks) }
  prove every at, account in accounts {
    every length in account.delivery.spoiled {
      was_called_spoiled(remarks, account.place, account.label, length)
    }
  } by {
    prove work.has_grounds(sawn[at], remarks)
  }

  prove every at, account in accounts {
    if sawn[at].end_choice == :scrap {
      was_said(remarks, account.place, account.label, :end_choice(:scrap))
    }
  }

  // A bar that's measured was sawn, so it has an account.
  prove every remark in remarks {
    if remark.finding is :left(length) {
      any done in sawn {
        is_about(remark, done.place, done.cutting.label) and done.measured_end == length
      }
    }
  }

  prove every at, done in sawn {
    if done.measured_end is some(length) { has_end_of(accounts[at], length, rack) }
  }

  prove accounts.map(account => as_cut_bar(account, (old rack).jobs[name].cuttings))
    == sawn.map(done => yard_accounting.cut_bar_of(done))

  Confirmation { accounts, uncut }
}

fn remove_missing(edit rack: Rack, uncut: [Work]) {
  claim if succeeds {
    every label: Label {
      rack.offcuts.get(label)
        == if any done in uncut { done.is_missing and done.cutting.label == label } {
          none
        } else {
          (old rack).offcuts.get(label)
        }
    }
  }

  claim identical(rack.jobs, (old rack).jobs)
  claim same_setup(old rack, rack) and rack.next_label == (old rack).next_label

  for done in uncut {
    if done.is_missing and done.cutting.label is some(label) { rack.remove(label) }
  }
}

fn record_cuts(edit rack: Rack, name: Name, sawn: [Work]) -> List<Delivery> {
  proved require rack.jobs.has(name) and rack.jobs[name].cuttings.is_empty()
  claim if succeeds {
    every piece: Piece {
      uncut_count(rack.jobs[name].needs, piece)
        == uncut_count((old rack).jobs[name].needs, piece)
          - result.sum(delivery => delivery.good_count(piece))
    }
  }

  claim if succeeds {
    result.size == sawn.size and every at, done in sawn { result[at].bar == done.cutting.bar }
  }

  claim if succeeds {
    every at, delivery in result {
      every length in delivery.spoiled { sawn[at].spoiled.has(length) }
    }
  }

  claim if succeeds {
    every label: Label {
      rack.offcuts.get(label)
        == if any done in sawn { done.cutting.label == label } {
          none
        } else {
          (old rack).offcuts.get(label)
        }
    }
  }

  claim same_setup(old rack, rack) and rack.next_label == (old rack).next_label
  claim same_jobs_but(old rack, rack, name)
    and rack.jobs.has(name)
    and rack.jobs[name].cuttings.is_empty()

  var deliveries = List<Delivery>()
  for at, done in sawn {
    invariant deliveries.size == at and every earlier, delivery in deliveries {
      every length in delivery.spoiled { sawn[earlier].spoiled.has(length) }
    }

    deliveries.push(rack.record_cut(name, done.cutting, done.spoiled))
  }

  deliveries
}
