// Records a job's work once the cutter has done it.
import ./advice { is_wanted }
import ./cutting_list { Cutting, ListNumber }
import ./delivery { Delivery }
import ./job { Piece, uncut_count }
import ./rack { Job, Rack, freed_from, same_jobs_but, same_saw_and_stock, same_saw_stock_and_yards }
import ./shelving { Account, Leftover }
import ./steel { Label, Length, Name }
import ./work { Remark, Work, is_about, is_bar_at, was_called_spoiled, was_said }
import ./yard_accounting { CutBar, cut_bar_of, loses_new_bars }

pub data Confirmation { accounts: List<Account>, uncut: List<Work> }

// The job is finished if every piece was cut. Otherwise it waits for a list for the rest.
// `list` is the number on the cutter's sheet, if that was given.
pub fn confirm(edit rack: Rack, name: Name, list: ListNumber?, remarks: [Remark]) -> Confirmation {
  // Rule 9.
  claim if not (old rack).means_current_list(name, list) { fails and identical(rack, old rack) }
  claim if succeeds { settles_one_withdrawal(old rack, rack, name) }

  // Rules 1 and 12, through to the rack.
  claim if succeeds { has_each_bar_once(result, (old rack).jobs[name]) }
  claim if succeeds {
    is_of_real_bars(result, old rack, (old rack).jobs[name], remarks)
  }

  claim if succeeds { has_measured_ends(result, rack, remarks) }
  claim if succeeds {
    shelving.gains_what_is_kept(result.accounts, name, old rack, rack)
  }

  // Rules 2 and 7.
  claim if succeeds { keeps_reserved_offcuts(old rack, rack, name) }
  claim if succeeds {
    loses_only_taken_offcuts(result, old rack, rack, name, remarks)
  }

  // Rules 3 and 4.
  claim if succeeds {
    work.are_right_way_round(remarks, old rack, (old rack).jobs[name])
  }

  claim if succeeds {
    counts_good_pieces(result, (old rack).jobs[name], rack.jobs[name])
  }

  // Rule 6, for the jobs as they stand afterwards. This one may be waiting, but has no list.
  claim if succeeds { scraps_nothing_wanted(result, rack, remarks) }
  claim if succeeds { rack.jobs[name].cuttings.is_empty() }

  // Rule 10.
  claim if succeeds {
    loses_new_bars(old rack, rack, cut_bars(result, (old rack).jobs[name]))
  }

  claim if succeeds {
    same_saw_and_stock(old rack, rack) and same_jobs_but(old rack, rack, name)
  }

  rack.check_list(name, list)
  works = work.as_done(rack, name, remarks)
  rack.close_list(name)

  uncut = works.filter(done => done.cutting.bar.pieces.is_empty())
  remove_missing(edit rack, uncut)
  sawn = works.filter(done => not done.cutting.bar.pieces.is_empty())
  yard_accounting.take_new_bars(edit rack, sawn)
  deliveries = record_cuts(edit rack, name, sawn)

  // Advice comes last, when it's known which pieces the job is still waiting for.
  accounts = shelving.sort_leftovers(edit rack, name, sawn, deliveries)
  outcome = Confirmation { accounts, uncut }
  prove outcome.accounts.map(account => account.delivery) == deliveries
  prove cut_bars(outcome, (old rack).jobs[name]) == sawn.map(done => cut_bar_of(done))
  proof remarks_reach_accounts(outcome, sawn, rack, remarks)
  outcome
}

fn remove_missing(edit rack: Rack, uncut: [Work]) {
  claim if succeeds {
    every label: Label {
      rack.offcuts.get(label)
        == if any done in uncut { done.is_missing and done.cutting.label == label } {
          none
        } else {
          (old rack).offcuts.get(label)
        }
    }
  }

  claim identical(rack.jobs, (old rack).jobs)
  claim same_saw_stock_and_yards(old rack, rack) and rack.next_label == (old rack).next_label

  for done in uncut {
    if done.is_missing and done.cutting.label is some(label) { rack.remove(label) }
  }
}

fn record_cuts(edit rack: Rack, name: Name, sawn: [Work]) -> List<Delivery> {
  proved require rack.jobs.has(name) and rack.jobs[name].cuttings.is_empty()
  claim if succeeds {
    every piece: Piece {
      uncut_count(rack.jobs[name].needs, piece)
        == uncut_count((old rack).jobs[name].needs, piece)
          - result.sum(delivery => delivery.good_count(piece))
    }
  }

  claim if succeeds {
    result.size == sawn.size and every at, done in sawn { result[at].bar == done.cutting.bar }
  }

  claim if succeeds {
    every at, delivery in result {
      every length in delivery.spoiled { sawn[at].spoiled.has(length) }
    }
  }

  claim if succeeds {
    every label: Label {
      rack.offcuts.get(label)
        == if any done in sawn { done.cutting.label == label } {
          none
        } else {
          (old rack).offcuts.get(label)
        }
    }
  }

  claim same_saw_stock_and_yards(old rack, rack) and rack.next_label == (old rack).next_label
  claim same_jobs_but(old rack, rack, name)
    and rack.jobs.has(name)
    and rack.jobs[name].cuttings.is_empty()

  var deliveries = List<Delivery>()
  for at, done in sawn {
    invariant deliveries.size == at and every earlier, delivery in deliveries {
      every length in delivery.spoiled { sawn[earlier].spoiled.has(length) }
    }

    deliveries.push(rack.record_cut(name, done.cutting, done.spoiled))
  }

  deliveries
}

// The rest of this file is the words of `confirm`'s claims.

spec fn settles_one_withdrawal(was: Rack, now: Rack, name: Name) -> Bool {
  every other: Name {
    now.withdrawn.has(other) == (other != name and was.withdrawn.has(other))
  }
}

// Every bar of the list is either accounted for or left uncut, and no bar is counted twice.
spec fn has_each_bar_once(outcome: Confirmation, entry: Job) -> Bool {
  (every at, _ in entry.cuttings {
    (any account in outcome.accounts { account.place == :bar(at + 1) })
      or (any done in outcome.uncut { done.place == :bar(at + 1) })
  })
    and (every later in 0..outcome.accounts.size {
      every at in 0..later { outcome.accounts[at].place != outcome.accounts[later].place }
    })
}

spec fn as_cut(account: Account) -> Cutting {
  Cutting { label: account.label, bar: account.delivery.bar }
}

// Each account is of a bar that was on the list or free on the rack, at its true length.
spec fn is_of_real_bars(outcome: Confirmation, was: Rack, entry: Job, remarks: [Remark]) -> Bool {
  every account in outcome.accounts {
    is_bar_at(was, entry.cuttings, account.place, as_cut(account))
      and work.has_true_length(entry.cuttings, remarks, account.place, as_cut(account))
  }
}

// Each end that was measured is recorded at that length, and every other goes by the sums.
spec fn has_measured_ends(outcome: Confirmation, now: Rack, remarks: [Remark]) -> Bool {
  (every remark in remarks {
    if remark.finding is :left(length) {
      any account in outcome.accounts {
        is_about(remark, account.place, account.label) and has_end_of(account, length, now)
      }
    }
  })
    and (every account in outcome.accounts {
      account.end_length == account.delivery.bar.leftover
        or (Length.of(account.end_length) is some(length)
          and was_said(remarks, account.place, account.label, :left(length)))
    })
}

// Whether a bar's end is recorded at this length, and is on the rack at it if it has a label.
spec fn has_end_of(account: Account, length: Length, rack: Rack) -> Bool {
  account.leftovers.first() is some(end)
    and end.is_end
    and end.length == length
    and if end.label is some(label) { rack.offcuts.get(label)?.length == length }
}

// What another job holds isn't touched.
spec fn keeps_reserved_offcuts(was: Rack, now: Rack, name: Name) -> Bool {
  every label, offcut in was.offcuts {
    if offcut.reservation is some(holder) and holder.job != name {
      now.offcuts.get(label) == offcut
    }
  }
}

// An offcut only leaves if it was cut, or if it's listed and the cutter said that it was missing.
// The rest stay, freed from this job.
spec fn loses_only_taken_offcuts(
  outcome: Confirmation,
  was: Rack,
  now: Rack,
  name: Name,
  remarks: [Remark],
) -> Bool {
  (every account in outcome.accounts { not account.delivery.bar.pieces.is_empty() })
    and (every done in outcome.uncut { work.has_grounds(done, remarks) })
    and (every label, offcut in was.offcuts {
      now.offcuts.get(label) == if took(outcome, label) { none } else { freed_from(offcut, name) }
    })
}

spec fn took(outcome: Confirmation, label: Label) -> Bool {
  (any account in outcome.accounts { account.label == label })
    or (any done in outcome.uncut { done.is_missing and done.cutting.label == label })
}

// The job lacks what it did before, less the good pieces in the accounts.
spec fn counts_good_pieces(outcome: Confirmation, was: Job, now: Job) -> Bool {
  every piece: Piece {
    uncut_count(now.needs, piece)
      == uncut_count(was.needs, piece) - outcome.accounts
        .map(account => account.delivery)
        .sum(delivery => delivery.good_count(piece))
  }
}

spec fn scraps_nothing_wanted(outcome: Confirmation, now: Rack, remarks: [Remark]) -> Bool {
  every account in outcome.accounts {
    every leftover in account.leftovers {
      if leftover.label is none
          and is_wanted(now.jobs, account.delivery.bar.material, leftover.length) {
        cutter_gave_up(leftover, account, remarks)
      }
    }
  }
}

// Whether the cutter asked for this leftover to be scrapped, or said that it was spoiled.
spec fn cutter_gave_up(leftover: Leftover, account: Account, remarks: [Remark]) -> Bool {
  if leftover.is_end {
    was_said(remarks, account.place, account.label, :end_choice(:scrap))
  } else {
    leftover.decision is :spoiled
      and was_called_spoiled(remarks, account.place, account.label, leftover.length)
  }
}

spec fn cut_bars(outcome: Confirmation, entry: Job) -> [CutBar] {
  outcome.accounts.map(account => CutBar {
    cutting: as_cut(account),
    listed_length: work.length_on_list(entry.cuttings, account.place),
  })
}

// Each account is made from a sawn bar, so what the cutter said of that bar holds of its account.
proof fn remarks_reach_accounts(outcome: Confirmation, sawn: [Work], now: Rack, remarks: [Remark]) {
  require every done in sawn { work.has_grounds(done, remarks) }
  require work.has_every_measurement(sawn, remarks)
  require outcome.accounts.size == sawn.size and every at, account in outcome.accounts {
    account.place == sawn[at].place
      and account.label == sawn[at].cutting.label
      and account.delivery.bar == sawn[at].cutting.bar
      and account.end_length == sawn[at].end_length()
      and every length in account.delivery.spoiled { sawn[at].spoiled.has(length) }
  }

  require every at, account in outcome.accounts {
    every leftover in account.leftovers {
      shelving.is_fair(leftover, account.delivery, sawn[at].end_choice, now.jobs)
        and if leftover.label is some(label) {
          now.offcuts.get(label)?.length == leftover.length
        } else {
          not leftover.decision.is_kept()
        }
    }
  }

  claim has_measured_ends(outcome, now, remarks)
  claim scraps_nothing_wanted(outcome, now, remarks)
}
