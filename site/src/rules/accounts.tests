import ./samples { after_opening, neds_alibi, neds_shed, sample_agency, vicars_shed }

fn after_three_days() -> Agency {
  var agency = sample_agency()
  agency.follow(:interview(:ned), [neds_alibi, neds_shed])
  agency.end_day()
  agency.install(:ticket)
  agency.follow(:archive(:shed), [vicars_shed])
  agency.end_day()
  agency.end_day()
  agency
}

test "the ledger lists every payment by its day" {
  agency = after_three_days()
  expect ledger(agency).map(entry => (entry.day, entry.amount))
    == [(1, 40), (1, -5), (1, -6), (1, 15), (2, -9), (2, -4), (2, 20), (3, 30), (3, 3)]
  expect purse_by_day(agency) == [40, 44, 51, 84]
}

test "only a case that was proved before it arrived was free" {
  agency = after_three_days()
  expect agency.closures.values().map(closure => was_free(agency, closure)) == [false, false, true]
}

test "the best buy is the fact that closed the most cases" {
  expect best_buy(after_three_days())?.fact.question == neds_shed
  expect best_buy(sample_agency()) is none
}

test "damages and the reward each have a line, on their own day" {
  var agency = after_opening()
  agency.accuse(:ned)
  agency.end_day()
  agency.accuse(:lady)
  expect ledger(agency).reversed()[..2] == [
    Entry { day: 5, item: "Reward for unmasking Lady Fitch", amount: 50 },
    Entry { day: 4, item: "Damages to Old Ned", amount: -30 },
  ]
}
