import ./moves { replay }
import ./samples {
  after_opening, bakers_past, majors_past, marrows, neds_alibi, neds_past, neds_shed, sample_agency,
  trophies, tuba, up_to_fourth_outing, vicars_past, vicars_shed,
}

test "an interview charges for each answer, and the answers stay up" {
  var agency = sample_agency()
  agency.follow(:interview(:ned), [neds_alibi, neds_shed])
  expect agency.purse == 29
  agency.end_day()
  expect agency.pins.keys() == [neds_alibi, neds_shed]
}

test "a fact can't be bought twice, whether on one outing or from its other lead" {
  var agency = sample_agency()
  expect agency.follow(:interview(:ned), [neds_shed, neds_shed]) fails Refusal.asked_twice
  agency.follow(:interview(:ned), [neds_shed])
  agency.end_day()
  expect agency.follow(:archive(:shed), [vicars_shed, neds_shed]) fails Refusal.asked_twice
  expect agency.purse == 34
}

test "there's one outing a day, for a few questions that its lead covers" {
  var agency = sample_agency()
  expect agency.follow(:interview(:ned), []) fails Refusal.nothing_asked
  expect agency.follow(:interview(:ned), [vicars_shed]) fails Refusal.wrong_lead
  expect agency.follow(:archive(:past), [vicars_shed]) fails Refusal.wrong_lead
  expect agency.follow(:interview(:ned), [
    neds_alibi,
    neds_shed,
    neds_past,
  ]) fails Refusal.too_many_questions
  agency.follow(:archive(:shed), [neds_shed, vicars_shed])
  expect agency.follow(:interview(:ned), [neds_past]) fails Refusal.already_been_out
}

test "an agency can't overspend, but an odd job gets it going again" {
  var agency = sample_agency()
  agency.follow(:archive(:past), [neds_past, Question { villager: :lady, topic: :past }])
  agency.end_day()
  agency.follow(:archive(:past), [bakers_past, Question { villager: :postmistress, topic: :past }])
  agency.end_day()
  expect agency.follow(:interview(:ned), [neds_alibi]) fails Refusal.too_poor
  agency.end_day()
  agency.follow(:interview(:ned), [neds_alibi])
  expect agency.purse == 2
}

test "nothing happens after the fourteenth day" {
  var agency = sample_agency()
  for _ in 1..=14 { agency.end_day() }
  expect agency.end_day() fails Refusal.season_over
  expect agency.follow(:interview(:ned), [neds_alibi]) fails Refusal.season_over
  expect agency.install(:bicycle) fails Refusal.season_over
  expect agency.purse == 82
}

test "halves of two different proofs don't close a case" {
  var agency = sample_agency()
  agency.follow(:interview(:ned), [neds_alibi, neds_past])
  expect agency.close(marrows) fails Refusal.not_proved
}

test "a fee is paid on the day of its deadline, and only once" {
  var agency = sample_agency()
  agency.end_day()
  agency.follow(:archive(:past), [neds_past, vicars_past])
  agency.close(marrows)
  expect agency.close(marrows) fails Refusal.not_open
  agency.end_day()
  expect agency.purse == 40 + 3 - 18 + 15
}

test "a proof that comes a day late earns nothing" {
  var agency = sample_agency()
  for _ in 1..=2 { agency.end_day() }
  agency.follow(:archive(:past), [neds_past, vicars_past])
  expect agency.close(marrows) fails Refusal.not_open
  expect agency.close(Case { ..marrows, deadline: 9 }) fails Refusal.not_open
  agency.end_day()
  expect agency.purse == 40 + 6 - 18
}

test "old facts close a new case for nothing, once its client has called" {
  var agency = sample_agency()
  agency.follow(:interview(:ned), [neds_alibi, neds_shed])
  expect agency.close(tuba) fails Refusal.not_open
  for _ in 1..=2 { agency.end_day() }
  agency.close(tuba)
  expect agency.closures.keys() == [Story.marrows, Story.tuba]
  expect agency.open_cases() == [trophies]
  expect agency.purse == 40 - 11 + 15 + 3 + 30
}

test "a teapot makes interviews cheaper, and a ticket makes archives cheaper" {
  var agency = sample_agency()
  agency.install(:teapot)
  expect agency.price(:interview(:ned), neds_past) == 7
  expect agency.price(:archive(:past), neds_past) == 9
  agency.install(:ticket)
  agency.follow(:archive(:past), [neds_past, majors_past])
  expect agency.purse == 40 - 9 - 9 - 14
}

test "a bicycle allows a third question, and is only sold once" {
  var agency = sample_agency()
  agency.install(:bicycle)
  expect agency.install(:bicycle) fails Refusal.already_owned
  agency.follow(:archive(:past), [neds_past, majors_past, bakers_past])
  expect agency.install(:teapot) fails Refusal.too_poor
  expect agency.purse == 40 - 5 - 27
}

test "the last pound can go on a fitting or on a fact" {
  var agency = sample_agency()
  agency.install(:teapot)
  agency.install(:ticket)
  agency.install(:telephone)
  for is_outing in each([true, false], [false, true]) {
    if is_outing {
      agency.follow(:archive(:past), [neds_past, majors_past])
    } else {
      agency.install(:bicycle)
    }
  }

  expect agency.purse == 0 and agency.owns(:bicycle) and agency.pins.size == 2
}

// Season 1's mole is Lady Fitch.

test "an accusation needs five cases, and not an outing" {
  var agency = replay(after_opening().season, up_to_fourth_outing())
  expect agency.closures.size == 4 and agency.purse == 39 and agency.has_been_out
  expect agency.accuse(each(Villager.all)) fails Refusal.too_few_cases
}

test "catching the mole pays £5 for each day left, counting today, and only once" {
  (nights, reward) = each((0, 55), (1, 50), (10, 5))
  var agency = after_opening()
  for _ in 0..nights { agency.end_day() }
  before = copy agency
  agency.accuse(:lady)
  expect agency.purse == before.purse + reward and agency.caught_on() == 4 + nights
  expect agency.closures == before.closures and agency.has_been_out == before.has_been_out
  expect agency.accuse(:lady) fails Refusal.mole_caught
  agency.end_day()
  for villager in Villager.all { expect agency.accuse(villager) fails Refusal.mole_caught }
}

test "a wrong accusation costs £30, once a day and once a villager, down to the last pound" {
  var agency = after_opening()
  agency.accuse(:ned)
  expect agency.purse == 30 and agency.caught_on() is none
  expect agency.accuse(:lady) fails Refusal.accused_today
  agency.end_day()
  expect agency.accuse(:ned) fails Refusal.accused_before
  agency.accuse(:vicar)
  expect agency.purse == 0
  agency.end_day()
  expect agency.purse == 21
  expect agency.accuse(:lady) fails Refusal.too_poor
}

test "nobody can be accused at the fête" {
  var agency = after_opening()
  for _ in 4..=14 { agency.end_day() }
  expect agency.accuse(each(Villager.all)) fails Refusal.season_over
}
