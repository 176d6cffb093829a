import ./samples {
  bakers_past, majors_past, neds_alibi, neds_past, neds_shed, sample_agency, vicars_past,
  vicars_shed,
}

test "an interview charges for each answer, and the answers stay up" {
  var agency = sample_agency()
  agency.follow(:interview(:ned), [neds_alibi, neds_shed])
  agency.end_day()
  expect agency.purse == 29
  expect agency.pins.keys() == [neds_alibi, neds_shed]
}

test "a fact can't be bought twice, whether on one outing or from its other lead" {
  var agency = sample_agency()
  expect agency.follow(:interview(:ned), [neds_shed, neds_shed]) fails Refusal.asked_twice
  agency.follow(:interview(:ned), [neds_shed])
  agency.end_day()
  expect agency.follow(:archive(:shed), [vicars_shed, neds_shed]) fails Refusal.asked_twice
  expect agency.purse == 34
}

test "there's one outing a day, for a few questions that its lead covers" {
  var agency = sample_agency()
  expect agency.follow(:interview(:ned), []) fails Refusal.nothing_asked
  expect agency.follow(:interview(:ned), [vicars_shed]) fails Refusal.wrong_lead
  expect agency.follow(:archive(:past), [vicars_shed]) fails Refusal.wrong_lead
  expect agency.follow(:interview(:ned), [
    neds_alibi,
    neds_shed,
    neds_past,
  ]) fails Refusal.too_many_questions
  agency.follow(:archive(:shed), [neds_shed, vicars_shed])
  expect agency.follow(:interview(:ned), [neds_past]) fails Refusal.already_been_out
}

test "an agency can't overspend, but an odd job gets it going again" {
  var agency = sample_agency()
  agency.follow(:archive(:past), [neds_past, vicars_past])
  agency.end_day()
  agency.follow(:archive(:past), [bakers_past, majors_past])
  agency.end_day()
  expect agency.follow(:interview(:ned), [neds_alibi]) fails Refusal.too_poor
  agency.end_day()
  agency.follow(:interview(:ned), [neds_alibi])
  expect agency.purse == 2
}

test "nothing happens after the fourteenth day" {
  var agency = sample_agency()
  for _ in 1..=14 { agency.end_day() }
  expect agency.end_day() fails Refusal.season_over
  expect agency.follow(:interview(:ned), [neds_alibi]) fails Refusal.season_over
  expect agency.purse == 82
}
