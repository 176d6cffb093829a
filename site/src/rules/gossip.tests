import ./samples { majors_past, neds_alibi, neds_shed, sample_agency, vicars_past }

expect [0, 1, 3, 4, 6, 7, 15].map(demand => gossip_for(demand).flames) == [0, 1, 1, 2, 2, 3, 3]

test "gossip turns into a client on the day that the case arrives" {
  var agency = sample_agency()
  agency.end_day()
  expect gossip_about(agency, majors_past) == :murmur and clients_wanting(agency, majors_past) == 0
  agency.end_day()
  expect gossip_about(agency, majors_past) == :silent and clients_wanting(agency, majors_past) == 1
}

test "only a telephone gives the exact number" {
  var agency = sample_agency()
  expect overheard(agency, majors_past) is none
  agency.install(:telephone)
  expect overheard(agency, majors_past) == 1
}

test "a client whose case is proved wants nothing more" {
  var agency = sample_agency()
  expect clients_wanting(agency, vicars_past) == 2
  agency.follow(:interview(:ned), [neds_alibi, neds_shed])
  expect clients_wanting(agency, vicars_past) == 1
}
