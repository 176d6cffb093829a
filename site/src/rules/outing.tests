import ./fittings { Fitting }
import ./samples { marrows, neds_alibi, neds_past, neds_shed, sample_agency, trophies, vicars_shed }

test "a column is an interview, a row is an archive, and a diagonal is neither" {
  agency = sample_agency()
  expect plan_outing(agency, [neds_shed, neds_past])?.lead == :interview(:ned)
  expect plan_outing(agency, [neds_shed, vicars_shed])?.lead == :archive(:shed)
  expect plan_outing(agency, [neds_past, vicars_shed]) is none
  expect plan_outing(agency, []) is none
}

test "a lone question goes to its cheaper lead" {
  var agency = sample_agency()
  agency.install(:ticket)
  expect plan_outing(agency, [neds_shed])?.lead == :archive(:shed)
}

test "one fact can finish two cases" {
  var agency = sample_agency()
  agency.follow(:interview(:ned), [neds_alibi])
  agency.end_day()
  expect plan_outing(agency, [neds_shed])?.proves == [marrows]
  expect plan_outing(agency, [neds_shed, vicars_shed])?.proves == [marrows, trophies]
}

test "a new pick keeps the latest picks that can share its outing" {
  agency = sample_agency()
  expect toggle(agency, [neds_shed, neds_alibi], neds_shed) == [neds_alibi]
  expect toggle(agency, [neds_shed, neds_alibi], neds_past) == [neds_alibi, neds_past]
  expect toggle(agency, [neds_shed, neds_alibi], vicars_shed) == [neds_shed, vicars_shed]
  expect toggle(agency, [neds_alibi], vicars_shed) == [vicars_shed]
}

test "any clicks leave an outing that the agency accepts, at its quoted cost" (
  clicks: List<Question>,
) {
  var agency = sample_agency(), picks = List<Question>()
  for click in clicks { picks = toggle(agency, picks, click) }

  if picks.is_empty() { return }
  outing = plan_outing(agency, picks) else panic("the picks have no lead")
  agency.follow(outing.lead, outing.questions)
  expect agency.purse == 40 - outing.cost
}

test "the picked tags add up to the bill, whatever the fittings" (
  fittings: List<Fitting>,
  clicks: List<Question>,
) {
  var agency = sample_agency(), picks = List<Question>()
  for fitting in Set.of(fittings) { agency.install(fitting) }

  for click in clicks {
    shown = tag_price(agency, picks, click)
    picks = toggle(agency, picks, click)
    if picks.has(click) { expect tag_price(agency, picks, click) == shown }
    bill = plan_outing(agency, picks)?.cost else 0
    expect picks.sum(pick => tag_price(agency, picks, pick)) == bill
    expect picks.size <= if fittings.has(:bicycle) { 3 } else { 2 }
  }
}
