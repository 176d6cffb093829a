import ./deal { SeasonNumber, deal }
import ./facts { Topic, Villager }
import ./fittings { Fitting }
import ./samples { neds_past, neds_shed, sample_agency, trophies }
import ./season { Season }

test "with time to spare, each fact comes from its cheaper lead" {
  var agency = sample_agency()
  agency.install(:ticket)
  expect cost_to_finish(agency, trophies, [neds_shed, neds_past]) == 4 + 7
}

// Tries every way to spend the days that are left, with the agency's own moves, and gives the least
// that was paid on one that won the case. It knows nothing of how many outings or questions fit.
fn least_paid(agency: Agency, case: Case) -> Int? {
  if agency.can_close(case) { return 0 }
  if not agency.is_open(case) { return none }

  var tomorrow = copy agency
  tomorrow.end_day()
  var bills = List<Int>()
  if least_paid(tomorrow, case) is some(paid) { bills.push(paid) }

  var choices: List<List<Question>> = [[]]
  for question in case.proofs[0] { choices += choices.map(chosen => chosen + [question]) }

  for questions in choices[1..] {
    for lead in [Lead.interview(questions[0].villager), Lead.archive(questions[0].topic)] {
      if agency.outing_refusal(lead, questions) is not none { continue }
      var after = copy agency
      after.follow(lead, questions)
      if least_paid(after, case) is some(paid) { bills.push(agency.purse - after.purse + paid) }
    }
  }

  bills.min()
}

// The facts come from a corner of the board, so that they often share a row or a column.
type Corner = Int where 0 <= it < 4
type Spots = List<(Corner, Corner)> where it.size <= 4
type DaysToSpare = Int where 0 <= it <= 4

fn question_at(spot: (Corner, Corner)) -> Question {
  Question { villager: Villager.all[spot.0], topic: Topic.all[spot.1] }
}

test "a proof's price is the least that wins its case in real play" (
  number: SeasonNumber,
  first: (Corner, Corner),
  others: Spots,
  known: (Corner, Corner),
  days_to_spare: DaysToSpare,
) {
  set_time_limit(120s)

  // The first case's fee pays for everything, so that the purse is never in the way.
  questions = Set.of([question_at(first)] + others.map(spot => question_at(spot))).keys()
  case = Case { ..trophies, deadline: 2 + days_to_spare, proofs: [questions.first_items(4).list()] }
  windfall = Case { ..trophies, story: :tuba, fee: 500, proofs: [[neds_shed]] }
  var agency = Agency(Season { ..deal(number), cases: [windfall, case] })
  agency.follow(:interview(:ned), [neds_shed])
  agency.end_day()
  for fitting in [Fitting.bicycle, :teapot, :ticket] {
    if each(false, true) { agency.install(fitting) }
  }

  if each(false, true) {
    agency.follow(:archive(question_at(known).topic), [question_at(known)])
  }

  expect cost_to_finish(agency, case, case.proofs[0]) == least_paid(agency, case)
}
