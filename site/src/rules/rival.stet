// The rival agency plays the same season by the same rules, and knows only what the player could.
// It never buys a fitting or plans beyond today's outing, so it can be beaten.
import ./agency { Agency, odd_job_pay }
import ./facts { all_questions }
import ./gossip { gossip_about }
import ./outing { Outing, plan_outing }
import ./season { Season }

pub const name = "Snoop & Daughter"

const pounds_per_flame = 2

pub fn play(take season: Season) -> Agency {
  var agency = Agency(season)
  while not agency.is_over() {
    play_day(edit agency) catch _ { panic("the rival only makes moves that are allowed") }
  }

  agency
}

fn play_day(edit agency: Agency) {
  if best_outing(agency) is some(outing) { agency.follow(outing.lead, outing.questions) }
  agency.end_day()
}

fn best_outing(agency: Agency) -> Outing? {
  possible_outings(agency)
    .filter(outing => outing.cost <= agency.purse and worth(agency, outing) > odd_job_pay)
    .max_by(outing => worth(agency, outing))
}

fn possible_outings(agency: Agency) -> List<Outing> {
  unknown = agency.missing(all_questions)
  var outings = unknown.filter_map(question => plan_outing(agency, [question]))
  for index, second in unknown {
    outings += unknown[..index].filter_map(first => plan_outing(agency, [first, second]))
  }

  outings
}

// Unlike a tag's badge, the rival counts a client even if it's too late to help them.
fn worth(agency: Agency, outing: Outing) -> Int {
  promise = outing.questions.sum(
    question => pounds_per_flame * gossip_about(agency, question).flames
      + agency.unproved_cases().count(case => case.wants(question))
  )
  outing.proves.sum(case => case.fee) + promise - outing.cost
}
