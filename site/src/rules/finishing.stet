// What it would take to finish a proof before its case goes cold.
import ./agency { Agency }
import ./facts { Question }
import ./leads { Lead }
import ./outing { leads_to }
import ./season { Case, Proof }

// An outing on some day to come, whether or not the agency could pay for it.
data Trip { lead: Lead, questions: List<Question> }

spec fn is_possible(agency: Agency, trip: Trip) -> Bool {
  trip.questions.size <= (if agency.owns(:bicycle) { 3 } else { 2 })
    and every asked in trip.questions { trip.lead.covers(asked) }
}

spec fn bill(agency: Agency, trips: [Trip]) -> Int {
  trips.sum(trip => trip.questions.sum(asked => agency.price(trip.lead, asked)))
}

// With one trip a day, starting as soon as they can, the whole proof is up by the deadline.
spec fn finishes(agency: Agency, case: Case, proof: Proof, trips: [Trip]) -> Bool {
  first_day = if agency.has_been_out { agency.day + 1 } else { agency.day }
  first_day + trips.size - 1 <= case.deadline
    and (every trip in trips { is_possible(agency, trip) })
    and every needed in proof {
      agency.pins.has(needed) or any trip in trips { trip.questions.has(needed) }
    }
}

// The least that finishes a proof in time with the fittings that are owned, or none if it's too
// late.
pub fn cost_to_finish(agency: Agency, case: Case, proof: Proof) -> Int? {
  require agency.day <= case.deadline

  // Nobody is quoted a price that can't be had.
  claim if result is some(cost) {
    any trips: List<Trip> {
      finishes(agency, case, proof, trips) and bill(agency, trips) == cost
    }
  }

  // Nobody is told that it's too late when it isn't, or quoted more than they need to pay.
  claim every trips: List<Trip> {
    if finishes(agency, case, proof, trips) { result is some(cost) and cost <= bill(agency, trips) }
  }

  agency.missing(proof).sum(question => lowest_price(agency, question))
}

// What a fact costs from the cheaper of its two leads.
fn lowest_price(agency: Agency, question: Question) -> Int {
  [interview, archive] = leads_to(question)
  min(agency.price(interview, question), agency.price(archive, question))
}
