// What it would take to finish a proof before its case goes cold.
import ./agency { Agency }
import ./facts { Question }
import ./leads { Lead, leads_to }
import ./season { Case, Proof }

part proofs/finishing

// An outing on some day to come, whether or not the agency could pay for it.
data Trip { lead: Lead, questions: List<Question> }

spec fn is_possible(agency: Agency, trip: Trip) -> Bool {
  trip.questions.size <= (if agency.owns(:bicycle) { 3 } else { 2 })
    and every asked in trip.questions { trip.lead.covers(asked) }
}

spec fn bill(agency: Agency, trips: [Trip]) -> Int {
  trips.sum(trip => trip.questions.sum(asked => agency.price(trip.lead, asked)))
}

// With one trip a day, starting as soon as they can, the whole proof is up by the deadline.
spec fn finishes(agency: Agency, case: Case, proof: Proof, trips: [Trip]) -> Bool {
  first_day = if agency.has_been_out { agency.day + 1 } else { agency.day }
  first_day + trips.size - 1 <= case.deadline
    and (every trip in trips { is_possible(agency, trip) })
    and every needed in proof {
      agency.pins.has(needed) or any trip in trips { trip.questions.has(needed) }
    }
}

// The least that finishes a proof in time with the fittings that are owned, or none if it's too
// late.
pub fn cost_to_finish(agency: Agency, case: Case, proof: Proof) -> Int? {
  require agency.day <= case.deadline

  // Nobody is quoted a price that can't be had.
  claim if result is some(cost) {
    any trips: List<Trip> {
      finishes(agency, case, proof, trips) and bill(agency, trips) == cost
    }
  }

  // Nobody is told that it's too late when it isn't, or quoted more than they need to pay.
  claim every trips: List<Trip> {
    if finishes(agency, case, proof, trips) { result is some(cost) and cost <= bill(agency, trips) }
  }

  outings = case.deadline - agency.day + (if agency.has_been_out { 0 } else { 1 })
  wanted = Set.of(agency.missing(proof)).keys()
  prove every trips: List<Trip> {
    finishes(agency, case, proof, trips) == gathers(agency, wanted, outings, trips)
  }

  best = try cheapest_trips(agency, wanted, outings)
  quote(agency, best)
}

fn quote(agency: Agency, trips: [Trip]) -> Int {
  claim result == bill(agency, trips)

  trips.sum(trip => agency.quote(trip.lead, trip.questions))
}

spec fn gathers(agency: Agency, wanted: [Question], outings: Int, trips: [Trip]) -> Bool {
  trips.size <= outings
    and (every trip in trips { is_possible(agency, trip) })
    and every needed in wanted {
      any trip in trips { trip.questions.has(needed) }
    }
}

// Some trip has to ask the first question, so this tries each one that could. A proof has at most
// four facts, so there are few to try.
fn cheapest_trips(agency: Agency, wanted: [Question], outings: Int) -> List<Trip>? {
  proved require outings >= 0 and wanted.all_distinct(question => question)
  claim if result is some(trips) { gathers(agency, wanted, outings, trips) }
  claim every trips: List<Trip> {
    if gathers(agency, wanted, outings, trips) {
      result is some(best) and bill(agency, best) <= bill(agency, trips)
    }
  }

  if wanted.is_empty() { return [] }
  if outings == 0 { return none }
  var ways = List<List<Trip>>()
  options = first_trips(agency, wanted)
  for index, trip in options {
    invariant every way in ways { gathers(agency, wanted, outings, way) }
    invariant every tried in options[..index] {
      every rest: List<Trip> {
        if gathers(agency, left_after(tried, wanted), outings - 1, rest) {
          any way in ways {
            bill(agency, way) <= bill(agency, [tried]) + bill(agency, rest)
          }
        }
      }
    }

    left = wanted.filter(question => not trip.questions.has(question))
    later = cheapest_trips(agency, left, outings - 1) else continue
    proof trip_joins(agency, wanted, outings, trip, later)
    ways.push([trip] + later)
  }

  prove every trips: List<Trip> {
    if gathers(agency, wanted, outings, trips) {
      any way in ways { bill(agency, way) <= bill(agency, trips) }
    }
  } by {
    trips_split(agency, wanted, outings, trips)
  }

  ways.min_by(trips => quote(agency, trips))
}

// Every trip that asks the first of these questions, and nothing that isn't wanted.
fn first_trips(agency: Agency, wanted: [Question]) -> List<Trip> {
  proved require not wanted.is_empty() and wanted.all_distinct(question => question)
  claim every trip in result { is_possible(agency, trip) }
  claim every trip: Trip {
    if is_possible(agency, trip) and trip.questions.has(wanted[0]) {
      result.has(trimmed(trip, wanted))
    }
  }

  choices = selections(wanted[1..]).map(others => [wanted[0]] + others)
  trips = leads_to(wanted[0]).flat_map(lead => choices.map(questions => Trip { lead, questions }))
  prove every trip: Trip {
    if is_possible(agency, trip) and trip.questions.has(wanted[0]) {
      trips.has(trimmed(trip, wanted)) and is_possible(agency, trimmed(trip, wanted))
    }
  } by {
    trimming_is_free(agency, trip, wanted)
    prove choices.has(trimmed(trip, wanted).questions)
  }

  trips.filter(
    trip => trip.questions.size <= agency.questions_per_outing()
      and trip.questions.all(question => trip.lead.covers(question))
  )
}

// Every choice of some, all or none of the questions.
fn selections(questions: [Question]) -> List<List<Question>> {
  claim every kept: List<Question> { result.has(questions.filter(question => kept.has(question))) }

  first = questions.first() else return [[]]
  others = selections(questions[1..])
  others + others.map(chosen => [first] + chosen)
}
