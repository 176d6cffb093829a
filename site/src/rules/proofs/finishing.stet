// Why the search misses nothing. Any trips that gather some questions can start with the one that
// asks the first of them, and that one needn't ask anything that isn't wanted.
part of finishing

spec fn trimmed(trip: Trip, wanted: [Question]) -> Trip {
  Trip { lead: trip.lead, questions: wanted.filter(question => trip.questions.has(question)) }
}

spec fn left_after(trip: Trip, wanted: [Question]) -> [Question] {
  wanted.filter(question => not trip.questions.has(question))
}

proof fn fewer_cost_less(agency: Agency, lead: Lead, few: [Question], many: [Question]) {
  require few.all_distinct(question => question) and every question in few { many.has(question) }
  claim few.size <= many.size
  claim few.sum(asked => agency.price(lead, asked)) <= many.sum(asked => agency.price(lead, asked))

  if few.first() is some(first) and many.find(first) is some(at) {
    fewer_cost_less(agency, lead, few[1..], many.without(at))
  }
}

proof fn trimming_is_free(agency: Agency, trip: Trip, wanted: [Question]) {
  require is_possible(agency, trip) and wanted.all_distinct(question => question)
  claim is_possible(agency, trimmed(trip, wanted))
  claim bill(agency, [trimmed(trip, wanted)]) <= bill(agency, [trip])

  fewer_cost_less(agency, trip.lead, trimmed(trip, wanted).questions, trip.questions)
}

proof fn trip_joins(agency: Agency, wanted: [Question], outings: Int, trip: Trip, rest: [Trip]) {
  require is_possible(agency, trip) and gathers(agency, left_after(trip, wanted), outings - 1, rest)
  claim gathers(agency, wanted, outings, [trip] + rest)
  claim bill(agency, [trip] + rest) == bill(agency, [trip]) + bill(agency, rest)
}

spec fn opener(trips: [Trip], wanted: [Question]) -> Int {
  trips.find_where(trip => trip.questions.has(wanted[0])) else 0
}

proof fn trips_split(agency: Agency, wanted: [Question], outings: Int, trips: [Trip]) {
  require not wanted.is_empty() and wanted.all_distinct(question => question)
  require gathers(agency, wanted, outings, trips)

  spec at = opener(trips, wanted)
  claim 0 <= at < trips.size
    and is_possible(agency, trips[at])
    and trips[at].questions.has(wanted[0])
  claim gathers(
    agency,
    left_after(trimmed(trips[at], wanted), wanted),
    outings - 1,
    trips.without(at),
  )
  claim bill(agency, [trimmed(trips[at], wanted)]) + bill(agency, trips.without(at))
    <= bill(agency, trips)

  trimming_is_free(agency, trips[at], wanted)
}
