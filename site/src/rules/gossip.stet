// The hints that an agency has about which facts are worth buying.
import ./agency { Agency }
import ./facts { Question }
import ./finishing { cost_to_finish }

// Gossip is a rough but honest guide to how many future cases could use a fact.
pub table Gossip | flames: Int | words: Str {
  silent         | 0           | "no future case"
  murmur         | 1           | "1 to 3 future cases"
  chatter        | 2           | "4 to 6 future cases"
  uproar         | 3           | "7 or more future cases"
}

table gossip_for(demand: Int) -> Gossip {
  0     => :silent
  1..=3 => :murmur
  4..=6 => :chatter
  else  => :uproar
}

pub fn gossip_about(agency: Agency, question: Question) -> Gossip {
  gossip_for(agency.season.demand_after(agency.day, question))
}

// The exact number of future cases, which only an agency with a telephone knows.
pub fn overheard(agency: Agency, question: Question) -> Int? {
  if agency.owns(:telephone) { agency.season.demand_after(agency.day, question) } else { none }
}

// A client only counts if the fact is in a proof that can still be finished in time.
pub fn clients_wanting(agency: Agency, question: Question) -> Int {
  agency.unproved_cases().count(
    case => case.proofs.any(
      proof => proof.has(question) and cost_to_finish(agency, case, proof) is not none
    )
  )
}
