// The cases that went cold, and how near each came. All of it is read off the agency's dated pins,
// so nothing more is saved, and a write-up can't change the game.
import ./agency { Agency, carries_on }
import ./facts { Fact, Question }
import ./season { Case, Proof }

// The latest deadline comes first, and ties go by title.
pub fn cold_cases(agency: Agency) -> List<Case> {
  claim is_permutation(
    result,
    agency.season.cases.filter(
      case => agency.day > case.deadline and not agency.closures.has(case.story)
    ),
  )

  claim every index in 1..result.size { may_precede(result[index - 1], result[index]) }

  agency.season.cases
    .filter(case => agency.is_cold(case))
    .sorted_by(case => (-case.deadline, case.story.title))
}

spec fn may_precede(first: Case, second: Case) -> Bool {
  first.deadline > second.deadline
    or (first.deadline == second.deadline and first.story.title <= second.story.title)
}

spec fn was_in_time(agency: Agency, case: Case, question: Question) -> Bool {
  agency.pins.get(question) is some(pin) and pin.day <= case.deadline
}

spec fn shortfall(agency: Agency, case: Case, proof: Proof) -> Int {
  proof.count(question => not was_in_time(agency, case, question))
}

pub fn was_missed(agency: Agency, case: Case, question: Question) -> Bool {
  claim result == not was_in_time(agency, case, question)

  pin = agency.pins.get(question) else return true
  pin.day > case.deadline
}

pub fn nearest_proof(agency: Agency, case: Case) -> Proof {
  // No proof had fewer facts missing, and each one that's listed before it had more.
  claim every other in case.proofs {
    shortfall(agency, case, result) <= shortfall(agency, case, other)
  }

  claim any position, listed in case.proofs {
    listed == result and every earlier in case.proofs[..position] {
      shortfall(agency, case, earlier) > shortfall(agency, case, result)
    }
  }

  case.proofs.min_by(proof => proof.count(question => was_missed(agency, case, question)))
    else panic("a case has a proof")
}

// Every move keeps `carries_on`, so nothing that's done later changes a write-up.
pub proof fn a_write_up_is_final(before: Agency, after: Agency, case: Case) {
  require carries_on(before, after) and cold_cases(before).has(case)
  claim cold_cases(after).has(case)
  claim nearest_proof(after, case) == nearest_proof(before, case)
  claim every question: Question {
    was_missed(after, case, question) == was_missed(before, case, question)
  }

  prove before.season.cases.has(case)
    and before.day > case.deadline
    and not before.closures.has(case.story)
  prove not after.closures.has(case.story)
  prove every question: Question {
    was_in_time(after, case, question) == was_in_time(before, case, question)
  }

  prove every proof in case.proofs {
    shortfall(after, case, proof) == shortfall(before, case, proof)
  }
}

// Nobody is shown a whole proof of a case that they weren't paid for.
pub proof fn something_was_missed(agency: Agency, case: Case) {
  require cold_cases(agency).has(case)
  claim any question in nearest_proof(agency, case) { was_missed(agency, case, question) }
}

// The fact, if a write-up may quote it. An unbought one would show whose card a tip-off is about,
// so it's kept back for as long as there's a mole to catch.
pub fn quotable_fact(agency: Agency, question: Question) -> Fact? {
  spec is_hunting = agency.day <= 14 and not agency.accusations.has(agency.season.plot.mole)
  claim (result is none) == (is_hunting and not agency.pins.has(question))
  claim if result is some(fact) { fact == agency.season.truth.fact(question) }

  if agency.is_over() or agency.caught_on() is not none {
    return agency.season.truth.fact(question)
  }

  agency.pins.get(question)?.fact
}
