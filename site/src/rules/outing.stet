// Planning an outing, before any money is spent.
import ./agency { Agency }
import ./facts { Question }
import ./leads { Lead, leads_to }
import ./season { Case }

pub data Outing { lead: Lead, questions: List<Question>, cost: Int, proves: List<Case> }

// The cheapest way to ask these questions, or none if no single lead covers them.
pub fn plan_outing(agency: Agency, questions: [Question]) -> Outing? {
  claim (result is none)
    == (questions.is_empty() or not any lead: Lead { covers_all(lead, questions) })

  // The button's figure is what `follow` charges, and no other lead would charge less.
  claim if result is some(outing) {
    outing.questions == questions
      and covers_all(outing.lead, questions)
      and outing.cost == agency.quote(outing.lead, questions)
  }

  claim if result is some(outing) {
    every lead: Lead {
      if covers_all(lead, questions) {
        outing.cost <= questions.sum(asked => agency.price(lead, asked))
      }
    }
  }

  // Nobody is promised a case that the outing wouldn't prove.
  claim if result is some(outing) {
    every case in outing.proves {
      agency.is_open(case) and any proof in case.proofs {
        every needed in proof { agency.pins.has(needed) or questions.has(needed) }
      }
    }
  }

  lead = try cheapest_lead(agency, questions)
  proves = agency.unproved_cases().filter(
    case => case.proofs.any(proof => agency.missing(proof).all(question => questions.has(question)))
  )
  Outing { lead, questions, cost: agency.quote(lead, questions), proves }
}

spec fn covers_all(lead: Lead, questions: [Question]) -> Bool {
  every question in questions { lead.covers(question) }
}

fn cheapest_lead(agency: Agency, questions: [Question]) -> Lead? {
  leads_to(try questions.first())
    .filter(lead => questions.all(question => lead.covers(question)))
    .min_by(lead => agency.quote(lead, questions))
}

// What a fact would cost on the outing that picking it leads to, so that the tags add up to the
// bill.
pub fn tag_price(agency: Agency, picks: [Question], question: Question) -> Int {
  others = picks.filter(pick => pick != question)
  lead = cheapest_lead(agency, toggle(agency, others, question)) else panic("picks share a lead")
  agency.price(lead, question)
}

// Picks a question, or puts it back. The oldest picks make way if they can't share its outing.
pub fn toggle(agency: Agency, picks: [Question], question: Question) -> List<Question> {
  if picks.has(question) { return picks.filter(pick => pick != question) }
  var kept: List<Question> = [question]
  for pick in reverse picks {
    if kept.size == agency.questions_per_outing() { break }
    kept.push(pick)
    if cheapest_lead(agency, kept) is none { _ = kept.pop() }
  }

  kept.reversed()
}
