// The agency's books, worked out from what it has done.
import ./agency { Accusation, Agency, Closure, Pin, Purchase, odd_job_pay, starting_purse }
import ./facts { Question }

pub data Entry { day: Int, item: Text, amount: Int }

pub fn ledger(agency: Agency) -> List<Entry> {
  claim total(result) == agency.purse

  // Each payment has one line, which bears its own day and amount, and there are no other lines.
  claim is_permutation(figures(result), payments(agency))

  savings: List<Entry> = [Entry { day: 1, item: "Life savings", amount: starting_purse }]
  fittings = agency.purchases.map(purchase_entry)
  facts = agency.pins.values().map(fact_entry)
  fees = agency.closures.values().map(fee_entry)
  accusations = agency.accusations.values().map(accusation_entry)
  jobs = agency.odd_job_days.map(odd_job_entry)
  prove total(fittings) == -agency.purchases.sum(purchase => Int(purchase.fitting.cost))
  prove total(facts) == -agency.pins.values().sum(pin => pin.paid)
  prove total(fees) == agency.closures.values().sum(closure => closure.case.fee)
  prove total(accusations) == agency.accusations.values().sum(accusation => accusation.gain)
  prove total(jobs) == agency.odd_job_days.size * odd_job_pay
  entries = savings + fittings + facts + fees + accusations + jobs
  prove figures(entries) == payments(agency)
  entries.sorted_by(entry => entry.day)
}

spec fn total(entries: [Entry]) -> Int { entries.sum(entry => entry.amount) }

spec fn figures(entries: [Entry]) -> [(Int, Int)] {
  entries.map(entry => (entry.day, entry.amount))
}

// The day and the amount of everything that has gone into the purse or out of it.
spec fn payments(agency: Agency) -> [(Int, Int)] {
  [(1, starting_purse)]
    + agency.purchases.map(purchase => (purchase.day, -Int(purchase.fitting.cost)))
    + agency.pins.values().map(pin => (pin.day, -pin.paid))
    + agency.closures.values().map(closure => (closure.day, closure.case.fee))
    + agency.accusations.values().map(accusation => (accusation.day, accusation.gain))
    + agency.odd_job_days.map(day => (day, odd_job_pay))
}

fn purchase_entry(purchase: Purchase) -> Entry {
  Entry { day: purchase.day, item: purchase.fitting.title, amount: -Int(purchase.fitting.cost) }
}

fn fact_entry(pin: Pin) -> Entry {
  Entry { day: pin.day, item: pin.fact.question.title(), amount: -pin.paid }
}

fn fee_entry(closure: Closure) -> Entry {
  Entry { day: closure.day, item: closure.case.story.title, amount: closure.case.fee }
}

fn accusation_entry(accusation: Accusation) -> Entry {
  words = if accusation.is_right { "Reward for unmasking" } else { "Damages to" }
  Entry {
    day: accusation.day,
    item: "{words} {accusation.villager.title}",
    amount: accusation.gain,
  }
}

const odd_jobs: List<Text> = [
  "Talked a cat out of a tree",
  "Found some spectacles, on the client's head",
  "Tailed a husband to the allotments",
  "Guarded a cooling pie",
  "Traced a funny smell",
]

fn odd_job_entry(day: Int) -> Entry {
  Entry { day, item: odd_jobs[day.floor_mod(odd_jobs.size)], amount: odd_job_pay }
}

// The purse at the start of the season, and then at the end of each day so far.
pub fn purse_by_day(agency: Agency) -> List<Int> {
  entries = ledger(agency)
  var purses: List<Int> = [starting_purse]
  for day in 1..agency.day {
    purses.push(entries.filter(entry => entry.day <= day).sum(entry => entry.amount))
  }

  purses
}

// Whether a whole proof was on the board before the client had even called.
pub fn was_free(agency: Agency, closure: Closure) -> Bool {
  agency.proof_in_hand(closure.case) is not none
}

pub fn times_used(agency: Agency, question: Question) -> Int {
  agency.closures.count((_, closure) => closure.proof.has(question))
}

pub fn best_buy(agency: Agency) -> Pin? {
  if agency.closures.is_empty() { return none }
  agency.pins.values().max_by(pin => (times_used(agency, pin.fact.question), -pin.paid))
}
