// An agency is all that play can change: the board, the cases, the purse, the hunt for the mole and
// the calendar. Only this file can change one, so its claims hold for the page. What's always true
// comes first, below the type, and then each kind of move with what it needs.
//
// The code uses named constants, but the claims and spec functions give bare figures on purpose, so
// that a slip in a constant fails a proof. Day 14 is the last, and day 15 is the fête.
import ./facts { Fact, Question, Villager, contradicts }
import ./fittings { Fitting, discount }
import ./leads { Lead }
import ./mole { TipOff, clears }
import ./season { Case, Proof, Season, last_day }
import ./stories { Story }

pub const starting_purse = 40

// A day without an outing is spent on an odd job, so an agency with no money is never stuck.
pub const odd_job_pay = 3

const cases_to_accuse = 5
pub const damages = 30
pub const reward_per_day = 5

pub data Pin { fact: Fact, lead: Lead, day: Int, paid: Int }
pub data Purchase { fitting: Fitting, day: Int }
pub data Closure { case: Case, proof: Proof, day: Int }

// `gain` is the reward, or the damages as a loss.
pub data Accusation { villager: Villager, day: Int, is_right: Bool, gain: Int }

pub type Refusal =
  | season_over
  | already_been_out
  | nothing_asked
  | too_many_questions
  | wrong_lead
  | asked_twice
  | too_poor
  | not_open
  | not_proved
  | already_owned
  | mole_caught
  | too_few_cases
  | accused_today
  | accused_before

pub type Agency {
  pub readonly season: Season,
  pub readonly day: Int = 1,
  pub readonly purse: Int = starting_purse,
  pub readonly pins: Map<Question, Pin> = Map(),
  pub readonly closures: Map<Story, Closure> = Map(),
  pub readonly purchases: List<Purchase> = [],
  pub readonly accusations: Map<Villager, Accusation> = Map(),
  pub readonly crossed_off: Set<Villager> = Set(),
  pub readonly odd_job_days: List<Int> = [],
  pub readonly has_been_out: Bool = false,
}
  // --- The board ---
  // Every fact on the board is true, and none contradicts another.
  claim every question, pin in @pins { pin.fact == @season.truth.fact(question) }
  claim every _, a in @pins {
    every _, b in @pins { not contradicts(a.fact, b.fact) }
  }
  // There's one outing a day, so facts that share a date came from the same lead.
  claim every _, a in @pins {
    every _, b in @pins { a.day != b.day or a.lead == b.lead }
  }
  claim @has_been_out == went_out_on(@pins, @day)

  // --- The cases ---
  // A closed case has every fact of one of its listed proofs on the board.
  claim every _, closure in @closures {
    closure.case.proofs.has(closure.proof)
      and every question in closure.proof { @pins.has(question) }
  }
  // A case that was proved before it arrived is never credited to a fact that was bought later.
  claim every _, closure in @closures {
    if any proof in closure.case.proofs { was_up_before(@pins, proof, closure.case.arrives) } {
      was_up_before(@pins, closure.proof, closure.case.arrives)
    }
  }
  // No case is closed on an empty board.
  claim every _, closure in @closures {
    any question in closure.proof { @pins.has(question) }
  }
  // A case is closed at most once, since it's filed under its story, and never late or early.
  claim every story, closure in @closures {
    closure.case.story == story
      and @season.cases.has(closure.case)
      and closure.case.arrives <= closure.day <= closure.case.deadline
  }
  // No case goes cold if one of its proofs was on the board in time.
  claim every case in @season.cases {
    @day <= case.deadline
      or @closures.has(case.story)
      or every proof in case.proofs { not was_up_before(@pins, proof, case.deadline + 1) }
  }

  // --- The purse ---
  // The purse has had each closed case's fee once, and has paid for each fact once.
  claim @purse
    == 40
      + @odd_job_days.size * 3
      + total_fees(@closures)
      + total_gains(@accusations)
      - total_paid(@pins)
      - @purchases.sum(purchase => Int(purchase.fitting.cost))
  // However it was come by, no fact has cost more than its list price, and nobody is in debt.
  claim every question, pin in @pins { 0 < pin.paid <= @season.price(question) }
  claim @purse >= 0
  // No fitting is sold twice.
  claim every fitting: Fitting {
    @purchases.count(purchase => purchase.fitting == fitting) <= 1
  }
  // An odd job was paid once for each past day that had no outing, and for no other day.
  claim every day: Int {
    @odd_job_days.count(it => it == day)
      == if 1 <= day < @day and not went_out_on(@pins, day) { 1 } else { 0 }
  }

  // --- The mole ---
  // Nobody is accused twice, since it's filed under their name. So the reward is paid at most once,
  // and only for the real mole.
  claim every villager, accusation in @accusations {
    accusation.villager == villager
      and accusation.is_right == (villager == @season.plot.mole)
      and accusation.gain == if accusation.is_right { 5 * (15 - accusation.day) } else { -30 }
  }
  // Nobody profits by accusing the innocent. This follows from the claim above, and is a second
  // check on purpose, in case the same slip is made in that formula and in the code.
  claim every villager, accusation in @accusations {
    accusation.gain < 0 or villager == @season.plot.mole
  }
  // There's one accusation a day, and none after the mole is caught.
  claim every first, a in @accusations {
    every second, b in @accusations {
      first == second or (a.day != b.day and (not a.is_right or b.day < a.day))
    }
  }

  // --- The calendar ---
  // Nothing is dated in the future, or outside the season.
  claim 1 <= @day <= 15
  claim every _, pin in @pins { 1 <= pin.day <= min(@day, 14) }
  claim every _, closure in @closures { closure.day <= @day }
  claim every purchase in @purchases { 1 <= purchase.day <= min(@day, 14) }
  claim every _, accusation in @accusations { 1 <= accusation.day <= min(@day, 14) }

  // --- Every move ---
  // No move, even one that's added later, takes down a fact, reopens a case, withdraws an
  // accusation or turns back the calendar. That's what stops a second charge, fee or reward. Nor
  // does it backdate a fact or a closure, which would rewrite a cold case.
  claim every method { carries_on(old self, self) }
  // Nothing changes once the season is over.
  claim every method {
    if old @day > 14 { identical(self, old self) }
  }

pub spec fn carries_on(before: Agency, after: Agency) -> Bool {
  identical(after.season, before.season)
    and after.day >= before.day
    and (every question, pin in before.pins { after.pins.get(question) == pin })
    and (every story, closure in before.closures { after.closures.get(story) == closure })
    and (every villager, made in before.accusations { after.accusations.get(villager) == made })
    and (every question, pin in after.pins { before.pins.has(question) or pin.day >= before.day })
    and (every story, closure in after.closures {
      before.closures.has(story) or closure.day >= before.day
    })
}

spec fn went_out_on(pins: Map<Question, Pin>, day: Int) -> Bool {
  any _, pin in pins { pin.day == day }
}

spec fn was_up_before(pins: Map<Question, Pin>, proof: Proof, day: Int) -> Bool {
  every question in proof { pins.get(question) is some(pin) and pin.day < day }
}

spec fn total_paid(pins: Map<Question, Pin>) -> Int { pins.values().sum(pin => pin.paid) }

spec fn total_fees(closures: Map<Story, Closure>) -> Int {
  closures.values().sum(closure => closure.case.fee)
}

spec fn total_gains(accusations: Map<Villager, Accusation>) -> Int {
  accusations.values().sum(accusation => accusation.gain)
}

pub fn Agency.new(take season: Season) -> Agency {
  claim identical(result.season, season) and result.day == 1 and result.purse == 40
  claim result.pins.is_empty() and result.closures.is_empty() and result.purchases.is_empty()
  claim result.accusations.is_empty() and result.crossed_off.is_empty()

  Agency { season }
}

pub fn Agency.is_over(self) -> Bool {
  claim result == (@day > 14)

  @day > last_day
}

// --- Fittings ---

pub fn Agency.owns(self, fitting: Fitting) -> Bool {
  claim result == any purchase in @purchases { purchase.fitting == fitting }

  @purchases.any(purchase => purchase.fitting == fitting)
}

pub spec fn may_install(agency: Agency, fitting: Fitting) -> Bool {
  agency.day <= 14 and not agency.owns(fitting) and fitting.cost <= agency.purse
}

pub fn Agency.fitting_refusal(self, fitting: Fitting) -> Refusal? {
  claim (result is none) == may_install(self, fitting)

  if @is_over() { return :season_over }
  if @owns(fitting) { return :already_owned }
  if fitting.cost > @purse { return :too_poor }
  none
}

pub fn Agency.install(edit self, fitting: Fitting) {
  claim succeeds == may_install(old self, fitting)
  claim if fails { identical(self, old self) } else { @purse == old @purse - fitting.cost }
  claim if succeeds {
    @owns(fitting) and @purchases == old @purchases + [Purchase { fitting, day: @day }]
  }

  claim identical(self, Agency { ..old self, purse: @purse, purchases: @purchases })

  if @fitting_refusal(fitting) is some(reason) { fail reason }
  @purchases.push(Purchase { fitting, day: @day })
  @purse -= fitting.cost
}

// --- Outings ---

pub fn Agency.questions_per_outing(self) -> Int {
  if @owns(:bicycle) { 3 } else { 2 }
}

pub fn Agency.price(self, lead: Lead, question: Question) -> Int {
  claim @season.price(question) - result == match lead {
    :interview(_) if @owns(:teapot) => 2
    :archive(_) if @owns(:ticket) => 2
    else => 0
  }

  @season.price(question) - (if @owns(lead.discounted_by()) { discount } else { 0 })
}

pub fn Agency.quote(self, lead: Lead, questions: [Question]) -> Int {
  questions.sum(question => @price(lead, question))
}

// An outing asks a few new questions from one column or one row, which the agency can pay for.
pub spec fn may_follow(agency: Agency, lead: Lead, questions: [Question]) -> Bool {
  are_in_line = match lead {
    :interview(villager) => every asked in questions { asked.villager == villager }
    :archive(topic) => every asked in questions { asked.topic == topic }
  }

  are_new = every index, asked in questions {
    not agency.pins.has(asked) and not questions[..index].has(asked)
  }

  agency.day <= 14
    and not agency.has_been_out
    and 1 <= questions.size <= (if agency.owns(:bicycle) { 3 } else { 2 })
    and are_in_line
    and are_new
    and questions.sum(asked => agency.price(lead, asked)) <= agency.purse
}

pub fn Agency.outing_refusal(self, lead: Lead, questions: [Question]) -> Refusal? {
  claim (result is none) == may_follow(self, lead, questions)

  if @is_over() { return :season_over }
  if @has_been_out { return :already_been_out }
  if questions.is_empty() { return :nothing_asked }
  if questions.size > @questions_per_outing() { return :too_many_questions }
  if not questions.all(question => lead.covers(question)) { return :wrong_lead }
  if questions.any(question => @pins.has(question)) or has_repeat(questions) { return :asked_twice }
  if @quote(lead, questions) > @purse { return :too_poor }
  none
}

fn has_repeat(questions: [Question]) -> Bool {
  for index, question in questions {
    if questions[..index].has(question) { return true }
  }

  false
}

// Makes the day's outing, and pins up the answers.
pub fn Agency.follow(edit self, lead: Lead, questions: [Question]) {
  claim succeeds == may_follow(old self, lead, questions)
  claim if fails { identical(self, old self) }
  claim if succeeds {
    @has_been_out and @purse == old @purse - old @quote(lead, questions)
  }

  claim if succeeds {
    every asked in questions { @pins.has(asked) and not (old @pins).has(asked) }
  }

  // Only what was asked is pinned up, each with today's date and its own price.
  claim every question, pin in @pins {
    if not (old @pins).has(question) {
      questions.has(question) and pin.day == @day and pin.paid == @price(lead, question)
    }
  }

  claim every question, pin in old @pins { @pins.get(question) == pin }
  claim identical(self, Agency {
    ..old self,
    purse: @purse,
    pins: @pins,
    has_been_out: @has_been_out,
  })

  if @outing_refusal(lead, questions) is some(reason) { fail reason }
  for index, question in questions {
    invariant identical(@season, old @season)
    invariant @purse == old @purse - (old self).quote(lead, questions[..index])
    invariant @purse + total_paid(@pins) == old (@purse + total_paid(@pins))
    invariant @has_been_out == (index > 0)
    invariant every _, pin in @pins { pin.day != @day or pin.lead == lead }
    invariant every asked: Question {
      @pins.has(asked) == ((old @pins).has(asked) or questions[..index].has(asked))
    }

    // Today's pins don't change what was up on an earlier day.
    invariant every proof: Proof {
      every day in 1..=@day {
        was_up_before(@pins, proof, day) == was_up_before(old @pins, proof, day)
      }
    }

    paid = @price(lead, question)
    @pins[question] = Pin { fact: @season.truth.fact(question), lead, day: @day, paid }
    @purse -= paid
    @has_been_out = true
  }
}

// --- Cases ---

pub fn Agency.is_open(self, case: Case) -> Bool {
  case.is_current(@day) and not @closures.has(case.story)
}

pub fn Agency.open_cases(self) -> List<Case> { @season.cases.filter(case => @is_open(case)) }

// The open cases that still need facts.
pub fn Agency.unproved_cases(self) -> List<Case> {
  @open_cases().filter(case => not @can_close(case))
}

pub fn Agency.is_cold(self, case: Case) -> Bool {
  case.deadline < @day and not @closures.has(case.story)
}

// The facts of a proof that aren't on the board yet.
pub fn Agency.missing(self, proof: Proof) -> List<Question> {
  proof.filter(question => not @pins.has(question))
}

// A proof that was all on the board before the client had even called.
pub fn Agency.proof_in_hand(self, case: Case) -> Proof? {
  case.proofs.first_where(
    proof => proof.all(question => @pins.get(question) is some(pin) and pin.day < case.arrives)
  )
}

pub fn Agency.finished_proof(self, case: Case) -> Proof? {
  if @proof_in_hand(case) is some(proof) { return proof }
  case.proofs.first_where(proof => proof.all(question => @pins.has(question)))
}

pub spec fn may_close(agency: Agency, case: Case) -> Bool {
  is_proved = any proof in case.proofs {
    every question in proof { agency.pins.has(question) }
  }

  is_proved and case.arrives <= agency.day <= case.deadline and not agency.closures.has(case.story)
}

pub fn Agency.can_close(self, case: Case) -> Bool {
  claim result == may_close(self, case)

  @is_open(case) and @finished_proof(case) is not none
}

// Closes a case and collects its fee.
pub fn Agency.close(edit self, case: Case) {
  claim succeeds == (old @season.cases.has(case) and may_close(old self, case))
  claim if fails { identical(self, old self) }
  claim if succeeds {
    @purse == old @purse + case.fee and @closures.get(case.story)?.day == @day
  }

  claim identical(self, Agency { ..old self, purse: @purse, closures: @closures })
  claim every story, closure in old @closures { @closures.get(story) == closure }

  if not @season.cases.has(case) or not @is_open(case) { fail Refusal.not_open }
  proof = @finished_proof(case) else fail Refusal.not_proved
  @closures[case.story] = Closure { case, proof, day: @day }
  @purse += case.fee
}

// --- The mole ---

// One for each closed case, in the order that they were earned. Sorting them could hint at whose
// the cards are.
pub fn Agency.tip_offs(self) -> List<TipOff> {
  claim result.size == @closures.size
  claim every case in @season.cases {
    result.has(@season.tip_off(case)) == @closures.has(case.story)
  }

  claim every tip_off in result { not clears(@season.truth, tip_off, @season.plot.mole) }

  @closures.values().map(closure => @season.tip_off(closure.case))
}

// The day on which the mole was caught, if they have been.
pub fn Agency.caught_on(self) -> Int? {
  claim result == @accusations.get(@season.plot.mole)?.day

  @accusations.values().first_where(accusation => accusation.is_right)?.day
}

pub fn Agency.reward(self) -> Int { reward_per_day * (last_day - @day + 1) }

// This goes only by what the player has seen, so a refusal is no clue to who the mole is.
spec fn may_accuse_someone(agency: Agency) -> Bool {
  agency.day <= 14
    and agency.closures.size >= 5
    and agency.purse >= 30
    and every _, made in agency.accusations { not made.is_right and made.day != agency.day }
}

pub spec fn may_accuse(agency: Agency, villager: Villager) -> Bool {
  may_accuse_someone(agency) and not agency.accusations.has(villager)
}

// Why nobody at all can be accused just now.
pub fn Agency.accusing_refusal(self) -> Refusal? {
  claim (result is none) == may_accuse_someone(self)

  if @caught_on() is not none { return :mole_caught }
  if @is_over() { return :season_over }
  if @closures.size < cases_to_accuse { return :too_few_cases }
  if @accusations.any((_, accusation) => accusation.day == @day) { return :accused_today }
  if @purse < damages { return :too_poor }
  none
}

pub fn Agency.accuse(edit self, villager: Villager) {
  claim succeeds == may_accuse(old self, villager)
  claim if fails { identical(self, old self) }
  claim if succeeds {
    @purse - old @purse == if villager == @season.plot.mole { 5 * (15 - @day) } else { -30 }
  }

  claim if succeeds { @accusations.get(villager)?.day == @day }
  claim every other: Villager {
    other == villager or @accusations.get(other) == (old @accusations).get(other)
  }

  // It uses no outing, closes no case, and takes nothing off sale.
  claim identical(self, Agency { ..old self, purse: @purse, accusations: @accusations })

  if @accusing_refusal() is some(reason) { fail reason }
  if @accusations.has(villager) { fail Refusal.accused_before }
  is_right = villager == @season.plot.mole
  gain = if is_right { @reward() } else { -damages }
  @accusations[villager] = Accusation { villager, day: @day, is_right, gain }
  @purse += gain
}

// Crosses a villager off, or rubs the cross out. No rule reads these notes.
pub fn Agency.pencil(edit self, villager: Villager) {
  claim succeeds == (old @day <= 14)
  claim every other: Villager {
    (@crossed_off.has(other) != (old @crossed_off).has(other)) == (succeeds and other == villager)
  }

  claim identical(self, Agency { ..old self, crossed_off: @crossed_off })

  if @is_over() { fail Refusal.season_over }
  if @crossed_off.has(villager) {
    _ = @crossed_off.swap_remove(villager)
  } else {
    @crossed_off.add(villager)
  }
}

// --- The night ---

// Collects any fees that are waiting, and goes on to the next day.
pub fn Agency.end_day(edit self) {
  claim if succeeds { @day == old @day + 1 } else { identical(self, old self) }
  claim succeeds == (old @day <= 14)
  claim identical(@pins, old @pins) and identical(@purchases, old @purchases)
  claim identical(@accusations, old @accusations) and identical(@crossed_off, old @crossed_off)
  claim every story, closure in old @closures { @closures.get(story) == closure }

  claim every story, closure in @closures { (old @closures).has(story) or closure.day == old @day }

  // The night pays its cases' fees, and £3 if there was no outing. Tomorrow has an outing again.
  claim if succeeds {
    fees = total_fees(@closures) - total_fees(old @closures)
    @purse == old @purse + fees + (if old @has_been_out { 0 } else { 3 }) and not @has_been_out
  }

  // Nobody who has the proof in time loses a fee by forgetting to ask for it.
  claim if succeeds {
    every case in @season.cases {
      if (old self).can_close(case) { @closures.has(case.story) }
    }
  }

  if @is_over() { fail Refusal.season_over }
  for case in copy @season.cases {
    if @can_close(case) { @close(case) }
  }

  if not @has_been_out {
    @odd_job_days.push(@day)
    @purse += odd_job_pay
  }

  @day += 1
  @has_been_out = false
}
