// The agency's board and purse. Only this file can change them, so its claims hold for the page.
import ./facts { Fact, Question, contradicts }
import ./leads { Lead }
import ./season { Season, last_day }

pub const starting_purse = 40
pub const facts_per_outing = 2

// A day without an outing is spent on an odd job, so an agency with no money is never stuck.
pub const odd_job_pay = 3

pub data Pin { fact: Fact, lead: Lead, day: Int, paid: Int }

pub type Refusal =
  | season_over
  | already_been_out
  | nothing_asked
  | too_many_questions
  | wrong_lead
  | asked_twice
  | too_poor

pub type Agency {
  pub readonly season: Season,
  pub readonly day: Int = 1,
  pub readonly purse: Int = starting_purse,
  pub readonly pins: Map<Question, Pin> = Map(),
  pub readonly odd_job_days: List<Int> = [],
  pub readonly has_been_out: Bool = false,
}
  // Every fact on the board is true, and none contradicts another.
  claim every question, pin in @pins { pin.fact == @season.truth.fact(question) }
  claim every _, a in @pins {
    every _, b in @pins { not contradicts(a.fact, b.fact) }
  }
  // The purse has paid for each fact once, and for nothing else.
  claim @purse == starting_purse + @odd_job_days.size * odd_job_pay - total_paid(@pins)
  claim @purse >= 0

spec fn total_paid(pins: Map<Question, Pin>) -> Int { pins.values().sum(pin => pin.paid) }

pub fn Agency.new(take season: Season) -> Agency { Agency { season } }

pub fn Agency.is_over(self) -> Bool { @day > last_day }

pub fn Agency.quote(self, questions: [Question]) -> Int {
  questions.sum(question => @season.price(question))
}

pub fn Agency.outing_refusal(self, lead: Lead, questions: [Question]) -> Refusal? {
  if @is_over() { return :season_over }
  if @has_been_out { return :already_been_out }
  if questions.is_empty() { return :nothing_asked }
  if questions.size > facts_per_outing { return :too_many_questions }
  if not questions.all(question => lead.covers(question)) { return :wrong_lead }
  if questions.any(question => @pins.has(question)) or has_repeat(questions) { return :asked_twice }
  if @quote(questions) > @purse { return :too_poor }
  none
}

fn has_repeat(questions: [Question]) -> Bool {
  for index, question in questions {
    if questions[..index].has(question) { return true }
  }

  false
}

// Makes the day's outing, and pins up the answers.
pub fn Agency.follow(edit self, lead: Lead, questions: [Question]) {
  claim succeeds == (old @outing_refusal(lead, questions) is none)
  claim if fails { identical(self, old self) }
  claim if succeeds { @purse == old @purse - old @quote(questions) }
  claim if succeeds {
    every asked in questions { @pins.has(asked) and not (old @pins).has(asked) }
  }

  claim every question, pin in old @pins { @pins.get(question) == pin }

  if @outing_refusal(lead, questions) is some(reason) { fail reason }
  for index, question in questions {
    invariant identical(@season, old @season)
    invariant @purse == old @purse - (old self).quote(questions[..index])
    invariant @purse + total_paid(@pins) == old (@purse + total_paid(@pins))
    invariant every asked: Question {
      @pins.has(asked) == ((old @pins).has(asked) or questions[..index].has(asked))
    }

    paid = @season.price(question)
    @pins[question] = Pin { fact: @season.truth.fact(question), lead, day: @day, paid }
    @purse -= paid
  }

  @has_been_out = true
}

pub fn Agency.end_day(edit self) {
  claim identical(@pins, old @pins)

  if @is_over() { fail Refusal.season_over }
  if not @has_been_out {
    @odd_job_days.push(@day)
    @purse += odd_job_pay
  }

  @day += 1
  @has_been_out = false
}
