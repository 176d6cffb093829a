// A season is everything that's settled before play begins: the truth, the prices, the cases and
// the mole.
import ./facts { Question, Truth, Villager }
import ./mole { Plot, TipOff, clears, tip_off_count }
import ./stories { Story }

pub const last_day = 14

// A proof is a set of facts that would close a case, named by the questions that they answer. An
// empty one would close its case with nothing on the board.
pub type Proof = List<Question> where not it.is_empty()

// A case is on the board from the day that it arrives until the end of its deadline.
pub data Case {
  key story: Story,
  culprit: Villager,
  fee: Int,
  arrives: Int,
  deadline: Int,
  proofs: List<Proof>,
} where fee > 0 and 1 <= arrives <= deadline <= last_day and not proofs.is_empty()

pub fn Case.is_current(self, day: Int) -> Bool { @arrives <= day <= @deadline }

pub fn Case.wants(self, question: Question) -> Bool { @proofs.any(proof => proof.has(question)) }

pub type Price = Int where 5 <= it <= 12

// Moves and closed cases go by their stories, so no two cases may share one.
pub data Season { truth: Truth, prices: List<Price>, cases: List<Case>, plot: Plot }
  where prices.size == 30 and cases.size <= tip_off_count and have_their_own_stories(cases)

fn have_their_own_stories(cases: [Case]) -> Bool {
  every later in 0..cases.size {
    every earlier in 0..later { cases[earlier].story != cases[later].story }
  }
}

pub fn Season.price(self, question: Question) -> Price { @prices[question.index()] }

pub fn Season.tip_off(self, case: Case) -> TipOff {
  // Every tip-off is true, so none clears the mole.
  claim not clears(@truth, result, @plot.mole)

  position = @cases.find_where(it => it.story == case.story) else panic("it's one of this season's")
  @plot.tip_off(@truth, position)
}

pub proof fn tip_offs_differ(season: Season, first: Case, second: Case) {
  require season.cases.has(first) and season.cases.has(second) and first != second
  claim season.tip_off(first) != season.tip_off(second)
}

// With all twenty tip-offs and the whole board, the mole is left, and nobody else is.
pub proof fn only_the_mole_is_left(season: Season, villager: Villager) {
  require season.cases.size == 20
  claim (any case in season.cases { clears(season.truth, season.tip_off(case), villager) })
    == (villager != season.plot.mole)

  if season.plot.first_card_of(villager) is some(position) {
    prove clears(season.truth, season.tip_off(season.cases[position]), villager)
  }
}

// How many of the cases that arrive after this day could use the fact.
pub fn Season.demand_after(self, day: Int, question: Question) -> Int {
  @cases.count(case => case.arrives > day and case.wants(question))
}
