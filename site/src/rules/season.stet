// A season is everything that's settled before play begins: the truth, the prices and the cases.
import ./facts { Question, Truth, Villager }
import ./stories { Story }

pub const last_day = 14

// A proof is a set of facts that would close a case, named by the questions that they answer. An
// empty one would close its case with nothing on the board.
pub type Proof = List<Question> where not it.is_empty()

// A case is on the board from the day that it arrives until the end of its deadline.
pub data Case {
  key story: Story,
  culprit: Villager,
  fee: Int,
  arrives: Int,
  deadline: Int,
  proofs: List<Proof>,
} where fee > 0 and 1 <= arrives <= deadline <= last_day and not proofs.is_empty()

pub fn Case.is_current(self, day: Int) -> Bool { @arrives <= day <= @deadline }

pub fn Case.wants(self, question: Question) -> Bool { @proofs.any(proof => proof.has(question)) }

pub type Price = Int where 5 <= it <= 12

// Moves and closed cases go by their stories, so no two cases may share one.
pub data Season { truth: Truth, prices: List<Price>, cases: List<Case> }
  where prices.size == 30 and have_their_own_stories(cases)

fn have_their_own_stories(cases: [Case]) -> Bool {
  every later in 0..cases.size {
    every earlier in 0..later { cases[earlier].story != cases[later].story }
  }
}

pub fn Season.price(self, question: Question) -> Price { @prices[question.index()] }

// How many of the cases that arrive after this day could use the fact.
pub fn Season.demand_after(self, day: Int, question: Question) -> Int {
  @cases.count(case => case.arrives > day and case.wants(question))
}
