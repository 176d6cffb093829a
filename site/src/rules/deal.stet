// Deals a season from its number. The same number always gives the same season.
import random { Rng }
import ./facts { Question, Truth, Villager, all_questions }
import ./mole { Plot }
import ./season { Case, Price, Proof, Season, last_day }
import ./stories { Story, openers }

pub type SeasonNumber = Int where 1 <= it <= 9999, "Choose a number from 1 to 9999."

pub fn season_after(number: SeasonNumber) -> SeasonNumber { SeasonNumber.of(number + 1) else 1 }

// The board has room for this many cases, which take its places in turn.
pub const places = 6

const arrivals = [1, 1, 1, 2, 2, 3, 4, 5, 5, 6, 7, 7, 8, 9, 9, 10, 11, 12, 13, 13]

// How often each fact turns up in proofs, in no particular order. A few facts turn up everywhere,
// which is what makes the cases overlap.
const popularity = [
  16, 14, 12, 10, 9, 8, 7, 6, 5, 5, 4, 4, 3, 3, 3, 3, 2, 2, 2, 2, 2, 2, 2, 2, 1, 1, 1, 1, 1, 1,
]

pub fn deal(number: SeasonNumber) -> Season {
  var rng = random.new(number)
  truth = Truth(edit rng)
  prices = List<Price>.filled_by(all_questions.size, _ => between(edit rng, 5, 12))
  hat = fill_hat(edit rng)
  var cases = List<Case>()
  for index, story in choose_stories(edit rng) {
    cases.push(deal_case(edit rng, hat, index, story))
  }

  // The plot is drawn last, so that games from before there was a mole keep their seasons.
  Season { truth, prices, cases, plot: Plot(edit rng) }
}

// Saved games need the same numbers from every release of Stet. It promises that for `below` and
// `sample`, but not for its own `between`.
fn between(edit rng: Rng, low: Int, high: Int) -> Int { low + rng.below(high - low + 1) }

// Proofs are drawn from a hat, in which a popular question has many slips.
fn fill_hat(edit rng: Rng) -> List<Question> {
  var hat = List<Question>()
  for rank, question in rng.sample(all_questions, all_questions.size) {
    hat.grow_by(popularity[rank], question)
  }

  hat
}

fn choose_stories(edit rng: Rng) -> List<Story> {
  others = Story.all.filter(story => story != :mastermind and not openers.has(story))
  openers + rng.sample(others, arrivals.size - openers.size - 1) + [Story.mastermind]
}

// Cases get harder and pay better as the agency's name spreads.
table Difficulty | proof_sizes: [Int] | least_fee: Int | most_fee: Int {
  simple         | [2, 2, 3]          | 13             | 18
  tricky         | [3, 3, 3]          | 15             | 21
  baffling       | [3, 3, 4]          | 17             | 24
  finale         | [4, 4, 4]          | 40             | 50
}

table difficulty(story: Story, arrives: Int) -> Difficulty {
  :mastermind | _     => :finale
  _           | 1..=3 => :simple
  _           | 4..=7 => :tricky
  _           | _     => :baffling
}

fn deal_case(edit rng: Rng, hat: [Question], index: Int, story: Story) -> Case {
  arrives = arrivals[index]
  level = difficulty(story, arrives)
  culprit = hat[rng.below(hat.size)].villager

  // A case has to be over before the next one needs its place.
  latest = if arrivals.get(index + places) is some(next) { next - 1 } else { last_day }
  Case {
    story,
    culprit,
    fee: between(edit rng, level.least_fee, level.most_fee),
    arrives,
    deadline: min(arrives + between(edit rng, 2, 4), latest),
    proofs: deal_proofs(edit rng, hat, culprit, level.proof_sizes),
  }
}

// Each proof has a fact about the culprit, and no two proofs of a case share a fact.
fn deal_proofs(edit rng: Rng, hat: [Question], culprit: Villager, sizes: [Int]) -> List<Proof> {
  var slips = rng.sample(hat, hat.size)
  var proofs = List<Proof>()
  for _ in sizes {
    proofs.push([draw(edit slips, slip => slip.villager == culprit)])
  }

  for index, edit proof in proofs {
    while proof.size < sizes[index] { proof.push(draw(edit slips, _ => true)) }

    // Otherwise the first fact would give the culprit away.
    proof.sort_by(question => (Int(question.villager), Int(question.topic)))
  }

  proofs
}

fn draw(edit slips: List<Question>, is_wanted: fn(Question) -> Bool) -> Question {
  drawn = slips.first_where(is_wanted) else panic("the hat has every question")
  slips.retain(slip => slip != drawn)
  drawn
}
