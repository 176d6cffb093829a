// Who is selling the agency's notes, and the tip-offs that give them away.
import random { Rng }
import ./facts { Answer, Question, Topic, Truth, Villager }

// A tip-off says that the mole isn't whoever has this card. It doesn't hold that villager's name,
// so a view that's given one can't let it slip.
pub data TipOff { topic: Topic, answer: Answer }

pub const tip_off_count = 20

// There's a card for each case, in the cases' order. Each innocent villager has four of them.
pub type Plot { pub readonly mole: Villager, cards: List<Question> }
  where cards.size == tip_off_count and are_fair(cards, mole)

fn are_fair(cards: [Question], mole: Villager) -> Bool {
  all_differ = every later in 0..cards.size {
    every earlier in 0..later { cards[earlier] != cards[later] }
  }

  all_differ
    and Villager.all.all(
      villager => cards.count(card => card.villager == villager)
        == if villager == mole { 0 } else { 4 }
    )
}

pub fn Plot.new(edit rng: Rng) -> Plot {
  mole = Villager.all[rng.below(Villager.all.size)]
  var cards = List<Question>()
  for villager in Villager.all.filter(villager => villager != mole) {
    cards += rng.sample(Topic.all, 4).map(topic => Question { villager, topic })
  }

  Plot { mole, cards: rng.sample(cards, cards.size) }
}

pub fn Plot.tip_off(self, truth: Truth, position: Int) -> TipOff {
  card = @cards[position]
  TipOff { topic: card.topic, answer: truth.fact(card).answer }
}

pub spec fn Plot.first_card_of(self, villager: Villager) -> Int? {
  @cards.find_where(card => card.villager == villager)
}

// What a detective with the whole board would make of a tip-off.
pub spec fn clears(truth: Truth, tip_off: TipOff, villager: Villager) -> Bool {
  truth.fact(Question { villager, topic: tip_off.topic }).answer == tip_off.answer
}
