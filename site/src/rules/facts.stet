// What there is to find out about the village, and what it means for two facts to disagree.
import json { Json }
import random

pub table Villager | title: Str      | role: Str {
  major            | "Major Bunting" | "Retired, loudly"
  vicar            | "Reverend Pew"  | "Vicar"
  lady             | "Lady Fitch"    | "Owns the hill"
  baker            | "Mrs Crumb"     | "Baker"
  ned              | "Old Ned"       | "Mole catcher"
  postmistress     | "Miss Pym"      | "Postmistress"
}

// Each topic has an archive, which covers that topic for every villager.
pub table Topic | title: Str | archive: Str {
  alibi         | "Alibi"    | "police log"
  shed          | "Shed"     | "allotment files"
  grudge        | "Grudge"   | "parish minutes"
  shopping      | "Shopping" | "shop accounts"
  past          | "Past"     | "Gazette cellar"
}

pub Villager is Json
pub Topic is Json

// The player knows which question a fact answers before paying for it, but not the answer.
pub data Question is Json { villager: Villager, topic: Topic }

pub const all_questions: List<Question> =
  Topic.all.flat_map(topic => Villager.all.map(villager => Question { villager, topic }))

// The question's position in `all_questions`.
pub fn Question.index(self) -> Int { Int(@topic) * 6 + Int(@villager) }

pub fn Question.title(self) -> Text { "{@villager.title}'s {@topic.name}" }

// Each topic has six answers, and each of them is true of just one villager.
pub type Answer = Int where 0 <= it < 6

pub data Fact { question: Question, answer: Answer }

// Facts disagree if they give one question two answers, or give one answer to two villagers.
pub fn contradicts(a: Fact, b: Fact) -> Bool {
  if a.question == b.question { return a.answer != b.answer }
  a.question.topic == b.question.topic and a.answer == b.answer
}

// The villagers in some order. The first has a topic's first answer, and so on.
type Lineup = List<Villager> where it.size == 6 and Villager.all.all(villager => it.has(villager))

// The hidden truth, which is settled before the player asks anything.
pub type Truth { lineups: List<Lineup> } where lineups.size == 5

pub fn Truth.new(edit rng: random.Rng) -> Truth {
  Truth { lineups: List<Lineup>.filled_by(Topic.all.size, _ => rng.sample(Villager.all, 6)) }
}

pub fn Truth.fact(self, question: Question) -> Fact {
  claim result.question == question

  lineup = @lineups[Int(question.topic)]
  Fact { question, answer: lineup.find(question.villager) else panic("a lineup has everyone") }
}

pub proof fn truth_is_consistent(truth: Truth, a: Question, b: Question) {
  claim not contradicts(truth.fact(a), truth.fact(b))
}
