// A small season for tests, whose figures are easy to work out by hand.
import random
import ./agency { Agency }
import ./deal { deal }
import ./facts { Question, Topic, Truth, Villager, all_questions }
import ./mole { Plot }
import ./moves { Move, replay }
import ./season { Case, Price, Season }

// An alibi costs £5, a shed £6, a grudge £7, shopping £8 and a past £9.
pub const neds_alibi = Question { villager: :ned, topic: :alibi }
pub const neds_shed = Question { villager: :ned, topic: :shed }
pub const neds_past = Question { villager: :ned, topic: :past }
pub const vicars_shed = Question { villager: :vicar, topic: :shed }
pub const vicars_past = Question { villager: :vicar, topic: :past }
pub const bakers_past = Question { villager: :baker, topic: :past }
pub const majors_past = Question { villager: :major, topic: :past }

pub const marrows = Case {
  story: :marrows,
  culprit: :ned,
  fee: 15,
  arrives: 1,
  deadline: 2,
  proofs: [[neds_alibi, neds_shed], [neds_past, vicars_past]],
}

pub const trophies = Case {
  story: :trophies,
  culprit: :vicar,
  fee: 20,
  arrives: 1,
  deadline: 4,
  proofs: [[vicars_past, bakers_past], [neds_shed, vicars_shed]],
}

pub const tuba = Case {
  story: :tuba,
  culprit: :ned,
  fee: 30,
  arrives: 3,
  deadline: 5,
  proofs: [[neds_past, majors_past], [neds_alibi, neds_shed]],
}

pub fn sample_agency() -> Agency {
  var rng = random.new(1)
  prices = List<Price>.filled_by(30, index => 5 + Int(all_questions[index].topic))
  truth = Truth(edit rng)
  Agency(Season { truth, prices, cases: [marrows, trophies, tuba], plot: Plot(edit rng) })
}

pub fn visit(topic: Topic, villagers: [Villager]) -> Move {
  :follow(:archive(topic), villagers.map(villager => Question { villager, topic }))
}

// The opening to season 1, in stages. Each has all the moves of the one above.

// Day 1, with the trophies ready to close.
pub fn first_outing() -> List<Move> { [visit(:past, [:vicar, :baker])] }

// Day 3, with two cases solved and the marrows due tonight.
pub fn up_to_third_outing() -> List<Move> {
  first_outing() + [
    Move.end_day,
    visit(:shopping, [:major, :lady]),
    Move.end_day,
    visit(:alibi, [:ned, :postmistress]),
  ]
}

// The morning of day 4, with four cases solved, the marrows cold and £57.
pub fn three_days() -> List<Move> { up_to_third_outing() + [Move.end_day] }

// Day 4, with the maypole ready to close and £39.
pub fn up_to_fourth_outing() -> List<Move> { three_days() + [visit(:grudge, [:vicar, :baker])] }

// Day 4, with five cases solved and £60, so that the mole can be accused.
pub fn opening() -> List<Move> { up_to_fourth_outing() + [Move.close(:maypole)] }

pub fn after_opening() -> Agency { replay(deal(1), opening()) }
