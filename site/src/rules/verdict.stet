// How a finished season is judged.

pub table Rank | headline: Str                         | remark: Str {
  legend       | "Local genius baffles crime"          | "Scotland Yard has written to ask where you buy your string."
  winner       | "New agency tops the village"         | "Mr Snoop was said to be lying down."
  level        | "Detectives in dead heat"             | "The matter will be settled by egg and spoon."
  close        | "Sleuth pipped at the post"           | "Friends say that a good teapot, bought early, pays for itself."
  odd_jobber   | "Odd-job firm also does detection"    | "The village expects a detective to solve at least five cases."
  plodder      | "Detective means well"                | "Neighbours suggest buying the hottest gossip in the first few days."
  nuisance     | "Village asks what the string is for" | "Experts advise buying facts that several clients want at once."
}

const cases_expected = 5

pub fn rank(purse: Int, rival_purse: Int, solved: Int) -> Rank {
  // However badly the rival does, nobody is praised as a detective without solving five cases.
  claim solved >= 5 or result is not (:legend | :winner | :level | :close)

  // Five cases are always enough, and too few never lift a poor purse out of the lowest verdicts.
  claim if rival_purse >= 0 {
    (result == :odd_jobber) == (solved < 5 and purse * 100 >= rival_purse * 85)
  }

  earned = rank_by_purse(purse, rival_purse)
  if earned is :plodder | :nuisance or solved >= cases_expected { earned } else { :odd_jobber }
}

fn rank_by_purse(purse: Int, rival_purse: Int) -> Rank {
  if purse == rival_purse { return :level }
  if purse * 100 >= rival_purse * 110 { return :legend }
  if purse > rival_purse { return :winner }
  if purse * 100 >= rival_purse * 85 { return :close }
  if purse * 100 >= rival_purse * 50 { :plodder } else { :nuisance }
}

expect [220, 219, 201, 200].map(purse => rank(purse, 200, 5)) == [:legend, :winner, :winner, :level]

expect [199, 170, 169, 99].map(purse => rank(purse, 200, 5))
  == [:close, :close, :plodder, :nuisance]

expect rank(100, 200, 5) == :plodder

test "with four cases solved, only the two lowest verdicts stand" {
  expect [220, 201, 200, 170].all(purse => rank(purse, 200, 4) == :odd_jobber)
  expect [169, 100, 99].map(purse => rank(purse, 200, 4)) == [:plodder, :plodder, :nuisance]
}
