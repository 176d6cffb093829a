// How a finished season is judged.

pub table Rank | headline: Str                         | remark: Str {
  legend       | "Local genius baffles crime"          | "Scotland Yard has written to ask where you buy your string."
  winner       | "New agency tops the village"         | "Mr Snoop was said to be lying down."
  level        | "Detectives in dead heat"             | "The matter will be settled by egg and spoon."
  close        | "Sleuth pipped at the post"           | "Friends say that a good teapot, bought early, pays for itself."
  plodder      | "Detective means well"                | "Neighbours suggest buying the hottest gossip in the first few days."
  nuisance     | "Village asks what the string is for" | "Experts advise buying facts that several clients want at once."
}

pub fn rank(purse: Int, rival_purse: Int, solved: Int) -> Rank {
  // However badly the rival does, nobody is praised as a detective without solving five cases.
  claim solved >= 5 or result is not (:legend | :winner | :level | :close)

  if purse == rival_purse { return :level }
  if purse * 100 >= rival_purse * 110 { return :legend }
  if purse > rival_purse { return :winner }
  if purse * 100 >= rival_purse * 85 { return :close }
  if purse * 100 >= rival_purse * 50 { :plodder } else { :nuisance }
}

expect [220, 219, 201, 200].map(purse => rank(purse, 200, 5)) == [:legend, :winner, :winner, :level]

expect [199, 170, 169, 99].map(purse => rank(purse, 200, 5))
  == [:close, :close, :plodder, :nuisance]

expect rank(100, 200, 5) == :plodder
