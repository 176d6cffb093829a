fn fact(villager: Villager, topic: Topic, answer: Answer) -> Fact {
  Fact { question: Question { villager, topic }, answer }
}

test "one question can't have two answers" {
  expect contradicts(fact(:ned, :shed, 0), fact(:ned, :shed, 1))
  expect not contradicts(fact(:ned, :shed, 0), fact(:ned, :shed, 0))
  expect not contradicts(fact(:ned, :shed, 0), fact(:ned, :past, 1))
}

test "one answer can't belong to two villagers" {
  expect contradicts(fact(:ned, :shed, 0), fact(:vicar, :shed, 0))
  expect not contradicts(fact(:ned, :shed, 0), fact(:vicar, :shed, 1))
  expect not contradicts(fact(:ned, :shed, 0), fact(:vicar, :past, 0))
}

test "the truth gives out each of a topic's answers once" (seed: u32, topic: Topic) {
  var rng = random.new(seed)
  truth = Truth(edit rng)
  answers = Villager.all.map(villager => truth.fact(Question { villager, topic }).answer)
  expect answers.sorted() == [0, 1, 2, 3, 4, 5]
}

expect Set.of(all_questions).size == 30
expect all_questions.all(question => all_questions[question.index()] == question)
