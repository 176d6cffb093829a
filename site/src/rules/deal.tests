test "a number always deals the same season, and the next deals another" {
  expect deal(7) == deal(7)
  expect deal(7).cases != deal(8).cases
}

test "a season tells each story once, from the marrows to the mastermind" (number: SeasonNumber) {
  stories = deal(number).cases.map(case => case.story)
  expect Set.of(stories).size == 20 and stories.size == 20
  expect stories[..3] == [Story.marrows, Story.trophies, Story.tuba]
  expect stories.last() == :mastermind
}

test "a case has three separate proofs, which all involve the culprit" (number: SeasonNumber) {
  for case in deal(number).cases {
    expect case.proofs.size == 3
    expect case.proofs.all(proof => 2 <= proof.size <= 4)
    expect case.proofs.all(proof => proof.any(question => question.villager == case.culprit))
    expect all_questions.count(question => case.wants(question)) == case.proofs.sum(it => it.size)
  }
}

test "a case lasts three days or until the fête, in a place of its own" (number: SeasonNumber) {
  cases = deal(number).cases
  for index, case in cases {
    expect min(case.arrives + 2, 14) <= case.deadline <= 14
    if cases.get(index + places) is some(next) { expect case.deadline < next.arrives }
  }
}

test "cases overlap, so that some fact would serve half of them" (number: SeasonNumber) {
  season = deal(number)
  expect all_questions.any(question => season.demand_after(0, question) >= 10)
}
