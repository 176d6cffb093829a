import crc { crc32 }

test "a number always deals the same season, and the next deals another" {
  expect deal(7) == deal(7)
  expect deal(7).cases != deal(8).cases
}

test "a season tells each story once, from the marrows to the mastermind" (number: SeasonNumber) {
  stories = deal(number).cases.map(case => case.story)
  expect Set.of(stories).size == 20 and stories.size == 20
  expect stories[..3] == [Story.marrows, Story.trophies, Story.tuba]
  expect stories.last() == :mastermind
}

test "a case has three separate proofs, which all involve the culprit" (number: SeasonNumber) {
  for case in deal(number).cases {
    expect case.proofs.size == 3
    expect case.proofs.all(proof => 2 <= proof.size <= 4)
    expect case.proofs.all(proof => proof.any(question => question.villager == case.culprit))
    expect all_questions.count(question => case.wants(question)) == case.proofs.sum(it => it.size)
  }
}

test "a case lasts three days or until the fête, in a place of its own" (number: SeasonNumber) {
  cases = deal(number).cases
  for index, case in cases {
    expect min(case.arrives + 2, 14) <= case.deadline <= 14
    if cases.get(index + places) is some(next) { expect case.deadline < next.arrives }
  }
}

test "cases overlap, so that some fact would serve half of them" (number: SeasonNumber) {
  season = deal(number)
  expect all_questions.any(question => season.demand_after(0, question) >= 10)
}

// Saved games, and friends who compare purses, rely on a number always dealing the same season. The
// values below are those of the first release. If one changes, so have games that are under way.

fn describe_case(case: Case) -> Text {
  proofs = case.proofs.map(
    proof => proof.map(question => "{question.villager.name}-{question.topic.name}").join(" ")
  )
  terms = "£{case.fee}, days {case.arrives} to {case.deadline}"
  "{case.story.name} by {case.culprit.name}, {terms}: {proofs.join(" or ")}"
}

fn describe(season: Season) -> Text {
  facts =
    all_questions.map(question => "£{season.price(question)} {season.truth.fact(question).answer}")
  (facts + season.cases.map(describe_case)).join("\n")
}

test "season 1 has the prices and the cases that it always had" {
  season = deal(1)
  expect season.prices == [
    5, 12, 8, 8, 10, 6, 6, 11, 8, 8, 5, 5, 8, 10, 7, 8, 9, 9, 12, 8, 6, 10, 12, 12, 12, 6, 10, 6, 9,
    11,
  ]
  expect describe_case(season.cases[3])
    == "bells by ned, £17, days 2 to 5: major-shopping ned-alibi or lady-shed ned-shopping or lady-shopping ned-shed postmistress-grudge"
}

test "all 9,999 seasons are dealt as they always were" {
  set_time_limit(120s)
  var checksum: u32 = 0
  for number in 1..=9999 { checksum = crc32(checksum, describe(deal(number))) }

  expect checksum == 3509998509
}

expect [1, 9998, 9999].map(number => season_after(number)) == [2, 9999, 1]
