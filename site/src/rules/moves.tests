import ./deal { SeasonNumber, deal }
import ./samples { neds_alibi, neds_shed, opening, sample_agency }

test "a replay skips moves that would charge or pay twice" {
  interview = Move.follow(:interview(:ned), [neds_alibi, neds_shed])
  moves: List<Move> = [
    interview,
    :close(:marrows),
    :close(:marrows),
    :end_day,
    interview,
    :close(:tuba),
  ]
  expect replay(sample_agency().season, moves).purse == 40 - 11 + 15
}

test "a replay skips accusations that come too soon, or would pay twice" {
  catch_her: List<Move> = [:accuse(:lady)]
  moves = catch_her + opening() + catch_her + catch_her + [Move.end_day] + catch_her
  expect replay(deal(1), moves).purse == 115
}

// Each day chases a fact that some client wants, so that cases really do close.
test "a whole season agrees with a plain tally" (
  number: SeasonNumber,
  choices: [u8; 14],
  suspects: [Villager?; 14],
) {
  season = deal(number)
  var moves = List<Move>(), known = Set<Question>(), paid = Set<Story>(), purse = 40
  var accused = Set<Villager>()
  for day in 1..=14 {
    if suspects[day - 1] is some(suspect) {
      moves.push(:accuse(suspect))
      is_free = not accused.has(suspect) and not accused.has(season.plot.mole)
      if is_free and paid.size >= 5 and purse >= 30 {
        accused.add(suspect)
        purse += if suspect == season.plot.mole { 5 * (15 - day) } else { -30 }
      }
    }

    current = season.cases.filter(case => case.arrives <= day and day <= case.deadline)
    wanted = current.flat_map(case => case.proofs[0])
    question = wanted[choices[day - 1] % wanted.size]
    moves += [Move.follow(:archive(question.topic), [question]), Move.end_day]
    if known.has(question) or season.price(question) > purse {
      purse += 3
    } else {
      purse -= season.price(question)
      known.add(question)
    }

    for case in current {
      if paid.has(case.story) or not case.proofs.any(proof => proof.all(it => known.has(it))) {
        continue
      }

      paid.add(case.story)
      purse += case.fee
    }
  }

  agency = replay(season, moves)
  expect agency.purse == purse and Set.of(agency.closures.keys()) == paid
  expect Set.of(agency.accusations.keys()) == accused
}
