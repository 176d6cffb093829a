import ./deal { SeasonNumber, deal }
import ./leads { Lead }
import ./samples {
  bakers_past, marrows, neds_alibi, neds_past, neds_shed, sample_agency, trophies, tuba,
  vicars_past,
}
import ./stories { Story }

test "a case is cold from the morning after its deadline, and the latest comes first" {
  var agency = sample_agency()
  mornings: List<List<Case>> = [
    [],
    [],
    [marrows],
    [marrows],
    [trophies, marrows],
    [tuba, trophies, marrows],
  ]
  for expected in mornings {
    expect cold_cases(agency) == expected
    agency.end_day()
  }
}

test "a case that's closed on its last night doesn't go cold" {
  var agency = sample_agency()
  agency.end_day()
  agency.follow(:interview(:ned), [neds_alibi, neds_shed])
  agency.end_day()
  expect cold_cases(agency).is_empty()
}

test "a fact counts if it's bought on the day of the deadline, and not on the day after" {
  var agency = sample_agency()
  agency.end_day()
  agency.follow(:archive(:past), [vicars_past])
  agency.end_day()
  agency.follow(:interview(:ned), [neds_alibi, neds_shed])
  expect nearest_proof(agency, marrows) == [neds_past, vicars_past]
  expect not was_missed(agency, marrows, vicars_past)
  expect was_missed(agency, marrows, neds_alibi) and was_missed(agency, marrows, neds_past)
}

test "the nearest proof has the fewest facts missing, however many it has pinned up" {
  var agency = sample_agency()
  agency.follow(:archive(:past), [vicars_past, bakers_past])
  long: Proof = [neds_alibi, neds_shed, vicars_past, bakers_past]
  expect nearest_proof(agency, Case { ..marrows, proofs: [long, [neds_past]] }) == [neds_past]
}

test "a tie goes to the proof that's listed first" {
  expect nearest_proof(sample_agency(), marrows) == [neds_alibi, neds_shed]
}

// Titles are compared as they're spelled, which is A to Z only while their capitals line up.
expect Story.all.sorted_by(story => story.title)
  == Story.all.sorted_by(story => story.title.lower_ascii())

data WriteUp { story: Story, proof: Proof, missed: List<Question> }

// The model writes a case up once, on the night that it's due, from the board as it then stands.
test "each morning's write-ups are the ones that were made as their deadlines passed" (
  number: SeasonNumber,
  choices: [u8; 14],
) {
  var agency = Agency(deal(number)), expected = List<WriteUp>()
  for day in 1..=14 {
    wanted = agency.season.cases
      .filter(case => case.arrives <= day)
      .flat_map(case => case.proofs.flat_map(proof => proof))
    question = wanted[choices[day - 1] % wanted.size]
    lead = Lead.archive(question.topic)
    if agency.outing_refusal(lead, [question]) is none { agency.follow(lead, [question]) }

    due = agency.open_cases().filter(case => case.deadline == day and not agency.can_close(case))
    for case in reverse due.sorted_by(case => case.story.title) {
      var nearest = case.proofs[0]
      for proof in case.proofs {
        if agency.missing(proof).size < agency.missing(nearest).size { nearest = proof }
      }

      expected.insert(0, WriteUp {
        story: case.story,
        proof: nearest,
        missed: agency.missing(nearest),
      })
    }

    agency.end_day()
    expect expected == cold_cases(agency).map(case => {
      proof = nearest_proof(agency, case)
      WriteUp { story: case.story, proof, missed: proof.filter(it => was_missed(agency, case, it)) }
    })
  }
}
