import ./deal { deal }

test "buying widely useful facts beats odd jobs, and solves later cases for nothing" {
  agencies = List.filled_by(12, index => play(deal(index + 1)))
  odd_jobs_alone = 40 + 14 * 3
  expect agencies.all(agency => agency.purse > 2 * odd_jobs_alone)

  free = agencies.sum(
    agency => agency.closures.count(
      (_, closure) => closure.proof.all(
        question => agency.pins.get(question) is some(pin) and pin.day < closure.case.arrives
      )
    )
  )
  expect free >= 3 * agencies.size
}
