import ./accounts { was_free }
import ./deal { deal }

test "buying widely useful facts beats odd jobs, and solves later cases for nothing" {
  agencies = List.filled_by(12, index => play(deal(index + 1)))
  odd_jobs_alone = 40 + 14 * 3
  expect agencies.all(agency => agency.purse > 2 * odd_jobs_alone)

  free = agencies.sum(agency => agency.closures.count((_, closure) => was_free(agency, closure)))
  expect free >= 3 * agencies.size
}
