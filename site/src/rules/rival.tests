import crc { crc32 }
import ./accounts { purse_by_day, was_free }
import ./deal { deal }

test "buying widely useful facts beats odd jobs, and solves later cases for nothing" {
  agencies = List.filled_by(12, index => play(deal(index + 1)))
  odd_jobs_alone = 40 + 14 * 3
  expect agencies.all(agency => agency.purse > 2 * odd_jobs_alone)

  free = agencies.sum(agency => agency.closures.count((_, closure) => was_free(agency, closure)))
  expect free >= 3 * agencies.size
}

// Friends who compare a season are up against the same rival.
test "the rival finishes with what it always did" {
  expect List.filled_by(6, index => play(deal(index + 1)).purse) == [286, 275, 306, 326, 259, 288]
}

test "the rival's purse is what it always was, on every night of 300 seasons" {
  set_time_limit(120s)
  var checksum: u32 = 0
  for number in 1..=300 {
    checksum = crc32(checksum, purse_by_day(play(deal(number))).map(purse => "£{purse}").join(" "))
  }

  expect checksum == 487538292
}

test "the books give the purse that the rival really had each morning" {
  var agency = Agency(deal(each(1, 94, 9999)))
  var mornings: List<Int> = [40]
  for _ in 1..=14 {
    play_day(edit agency)
    mornings.push(agency.purse)
    expect purse_by_day(agency) == mornings
  }
}
