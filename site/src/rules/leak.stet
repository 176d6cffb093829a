// What the mole is worth to the rival. It's kept out of the rival's own books, so it's never spent.
import ./agency { Agency }

pub const leak_per_night = 4

// All that has leaked by the end of this night. The season starts at night 0.
pub fn leaked_by(agency: Agency, night: Int) -> Int {
  require night >= 0
  claim result == 4 * range_list(1, night + 1).count(it => is_at_large(agency, it))
  claim 0 <= result <= 4 * night

  caught_on = agency.caught_on()
  var leaked = 0
  for day in 1..=night {
    invariant leaked == 4 * range_list(1, day).count(it => is_at_large(agency, it))

    if not (caught_on is some(caught) and caught <= day) { leaked += leak_per_night }
  }

  leaked
}

spec fn is_at_large(agency: Agency, night: Int) -> Bool {
  not (agency.accusations.get(agency.season.plot.mole) is some(caught) and caught.day <= night)
}

// The rival's purse at the start of the season, and then on each night that the agency has seen.
pub fn with_leak(earned: [Int], agency: Agency) -> List<Int> {
  require earned.size >= agency.day
  claim result.size == agency.day
  claim every night, purse in result { purse == earned[night] + leaked_by(agency, night) }

  List.filled_by(agency.day, night => earned[night] + leaked_by(agency, night))
}
