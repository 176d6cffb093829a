// Where things hang on the board.
import ../rules/agency { Agency }
import ../rules/deal { places }
import ../rules/season { Case }

// A case stays up after it's solved or has gone cold, until a new one needs its place.
pub fn case_in_place(agency: Agency, place: Int) -> Case? {
  for index, case in reverse agency.season.cases {
    if index % places == place and case.arrives <= agency.day { return case }
  }

  none
}
