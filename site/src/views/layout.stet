// Where things hang on the board.
import ../rules/agency { Agency }
import ../rules/deal { places }
import ../rules/facts { Question, Villager }
import ../rules/season { Case }

// A case stays up after it's solved or has gone cold, until a new one needs its place.
pub fn case_in_place(agency: Agency, place: Int) -> Case? {
  for index, case in reverse agency.season.cases {
    if index % places == place and case.arrives <= agency.day { return case }
  }

  none
}

// String is drawn over the middle of the board, in these units. The pins' positions below have to
// match the percentages in board.css and fact_card.css, and a test checks that they do.
pub const width = 800.0
pub const height = 690.0

const case_width = width * 22.0 / 56.0

pub data Point { x: F64, y: F64 }

// A pin that string can be tied to.
pub type Anchor = place(Int) | fact(Question) | suspect(Villager)

pub fn Anchor.point(self) -> Point {
  match self {
    :place(place) => Point {
      x: if place % 2 == 0 { -0.07 * case_width } else { width + 0.07 * case_width },
      y: (F64(place / 2) + 0.08) * height / 3.0,
    }
    :fact(question) => in_column(question.villager, F64(Int(question.topic)) + 1.12)
    :suspect(villager) => in_column(villager, 0.08)
  }
}

fn in_column(villager: Villager, rows_down: F64) -> Point {
  Point { x: (0.175 + 0.15 * F64(Int(villager))) * width, y: rows_down * height / 6.0 }
}
