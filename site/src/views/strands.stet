// Which pins are joined by string.
import ../rules/agency { Agency, Closure }
import ../rules/deal { places }
import ../rules/facts { all_questions }
import ../rules/stories { Story }
import ./layout { Anchor, case_in_place }

// An open case has loose thread to the facts that it lacks, and taut string to those that it has.
// A solved case leaves its string behind, running through its proof to the culprit.
pub type Kind = loose | taut | solved

pub data Strand { story: Story, from: Anchor, to: Anchor, kind: Kind }

pub fn all_strands(agency: Agency) -> List<Strand> {
  var strands = agency.closures.values().flat_map(closure => solved_strands(closure))
  for place in 0..places { strands += open_strands(agency, place) }

  strands
}

fn solved_strands(closure: Closure) -> List<Strand> {
  stops =
    closure.proof.map(question => Anchor.fact(question)) + [Anchor.suspect(closure.case.culprit)]
  List.filled_by(closure.proof.size, index => Strand {
    story: closure.case.story,
    from: stops[index],
    to: stops[index + 1],
    kind: :solved,
  })
}

fn open_strands(agency: Agency, place: Int) -> List<Strand> {
  case = case_in_place(agency, place) else return []
  if not agency.is_open(case) { return [] }
  all_questions.filter(question => case.wants(question)).map(question => Strand {
    story: case.story,
    from: :fact(question),
    to: :place(place),
    kind: if agency.pins.has(question) { :taut } else { :loose },
  })
}

// Each case's string sags by its own amount, so that two between the same pins can both be seen.
pub fn Strand.path(self) -> Text {
  (from, to) = (@from.point(), @to.point())
  slack = F64(Int(@story) % 7)
  middle_x = (from.x + to.x) / 2.0 + 5.0 * (slack - 3.0)
  middle_y = (from.y + to.y) / 2.0 + (from.x - to.x).abs() * 0.05 + 4.0 * slack
  "M {from.x.round()} {from.y.round()} Q {middle_x.round()} {middle_y.round()} {to.x.round()} {to.y.round()}"
}
