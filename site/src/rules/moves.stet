// A game is its season and a list of moves. Replaying them is the only way to get an agency back.
import json { Json }
import ./agency { Agency, Refusal }
import ./facts { Question }
import ./fittings { Fitting }
import ./leads { Lead }
import ./season { Season }
import ./stories { Story }

pub type Move = follow(Lead, List<Question>) | close(Story) | install(Fitting) | end_day
pub Move is Json

pub fn make_move(edit agency: Agency, move: Move) {
  match move {
    :follow(lead, questions) => agency.follow(lead, questions)
    :close(story) => {
      case = agency.open_cases().first_where(open => open.story == story) else fail Refusal.not_open
      agency.close(case)
    }
    :install(fitting) => agency.install(fitting)
    :end_day => agency.end_day()
  }
}

// A saved game may have been edited by hand, so a move that breaks a rule is skipped.
pub fn replay(take season: Season, moves: [Move]) -> Agency {
  var agency = Agency(season)
  for move in moves {
    make_move(edit agency, move) catch Refusal(_) { continue }
  }

  agency
}
