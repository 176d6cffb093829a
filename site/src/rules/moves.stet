// A game is its season and a list of moves. Replaying them is the only way to get an agency back.
import json { Json }
import ./agency { Agency, Refusal, carries_on, may_accuse, may_close, may_follow, may_install }
import ./facts { Question, Villager }
import ./fittings { Fitting }
import ./leads { Lead }
import ./season { Season }
import ./stories { Story }

pub type Move =
  | follow(Lead, List<Question>)
  | close(Story)
  | install(Fitting)
  | end_day
  | accuse(Villager)
  | pencil(Villager)

pub Move is Json

spec fn is_lawful(agency: Agency, move: Move) -> Bool {
  match move {
    :follow(lead, questions) => may_follow(agency, lead, questions)
    :close(story) => any case in agency.season.cases {
      case.story == story and may_close(agency, case)
    }
    :install(fitting) => may_install(agency, fitting)
    :end_day | :pencil(_) => not agency.is_over()
    :accuse(villager) => may_accuse(agency, villager)
  }
}

// The move did what it was asked to, and the purse and the calendar show nothing else.
spec fn was_made(before: Agency, move: Move, after: Agency) -> Bool {
  gain = after.purse - before.purse
  is_done = match move {
    :follow(lead, questions) => gain == -before.quote(lead, questions) and every asked: Question {
      after.pins.has(asked) == (before.pins.has(asked) or questions.has(asked))
    }
    :close(story) => after.closures.get(story) is some(closure) and gain == closure.case.fee
    :install(fitting) => after.owns(fitting) and gain + fitting.cost == 0
    :end_day => identical(after.pins, before.pins)
    :accuse(villager) => after.accusations.get(villager) is some(made) and gain == made.gain
    :pencil(villager) =>
      gain == 0 and after.crossed_off.has(villager) != before.crossed_off.has(villager)
  }

  is_done and after.day == before.day + (if move is :end_day { 1 } else { 0 })
}

pub fn make_move(edit agency: Agency, move: Move) {
  claim succeeds == is_lawful(old agency, move)
  claim if fails { identical(agency, old agency) } else { was_made(old agency, move, agency) }
  claim carries_on(old agency, agency)

  match move {
    :follow(lead, questions) => agency.follow(lead, questions)
    :close(story) => {
      case = agency.open_cases().first_where(open => open.story == story) else fail Refusal.not_open
      agency.close(case)
    }
    :install(fitting) => agency.install(fitting)
    :end_day => agency.end_day()
    :accuse(villager) => agency.accuse(villager)
    :pencil(villager) => agency.pencil(villager)
  }
}

// Makes the moves in order, each of them once. One that's refused changes nothing.
spec fn after_moves(season: Season, moves: [Move]) -> Agency {
  last = moves.last() else return Agency(season)
  after_move(after_moves(season, moves[..moves.size - 1]), last)
}

// Only claims call this. It isn't a spec fn, since one of those can't rely on `make_move`.
fn after_move(agency: Agency, move: Move) -> Agency {
  claim carries_on(agency, result)

  var next = copy agency
  make_move(edit next, move) catch Refusal(_) { return agency }
  next
}

// A saved game may have been edited by hand, so a move that breaks a rule is skipped.
pub fn replay(take season: Season, moves: [Move]) -> Agency {
  claim identical(result, after_moves(season, moves))

  var agency = Agency(season)
  for index, move in moves {
    invariant identical(agency, after_moves(old season, moves[..index]))

    make_move(edit agency, move) catch Refusal(_) { continue }
  }

  agency
}
