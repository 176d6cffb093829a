// The game in progress: what its moves have come to, the player's picks, and what each button does.
// saving.stet keeps the moves themselves.
import ./rules/accounts { purse_by_day }
import ./rules/agency { Refusal }
import ./rules/deal { SeasonNumber, deal, season_after }
import ./rules/facts { Question, Villager }
import ./rules/fittings { Fitting }
import ./rules/leak { with_leak }
import ./rules/moves { Move, make_move, replay }
import ./rules/outing { plan_outing, toggle }
import ./rules/rival
import ./rules/stories { Story }
import ./saving

pub live season_number = saving.current.season
pub live next_season = season_after(@season_number)
pub live season = deal(@season_number)
pub live agency = replay(@season, saving.current.moves)
pub live can_go_out = not @agency.has_been_out and not @agency.is_over()
pub live has_begun = not saving.current.moves.is_empty()

live rival_earnings = purse_by_day(rival.play(@season))
pub live rival_purses = with_leak(@rival_earnings, @agency)
pub live rival_purse = @rival_purses[@agency.day - 1]

// Picks only count in the turn in which they were made. So they lapse when the outing is made, the
// day ends or the game is replaced, and no move has to clear them. A turn never comes round again.
data Turn { times_replaced: Int, day: Int, has_been_out: Bool }
data Picked { turn: Turn, questions: List<Question> }

live turn = Turn {
  times_replaced: saving.times_replaced,
  day: @agency.day,
  has_been_out: @agency.has_been_out,
}

var picked: Picked? = none

// The questions that the player has picked for today's outing, and hasn't paid for yet.
pub live picks: List<Question> = if @picked is some(picked) and picked.turn == @turn {
  picked.questions
} else {
  []
}

pub live plan = plan_outing(@agency, @picks)

pub fn pick(question: Question) {
  if @can_go_out and not @agency.pins.has(question) {
    @picked = Picked { turn: @turn, questions: toggle(@agency, @picks, question) }
  }
}

pub fn clear_picks() { @picked = none }

pub fn start(number: SeasonNumber) { saving.start_unless_stale(number) }

// Makes a move if the rules allow it.
fn play(move: Move) {
  var trial = copy @agency
  make_move(edit trial, move) catch Refusal(_) { return }
  saving.add_unless_stale(move)
}

pub fn go_out() {
  outing = @plan else return
  play(:follow(outing.lead, outing.questions))
}

pub fn close(story: Story) { play(:close(story)) }

pub fn install(fitting: Fitting) { play(:install(fitting)) }

pub fn accuse(villager: Villager) { play(:accuse(villager)) }

pub fn pencil(villager: Villager) { play(:pencil(villager)) }

// Night lasts a moment, so that a double click doesn't throw a day away.
pub action end_day() {
  skip if running

  play(:end_day)
  await sleep(700ms)
}
