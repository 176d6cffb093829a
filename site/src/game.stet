// The game in progress.
import ./rules/deal { deal }
import ./rules/facts { Question }
import ./rules/moves { Move, replay }
import ./rules/outing { plan_outing, toggle }

var history = List<Move>()
pub var picks = List<Question>()

pub live agency = replay(deal(1), @history)
pub live plan = plan_outing(@agency, @picks)
pub live can_go_out = not @agency.has_been_out and not @agency.is_over()

pub fn pick(question: Question) {
  if @can_go_out and not @agency.pins.has(question) { @picks = toggle(@agency, @picks, question) }
}
