// The game in progress, which is saved in the browser after every move.
import json { Json }
import storage
import ./rules/accounts { purse_by_day }
import ./rules/agency { Refusal }
import ./rules/deal { SeasonNumber, deal, season_after }
import ./rules/facts { Question, Villager }
import ./rules/fittings { Fitting }
import ./rules/leak { with_leak }
import ./rules/moves { Move, make_move, replay }
import ./rules/outing { plan_outing, toggle }
import ./rules/rival
import ./rules/stories { Story }

data SavedGame { season: SeasonNumber = 1, moves: List<Move> = [] }
SavedGame is Json { is_saved = true }

// The game is kept in `:unsent`, which outlasts a crash. Earlier pages kept it in `:local`, and
// theirs stands in until this page first saves.
//
// A `storage.slot` won't do, since one whose save has failed stops taking in other tabs' games.
fn read_storage() -> Text? {
  Storage.get(:unsent, "game") else Storage.get(:local, "game")
}

fn decode(text: Text?) -> SavedGame? { json.try_decode<SavedGame>(try text) }

// What storage held when this tab last read it or wrote to it.
var stored_text = read_storage()
live stored_game = decode(@stored_text)
live other_tabs = storage.watch("game", on.outside_change: catch_up())

// This tab's game, saved or not. It's none until one has been found or begun.
var own_game = @stored_game
live shown = @own_game else SavedGame {}
live is_saved = @own_game == @stored_game

// The questions that the player has picked for today's outing, and hasn't paid for yet.
pub var picks = List<Question>()

pub table Mishap  | words: Str {
  unreadable_save | "Your saved game couldn't be read, so this is a new one."
  dropped_click   | "This game has moved on in another tab, so that click was ignored."
  unsaved_game    | "Your changes couldn't be saved on this device."
}

// What has gone wrong since this tab last made a move or started a season.
var since_last_move = Set<Mishap>()

pub live mishaps = Mishap.all.filter(mishap => {
  if mishap == :unsaved_game { not @is_saved } else { @since_last_move.has(mishap) }
})

// A tab that already has a game keeps it if the saved text is spoiled, and so has lost nothing.
task report_unreadable_save {
  run while @stored_text is not none and @own_game is none

  // A crash may have taken a good save, which is back by the time that the disk has answered.
  _ = await Storage.get_file("game")
  @since_last_move.add(:unreadable_save)
}

pub live season_number = @shown.season
pub live next_season = season_after(@season_number)
pub live season = deal(@season_number)
pub live agency = replay(@season, @shown.moves)
pub live plan = plan_outing(@agency, @picks)
pub live can_go_out = not @agency.has_been_out and not @agency.is_over()
pub live has_begun = not @shown.moves.is_empty()

live rival_earnings = purse_by_day(rival.play(@season))
pub live rival_purses = with_leak(@rival_earnings, @agency)
pub live rival_purse = @rival_purses[@agency.day - 1]

// A game that another tab has saved wins over this one's. Clearing storage ends a saved game, but
// not an unsaved one, since it may be how the player makes room.
fn catch_up() {
  latest = read_storage()
  if latest == @stored_text { return }

  was_saved = @is_saved
  @stored_text = latest
  if @stored_game is not none or (latest is none and was_saved) {
    @own_game = @stored_game
    @picks.clear()
  }
}

// If another tab has moved on, the player hasn't seen the game that this would replace, so it
// stays.
fn save(next: SavedGame) {
  seen = @shown
  catch_up()
  if @shown != seen {
    @since_last_move.add(:dropped_click)
    return
  }

  @since_last_move.clear()
  @own_game = next
  write_storage(json.encode(next))
}

// Text that can't be read may be a newer page's game, so it's set aside if there's room.
fn write_storage(text: Text) {
  if @stored_game is none and @stored_text is some(unread) {
    _ = Storage.set(:unsent, "game.unread", unread)
  }

  if Storage.set(:unsent, "game", text) { @stored_text = text }
}

pub fn start(number: SeasonNumber) {
  @picks.clear()
  save(SavedGame { season: number })
}

// Saves a move if the rules allow it.
fn play(move: Move) {
  var trial = copy @agency
  make_move(edit trial, move) catch Refusal(_) { return }
  save(SavedGame { ..@shown, moves: @shown.moves + [move] })
}

pub fn pick(question: Question) {
  if @can_go_out and not @agency.pins.has(question) { @picks = toggle(@agency, @picks, question) }
}

pub fn clear_picks() { @picks.clear() }

pub fn go_out() {
  outing = @plan else return
  play(:follow(outing.lead, outing.questions))
  @picks.clear()
}

pub fn close(story: Story) { play(:close(story)) }

pub fn install(fitting: Fitting) { play(:install(fitting)) }

pub fn accuse(villager: Villager) { play(:accuse(villager)) }

pub fn pencil(villager: Villager) { play(:pencil(villager)) }

// Night lasts a moment, so that a double click doesn't throw a day away.
pub action end_day() {
  skip if running

  @picks.clear()
  play(:end_day)
  await sleep(700ms)
}
