// Keeps this tab's game in step with the browser's storage, which other tabs share. To this file a
// game is only a season's number and a list of moves. Its tests are in saving/.
import json { Json }
import storage
import ./rules/deal { SeasonNumber }
import ./rules/moves { Move }

pub data SavedGame { season: SeasonNumber = 1, moves: List<Move> = [] }
SavedGame is Json { is_saved = true }

// Storage's text, and the game in it if it can be read.
data Stored { text: Text?, game: SavedGame? }

// What storage held when this tab last read it or wrote to it.
var stored = decode(read_storage())

// This tab's game, saved or not. It's none until one has been found or begun.
var own_game = @stored.game
live is_saved = @own_game == @stored.game

// The game to show, which is season 1 for a tab that has none.
pub live current = @own_game else SavedGame {}

// How often a new season or another tab's game has taken the place of this one.
pub var times_replaced = 0

// Nothing reads this, but the tab only hears of other tabs' saves because it's declared. It also
// hears when a save that a crash took has come back.
live other_tabs = storage.watch("game", on.outside_change: catch_up())

// --- What the player is told ---

pub table Mishap  | words: Str {
  unreadable_save | "Your saved game couldn't be read, so this is a new one."
  dropped_click   | "This game has moved on in another tab, so that click was ignored."
  unsaved_game    | "Your changes couldn't be saved on this device."
}

// These two last until this tab next makes a move or starts a season.
var has_met_unreadable_save = false
var has_dropped_click = false

pub live mishaps = Mishap.all.filter(mishap => match mishap {
  :unreadable_save => @has_met_unreadable_save
  :dropped_click => @has_dropped_click
  :unsaved_game => not @is_saved
})

// A tab that already has a game keeps it if the saved text is spoiled, and so has lost nothing.
task report_unreadable_save {
  run while @stored.text is not none and @own_game is none

  // A crash may have taken a good save, which is back by the time that the disk has answered.
  _ = await Storage.get_file("game")
  @has_met_unreadable_save = true
}

// --- Changing the game ---

pub fn add_unless_stale(move: Move) {
  _ = change_unless_stale(SavedGame { ..@current, moves: @current.moves + [move] })
}

pub fn start_unless_stale(season: SeasonNumber) {
  if change_unless_stale(SavedGame { season }) { @times_replaced += 1 }
}

// A tab is stale if another has moved on. The player hasn't seen the game that their click would
// replace, so the tab catches up, the click is dropped, and this returns false.
fn change_unless_stale(next: SavedGame) -> Bool {
  seen = @current
  catch_up()
  @has_dropped_click = @current != seen
  if @has_dropped_click { return false }

  @has_met_unreadable_save = false
  @own_game = next
  write_storage(next)
  true
}

// A game that another tab has saved wins over this one's. Clearing storage ends a saved game, but
// not an unsaved one, since it may be how the player makes room.
fn catch_up() {
  latest = read_storage()
  if latest == @stored.text { return }

  was_saved = @is_saved
  @stored = decode(latest)
  if @stored.game is not none or (latest is none and was_saved) {
    @own_game = @stored.game
    @times_replaced += 1
  }
}

// --- Storage ---

// The game is kept in `:unsent`, which outlasts a crash. Earlier pages kept it in `:local`, and
// theirs stands in until this page first saves.
//
// A `storage.slot` won't do, since one whose save has failed stops taking in other tabs' games.
fn read_storage() -> Text? {
  Storage.get(:unsent, "game") else Storage.get(:local, "game")
}

fn decode(text: Text?) -> Stored {
  Stored { text, game: if text is some(found) { json.try_decode<SavedGame>(found) } else { none } }
}

// Text that can't be read may be a newer page's game, so it's set aside if there's room.
fn write_storage(game: SavedGame) {
  if @stored.game is none and @stored.text is some(unread) {
    _ = Storage.set(:unsent, "game.unread", unread)
  }

  text = json.encode(game)
  if Storage.set(:unsent, "game", text) { @stored = Stored { text, game } }
}
