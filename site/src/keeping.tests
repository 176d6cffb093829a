// Whatever befalls the browser's storage, and in any order, a tab keeps the right game, and says so
// just when that game isn't saved.
import test_tabs { BrowserTab, css, open_tab }
import ./steps { end_days, nights, saved_text, start_season, text, unsaved }

with test_tabs

// With so few games, two ways often lead to the same one.
data Game { season: Int = 1, days_ended: Int = 0 }
type Play = night | first_season | second_season

fn after(game: Game?, play: Play) -> Game {
  before = game else Game {}
  match play {
    :night => Game { ..before, days_ended: before.days_ended + 1 }
    :first_season => Game { season: 1 }
    :second_season => Game { season: 2 }
  }
}

type Stored = nothing | game(Game)

fn Stored.as_game(self) -> Game? {
  if self is :game(game) { game } else { none }
}

fn Stored.as_text(self) -> Text? {
  match self {
    :nothing => none
    :game(game) => saved_text(game.season, nights(game.days_ended))
  }
}

type Step = play(Play) | play_while_full(Play) | reload

// No run reaches the fête, where there's no day to end.
type Steps = List<Step> where it.size <= 8

data Model { stored: Stored = :nothing, game: Game? = none }

fn Model.shown(self) -> Game { @game else Game {} }

fn Model.is_saved(self) -> Bool { @game == @stored.as_game() }

fn Model.play(edit self, play: Play, is_full: Bool) {
  @game = after(@game, play)
  if not is_full { @stored = :game(@shown()) }
}

fn make(tab: BrowserTab, play: Play) {
  if play == :night { end_days(tab, 1) } else { start_season(tab, after(none, play).season) }
}

fn take_step(tab: BrowserTab, edit model: Model, step: Step) {
  match step {
    :play(play) | :play_while_full(play) => {
      is_full = step is :play_while_full(_)
      tab.set_storage_full(is_full)
      make(tab, play)
      tab.set_storage_full(false)
      model.play(play, is_full)
    }
    :reload => {
      tab.reload()
      model = Model { stored: model.stored, game: model.stored.as_game() }
    }
  }
}

fn expect_as_modeled(steps: [Step]) {
  tab = open_tab("/")
  var model = Model {}
  for step in steps {
    take_step(tab, edit model, step)
    expect tab.stored(:local, "game") == model.stored.as_text()
    expect text(tab, "#today, nav > :last-child")
      == "Day {model.shown().days_ended + 1} of 14 | Season {model.shown().season}"
    messages = tab.texts(css(".notepad .mishap"))
    expect messages.has(unsaved) == not model.is_saved()
  }
}

test "what's shown, what's stored and what's said agree with a model" (steps: Steps) {
  set_time_limit(5m)
  expect_as_modeled(steps)
}

test "so they do when unsaved play comes back to the saved game" {
  set_time_limit(120s)
  expect_as_modeled([
    :play(:second_season), :play_while_full(:night), :play_while_full(:second_season),
  ])
}
