// Whatever befalls the browser's storage, and in any order, a tab keeps the right game, and says so
// just when that game isn't saved.
import test_tabs { BrowserTab, css, open_tab }
import ../steps {
  end_days, moved_on, nights, saved_text, start_season, store_save, stored_save, text, unsaved,
}

with test_tabs

// With so few games, two tabs often arrive at the same one.
data Game { season: Int = 1, days_ended: Int = 0 }
type Play = night | first_season | second_season

fn after(game: Game?, play: Play) -> Game {
  before = game else Game {}
  match play {
    :night => Game { ..before, days_ended: before.days_ended + 1 }
    :first_season => Game { season: 1 }
    :second_season => Game { season: 2 }
  }
}

type Stored = nothing | spoiled | game(Game)

fn Stored.as_game(self) -> Game? {
  if self is :game(game) { game } else { none }
}

fn Stored.as_text(self) -> Text? {
  match self {
    :nothing => none
    :spoiled => "oops"
    :game(game) => saved_text(nights(game.days_ended), season: game.season)
  }
}

type Elsewhere = play(Play) | spoil | clear
type Step = play(Play) | play_while_full(Play) | elsewhere(Elsewhere, is_heard: Bool) | reload

// No run reaches the fête, where there's no day to end.
type Steps = List<Step> where it.size <= 8

// `known` is what was stored when the tab last looked.
data Model {
  stored: Stored = :nothing,
  known: Stored = :nothing,
  game: Game? = none,
  has_dropped_click: Bool = false,
}

fn Model.shown(self) -> Game { @game else Game {} }

fn Model.is_saved(self) -> Bool { @game == @known.as_game() }

fn Model.look(edit self) {
  if @stored == @known { return }
  match @stored {
    :game(game) => @game = game
    :nothing if @is_saved() => @game = none
    else => {}
  }

  @known = @stored
}

fn Model.play(edit self, play: Play, is_full: Bool) {
  seen = @shown()
  @look()
  @has_dropped_click = @shown() != seen
  if @has_dropped_click { return }
  @game = after(@game, play)
  if not is_full {
    @stored = :game(@shown())
    @known = @stored
  }
}

fn make(tab: BrowserTab, play: Play) {
  if play == :night { end_days(tab, 1) } else { start_season(tab, after(none, play).season) }
}

fn take_step(tab: BrowserTab, edit model: Model, step: Step) {
  match step {
    :play(play) | :play_while_full(play) => {
      is_full = step is :play_while_full(_)
      tab.set_storage_full(is_full)
      make(tab, play)
      tab.set_storage_full(false)
      model.play(play, is_full)
    }
    :elsewhere(event, is_heard) => {
      latest: Stored = match event {
        :play(play) => :game(after(model.stored.as_game(), play))
        :spoil => :spoiled
        :clear => :nothing
      }

      // A browser tells other tabs only of a change.
      if latest == model.stored { return }
      store_save(tab, latest.as_text(), is_heard: is_heard)
      model.stored = latest
      if is_heard { model.look() }
    }
    :reload => {
      tab.reload()
      model = Model { stored: model.stored, known: model.stored, game: model.stored.as_game() }
    }
  }
}

fn expect_as_modeled(steps: [Step]) {
  tab = open_tab("/")
  var model = Model {}
  for step in steps {
    take_step(tab, edit model, step)
    expect stored_save(tab) == model.stored.as_text()
    expect text(tab, "#today, nav > :last-child")
      == "Day {model.shown().days_ended + 1} of 14 | Season {model.shown().season}"
    messages = tab.texts(css(".notepad .mishap"))
    expect messages.has(unsaved) == not model.is_saved()
    expect messages.has(moved_on) == model.has_dropped_click
  }
}

test "what's shown, what's stored and what's said agree with a model" (steps: Steps) {
  set_time_limit(5m)
  expect_as_modeled(steps)
}

test "so they do when unsaved play comes back to the saved game" {
  set_time_limit(120s)
  expect_as_modeled([
    :play(:second_season), :play_while_full(:night), :play_while_full(:second_season),
  ])
}

test "and when something happens elsewhere between a failed save and two more moves" {
  set_time_limit(120s)
  failed = each(Play.night, :second_season)
  event = each(Elsewhere.play(:night), :play(:first_season), :spoil, :clear)
  expect_as_modeled([
    :play(:night),
    :play_while_full(failed),
    :elsewhere(event, is_heard: each(true, false)),
    :play(:night),
    :play(:night),
  ])
}

test "and when spoiled text is saved over with a game that has no moves" {
  expect_as_modeled([:elsewhere(:spoil, is_heard: false), :play(:first_season)])
}
