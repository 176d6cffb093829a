// The notepad owns up when a save or a click is dropped.
import test_tabs { BrowserTab, css, open_tab, wait }
import ./steps { buy, end_days, open_save, text }

with test_tabs

const unreadable = "Your saved game couldn't be read, so this is a new one."
const moved_on = "This game has moved on in another tab, so that click was ignored."

const neds_shed = `{"follow":[{"interview":"ned"},[{"villager":"ned","topic":"shed"}]]}`

fn save_of(season: Int, moves: [Text]) -> Text {
  `{"season":` + "{season}" + `,"moves":[` + moves.join(",") + `]}`
}

fn mishaps(tab: BrowserTab) -> List<Text> { tab.texts(css(".notepad .mishap")) }

test "a save that can't be read is reported until a move is made" {
  tab = open_save("oops")
  expect text(tab, "#today") == "Day 1 of 14" and tab.is_visible("Season 1")
  expect mishaps(tab) == [unreadable]
  tab.click("Old Ned's shed")
  expect mishaps(tab) == [unreadable]
  tab.click("Pay £5")
  expect mishaps(tab).is_empty()
}

test "a stale tab says that its click was ignored, until the next one counts" {
  tab = open_tab("/")
  tab.store(:local, "game", save_of(1, [neds_shed]), is_heard: false)
  end_days(tab, 1)
  expect text(tab, "#today, #purse") == "Day 1 of 14 | £35"
  expect tab.count(css("#place-ned-shed .fact")) == 1 and mishaps(tab) == [moved_on]
  end_days(tab, 1)
  expect text(tab, "#today") == "Day 2 of 14" and mishaps(tab).is_empty()
}
