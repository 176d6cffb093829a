// Steps that the page tests share. Most play season 1, whose first cases are:
//
// Marrows, £14, days 1 to 3: the Major's grudge (£8) and Lady Fitch's shopping (£6), and two more.
// Trophies, £17, days 1 to 3: the Reverend's past (£6) and Mrs Crumb's past (£6), and two more.
// Tuba, £16, days 1 to 4: the Major's shopping (£12) and Mrs Crumb's past (£6), and two more.
//
// Its mole is Lady Fitch.
import json
import test_tabs { BrowserTab, css, open_tab, wait }
import ./rules/facts { Villager }
import ./rules/moves { Move }

pub const unreadable = "Your saved game couldn't be read, so this is a new one."
pub const moved_on = "This game has moved on in another tab, so that click was ignored."
pub const unsaved = "Your changes couldn't be saved on this device."

// To begin in the middle of a game, use this. rules/samples.tests has the opening's moves.
pub fn open_after(moves: List<Move>, season: Int = 1) -> BrowserTab {
  open_save(saved_text(moves, season: season))
}

pub fn nights(count: Int) -> List<Move> { List.filled(count, Move.end_day) }

// What the page should store after these moves. It's spelled out here to check the page's own.
pub fn saved_text(moves: List<Move>, season: Int = 1) -> Text {
  `{"season":` + "{season}" + `,"moves":` + json.encode(moves) + `}`
}

// This is for text that's written out, such as a damaged save. A test can only reach `:unsent`
// through a page that's open.
pub fn open_save(save: Str) -> BrowserTab {
  tab = open_tab("/")
  store_save(tab, save, is_heard: false)
  tab.reload()
  tab
}

// Changes the save as another tab would, or clears it. A tab that doesn't hear of that is stale.
pub fn store_save(tab: BrowserTab, save: Str?, is_heard: Bool = true) {
  tab.store(:unsent, "game", save, is_heard: is_heard)
}

pub fn stored_save(tab: BrowserTab) -> Text? { tab.stored(:unsent, "game") }

pub fn text(tab: BrowserTab, selector: Str) -> Text { tab.texts(css(selector)).join(" | ") }

pub fn buy(tab: BrowserTab, tags: [Str]) {
  for tag in tags { tab.click(css("#tag-{tag}")) }

  tab.click(css("#pay"))
}

pub fn end_days(tab: BrowserTab, count: Int) {
  for _ in 0..count {
    tab.click(css("#end-day"))
    wait(1s)
  }
}

pub fn start_season(tab: BrowserTab, number: Int) {
  tab.click(css("nav > :last-child"))
  tab.type("Season number", "{number}")
  tab.click("Start the season")
}

// Plays the same moves as `three_days` in rules/samples.tests.
pub fn play_three_days(tab: BrowserTab) {
  for tags in [
    ["vicar-past", "baker-past"],
    ["major-shopping", "lady-shopping"],
    ["ned-alibi", "postmistress-alibi"],
  ] {
    buy(tab, tags)
    end_days(tab, 1)
  }
}

// Plays the same moves as `opening` in rules/samples.tests.
pub fn play_opening(tab: BrowserTab) {
  play_three_days(tab)
  buy(tab, ["vicar-grudge", "baker-grudge"])
  tab.click(css("#case-maypole .collect"))
}

pub fn accuse(tab: BrowserTab, villager: Villager) {
  tab.click("The mole")
  tab.click("Accuse {villager.title}")
  tab.click("Yes, accuse {villager.title}")
  tab.click("Close")
}

pub fn tip_offs(tab: BrowserTab) -> List<Text> {
  tab.click("The mole")
  lines = tab.texts(css(".tip-offs li:not(.nothing)"))
  tab.click("Close")
  lines
}

pub fn buy_fitting(tab: BrowserTab, title: Str) {
  tab.click("Fittings")
  tab.click(css("dialog button[aria-label^='{title}:']"))
  tab.click("Close")
}
