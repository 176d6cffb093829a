// A game that an earlier page saved carries on.
import test_tabs { BrowserTab, css, open_blank_tab }
import ../rules/samples { three_days }
import ../steps {
  end_days, moved_on, nights, open_save, saved_text, start_season, store_save, stored_save, text,
  tip_offs, unreadable, unsaved,
}
import ./earlier_texts { first_release_save, save_from_before_the_mole }

with test_tabs

test "a game from the first release carries on where it was left" {
  tab = open_save(first_release_save())
  expect text(tab, "#today, #purse, #solved") == "Day 2 of 14 | £{40 - 12 + 17 - 9 - 10} | 1"
  expect tab.count(css(".fact")) == 3 and tab.is_disabled("Old Ned's shed")
  tab.click("Name the culprit, collect £16")
  expect text(tab, "#purse") == "£42"
}

test "a game that was saved before there was a mole has its tip-offs and the leak" {
  tab = open_save(save_from_before_the_mole())
  expect text(tab, "#today, #purse, #solved, #rival") == "Day 4 of 14 | £60 | 5 | £69"
  expect tab.texts(css(".fact")) == [
    "Stuck in the belfry",
    "Asleep on the bus",
    "Unreturned casserole",
    "No card at Christmas",
    "Nine gallons of treacle",
    "Backward boots",
    "Banned yodeller",
    "Canal pirate",
  ]
  expect tip_offs(tab) == [
    "Alibi: it isn't the one with “Asleep on the bus”.",
    "Alibi: it isn't the one with “Reading to a pig”.",
    "Alibi: it isn't the one with “Standing in the pond”.",
    "Past: it isn't the one with “Canal pirate”.",
    "Past: it isn't the one with “Banned yodeller”.",
  ]
}

// Earlier pages kept the game in `:local`, where people's browsers still have it.
fn open_earlier_save(save: Str) -> BrowserTab {
  tab = open_blank_tab()
  tab.store(:local, "game", save)
  tab.visit("/")
  tab
}

fn figures(tab: BrowserTab) -> Text { text(tab, "#today, #purse, nav > :last-child, .mishap") }

test "an earlier page's game carries on, and doesn't come back after a move or a new season" {
  tab = open_earlier_save(saved_text(three_days()))
  expect text(tab, "#today, #purse, #solved, .mishap") == "Day 4 of 14 | £57 | 4"
  end_days(tab, 1)
  tab.reload()
  expect figures(tab) == "Day 5 of 14 | £60 | Season 1"
  season = each(2, 1)
  start_season(tab, season)
  tab.reload()
  expect figures(tab) == "Day 1 of 14 | £40 | Season {season}"
}

test "it isn't copied as the page opens, so a later game that a crash took can still return" {
  tab = open_earlier_save(saved_text(three_days()))
  expect stored_save(tab) is none
  store_save(tab, saved_text(nights(10)))
  expect figures(tab) == "Day 11 of 14 | £70 | Season 1"
}

test "it doesn't stand in for a later save that can't be read" {
  tab = open_earlier_save(saved_text(three_days()))
  store_save(tab, each("oops", ""))
  tab.reload()
  expect figures(tab) == "Day 1 of 14 | £40 | Season 1 | {unreadable}"
}

test "it's still there if the first move can't be saved" {
  tab = open_earlier_save(saved_text(three_days()))
  tab.set_storage_full(true)
  end_days(tab, 1)
  expect figures(tab) == "Day 5 of 14 | £60 | Season 1 | {unsaved}"
  tab.reload()
  expect figures(tab) == "Day 4 of 14 | £57 | Season 1"
}

test "one that can't be read is reported until a move is saved, and is then set aside" {
  tab = open_earlier_save("oops")
  expect figures(tab) == "Day 1 of 14 | £40 | Season 1 | {unreadable}"
  end_days(tab, 1)
  tab.reload()
  expect figures(tab) == "Day 2 of 14 | £43 | Season 1"
  expect tab.stored(:unsent, "game.unread") == "oops"
}

test "a tab on an earlier page counts as another tab, but only until this page has saved" {
  tab = open_earlier_save(saved_text(three_days()))
  tab.store(:local, "game", saved_text(nights(5)), is_heard: false)
  end_days(tab, 1)
  expect figures(tab) == "Day 6 of 14 | £55 | Season 1 | {moved_on}"
  tab.store(:local, "game", saved_text(nights(6)))
  expect text(tab, "#today") == "Day 7 of 14"

  end_days(tab, 1)
  tab.store(:local, "game", saved_text(three_days()))
  for _ in 0..2 {
    expect figures(tab) == "Day 8 of 14 | £61 | Season 1"
    tab.reload()
  }
}
