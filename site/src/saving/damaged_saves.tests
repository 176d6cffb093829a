// A save that's been edited, can't be read, or is spoiled under an open tab.
import test_tabs { css, open_tab }
import ../steps {
  buy, end_days, moved_on, nights, open_after, open_save, saved_text, store_save, stored_save, text,
  unreadable, unsaved,
}
import ./earlier_texts { first_release_save }
import ./helpers { Click, make, mishaps }

with test_tabs

test "a save that's been edited can't collect a fee twice, or without its proof" {
  close = `{"close":"trophies"}`
  tab = open_save(first_release_save().replace(close, "{close},{close}," + `{"close":"marrows"}`))
  expect text(tab, "#today, #purse, #solved") == "Day 2 of 14 | £26 | 1"
}

test "a save that's been edited may have its fields in any order" {
  shed = `{"follow":[{"archive":"shed"},[{"topic":"shed","villager":"ned"}]]}`
  tab = open_save(`{"moves":[` + shed + `],"season":2}`)
  expect tab.is_visible("Season 2") and tab.count(css("#place-ned-shed .fact")) == 1
}

test "a damaged save starts a fresh game" {
  tab = open_save(`{"season": -4, "moves": []}`)
  buy(tab, ["ned-shed"])
  expect text(tab, "#purse") == "£35"
}

test "a save that can't be read is reported until a move is made" {
  tab = open_save("oops")
  expect text(tab, "#today") == "Day 1 of 14" and tab.is_visible("Season 1")
  expect mishaps(tab) == [unreadable]
  tab.click("Old Ned's shed")
  expect mishaps(tab) == [unreadable]
  tab.click("Pay £5")
  expect mishaps(tab).is_empty()
}

test "any save that can't be read is reported, until a move or a new season, saved or not" {
  set_time_limit(120s)
  tab = open_save(each("", `{"season":0}`, `{"season":2,"moves":["nap"]}`, `{"season":2,"mov`))
  expect mishaps(tab) == [unreadable] and tab.is_visible("Season 1")
  is_full = each(false, true)
  tab.set_storage_full(is_full)
  make(tab, each(Click.fitting, Click.night, Click.season_form))
  expect mishaps(tab).join(" | ") == if is_full { unsaved } else { "" }
}

test "a dropped click isn't a move, so its message joins that of an unreadable save" {
  tab = open_save("oops")
  store_save(tab, saved_text(nights(1)), is_heard: false)
  make(tab, :pay)
  expect mishaps(tab) == [unreadable, moved_on]
  make(tab, :pay)
  expect mishaps(tab).is_empty()
}

test "a tab whose save is spoiled keeps its own game, and calls it unsaved but not new" {
  tab = open_after(nights(1))
  store_save(tab, "oops")
  expect text(tab, "#today") == "Day 2 of 14" and mishaps(tab) == [unsaved]
  end_days(tab, 1)
  expect stored_save(tab) == saved_text(nights(2)) and mishaps(tab).is_empty()
  expect tab.stored(:unsent, "game.unread") == "oops"
}
