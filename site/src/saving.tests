import test_tabs { css, open_tab }
import ./rules/samples { first_outing }
import ./steps {
  buy, end_days, moved_on, nights, open_save, saved_text, start_season, store_save, stored_save,
  text,
}

with test_tabs

// A save with every kind of move, as the first release wrote it. People's browsers hold such text.
fn first_release_save() -> Text {
  moves = [
    `{"follow":[{"archive":"past"},[{"villager":"vicar","topic":"past"},{"villager":"baker","topic":"past"}]]}`,
    `{"close":"trophies"}`,
    `"end_day"`,
    `{"install":"teapot"}`,
    `{"follow":[{"interview":"major"},[{"villager":"major","topic":"shopping"}]]}`,
  ]
  `{"season":1,"moves":[` + moves.join(",") + `]}`
}

test "a game from the first release carries on where it was left" {
  tab = open_save(first_release_save())
  expect text(tab, "#today, #purse, #solved") == "Day 2 of 14 | £{40 - 12 + 17 - 9 - 10} | 1"
  expect tab.count(css(".fact")) == 3 and tab.is_disabled("Old Ned's shed")
  tab.click("Name the culprit, collect £16")
  expect text(tab, "#purse") == "£42"
}

test "a game is saved as the first release saved it" {
  tab = open_tab("/")
  buy(tab, ["vicar-past", "baker-past"])
  tab.click("Name the culprit, collect £17")
  end_days(tab, 1)
  tab.click("Fittings")
  tab.click("Good teapot: buy for £9")
  tab.click("Close")
  buy(tab, ["major-shopping"])
  expect stored_save(tab) == first_release_save()
}

test "a save that's been edited can't collect a fee twice, or without its proof" {
  close = `{"close":"trophies"}`
  tab = open_save(first_release_save().replace(close, "{close},{close}," + `{"close":"marrows"}`))
  expect text(tab, "#today, #purse, #solved") == "Day 2 of 14 | £26 | 1"
}

test "a save that's been edited may have its fields in any order" {
  shed = `{"follow":[{"archive":"shed"},[{"topic":"shed","villager":"ned"}]]}`
  tab = open_save(`{"moves":[` + shed + `],"season":2}`)
  expect tab.is_visible("Season 2") and tab.count(css("#place-ned-shed .fact")) == 1
}

test "a stale tab's move is dropped, and the tab catches up" {
  (latest, figures) = each(
    (saved_text(nights(2)), "Day 3 of 14 | £46"),
    (saved_text([:install(:bicycle)]), "Day 1 of 14 | £35"),
    (saved_text([]), "Day 1 of 14 | £40"),
    (saved_text(nights(1), season: 2), "Day 2 of 14 | £43"),
  )
  tab = open_tab("/")
  end_days(tab, 1)
  tab.click("Old Ned's shed")
  store_save(tab, latest, is_heard: false)
  tab.click(css(each("#pay", "#end-day")))
  expect stored_save(tab) == latest
  expect text(tab, "#today, #purse") == figures and tab.count(css("#pay")) == 0

  buy(tab, ["ned-shed"])
  expect tab.count(css(".fact")) == 1
}

test "two tabs can take turns at one game" {
  (first, second) = (open_tab("/"), open_tab("/"))
  buy(first, ["vicar-past", "baker-past"])
  expect first.count(css(".collect")) == 1
  second.click("Name the culprit, collect £17")
  expect first.count(css(".collect")) == 0
  end_days(first, 1)
  for tab in [first, second] {
    expect text(tab, "#today, #purse, #solved") == "Day 2 of 14 | £45 | 1"
  }
}

test "moves that are made while storage is full are kept, and saved once there's room" {
  tab = open_tab("/")
  end_days(tab, 1)
  tab.set_storage_full(true)
  buy(tab, ["ned-shed"])
  end_days(tab, 1)
  tab.set_storage_full(false)
  end_days(tab, 1)
  tab.reload()
  expect text(tab, "#today, #purse") == "Day 4 of 14 | £41"
}

test "a stale tab doesn't clear a game that it never warned about" {
  set_time_limit(120s)
  tab = open_tab("/")
  tab.click("Season 1")
  store_save(tab, first_release_save(), is_heard: false)
  tab.click("Start the season")
  expect stored_save(tab) == first_release_save() and text(tab, "#purse") == "£26"

  tab.click("Season 1")
  expect tab.is_visible("Starting a season clears your board.")
  tab.click("Start the season")
  expect tab.is_visible("Season 2") and text(tab, "#purse") == "£40"
}

test "after a failed save, a tab gives way to another's game, and then saves as any tab does" {
  set_time_limit(120s)
  first = open_tab("/")
  end_days(first, 1)
  first.set_storage_full(true)
  end_days(first, 1)
  first.set_storage_full(false)

  second = open_tab("/")
  expect text(second, "#today, #purse") == "Day 2 of 14 | £43"
  buy(second, ["vicar-past", "baker-past"])
  end_days(second, 4)
  expect text(first, "#today, #purse, .mishap") == "Day 6 of 14 | £57"

  end_days(first, 1)
  for tab in [first, second] {
    expect text(tab, "#today, #purse, .mishap") == "Day 7 of 14 | £60"
    tab.reload()
    expect text(tab, "#today, #purse, .mishap") == "Day 7 of 14 | £60"
  }
}

test "after a failed save, a tab that never heard of another's move drops its first click" {
  set_time_limit(120s)
  tab = open_tab("/")
  end_days(tab, 1)
  tab.set_storage_full(true)
  end_days(tab, 1)
  tab.set_storage_full(false)
  latest = saved_text(nights(1) + first_outing() + nights(4))
  store_save(tab, latest, is_heard: false)
  expect text(tab, "#today") == "Day 3 of 14"

  if each(false, true) { start_season(tab, 2) } else { end_days(tab, 1) }
  expect stored_save(tab) == latest
  expect text(tab, "#today, #purse, .mishap") == "Day 6 of 14 | £57 | {moved_on}"

  end_days(tab, 1)
  tab.reload()
  expect text(tab, "#today, #purse") == "Day 7 of 14 | £60"
}
