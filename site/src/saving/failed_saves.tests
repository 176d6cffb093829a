// A save that fails because storage is full, and what comes of the tab's unsaved moves.
import test_tabs { css, open_tab, wait }
import ../rules/samples { first_outing }
import ../steps {
  buy, end_days, moved_on, nights, open_after, saved_text, start_season, store_save, stored_save,
  text, unsaved,
}
import ./helpers { Click, make, mishaps, ready_for }

with test_tabs

test "the game goes on when the browser can't save it" {
  tab = open_tab("/")
  tab.set_storage_full(true)
  buy(tab, ["ned-shed"])
  end_days(tab, 1)
  expect text(tab, "#purse") == "£35" and text(tab, "#today") == "Day 2 of 14"
}

test "moves that are made while storage is full are kept, and saved once there's room" {
  tab = open_tab("/")
  end_days(tab, 1)
  tab.set_storage_full(true)
  buy(tab, ["ned-shed"])
  end_days(tab, 1)
  tab.set_storage_full(false)
  end_days(tab, 1)
  tab.reload()
  expect text(tab, "#today, #purse") == "Day 4 of 14 | £41"
}

test "each click whose save fails is warned of, until one is saved" {
  set_time_limit(120s)
  click = each(Click.all)
  tab = open_after(ready_for(click))
  tab.set_storage_full(true)
  make(tab, click)
  expect mishaps(tab) == [unsaved]

  // Neither time nor room saves the game by itself.
  tab.set_storage_full(false)
  wait(1m)
  expect mishaps(tab) == [unsaved]
  make(tab, :pencil)
  expect mishaps(tab).is_empty()
}

test "after a failed save, a tab gives way to another's game, and then saves as any tab does" {
  set_time_limit(120s)
  first = open_tab("/")
  end_days(first, 1)
  first.set_storage_full(true)
  end_days(first, 1)
  first.set_storage_full(false)

  second = open_tab("/")
  expect text(second, "#today, #purse") == "Day 2 of 14 | £43"
  buy(second, ["vicar-past", "baker-past"])
  end_days(second, 4)
  expect text(first, "#today, #purse, .mishap") == "Day 6 of 14 | £57"

  end_days(first, 1)
  for tab in [first, second] {
    expect text(tab, "#today, #purse, .mishap") == "Day 7 of 14 | £60"
    tab.reload()
    expect text(tab, "#today, #purse, .mishap") == "Day 7 of 14 | £60"
  }
}

test "after a failed save, a tab that never heard of another's move drops its first click" {
  set_time_limit(120s)
  tab = open_tab("/")
  end_days(tab, 1)
  tab.set_storage_full(true)
  end_days(tab, 1)
  tab.set_storage_full(false)
  latest = saved_text(nights(1) + first_outing() + nights(4))
  store_save(tab, latest, is_heard: false)
  expect text(tab, "#today") == "Day 3 of 14"

  if each(false, true) { start_season(tab, 2) } else { end_days(tab, 1) }
  expect stored_save(tab) == latest
  expect text(tab, "#today, #purse, .mishap") == "Day 6 of 14 | £57 | {moved_on}"

  end_days(tab, 1)
  tab.reload()
  expect text(tab, "#today, #purse") == "Day 7 of 14 | £60"
}
