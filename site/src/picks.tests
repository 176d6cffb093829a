// How long the player's picks last before they're paid for.
import test_tabs { BrowserTab, css, open_tab }
import ./rules/samples { opening }
import ./steps {
  accuse, buy, buy_fitting, end_days, nights, open_after, saved_text, start_season, store_save,
  text,
}

with test_tabs

fn has_picks(tab: BrowserTab) -> Bool { tab.count(css(":is(.tag, .clue)[aria-pressed=true]")) > 0 }

test "picks can be put back, and don't outlast the day" {
  tab = open_tab("/")
  tab.click("Old Ned's shed")
  expect tab.is_visible("Pay £5")
  tab.press("escape")
  expect not tab.is_visible("Pay £5")
  tab.click("Old Ned's shed")
  end_days(tab, 1)
  expect not tab.is_visible("Pay £5") and text(tab, "#purse") == "£43"
}

test "picks go once they're paid for, and aren't part of the next day's" {
  tab = open_tab("/")
  buy(tab, ["vicar-past"])
  expect not has_picks(tab)
  end_days(tab, 1)
  tab.click("Mrs Crumb's past")
  expect has_picks(tab) and text(tab, "#pay") == "Pay £6"
}

test "picks go when a season is started, even the same one with no move made" {
  tab = open_tab("/")
  tab.set_storage_full(each(false, true))
  for season in [1, 1, 2] {
    tab.click("Old Ned's shed")
    expect has_picks(tab)
    start_season(tab, season)
    expect not has_picks(tab)
  }
}

test "picks go when another tab's game is taken up, even on the same morning" {
  tab = open_after([:pencil(:ned)])
  tab.click("Old Ned's shed")
  latest: Text? = each(saved_text([:install(:bicycle)]), none)
  is_heard = each(true, false)
  store_save(tab, latest, is_heard: is_heard)
  expect has_picks(tab) == not is_heard
  tab.click("Cross off Miss Pym")
  expect not has_picks(tab)
}

test "picks outlast the day's other moves, whether or not those are saved" {
  set_time_limit(120s)
  tab = open_after(opening() + nights(1))
  tab.click("Old Ned's shed")
  tab.set_storage_full(each(false, true))
  tab.click(css("#case-scones .collect"))
  buy_fitting(tab, "Party line")
  accuse(tab, :lady)
  expect tab.is_enabled("Pay £5")
}

test "picks outlast a change to storage that leaves the tab its own game" {
  tab = open_after(nights(1))
  tab.click("Old Ned's shed")
  store_save(tab, "oops")
  expect tab.is_enabled("Pay £5")
  store_save(tab, none)
  expect tab.is_enabled("Pay £5")
}
