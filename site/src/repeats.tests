// A game that's been cleared can't be got back, so pressing something once too often mustn't do it.
import test_tabs { css, open_tab }
import ./steps { buy, text }

with test_tabs

test "pressing Enter twice on the season's button keeps the game" {
  tab = open_tab("/")
  buy(tab, ["ned-shed"])
  tab.press_in("Season 1", "enter")
  tab.press("enter")
  expect text(tab, "#purse") == "£35" and tab.count(css(".fact")) == 1
}
