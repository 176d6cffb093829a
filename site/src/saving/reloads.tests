// What one tab stores when nothing goes wrong, and what it opens on afterward.
import test_tabs { css, open_tab }
import ../steps { buy, end_days, stored_save, text }
import ./earlier_texts { first_release_save }

with test_tabs

test "a reload carries on from the middle of a day" {
  tab = open_tab("/")
  buy(tab, ["ned-shed"])
  before = tab.screen()
  tab.reload()
  expect tab.screen() == before and text(tab, "#purse") == "£35"
}

test "a game is saved as the first release saved it" {
  tab = open_tab("/")
  buy(tab, ["vicar-past", "baker-past"])
  tab.click("Name the culprit, collect £17")
  end_days(tab, 1)
  tab.click("Fittings")
  tab.click("Good teapot: buy for £9")
  tab.click("Close")
  buy(tab, ["major-shopping"])
  expect stored_save(tab) == first_release_save()
}
