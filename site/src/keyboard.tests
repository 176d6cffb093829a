// Whatever pointing with a mouse shows, the keyboard can show too.
import test_tabs { css, open_tab, role, wait }

with test_tabs

test "tabbing into a case lights its string" {
  tab = open_tab("/")
  tab.focus("Miss Pym's past")
  tab.press("tab")
  expect tab.is_focused(css("#case-marrows li:first-child .clue:first-child"))
  expect tab.count(css("svg.lit g")) == 7 and tab.count(css("#place-lady-past.lit")) == 1
}

test "the keyboard can find out what the rival's figure means" {
  set_time_limit(120s)
  tab = open_tab("/")
  tab.press("tab")
  wait(1s)
  expect tab.texts(role(:tooltip))
    == ["Your rivals have the same cases. This was their purse this morning."]
}
