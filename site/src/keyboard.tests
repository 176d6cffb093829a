// Whatever pointing with a mouse shows, the keyboard can show too.
import test_tabs { BrowserTab, css, open_tab, role, wait }
import ./rules/deal { places }
import ./rules/facts { Villager, all_questions }
import ./steps { buy, end_days }

with test_tabs

test "tabbing into a case lights its string" {
  tab = open_tab("/")
  tab.focus("Miss Pym's past")
  tab.press("tab")
  expect tab.is_focused(css("#case-marrows li:first-child .clue:first-child"))
  expect tab.count(css("svg.lit g")) == 7 and tab.count(css("#place-lady-past.lit")) == 1
}

test "the keyboard can find out what the rival's figure means" {
  set_time_limit(120s)
  tab = open_tab("/")
  tab.press("tab")
  wait(1s)
  expect tab.texts(role(:tooltip))
    == ["Your rivals have the same cases. This was their purse this morning."]
}

test "each open case and each fact lights the same string for the keyboard as for the mouse" {
  set_time_limit(120s)
  tab = open_tab("/")
  buy(tab, ["major-shopping"])
  end_days(tab, 2)

  var targets = List.filled_by(places, index => {
    case = ".case-place:nth-child({index + 1})"
    ("{case} h2", "{case} li:last-child .clue:first-child")
  })

  for question in all_questions {
    button = "#place-{question.villager.name}-{question.topic.name} button"
    targets.push((button, button))
  }

  for (pointed, focused) in targets {
    tab.hover(css(pointed))
    by_mouse = what_is_lit(tab)
    tab.hover(css("h1"))
    tab.focus(css(focused))
    expect what_is_lit(tab) == by_mouse
    tab.focus(css("#end-day"))
    expect what_is_lit(tab) == (0, [])
  }
}

fn what_is_lit(tab: BrowserTab) -> (Int, List<Text>) {
  (tab.count(css("svg.lit g")), tab.texts(css(".place.lit")))
}

test "every tooltip can take the focus, apart from the suspects', which the dossiers repeat" {
  tab = open_tab("/")
  buy(tab, ["major-shopping"])
  expect tab.count(css(`[data-tip]:not(button):not([tabindex="0"])`))
    == tab.count(css(".suspect [data-tip]"))

  tab.click("Records")
  tab.click("Dossiers")
  expect tab.texts(css(".receipt")) == Villager.all.map(
    villager => tab.attribute(css("#suspect-{villager.name} [data-tip]"), "data-tip") else ""
  )
}
