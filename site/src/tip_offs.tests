import test_tabs { BrowserTab, css, open_tab }
import ./rules/facts { Topic }
import ./rules/moves { Move }
import ./rules/samples { opening }
import ./steps { buy, end_days, nights, open_after, play_three_days, text, tip_offs }

with test_tabs

const from_trophies = "Alibi: it isn't the one with “Asleep on the bus”."
const from_bells = "Alibi: it isn't the one with “Reading to a pig”."
const from_tortoise = "Alibi: it isn't the one with “Standing in the pond”."
const from_tuba = "Past: it isn't the one with “Canal pirate”."
const from_maypole = "Past: it isn't the one with “Banned yodeller”."

const from_opening: List<Text> = [from_trophies, from_bells, from_tortoise, from_tuba, from_maypole]

fn news(tab: BrowserTab) -> Text { text(tab, ".notepad .tip-off-news") }

test "the folder says so when it has nothing in it" {
  tab = open_tab("/")
  tab.click("The mole")
  expect text(tab, "#tip-off-count").starts_with("You have 0 tip-offs.")
  expect tab.count(css("li", text: "No tip-offs.")) == 5
  expect tab.count(css("li", text: "No facts pinned up.")) == 5
}

test "a case that's closed overnight or by hand earns its tip-off, and a cold one doesn't" {
  set_time_limit(120s)
  tab = open_tab("/")
  play_three_days(tab)
  expect text(tab, "#purse, #solved, #rival") == "£57 | 4 | £69"
  expect tab.has_text(css(".notepad"), "Marrows” went cold")
  expect tip_offs(tab) == from_opening[..4]
  buy(tab, ["vicar-grudge", "baker-grudge"])
  expect tip_offs(tab) == from_opening[..4]
  tab.click(css("#case-maypole .collect"))
  expect text(tab, "#purse") == "£60" and tip_offs(tab) == from_opening
  end_days(tab, 10)
  expect text(tab, "#purse") == "£123" and tip_offs(tab).size == 7
}

test "the notepad says when a tip-off is earned, whatever else is on it" {
  set_time_limit(120s)
  tab = open_tab("/")
  buy(tab, ["vicar-past", "baker-past"])
  expect news(tab) == ""
  tab.click(css("#case-trophies .collect"))
  expect news(tab) == "You earned a tip-off today. {from_trophies}"
  end_days(tab, 1)
  buy(tab, ["major-shopping", "lady-shopping"])
  expect news(tab) == ""
  end_days(tab, 1)
  expect news(tab) == "You earned a tip-off yesterday. {from_tuba}"
  buy(tab, ["ned-alibi", "postmistress-alibi"])
  end_days(tab, 1)
  expect news(tab) == "You earned 2 tip-offs yesterday, including this one. {from_tortoise}"
  tab.click("Old Ned's shed")
  expect news(tab).starts_with("You earned 2 tip-offs yesterday")
  end_days(tab, 1)
  expect news(tab) == ""
}

test "a tip-off is announced before an outing too" {
  tab = open_after(opening() + nights(1))
  tab.click(css("#case-scones .collect"))
  expect news(tab)
    == "You earned a tip-off today. Grudge: it isn't the one with “Back end of the horse”."
}

test "the last night's tip-off is announced at the fête" {
  tab = open_tab("/")
  buy(tab, ["major-alibi", "major-grudge"])
  end_days(tab, 13)
  buy(tab, ["vicar-shopping", "baker-shopping"])
  end_days(tab, 1)
  tab.click("Close")
  expect news(tab).ends_with("Shopping: it isn't the one with “Red herrings”.")
}

test "each topic has its tip-offs and its pinned facts, and nothing that's still for sale" {
  tab = open_after(opening())
  tab.click("The mole")
  expect tab.texts(css(".evidence.topic-alibi li")) == [
    from_trophies,
    from_bells,
    from_tortoise,
    "Old Ned Stuck in the belfry",
    "Miss Pym Asleep on the bus",
  ]
  expect tab.texts(css(".evidence.topic-shopping li"))
    == ["No tip-offs.", "Major Bunting Nine gallons of treacle", "Lady Fitch Backward boots"]
  expect tab.count(css(".evidence .known")) == 8
}
