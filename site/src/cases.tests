import test_tabs { css, open_tab }
import ./steps { buy, buy_fitting, end_days, text }

with test_tabs

test "a case shows its fee, its deadline, and what each proof needs and costs" {
  tab = open_tab("/")
  expect text(tab, ".fee") == "£14 fee | £17 fee | £16 fee"
  expect text(tab, ".deadline") == "Due in 2 days | Due in 2 days | Due in 3 days"
  expect text(tab, "#case-tuba .to-go") == "£18 | £19 | £22"
  first_clue = css("#case-tuba li:first-child .clue:first-child")
  expect tab.attribute(first_clue, "aria-label") == "Needs Major Bunting's shopping"
  tab.click(first_clue)
  tab.click("Pay £12")
  expect text(tab, "#case-tuba .to-go") == "£6 | £19 | £22"
  expect tab.count(css(".clue.pinned")) == 3 and tab.count(css(".collect")) == 0
}

test "one fact helps to close two cases, and each pays its fee once" {
  tab = open_tab("/")
  buy(tab, ["vicar-past", "baker-past"])
  tab.click("Name the culprit, collect £17")
  expect text(tab, "#case-trophies .ending")
    == "Mrs Crumb swapped the cups so that the boar would feel appreciated."
  end_days(tab, 1)
  buy(tab, ["major-shopping"])
  tab.click("Name the culprit, collect £16")
  tab.reload()
  expect text(tab, "#purse") == "£49" and text(tab, "#solved") == "2"
  expect tab.count(css(".collect")) == 0
}

test "a fee that's forgotten on its last day is collected that night" {
  tab = open_tab("/")
  end_days(tab, 2)
  expect text(tab, "#case-trophies .deadline") == "Due tonight"
  buy(tab, ["vicar-past", "baker-past"])
  end_days(tab, 1)
  expect text(tab, "#purse") == "£51"
}

test "a case goes cold after its deadline, and a late proof earns nothing" {
  tab = open_tab("/")
  end_days(tab, 3)
  buy(tab, ["vicar-past", "baker-past"])
  expect text(tab, "#case-trophies .stamp").lower_ascii() == "gone cold · £17 lost"
  end_days(tab, 1)
  expect text(tab, "#purse") == "£37" and text(tab, "#solved") == "0"
}

test "each morning says what was paid, what went cold and who has called" {
  tab = open_tab("/")
  buy(tab, ["vicar-past", "baker-past"])
  end_days(tab, 1)
  expect text(tab, ".notepad p") == "Yesterday's fees came to £17. 2 new clients have called."
  buy(tab, ["major-shopping", "postmistress-shopping"])
  end_days(tab, 1)
  expect text(tab, ".notepad p").ends_with("The board already proves “The Speeding Tortoise”.")
  end_days(tab, 1)
  expect text(tab, ".notepad p")
    == "Yesterday's fees came to £13. “The Missing Marrows” went cold. 1 new client has called."
}

test "only today's cases are marked as new" {
  tab = open_tab("/")
  end_days(tab, 1)
  expect text(tab, "article:has(.new) h2") == "The Silent Morris Men | The Lost Last Pages"
}

test "a proof's faces match the suspects' photographs" {
  tab = open_tab("/")
  for (position, villager) in [(1, "major"), (2, "baker")] {
    face = css("#case-tuba li:first-child .clue:nth-child({position}) > svg:first-child > rect")
    expect tab.attribute(face, "fill") == tab.attribute(css("#suspect-{villager} rect"), "fill")
  }
}

const hint = "Choose from one column to interview a villager, or from one row to visit an archive."

test "the first morning has the news and the hint, and the hint goes once a fact is bought" {
  tab = open_tab("/")
  expect tab.texts(css(".notepad p"))
    == ["3 new clients have called. A mole is selling your notes to Snoop & Daughter.", hint]
  buy(tab, ["ned-shed"])
  end_days(tab, 1)
  expect tab.texts(css(".notepad p")) == ["2 new clients have called."]
}

test "every morning has the hint beside its news, until the season's first fact is bought" {
  set_time_limit(120s)
  first_outing = each(1, 6, 14)
  tab = open_tab("/")
  buy_fitting(tab, "Party line")
  for day in 1..=14 {
    lines = tab.texts(css(".notepad p"))
    has_news = lines.any(line => line != hint)
    expect has_news or day == 14
    expect lines.has(hint) == (day <= first_outing or not has_news)
    if day == first_outing { buy(tab, ["ned-shed"]) }
    end_days(tab, 1)
  }

  tab.click("Try this season again")
  expect tab.is_visible(hint)
}

test "a phone counts the cases that are open, due tonight and ready to close" {
  set_time_limit(120s)
  tab = open_tab("/")
  expect text(tab, ".caseload li") == ""
  tab.resize(320, 568)
  expect text(tab, ".caseload li") == "3 open | 0 due tonight | 0 ready to close"
  end_days(tab, 2)
  expect text(tab, ".caseload li") == "6 open | 2 due tonight | 0 ready to close"

  // The trophies are then due tonight as well as ready.
  buy(tab, ["vicar-past", "baker-past"])
  expect text(tab, ".caseload li") == "6 open | 2 due tonight | 1 ready to close"
  tab.click("Name the culprit, collect £17")
  expect text(tab, ".caseload li") == "5 open | 1 due tonight | 0 ready to close"
  expect tab.bounding_boxes(css(".caseload li"))
    .all(box => box.x >= 0.0 and box.x + box.width <= 320.0)
  end_days(tab, 12)
  expect text(tab, ".caseload li") == "0 open | 0 due tonight | 0 ready to close"
}
