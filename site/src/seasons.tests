import test_tabs { css, open_tab }
import ./steps { buy, buy_fitting, end_days, open_after, text }

with test_tabs

test "a season of odd jobs makes a poor headline and a flat chart" {
  set_time_limit(120s)
  tab = open_tab("/")
  end_days(tab, 14)
  expect text(tab, "dialog h3").lower_ascii() == "village asks what the string is for"
  expect text(tab, ".figures dd") == "£82 | {text(tab, "#rival")} | 0 of 20 | 0"
  expect tab.count(css("#best-buy")) == 0

  // The scale runs to £400 over 150 units, upward from 160.
  points = tab.attribute(css(".yours"), "points") else ""
  expect points.starts_with("44,145 80,144 116,143 ") and points.ends_with(" 548,130")

  tab.click("Close")
  expect tab.is_disabled("Old Ned's shed") and tab.count(css("#end-day")) == 0
  tab.click("Read the Gazette")
  tab.click("On to season 2")
  expect text(tab, "#today") == "Day 1 of 14" and tab.is_visible("Season 2")
}

// These eight facts cost £70. They close the marrows (£14), tuba (£16), bells (£17), maypole (£21),
// wellies (£18), sheep (£20), gnomes (£20) and letters (£20). The last four arrive after day 4.
test "facts that are bought in the first four days go on closing cases all season" {
  set_time_limit(120s)
  tab = open_tab("/")
  for outing in [
    ["major-shopping", "major-grudge"],
    ["lady-shopping", "vicar-shopping"],
    ["baker-past", "postmistress-past"],
    ["ned-alibi", "ned-past"],
  ] {
    buy(tab, outing)
    end_days(tab, 1)
  }

  end_days(tab, 10)
  expect text(tab, ".figures dd") == "£{40 - 70 + 146 + 30} | £342 | 8 of 20 | 4"
  expect text(tab, "#best-buy")
    == "Your best buy was Major Bunting's grudge, which cost £8 and helped to close 5 cases."
  expect (tab.attribute(css(".theirs"), "points") else "").ends_with(" 548,32")
  expect tab.is_visible("The Hidden Mastermind is still at large, and judging the jam.")
  tab.click("Try this season again")
  expect tab.count(css(".fact")) == 0 and tab.is_visible("Season 1")
}

test "choosing a season warns first, and changes nothing until it's confirmed" {
  set_time_limit(120s)
  tab = open_tab("/")
  buy(tab, ["ned-shed"])
  tab.click("Season 1")
  expect tab.is_visible("Starting a season clears your board.")
  tab.type("Season number", each("", "0", "10000", "tuba"))
  expect tab.is_disabled("Start the season")
  tab.press("escape")
  expect text(tab, "#purse") == "£35"

  tab.click("Season 1")
  tab.type("Season number", "9999")
  tab.click("Start the season")
  tab.reload()
  expect text(tab, "#purse") == "£40" and text(tab, "#rival") == "£40"
  tab.click("Season 9999")
  expect tab.value("Season number") == "1"
}

test "the Gazette goes on from season 9999 to season 1" {
  set_time_limit(120s)
  tab = open_after([], season: 9999)
  end_days(tab, 14)
  expect tab.texts(css("dialog button")).last() == "On to season 1"
  tab.click("On to season 1")
  expect text(tab, "#today, #purse") == "Day 1 of 14 | £40" and tab.is_visible("Season 1")
}

test "the Gazette names a mastermind who is caught on the very last day" {
  set_time_limit(120s)
  tab = open_tab("/")
  buy(tab, ["major-alibi", "major-grudge"])
  end_days(tab, 13)
  buy(tab, ["vicar-shopping", "baker-shopping"])
  end_days(tab, 1)
  expect text(tab, "dialog .ending").starts_with("Reverend Pew planned the whole crime wave")
}

test "the masthead has the rival's purse of this morning, all day and every day" {
  set_time_limit(120s)
  tab = open_tab("/")
  buy(tab, ["ned-shed"])
  for nights, earned in [40, 45, 43, 57, 60, 89, 110, 120, 146, 175, 198, 211, 216, 283] {
    expect text(tab, "#rival") == "£{earned + 4 * nights}"
    end_days(tab, 1)
  }

  expect text(tab, "#rival") == "£342"
}

test "no fitting is on sale once the season is over" {
  set_time_limit(120s)
  tab = open_tab("/")
  end_days(tab, 13)
  tab.click("Fittings")
  expect tab.is_enabled("Bicycle: buy for £5")
  tab.click("Close")
  end_days(tab, 1)
  tab.click("Close")
  tab.click("Fittings")
  expect tab.is_disabled("Bicycle: buy for £5")
}

test "the warning about starting a season comes after any move, and not before" {
  set_time_limit(120s)
  tab = open_tab("/")
  for days in 0..=14 {
    if days == 14 { tab.click("Close") }
    tab.click("Season 1")
    expect tab.is_visible("Starting a season clears your board.") == (days > 0)
    tab.click("Close")
    if days < 14 { end_days(tab, 1) }
  }
}

test "a fact or a fitting on the first day is enough for the warning" {
  set_time_limit(120s)
  tab = open_tab("/")
  if each(true, false) { buy(tab, ["ned-shed"]) } else { buy_fitting(tab, "Party line") }
  tab.click("Season 1")
  expect tab.is_visible("Starting a season clears your board.")
}

test "a season of odd jobs isn't praised for a rival's bad luck" {
  set_time_limit(120s)
  (number, rival) = each((3802, "£124"), (220, "£138"))
  tab = open_after([], season: number)
  end_days(tab, 14)
  expect text(tab, ".figures dd") == "£82 | {rival} | 0 of 20 | 0"
  expect text(tab, "dialog h3").lower_ascii() == "detective means well"
}

test "a purse that nearly matches the rival's isn't praised with four cases solved" {
  set_time_limit(120s)
  tab = open_after([], season: 3802)
  for (days, tags) in [
    (1, ["major-alibi"][..]),
    (1, ["vicar-past", "ned-past"][..]),
    (6, ["lady-shed"][..]),
    (5, ["ned-shed", "ned-shopping"][..]),
  ] {
    end_days(tab, days)
    buy(tab, tags)
  }

  end_days(tab, 1)
  expect text(tab, ".figures dd").starts_with("£122 | £124 | 4 of 20")
  expect text(tab, "dialog h3").lower_ascii() == "odd-job firm also does detection"
  expect text(tab, "dialog hgroup p")
    == "The village expects a detective to solve at least five cases."
}

// Season 220's rival earns £82 for itself, so without the leak both of its purses would be ahead.
test "five cases earn a purse its headline, against the rival's purse with the leak in it" {
  set_time_limit(120s)
  (number, tags, figures, headline) = each(
    (
      220,
      "major-past vicar-grudge lady-shopping ned-past postmistress-alibi",
      "£110 | £138 | 4 of 20",
      "detective means well",
    ),
    (
      220,
      "vicar-grudge lady-alibi postmistress-grudge lady-shopping major-past",
      "£116 | £138 | 5 of 20",
      "detective means well",
    ),
    (
      3802,
      "vicar-grudge major-alibi vicar-past lady-alibi major-shopping ned-shed",
      "£119 | £124 | 5 of 20",
      "sleuth pipped at the post",
    ),
  )
  tab = open_after([], season: number)
  for tag in tags.words() {
    buy(tab, [tag])
    end_days(tab, 1)
  }

  end_days(tab, 14 - tags.words().list().size)
  expect text(tab, ".figures dd").starts_with(figures)
  expect text(tab, "dialog h3").lower_ascii() == headline
}

test "the season's form warns before it clears a finished season" {
  set_time_limit(120s)
  tab = open_tab("/")
  end_days(tab, 14)
  expect text(tab, ".figures dd") == "£82 | £342 | 0 of 20 | 0"
  tab.click("Close")
  tab.click("Season 1")
  expect tab.is_visible("Starting a season clears your board.")
}
