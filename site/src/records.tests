import test_tabs { css, open_tab }
import ./steps { buy, buy_fitting, end_days, text }

with test_tabs

test "the records say so when there's nothing in them" {
  tab = open_tab("/")
  tab.click("Records")
  expect tab.is_visible("Nothing is solved yet. The village sleeps uneasily.")
  tab.click("Dossiers")
  expect tab.count(css("li", text: "Nothing is known, which is suspicious in itself.")) == 6
}

test "the records have each solved case, each fact and each payment" {
  set_time_limit(120s)
  tab = open_tab("/")
  buy(tab, ["vicar-past", "baker-past"])
  end_days(tab, 2)
  buy(tab, ["major-grudge"])
  expect text(tab, ".fact") == "Back end of the horse | Banned yodeller | Canal pirate"
  expect text(tab, ".notes li").starts_with("Major Bunting") and tab.count(css(".notes li")) == 1

  tab.click("Records")
  expect text(tab, ".receipt") == "Mrs Pectin paid £17 on day 1."
  expect tab.texts(css(".known li")) == [
    "Reverend Pew came here after being banned from yodelling in four cantons.",
    "Mrs Crumb came here after years of piracy on the Grand Union Canal.",
  ]

  tab.click("Dossiers")
  expect text(tab, "article:first-child .known")
    == "Major Bunting broods on one thing: twelve pantomimes as the back of the horse."

  tab.click("Ledger")
  expect text(tab, "tr:has(.in, .out) > :first-child") == "1 | 1 | 1 | 1 | 2 | 3"
  expect text(tab, "td .in, td .out") == "+£40 | −£6 | −£6 | +£17 | +£3 | −£8"
  expect text(tab, ".balance") == "In the purse: £40"
}

test "the casebook marks just the cases that were proved before they arrived" {
  set_time_limit(120s)
  tab = open_tab("/")
  buy(tab, ["vicar-past", "baker-past"])
  end_days(tab, 1)
  buy(tab, ["major-shopping", "postmistress-shopping"])
  end_days(tab, 2)
  tab.click("Records")
  expect tab.texts(css(".receipt")) == [
    "Master Timothy paid £13 on day 3. The proof was already on the board.",
    "The Silver Band paid £16 on day 2.",
    "Mrs Pectin paid £17 on day 1.",
    "Mr Dibble would have paid £14. It was due on day 3.",
  ]
}

// The tortoise arrives on day 3 with its second proof up. The Major's shed then finishes its first.
test "a case that was proved on arrival lists the facts that were up by then" {
  tab = open_tab("/")
  tab.click("Fittings")
  tab.click("Bicycle: buy for £5")
  tab.click("Close")
  for outing in [
    ["vicar-past", "baker-past", "postmistress-past"][..],
    ["major-shopping", "postmistress-shopping"][..],
    ["major-shed"][..],
  ] {
    buy(tab, outing)
    end_days(tab, 1)
  }

  tab.click("Records")
  expect text(tab, "dialog article:first-child .receipt")
    == "Master Timothy paid £13 on day 3. The proof was already on the board."
  facts = tab.texts(css("dialog article:first-child .known li"))
  expect facts.size == 2
  expect facts[0].starts_with("Major Bunting last bought")
  expect facts[1].starts_with("Miss Pym last bought")
}

test "the ledger dates each kind of line by its own day, however late" {
  set_time_limit(120s)
  tab = open_tab("/")
  end_days(tab, 2)
  buy_fitting(tab, "Good teapot")
  buy(tab, ["major-shopping"])
  end_days(tab, 1)
  buy(tab, ["baker-past"])
  end_days(tab, 2)
  tab.click("Records")
  tab.click("Ledger")
  expect tab.texts(css("tr:has(.in, .out)")) == [
    "1 Life savings +£40",
    "1 Found some spectacles, on the client's head +£3",
    "2 Tailed a husband to the allotments +£3",
    "3 Good teapot −£9",
    "3 Major Bunting's shopping −£10",
    "4 Mrs Crumb's past −£4",
    "4 The Stolen Tuba +£16",
    "5 Talked a cat out of a tree +£3",
  ]
}
