// Season 1's mole is Lady Fitch.
import test_tabs { BrowserTab, css, open_tab }
import ./rules/facts { Villager }
import ./rules/moves { Move }
import ./rules/samples { opening }
import ./steps {
  accuse, buy, end_days, nights, open_after, play_three_days, saved_text, stored_save, text,
}

with test_tabs

// The folder's reason, if it has one, and whom it offers to accuse.
fn offer(tab: BrowserTab) -> (Text, List<Villager>) {
  tab.click(css("nav button", text: "The mole"))
  found = (text(tab, ".why-not"), Villager.all.filter(it => tab.is_enabled("Accuse {it.title}")))
  tab.click("Close")
  found
}

fn accusations_in_ledger(tab: BrowserTab) -> List<Text> {
  tab.click("Records")
  tab.click("Ledger")
  expect text(tab, ".balance") == "In the purse: {text(tab, "#purse")}"
  tab.texts(css("tr:has(.in, .out)"))
    .filter(row => row.contains("Reward") or row.contains("Damages"))
}

test "accusing needs five cases, and is allowed after the day's outing" {
  set_time_limit(120s)
  too_few = "You need five cases solved to accuse anyone, and have 4."
  tab = open_tab("/")
  play_three_days(tab)
  expect offer(tab) == (too_few, [])
  buy(tab, ["vicar-grudge", "baker-grudge"])
  expect offer(tab) == (too_few, [])
  tab.click(css("#case-maypole .collect"))
  expect offer(tab) == ("", Villager.all)
}

test "choosing a villager shows the stakes, and nothing happens until it's confirmed" {
  tab = open_after(opening())
  tab.click("The mole")
  villager = each(Villager.all)
  tab.click("Accuse {villager.title}")
  expect text(tab, ".stakes")
    == "Is {villager.title} the mole? If you're right, the reward is £55. "
      + "If you're wrong, you pay £30 in damages."
  tab.click("Not yet")
  expect tab.count(css(".answers")) == 0 and stored_save(tab) == saved_text(opening())
}

test "catching the mole earns the reward and a confession, even if they're crossed off" {
  set_time_limit(120s)
  tab = open_after(opening() + each([], [Move.pencil(:lady), Move.pencil(:ned)]))
  accuse(tab, :lady)
  tab.reload()
  expect text(tab, "#purse, #solved") == "£115 | 5"
  expect text(tab, "#suspect-lady .outcome-stamp") == "The mole"
  expect tab.count(css(".outcome-stamp")) == 1
  end_days(tab, 1)
  expect text(tab, "#rival") == "£72" and tab.has_text(css(".notepad"), "fees came to £21.")
  expect offer(tab) == ("The mole is caught, so nobody else can be accused.", [])
  tab.click("The mole")
  expect tab.texts(css(".outcome p")) == [
    "Lady Fitch is the mole. You got £55 on day 4.",
    "“One doesn't sell, dear. One leaves things lying about, and is sent a cheque.”",
  ]
  tab.click("Close")
  expect accusations_in_ledger(tab) == ["4 Reward for unmasking Lady Fitch +£55"]
}

test "two wrong accusations empty the purse, and the mole is caught on day 6" {
  set_time_limit(120s)
  tab = open_after(opening())
  accuse(tab, :ned)
  expect text(tab, "#purse") == "£30" and offer(tab) == ("You can accuse only once a day.", [])
  end_days(tab, 1)
  expect text(tab, "#rival") == "£76" and offer(tab) == ("", Villager.all.filter(it => it != :ned))
  tab.click("The mole")
  expect tab.texts(css(".outcome p")) == [
    "Old Ned is innocent, and can't be accused again. You paid £30 on day 4.",
    "“Call me a weasel, or call me a stoat. But never that. Not in front of the traps.”",
  ]
  tab.click("Close")
  accuse(tab, :vicar)
  expect text(tab, "#purse") == "£0"
  end_days(tab, 1)
  expect offer(tab) == ("You need £30 in the purse to accuse anyone, and have £21.", [])
  tab.click(css("#case-hedge .collect"))
  expect text(tab, "#purse") == "£39"
  accuse(tab, :lady)
  expect text(tab, "#purse") == "£84"
  end_days(tab, 9)
  expect tab.texts(css(".figures dd"))[1] == "£306"
  tab.click("Close")
  expect text(tab, ".outcome-stamp") == "Innocent | The mole | Innocent"
  expect accusations_in_ledger(tab) == [
    "4 Damages to Old Ned −£30",
    "5 Damages to Reverend Pew −£30",
    "6 Reward for unmasking Lady Fitch +£45",
  ]
}

test "after a wrong accusation, the next day's reward is quoted before and after choosing" {
  stakes = "If you're right, the reward is £50. If you're wrong, you pay £30 in damages."
  tab = open_after(opening())
  expect text(tab, "#today, #purse, #solved") == "Day 4 of 14 | £60 | 5"
  accuse(tab, :ned)
  end_days(tab, 1)
  tab.click("The mole")
  expect text(tab, ".stakes") == "You may accuse one villager today. {stakes}"
  tab.click("Accuse Reverend Pew")
  expect text(tab, ".stakes") == "Is Reverend Pew the mole? {stakes}"
}

test "when today's accusation has emptied the purse, the folder gives only the first reason" {
  tab = open_after(opening() + [Move.accuse(:ned)] + nights(1))
  accuse(tab, :vicar)
  expect text(tab, "#purse") == "£0" and offer(tab) == ("You can accuse only once a day.", [])
}

test "the mole can be caught on day 14, and not after it" {
  tab = open_after(opening() + nights(10))
  if each(true, false) {
    accuse(tab, :lady)
    expect text(tab, "#purse") == "£128"
    end_days(tab, 1)
    expect text(tab, ".figures dd").starts_with("£131 | £338 | 7 of 20")
  } else {
    end_days(tab, 1)
    expect text(tab, ".figures dd").starts_with("£126 | £342 | 7 of 20")
    tab.click("Close")
    expect offer(tab) == ("The season is over, so nobody can be accused.", [])
  }
}

test "an accused villager's facts stay for sale at the same prices" {
  tab = open_after(opening() + nights(1))
  prices = text(tab, ".tag .price")
  villager = each(Villager.lady, Villager.ned)
  accuse(tab, villager)
  expect text(tab, ".tag .price") == prices
  buy(tab, ["{villager.name}-shed"])
  expect tab.count(css("#place-{villager.name}-shed .fact")) == 1
}

test "the reward and the stopped leak both count in the verdict" {
  set_time_limit(120s)
  tab = open_after([], season: 220)
  for tag in "vicar-grudge lady-alibi postmistress-grudge lady-shopping major-past".words() {
    buy(tab, [tag])
    end_days(tab, 1)
  }

  // Left alone, this season ends £116 to £138. The rival earns £82 of that for itself.
  end_days(tab, 3)
  accuse(tab, :ned)
  end_days(tab, 6)
  expect text(tab, ".figures dd").starts_with("£{116 + 6 * 5} | £{82 + 8 * 4} | 5 of 20")
  expect text(tab, "dialog h3").lower_ascii() == "local genius baffles crime"
}

test "a key that's pressed again and again chooses a villager, and doesn't accuse them" {
  tab = open_after(opening())
  tab.click("The mole")
  tab.focus("Accuse Miss Pym")
  key = each("enter", "space")
  for _ in 0..4 { tab.press(key) }
  expect text(tab, "#purse") == "£60"
  for _ in 0..2 { tab.press("tab") }
  tab.press(key)
  expect text(tab, "#purse") == "£30"
}

test "the button that confirms never appears where the player was just pressing" {
  set_time_limit(5m)
  tab = open_after(opening())
  for (width, height) in [
    (320, 320), (320, 568), (390, 800), (740, 320), (1280, 800), (1280, 1400),
  ] {
    tab.resize(width, height)
    tab.click("The mole")
    pressed = tab.bounding_boxes(css(".choose"))
    tab.click("Accuse Miss Pym")
    confirm = tab.bounding_box("Yes, accuse Miss Pym")
    expect not pressed.any(button => button.overlaps(confirm))
    tab.click("Close")
  }
}
