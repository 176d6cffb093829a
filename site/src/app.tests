import test_tabs { css, open_tab }
import ./steps { buy, buy_fitting, end_days, text }

with test_tabs

test "the board starts with six suspects, thirty price tags and no facts" {
  tab = open_tab("/")
  expect tab.count(css(".suspect")) == 6
  expect tab.count(css(".tag")) == 30
  expect tab.count(css(".fact")) == 0
}

test "the first day goes as README.md says" {
  tab = open_tab("/")
  expect text(tab, "#today, #purse") == "Day 1 of 14 | £40" and tab.is_visible("Season 1")
  expect text(tab, "#case-trophies .to-go") == "£12 | £16 | £27"
  expect text(tab, ":is(#tag-vicar-past, #tag-baker-past) .price") == "£6 | £6"
  tab.click("Reverend Pew's past")
  tab.click("Mrs Crumb's past")
  expect text(tab, ".notepad :is(h2, strong)")
    == "Visit the Gazette cellar | That proves The Swapped Trophies (£17)."
  tab.click("Pay £12")
  expect tab.count(css(".fact")) == 2 and text(tab, "#purse") == "£28"
  tab.click("Name the culprit, collect £17")
  expect text(tab, "#purse, #case-trophies strong") == "£45 | Mrs Crumb"
  end_days(tab, 1)
  expect text(tab, ".notepad p") == "Yesterday's fees came to £17. 2 new clients have called."
  expect tab.count(css("#case-tuba li:first-child .clue:not(.pinned)")) == 1
}

test "a tag shows its price, its clients and its gossip" {
  tab = open_tab("/")
  expect text(tab, "#tag-major-shopping .price") == "£12"
  expect text(tab, "#tag-major-shopping .clients") == "3"
  expect tab.count(css("#tag-major-shopping .gossip svg")) == 3
  expect tab.count(css("#tag-major-alibi .gossip svg")) == 2
  expect tab.attribute("Lady Fitch's grudge", "data-tip")
    == "£7. Wanted by 1 client now, and no future case."
}

test "an outing is quoted, paid for once, and pinned up" {
  set_time_limit(120s)
  tab = open_tab("/")
  tab.click("Reverend Pew's past")
  expect text(tab, ".notepad h2") == "Interview Reverend Pew"
  tab.click("Mrs Crumb's past")
  expect text(tab, ".notepad h2") == "Visit the Gazette cellar"
  expect text(tab, ".solves") == "That proves The Swapped Trophies (£17)."
  tab.double_click("Pay £12")
  expect text(tab, "#purse") == "£28"
  expect tab.count(css(".fact")) == 2 and tab.count(css(".notes li")) == 2
  expect tab.is_disabled("Old Ned's shed")
}

test "a plan names each question, and each case that it would prove" {
  tab = open_tab("/")
  buy(tab, ["major-shopping"])
  end_days(tab, 1)
  tab.click("Lady Fitch's past")
  tab.click("Mrs Crumb's past")
  expect tab.texts(css(".notepad :is(h2, p, button)")) == [
    "Visit the Gazette cellar",
    "Ask about Lady Fitch's past and Mrs Crumb's past. "
      + "That proves The Missing Marrows (£14) and The Stolen Tuba (£16).",
    "Pay £16",
  ]
}

test "an outing that's too dear says by how much" {
  tab = open_tab("/")
  buy(tab, ["major-shopping", "major-past"])
  end_days(tab, 1)
  tab.click("Reverend Pew's alibi")
  tab.click("Reverend Pew's shed")
  expect tab.is_disabled("Pay £23") and text(tab, ".short") == "You're £7 short."
}

test "a double click ends only one day" {
  tab = open_tab("/")
  tab.double_click(css("#end-day"))
  expect text(tab, "#today") == "Day 2 of 14"
}

test "a teapot cuts the price of an interview that's already planned, but not of an archive" {
  tab = open_tab("/")
  tab.click("Old Ned's alibi")
  tab.click("Old Ned's past")
  expect text(tab, "#pay") == "Pay £19"
  tab.click("Fittings")
  tab.click("Good teapot: buy for £9")
  expect text(tab, ".owned h3") == "Good teapot"
  tab.click("Close")
  expect text(tab, "#pay") == "Pay £15" and text(tab, "#purse") == "£31"
  expect text(tab, "#tag-ned-past .price") == "£7"
  tab.click("Mrs Crumb's past")
  expect text(tab, "#pay") == "Pay £15"
  expect text(tab, ".tag[aria-pressed=true] .price") == "£6 | £9"
}

test "a bicycle makes room for a third question, and a telephone counts future cases" {
  tab = open_tab("/")
  tab.click("Fittings")
  tab.click("Bicycle: buy for £5")
  tab.click("Party line: buy for £3")
  tab.click("Close")
  expect text(tab, "#tag-vicar-shed .gossip") == "1"
    and text(tab, "#tag-major-alibi .gossip") == "4"
  buy(tab, ["ned-alibi", "ned-shed", "ned-past"])
  expect tab.count(css(".fact")) == 3 and text(tab, "#purse") == "£8"
  tab.click("Fittings")
  expect tab.is_disabled("Good teapot: buy for £9")
}

test "with the party line, a tag's tooltip counts the future cases exactly" {
  tab = open_tab("/")
  buy_fitting(tab, "Party line")
  expect tab.attribute("Reverend Pew's shed", "data-tip")
    == "£11. Wanted by 0 clients now, and 1 future case."
  expect tab.attribute("Major Bunting's alibi", "data-tip")
    == "£5. Wanted by 0 clients now, and 4 future cases."
}

test "the notes for beginners give way to cases, and can be read again" {
  tab = open_tab("/")
  expect tab.count(css(".note")) == 3
  end_days(tab, 2)
  expect tab.count(css(".note")) == 0
  tab.click("How to play")
  expect tab.count(css(".note")) == 3
}

test "how to play explains the mole, with its figures" {
  tab = open_tab("/")
  tab.click("How to play")
  for words in [
    "make £4 from it each night",
    "Each case that you close earns a tip-off",
    "cross it off in pencil",
    "five cases solved and £30 in the purse",
    "£5 for each day left",
    "£30 in damages",
  ] {
    expect tab.has_text(css("dialog"), words)
  }
}

test "the page fits a phone, a tablet and a small laptop" {
  set_time_limit(120s)
  tab = open_tab("/")
  buy(tab, ["postmistress-past", "baker-past"])
  for width in [360, 768, 1024] {
    tab.resize(width, 740)
    expect not tab.overflows_horizontally(css("html"))
  }
}

test "a day can be played from the keyboard" {
  tab = open_tab("/")
  tab.press_in("Old Ned's shed", "enter")
  tab.press_in("Pay £5", "enter")
  tab.press("tab")
  expect tab.is_focused(css("#end-day")) and text(tab, "#purse") == "£35"
}

test "clicking at random never breaks the page" {
  set_time_limit(120s)
  open_tab("/").run_random_steps(80)
}

test "the shop shows the purse and each fitting's price" {
  tab = open_tab("/")
  tab.click("Fittings")
  expect text(tab, "dialog li button") == "Buy for £5 | Buy for £9 | Buy for £9 | Buy for £3"
  tab.click("Party line: buy for £3")
  expect tab.has_text(css("dialog"), "You have £37.")
}

test "the night's button offers an odd job only until an outing, and warns of the season's end" {
  tab = open_tab("/")
  end_days(tab, 12)
  expect text(tab, "#end-day") == "End the day with an odd job, +£3"
  end_days(tab, 1)
  buy(tab, ["ned-shed"])
  expect text(tab, "#end-day") == "End the season"
}
