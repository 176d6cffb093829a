// What the board says of a proof has to allow for the outings that are left.
import test_tabs { css, open_tab }
import ./steps { buy, buy_fitting, end_days, nights, open_after, text }

with test_tabs

test "today's outing counts toward a proof only until it's been made" {
  tab = open_tab("/")
  expect text(tab, "#case-marrows .to-go") == "£14 | £22 | £29"
  buy(tab, ["ned-shed"])
  expect text(tab, "#case-marrows .to-go") == "£14 | £22 | Too late"
}

test "on its last day, a proof that takes two outings is too late" {
  tab = open_tab("/")
  end_days(tab, 2)
  expect text(tab, "#case-marrows .to-go") == "Too late | Too late | Too late"
  expect text(tab, "#case-trophies .to-go") == "£12 | £16 | Too late"
  expect tab.count(css("#case-marrows .too-late")) == 3
  expect text(tab, "#case-trophies .too-late .to-go") == "Too late"
}

test "a proof that's too late still sells its facts, and its case stays open" {
  tab = open_tab("/")
  end_days(tab, 2)
  tab.click(css("#case-marrows [aria-label=\"Needs Lady Fitch's past\"]"))
  tab.click("Pay £10")
  expect text(tab, "#purse") == "£36" and tab.count(css("#place-lady-past .fact")) == 1
  expect text(tab, "#case-marrows .deadline") == "Due tonight"
}

test "a teapot cuts a proof's price only if there's time for the interviews" {
  (days, trophies) = each((1, "£8 | £12 | Too late"), (2, "£12 | £16 | Too late"))
  tab = open_tab("/")
  end_days(tab, days)
  buy_fitting(tab, "Good teapot")
  expect text(tab, "#case-trophies .to-go") == trophies
  if days == 2 { expect text(tab, "#case-tuba .to-go") == "£14 | £15 | £20" }
}

test "a bicycle brings three sheds back within reach" {
  tab = open_after([], season: 2)
  end_days(tab, 2)
  expect text(tab, "#case-marrows .to-go") == "Too late | Too late | Too late"
  buy_fitting(tab, "Bicycle")
  expect text(tab, "#case-marrows .to-go") == "Too late | Too late | £23"
}

test "a row of four faces has room to say that it's too late" {
  set_time_limit(120s)
  tab = open_after(nights(13))
  expect text(tab, "#case-mastermind .to-go") == "Too late | Too late | Too late"
  for width in [320, 768, 1000, 1280, 1920] {
    tab.resize(width, 800)
    expect not tab.overflows_horizontally(css(".cases li"))
  }
}

test "a badge stops counting a client once their proof is too late" {
  tab = open_tab("/")
  expect text(tab, "#tag-major-shopping .clients") == "3"
  buy(tab, ["ned-shed"])
  expect text(tab, "#tag-major-shopping .clients") == "2"
}

test "a fact that only lost causes need has no badge" {
  tab = open_tab("/")
  end_days(tab, 2)
  expect text(tab, "#tag-major-shopping .clients") == "4"
  expect tab.count(css("#tag-lady-past .clients")) == 0
  expect tab.attribute("Lady Fitch's past", "data-tip")
    == "£10. Wanted by 0 clients now, and 4 to 6 future cases."
}
