// Two tabs on one game, when every save works. A tab is stale if it has missed the other's move.
import test_tabs { css, open_tab, wait }
import ../rules/samples { opening }
import ../steps {
  accuse, buy, end_days, moved_on, nights, open_after, saved_text, store_save, stored_save, text,
}
import ./earlier_texts { first_release_save }
import ./helpers { Click, ask_ned, make, mishaps, ready_for }

with test_tabs

test "two tabs can take turns at one game" {
  (first, second) = (open_tab("/"), open_tab("/"))
  buy(first, ["vicar-past", "baker-past"])
  expect first.count(css(".collect")) == 1
  second.click("Name the culprit, collect £17")
  expect first.count(css(".collect")) == 0
  end_days(first, 1)
  for tab in [first, second] {
    expect text(tab, "#today, #purse, #solved") == "Day 2 of 14 | £45 | 1"
  }
}

test "two tabs that pick the same fact pay for it once" {
  (first, second) = (open_tab("/"), open_tab("/"))
  second.click("Old Ned's shed")
  buy(first, ["ned-shed"])
  expect not second.is_visible("Pay £5") and text(second, "#purse") == "£35"
}

test "two tabs that are both about to accuse the mole are paid once" {
  first = open_after(opening())
  second = open_tab("/")
  for tab in [first, second] {
    tab.click("The mole")
    tab.click("Accuse Lady Fitch")
  }

  first.click("Yes, accuse Lady Fitch")
  expect second.count(css(".answers")) == 0 and text(second, "#purse") == "£115"
}

test "a first visit says nothing, and nor does a tab that catches up by itself" {
  (first, second) = (open_tab("/"), open_tab("/"))
  expect mishaps(first).is_empty()
  second.click("Old Ned's shed")
  end_days(first, 1)
  end_days(second, 1)
  for tab in [first, second] {
    expect text(tab, "#today") == "Day 3 of 14" and mishaps(tab).is_empty()
  }
}

test "a stale tab's move is dropped, and the tab catches up" {
  (latest, figures) = each(
    (saved_text(nights(2)), "Day 3 of 14 | £46"),
    (saved_text([:install(:bicycle)]), "Day 1 of 14 | £35"),
    (saved_text([]), "Day 1 of 14 | £40"),
    (saved_text(nights(1), season: 2), "Day 2 of 14 | £43"),
  )
  tab = open_tab("/")
  end_days(tab, 1)
  tab.click("Old Ned's shed")
  store_save(tab, latest, is_heard: false)
  tab.click(css(each("#pay", "#end-day")))
  expect stored_save(tab) == latest
  expect text(tab, "#today, #purse") == figures and tab.count(css("#pay")) == 0

  buy(tab, ["ned-shed"])
  expect tab.count(css(".fact")) == 1
}

test "a stale tab says that its click was ignored, until the next one counts" {
  tab = open_tab("/")
  store_save(tab, saved_text([ask_ned]), is_heard: false)
  end_days(tab, 1)
  expect text(tab, "#today, #purse") == "Day 1 of 14 | £35"
  expect tab.count(css("#place-ned-shed .fact")) == 1 and mishaps(tab) == [moved_on]
  end_days(tab, 1)
  expect text(tab, "#today") == "Day 2 of 14" and mishaps(tab).is_empty()
}

test "a stale tab doesn't clear a game that it never warned about" {
  set_time_limit(120s)
  tab = open_tab("/")
  tab.click("Season 1")
  store_save(tab, first_release_save(), is_heard: false)
  tab.click("Start the season")
  expect stored_save(tab) == first_release_save() and text(tab, "#purse") == "£26"

  tab.click("Season 1")
  expect tab.is_visible("Starting a season clears your board.")
  tab.click("Start the season")
  expect tab.is_visible("Season 2") and text(tab, "#purse") == "£40"
}

test "a stale tab's accusation isn't made at stakes that it never showed" {
  tab = open_after(opening())
  latest = saved_text(opening() + nights(1))
  store_save(tab, latest, is_heard: false)
  accuse(tab, :lady)
  expect stored_save(tab) == latest and tab.count(css(".notepad .mishap")) == 1
  accuse(tab, :lady)
  expect text(tab, "#purse") == "£110" and tab.count(css(".mishap")) == 0
}

test "each click either changes the game and clears the notepad, or is reported" {
  set_time_limit(120s)
  click = each(Click.all)
  ready = saved_text(ready_for(click))
  tab = open_after(ready_for(click))
  expect mishaps(tab).is_empty()

  // The other tab is in the morning, back from its outing, or at the fête.
  latest = saved_text(each(nights(2), [ask_ned], [ask_ned] + nights(14)))
  store_save(tab, latest, is_heard: false)
  make(tab, click)
  expect stored_save(tab) == latest and mishaps(tab) == [moved_on]

  // Neither time nor catching up with the other tab is a move of this one's.
  store_save(tab, ready)
  wait(1m)
  expect mishaps(tab) == [moved_on]

  make(tab, click)
  expect stored_save(tab) != ready and mishaps(tab).is_empty()
}
