// The notepad owns up when a save fails, or a save or a click is dropped.
import test_tabs { BoundingBox, BrowserTab, css, open_tab, wait }
import ./rules/facts { Topic }
import ./rules/moves { Move }
import ./rules/samples { first_outing, neds_shed, opening, visit }
import ./steps {
  buy, end_days, moved_on, nights, open_after, open_save, saved_text, store_save, stored_save, text,
  unreadable, unsaved,
}

with test_tabs

const ask_ned = Move.follow(:interview(:ned), [neds_shed])

fn mishaps(tab: BrowserTab) -> List<Text> { tab.texts(css(".notepad .mishap")) }

test "a save that can't be read is reported until a move is made" {
  tab = open_save("oops")
  expect text(tab, "#today") == "Day 1 of 14" and tab.is_visible("Season 1")
  expect mishaps(tab) == [unreadable]
  tab.click("Old Ned's shed")
  expect mishaps(tab) == [unreadable]
  tab.click("Pay £5")
  expect mishaps(tab).is_empty()
}

test "a stale tab says that its click was ignored, until the next one counts" {
  tab = open_tab("/")
  store_save(tab, saved_text([ask_ned]), is_heard: false)
  end_days(tab, 1)
  expect text(tab, "#today, #purse") == "Day 1 of 14 | £35"
  expect tab.count(css("#place-ned-shed .fact")) == 1 and mishaps(tab) == [moved_on]
  end_days(tab, 1)
  expect text(tab, "#today") == "Day 2 of 14" and mishaps(tab).is_empty()
}

// Every click that changes the saved game.
type Click = pay | collect | fitting | pencil | night | season_form | try_again | next_season

fn make(tab: BrowserTab, click: Click) {
  match click {
    :pay => buy(tab, ["ned-alibi"])
    :collect => tab.click("Name the culprit, collect £17")
    :fitting => {
      tab.click("Fittings")
      tab.click("Party line: buy for £3")

      // A tab that has just caught up with the fête has the Gazette open as well.
      for _ in 0..tab.count(css("dialog")) { tab.press("escape") }
    }
    :pencil => tab.click("Cross off Old Ned")
    :night => end_days(tab, 1)
    :season_form => {
      tab.click(css("nav > :last-child"))
      tab.click("Start the season")
    }
    :try_again => tab.click("Try this season again")
    :next_season => tab.click("On to season 2")
  }
}

fn ready_for(click: Click) -> List<Move> {
  match click {
    :collect => first_outing()
    :try_again | :next_season => nights(14)
    else => nights(1)
  }
}

test "each click either changes the game and clears the notepad, or is reported" {
  set_time_limit(120s)
  click = each(Click.all)
  ready = saved_text(ready_for(click))
  tab = open_after(ready_for(click))
  expect mishaps(tab).is_empty()

  // The other tab is in the morning, back from its outing, or at the fête.
  latest = saved_text(each(nights(2), [ask_ned], [ask_ned] + nights(14)))
  store_save(tab, latest, is_heard: false)
  make(tab, click)
  expect stored_save(tab) == latest and mishaps(tab) == [moved_on]

  // Neither time nor catching up with the other tab is a move of this one's.
  store_save(tab, ready)
  wait(1m)
  expect mishaps(tab) == [moved_on]

  make(tab, click)
  expect stored_save(tab) != ready and mishaps(tab).is_empty()
}

test "each click whose save fails is warned of, until one is saved" {
  set_time_limit(120s)
  click = each(Click.all)
  tab = open_after(ready_for(click))
  tab.set_storage_full(true)
  make(tab, click)
  expect mishaps(tab) == [unsaved]

  // Neither time nor room saves the game by itself.
  tab.set_storage_full(false)
  wait(1m)
  expect mishaps(tab) == [unsaved]
  make(tab, :pencil)
  expect mishaps(tab).is_empty()
}

test "any save that can't be read is reported, until a move or a new season, saved or not" {
  set_time_limit(120s)
  tab = open_save(each("", `{"season":0}`, `{"season":2,"moves":["nap"]}`, `{"season":2,"mov`))
  expect mishaps(tab) == [unreadable] and tab.is_visible("Season 1")
  is_full = each(false, true)
  tab.set_storage_full(is_full)
  make(tab, each(Click.fitting, Click.night, Click.season_form))
  expect mishaps(tab).join(" | ") == if is_full { unsaved } else { "" }
}

test "a dropped click isn't a move, so both messages can be up at once" {
  tab = open_save("oops")
  store_save(tab, saved_text(nights(1)), is_heard: false)
  make(tab, :pay)
  expect mishaps(tab) == [unreadable, moved_on]
  make(tab, :pay)
  expect mishaps(tab).is_empty()
}

test "a first visit says nothing, and nor does a tab that catches up by itself" {
  (first, second) = (open_tab("/"), open_tab("/"))
  expect mishaps(first).is_empty()
  second.click("Old Ned's shed")
  end_days(first, 1)
  end_days(second, 1)
  for tab in [first, second] {
    expect text(tab, "#today") == "Day 3 of 14" and mishaps(tab).is_empty()
  }
}

test "a tab whose save is spoiled keeps its own game, and calls it unsaved but not new" {
  tab = open_after(nights(1))
  store_save(tab, "oops")
  expect text(tab, "#today") == "Day 2 of 14" and mishaps(tab) == [unsaved]
  end_days(tab, 1)
  expect stored_save(tab) == saved_text(nights(2)) and mishaps(tab).is_empty()
  expect tab.stored(:unsent, "game.unread") == "oops"
}

fn lies_within(box: BoundingBox, width: Int, height: Int) -> Bool {
  box.x >= 0.0
    and box.y >= 0.0
    and box.x + box.width <= F64(width)
    and box.y + box.height <= F64(height)
}

// The notepad is at its tallest with day 4's news and the hint, or with three facts' notes.
test "the messages hide no button, on a phone or a laptop" {
  set_time_limit(5m)
  (width, height) = each((320, 568), (740, 360), (1280, 800))
  outing: List<Move> = [:install(:bicycle), visit(:shed, [:major, :vicar, :lady])]
  has_been_out = each(false, true)
  tab = open_save("oops")
  tab.resize(width, height)
  moves = if has_been_out { nights(3) + outing } else { nights(3) }
  store_save(tab, saved_text(moves), is_heard: false)
  end_days(tab, 1)
  expect tab.count(css(".notes li")) == if has_been_out { 3 } else { 0 }
  expect_buttons_clear(tab, width, height)

  if not has_been_out {
    tab.click("Old Ned's shed")
    expect tab.is_visible("Pay £5")
    expect_buttons_clear(tab, width, height)
  }
}

test "nor do they with three facts' notes and the news of a tip-off" {
  set_time_limit(5m)
  (width, height) = each((320, 568), (740, 360))
  day_5: List<Move> = [
    :end_day,
    :install(:bicycle),
    visit(:shed, [:major, :lady, :ned]),
    :close(:scones),
  ]
  tab = open_save("oops")
  tab.resize(width, height)
  store_save(tab, saved_text(opening() + day_5), is_heard: false)
  end_days(tab, 1)
  expect tab.count(css(".notes li, .tip-off-news")) == 4
  expect_buttons_clear(tab, width, height)
  tab.click("Cross off Old Ned")
  expect_rows_clear(tab)
}

test "nor do all three messages at once" {
  set_time_limit(5m)
  (width, height) = each((320, 568), (740, 360), (1280, 800))
  tab = open_save("oops")
  tab.resize(width, height)
  store_save(tab, saved_text(nights(3)), is_heard: false)
  end_days(tab, 1)
  store_save(tab, "oops")
  expect mishaps(tab) == [unreadable, moved_on, unsaved]
  expect_buttons_clear(tab, width, height, message_count: 3)
}

fn expect_buttons_clear(tab: BrowserTab, width: Int, height: Int, message_count: Int = 2) {
  messages = tab.bounding_boxes(css(".mishap"))
  buttons = tab.bounding_boxes(css(".desk button"))
  expect messages.size == message_count
  expect (messages + buttons).all(box => lies_within(box, width, height))
  expect not messages.any(message => buttons.any(button => button.overlaps(message)))
  expect_rows_clear(tab)
}

// The desk stays put as the board scrolls, so each row has to come clear of it.
fn expect_rows_clear(tab: BrowserTab) {
  for row in Topic.all {
    tag = css("#place-ned-{row.name} button")
    tab.focus(tag)
    expect not tab.bounding_box(tag).overlaps(tab.bounding_box(css(".desk")))
  }
}

fn in_folder(tab: BrowserTab) -> List<Text> { tab.texts(css("dialog [role=alert] p")) }

test "on a phone, Fittings says that a purchase was ignored, until the next one counts" {
  set_time_limit(120s)
  tab = open_tab("/")
  tab.resize(390, 800)
  tab.click("Fittings")
  expect in_folder(tab).is_empty()
  store_save(tab, saved_text([ask_ned]), is_heard: false)
  tab.click("Bicycle: buy for £5")
  expect text(tab, "#purse") == "£35" and tab.count(css(".owned")) == 0
  expect in_folder(tab) == [moved_on]
  tab.click("Bicycle: buy for £5")
  expect text(tab, "#purse") == "£30" and in_folder(tab).is_empty()
}

test "every folder repeats both messages" {
  set_time_limit(120s)
  tab = open_save("oops")
  store_save(tab, saved_text(nights(14)), is_heard: false)
  end_days(tab, 1)
  expect text(tab, "dialog h2") == "The Much Meddling Gazette"
  expect in_folder(tab) == [unreadable, moved_on]
  for position in 1..=tab.count(css("nav button")) {
    tab.click("Close")
    tab.click(css("nav > :nth-child({position})"))
    expect in_folder(tab) == [unreadable, moved_on]
  }
}

test "a folder's message is in view when the folder is scrolled to its end" {
  set_time_limit(120s)
  tab = open_tab("/")
  tab.resize(320, 400)
  tab.click("Fittings")
  store_save(tab, saved_text([ask_ned]), is_heard: false)
  tab.click("Party line: buy for £3")
  (folder, message) = (tab.bounding_box(css("dialog")), tab.bounding_box(css(".mishaps")))
  expect not tab.bounding_box("Close").overlaps(folder)
  expect folder.y <= message.y and message.y + message.height <= folder.y + folder.height
}

test "on a phone, the notepad and a folder warn of unsaved moves until they're saved" {
  set_time_limit(120s)
  tab = open_tab("/")
  tab.resize(390, 800)
  end_days(tab, 1)
  tab.set_storage_full(true)
  for _ in 0..3 {
    end_days(tab, 1)
    expect mishaps(tab) == [unsaved] and tab.texts(css("body *", text: unsaved)).size == 1
    expect_buttons_clear(tab, 390, 800, message_count: 1)
  }

  tab.click("Fittings")
  expect in_folder(tab) == [unsaved]
  tab.click("Close")
  tab.set_storage_full(false)
  end_days(tab, 1)
  for _ in 0..2 {
    expect text(tab, "#today, #purse, .mishap") == "Day 6 of 14 | £55"
    tab.reload()
  }
}

test "in no folder does the warning cover a button that the keyboard has reached" {
  set_time_limit(5m)
  (width, height) = each((320, 568), (740, 360))
  tab = open_after(opening())
  tab.resize(width, height)
  tab.set_storage_full(true)
  end_days(tab, 1)
  for position in 1..=tab.count(css("nav button")) {
    tab.click(css("nav > :nth-child({position})"))
    expect in_folder(tab) == [unsaved]
    stops = tab.count(css("dialog button:enabled:not([tabindex='-1'])")) - 1
    for key in List.filled(stops, "tab") + List.filled(stops, "shift+tab") {
      tab.press(key)
      if tab.count(css("dialog button:focus")) == 1 {
        expect not tab.bounding_box(css(":focus")).overlaps(tab.bounding_box(css(".mishaps")))
      }
    }

    tab.press("escape")
  }
}
