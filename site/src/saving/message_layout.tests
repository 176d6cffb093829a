// Where the three messages show, and that they hide no button. When each is up is tested with its
// cause, in damaged_saves.tests, other_tabs.tests and failed_saves.tests.
import test_tabs { BoundingBox, BrowserTab, css, open_tab }
import ../rules/facts { Topic }
import ../rules/moves { Move }
import ../rules/samples { opening, visit }
import ../steps {
  end_days, moved_on, nights, open_after, open_save, saved_text, store_save, text, unreadable,
  unsaved,
}
import ./helpers { ask_ned, in_folder, mishaps }

with test_tabs

fn lies_within(box: BoundingBox, width: Int, height: Int) -> Bool {
  box.x >= 0.0
    and box.y >= 0.0
    and box.x + box.width <= F64(width)
    and box.y + box.height <= F64(height)
}

fn expect_buttons_clear(tab: BrowserTab, width: Int, height: Int, message_count: Int = 2) {
  messages = tab.bounding_boxes(css(".mishap"))
  buttons = tab.bounding_boxes(css(".desk button"))
  expect messages.size == message_count
  expect (messages + buttons).all(box => lies_within(box, width, height))
  expect not messages.any(message => buttons.any(button => button.overlaps(message)))
  expect_rows_clear(tab)
}

// The desk stays put as the board scrolls, so each row has to come clear of it.
fn expect_rows_clear(tab: BrowserTab) {
  for row in Topic.all {
    tag = css("#place-ned-{row.name} button")
    tab.focus(tag)
    expect not tab.bounding_box(tag).overlaps(tab.bounding_box(css(".desk")))
  }
}

// The notepad is at its tallest with day 4's news and the hint, or with three facts' notes.
test "the messages hide no button, on a phone or a laptop" {
  set_time_limit(5m)
  (width, height) = each((320, 568), (740, 360), (1280, 800))
  outing: List<Move> = [:install(:bicycle), visit(:shed, [:major, :vicar, :lady])]
  has_been_out = each(false, true)
  tab = open_save("oops")
  tab.resize(width, height)
  moves = if has_been_out { nights(3) + outing } else { nights(3) }
  store_save(tab, saved_text(moves), is_heard: false)
  end_days(tab, 1)
  expect tab.count(css(".notes li")) == if has_been_out { 3 } else { 0 }
  expect_buttons_clear(tab, width, height)

  if not has_been_out {
    tab.click("Old Ned's shed")
    expect tab.is_visible("Pay £5")
    expect_buttons_clear(tab, width, height)
  }
}

test "nor do they with three facts' notes and the news of a tip-off" {
  set_time_limit(5m)
  (width, height) = each((320, 568), (740, 360))
  day_5: List<Move> = [
    :end_day,
    :install(:bicycle),
    visit(:shed, [:major, :lady, :ned]),
    :close(:scones),
  ]
  tab = open_save("oops")
  tab.resize(width, height)
  store_save(tab, saved_text(opening() + day_5), is_heard: false)
  end_days(tab, 1)
  expect tab.count(css(".notes li, .tip-off-news")) == 4
  expect_buttons_clear(tab, width, height)
  tab.click("Cross off Old Ned")
  expect_rows_clear(tab)
}

test "nor do all three messages at once" {
  set_time_limit(5m)
  (width, height) = each((320, 568), (740, 360), (1280, 800))
  tab = open_save("oops")
  tab.resize(width, height)
  store_save(tab, saved_text(nights(3)), is_heard: false)
  end_days(tab, 1)
  store_save(tab, "oops")
  expect mishaps(tab) == [unreadable, moved_on, unsaved]
  expect_buttons_clear(tab, width, height, message_count: 3)
}

test "on a phone, the notepad and a folder warn of unsaved moves until they're saved" {
  set_time_limit(120s)
  tab = open_tab("/")
  tab.resize(390, 800)
  end_days(tab, 1)
  tab.set_storage_full(true)
  for _ in 0..3 {
    end_days(tab, 1)
    expect mishaps(tab) == [unsaved] and tab.texts(css("body *", text: unsaved)).size == 1
    expect_buttons_clear(tab, 390, 800, message_count: 1)
  }

  tab.click("Fittings")
  expect in_folder(tab) == [unsaved]
  tab.click("Close")
  tab.set_storage_full(false)
  end_days(tab, 1)
  for _ in 0..2 {
    expect text(tab, "#today, #purse, .mishap") == "Day 6 of 14 | £55"
    tab.reload()
  }
}

test "on a phone, Fittings says that a purchase was ignored, until the next one counts" {
  set_time_limit(120s)
  tab = open_tab("/")
  tab.resize(390, 800)
  tab.click("Fittings")
  expect in_folder(tab).is_empty()
  store_save(tab, saved_text([ask_ned]), is_heard: false)
  tab.click("Bicycle: buy for £5")
  expect text(tab, "#purse") == "£35" and tab.count(css(".owned")) == 0
  expect in_folder(tab) == [moved_on]
  tab.click("Bicycle: buy for £5")
  expect text(tab, "#purse") == "£30" and in_folder(tab).is_empty()
}

test "every folder repeats the messages of an unreadable save and a dropped click" {
  set_time_limit(120s)
  tab = open_save("oops")
  store_save(tab, saved_text(nights(14)), is_heard: false)
  end_days(tab, 1)
  expect text(tab, "dialog h2") == "The Much Meddling Gazette"
  expect in_folder(tab) == [unreadable, moved_on]
  for position in 1..=tab.count(css("nav button")) {
    tab.click("Close")
    tab.click(css("nav > :nth-child({position})"))
    expect in_folder(tab) == [unreadable, moved_on]
  }
}

test "a folder's message is in view when the folder is scrolled to its end" {
  set_time_limit(120s)
  tab = open_tab("/")
  tab.resize(320, 400)
  tab.click("Fittings")
  store_save(tab, saved_text([ask_ned]), is_heard: false)
  tab.click("Party line: buy for £3")
  (folder, message) = (tab.bounding_box(css("dialog")), tab.bounding_box(css(".mishaps")))
  expect not tab.bounding_box("Close").overlaps(folder)
  expect folder.y <= message.y and message.y + message.height <= folder.y + folder.height
}

test "in no folder does the warning cover a button that the keyboard has reached" {
  set_time_limit(5m)
  (width, height) = each((320, 568), (740, 360))
  tab = open_after(opening())
  tab.resize(width, height)
  tab.set_storage_full(true)
  end_days(tab, 1)
  for position in 1..=tab.count(css("nav button")) {
    tab.click(css("nav > :nth-child({position})"))
    expect in_folder(tab) == [unsaved]
    stops = tab.count(css("dialog button:enabled:not([tabindex='-1'])")) - 1
    for key in List.filled(stops, "tab") + List.filled(stops, "shift+tab") {
      tab.press(key)
      if tab.count(css("dialog button:focus")) == 1 {
        expect not tab.bounding_box(css(":focus")).overlaps(tab.bounding_box(css(".mishaps")))
      }
    }

    tab.press("escape")
  }
}
