// A game that's been cleared can't be got back, so pressing something once too often mustn't do it.
import test_tabs { BoundingBox, BrowserTab, css, open_tab, wait }
import ./steps { buy, nights, open_after, stored_save, text }

with test_tabs

fn saved_game(tab: BrowserTab) -> Text { stored_save(tab) else panic("nothing is saved") }

test "pressing Enter twice on the season's button keeps the game" {
  tab = open_tab("/")
  buy(tab, ["ned-shed"])
  tab.press_in("Season 1", "enter")
  tab.press("enter")
  expect text(tab, "#purse") == "£35" and tab.count(css(".fact")) == 1
}

test "no key that's pressed again and again on a button loses a saved move" {
  set_time_limit(120s)
  days = each(1, 13, 14)
  tab = open_after(nights(days))
  if days == 14 { tab.click("Close") }
  moves_so_far = saved_game(tab).strip_suffix("]}") else panic("a save ends with its moves")

  // The masthead's buttons and the desk's are those that can open a dialog, and move the focus.
  position = each(0..=tab.count(css("nav button")))
  tab.focus(if position == 0 { css(".desk > button") } else { css("nav > :nth-child({position})") })
  key = each("enter", "space")
  for _ in 0..4 {
    tab.press(key)
    wait(1s)
    expect saved_game(tab).starts_with(moves_so_far)
  }
}

test "one tap too many on a phone doesn't clear a season that has just ended" {
  set_time_limit(120s)
  tab = open_after(nights(13))
  tab.resize(360, 620)
  tab.point_at(css("#end-day"), 120.0, 6.0)
  for _ in 0..2 {
    tab.pointer_down()
    tab.pointer_up()
    wait(900ms)
  }

  expect text(tab, "#today, #purse") == "The day of the fête | £82"
}

fn boxes_at_each_height(tab: BrowserTab, width: Int, target: Str) -> List<List<BoundingBox>> {
  var boxes = List<List<BoundingBox>>()
  for height in 320..=800 by 20 {
    tab.resize(width, height)
    boxes.push(tab.bounding_boxes(target))
  }

  boxes
}

test "a button that clears the game never appears where the player was just pressing" {
  set_time_limit(5m)
  width = each(320, 390, 740)
  opener = each(css("#end-day"), "Season 1")
  tab = open_after(nights(13))

  // Three facts' notes make the desk as tall as it gets.
  tab.click("Fittings")
  tab.click("Bicycle: buy for £5")
  tab.click("Close")
  buy(tab, ["major-shed", "vicar-shed", "lady-shed"])
  pressed = boxes_at_each_height(tab, width, opener)
  tab.click(opener)
  wait(2s)

  // A button that's scrolled out of its dialog can't be hit.
  dialogs = boxes_at_each_height(tab, width, css("dialog"))
  for size, buttons in boxes_at_each_height(tab, width, css("dialog footer button")) {
    finger = pressed[size][0]
    expect not (finger.overlaps(dialogs[size][0]) and buttons.any(it => it.overlaps(finger)))
  }
}
