import test_tabs { BrowserTab, css, open_tab }
import ./rules/facts { Villager }
import ./rules/moves { Move }
import ./rules/samples { opening }
import ./steps { end_days, nights, open_after, play_opening, text, tip_offs }

with test_tabs

fn crossed_off(tab: BrowserTab, place: Str = "suspect") -> List<Villager> {
  Villager.all.filter(villager => {
    photo = "#{place}-{villager.name} .photo"
    is_pressed = tab.attribute(css("{photo} button"), "aria-pressed") == "true"
    expect (tab.count(css("{photo} .cross")) == 1) == is_pressed
    is_pressed
  })
}

test "pencil notes are free, are saved, and say nothing about who is right" {
  tab = open_after(opening())
  before = tab.screen()
  tab.click("Cross off Lady Fitch")
  tab.click("Cross off Old Ned")
  tab.reload()
  expect crossed_off(tab) == [Villager.lady, Villager.ned] and text(tab, "#purse") == "£60"
  expect tab.screen().replace(", on]", "]") == before
}

test "a note can be made or undone on the board or in the folder, and lasts overnight" {
  tab = open_tab("/")
  tab.press_in("Cross off Miss Pym", "enter")
  end_days(tab, 1)
  tab.click("The mole")
  expect crossed_off(tab, place: "lineup") == [Villager.postmistress]
  tab.click(css("#lineup-postmistress .photo button"))
  tab.click(css("#lineup-major .photo button"))
  tab.click("Close")
  expect crossed_off(tab) == [Villager.major]
  tab.click("Cross off Major Bunting")
  expect crossed_off(tab).is_empty()
}

test "a note leaves the day's picks, the outing and the odd job alone" {
  tab = open_tab("/")
  tab.click("Old Ned's shed")
  tab.click("Cross off Old Ned")
  expect tab.is_enabled("Pay £5") and text(tab, "#end-day").ends_with("+£3")
}

test "starting a season again clears its notes and tip-offs, and it earns the same ones" {
  set_time_limit(120s)
  tab = open_after(opening() + [Move.pencil(:lady), Move.pencil(:ned)])
  earned = tip_offs(tab)
  tab.click("Season 1")
  tab.type("Season number", "1")
  tab.click("Start the season")
  expect crossed_off(tab).is_empty() and tip_offs(tab).is_empty()
  play_opening(tab)
  expect tip_offs(tab) == earned and earned.size == 5
}

test "the notes stay as they were once the season is over" {
  tab = open_after([Move.pencil(:ned)] + nights(14) + [Move.pencil(:ned), Move.pencil(:lady)])
  tab.click("Close")
  expect crossed_off(tab) == [Villager.ned] and tab.is_disabled("Cross off Old Ned")
}
