// What the tests of saving share. This file has no tests of its own.
import test_tabs { BrowserTab, css }
import ../rules/moves { Move }
import ../rules/samples { first_outing, neds_shed }
import ../steps { buy, end_days, nights }

pub const ask_ned = Move.follow(:interview(:ned), [neds_shed])

pub fn mishaps(tab: BrowserTab) -> List<Text> { tab.texts(css(".notepad .mishap")) }

pub fn in_folder(tab: BrowserTab) -> List<Text> { tab.texts(css("dialog [role=alert] p")) }

// Every click that changes the saved game.
pub type Click = pay | collect | fitting | pencil | night | season_form | try_again | next_season

pub fn make(tab: BrowserTab, click: Click) {
  match click {
    :pay => buy(tab, ["ned-alibi"])
    :collect => tab.click("Name the culprit, collect £17")
    :fitting => {
      tab.click("Fittings")
      tab.click("Party line: buy for £3")

      // A tab that has just caught up with the fête has the Gazette open as well.
      for _ in 0..tab.count(css("dialog")) { tab.press("escape") }
    }
    :pencil => tab.click("Cross off Old Ned")
    :night => end_days(tab, 1)
    :season_form => {
      tab.click(css("nav > :last-child"))
      tab.click("Start the season")
    }
    :try_again => tab.click("Try this season again")
    :next_season => tab.click("On to season 2")
  }
}

pub fn ready_for(click: Click) -> List<Move> {
  match click {
    :collect => first_outing()
    :try_again | :next_season => nights(14)
    else => nights(1)
  }
}
