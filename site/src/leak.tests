// Season 1's rival earns £60 for itself by the morning of day 5, and £286 by the fête.
import test_tabs { css }
import ./rules/moves { Move }
import ./rules/samples { opening }
import ./steps { end_days, nights, open_after, text }

with test_tabs

test "the leak stops from the night of the catch, and nothing is taken back" {
  set_time_limit(120s)
  (days, that_day, next_day, at_fete) =
    each((0, 69, 72, 298), (2, 109, 130, 306), (10, 335, 338, 338))
  tab = open_after(opening() + nights(days) + [Move.accuse(:lady)])
  expect text(tab, "#rival") == "£{that_day}"
  end_days(tab, 1)
  expect text(tab, "#rival") == "£{next_day}"
  end_days(tab, 10 - days)
  expect tab.texts(css(".figures dd"))[1] == "£{at_fete}"
  expect text(tab, "#mole-story")
    == "Lady Fitch was the mole, and you caught them on day {4 + days}. "
      + "Your notes earned Snoop & Daughter £{at_fete - 286}."
}

test "a mole who gets away has leaked on all fourteen nights, whoever else was accused" {
  tab = open_after(opening() + each([], [Move.accuse(:ned)]) + nights(11))
  expect tab.texts(css(".figures dd"))[1] == "£342"
  expect text(tab, "#mole-story")
    == "Lady Fitch was the mole, and got away. Your notes earned Snoop & Daughter £56."
}

test "the chart has the leak on each night until the catch" {
  tab = open_after(opening() + nights(2) + [Move.accuse(:lady)] + nights(9))
  purses = [40, 49, 51, 69, 76, 109, 130, 140, 166, 195, 218, 231, 236, 303, 306]

  // The scale runs to £400 over 150 units, upward from 160.
  points = List.filled_by(15, night => "{44 + 36 * night},{160 - purses[night] * 150 / 400}")
  expect tab.attribute(css(".theirs"), "points") == points.join(" ")
}

test "under the news of a caught mole, it's the mastermind who is still at large" {
  tab = open_after(opening() + [Move.accuse(:lady)] + nights(11))
  expect tab.texts(css(".stories > p"))[..2] == [
    "Lady Fitch was the mole, and you caught them on day 4. Your notes earned Snoop & Daughter £12.",
    "The Hidden Mastermind is still at large, and judging the jam.",
  ]
}
