// The Casebook's write-ups of cold cases, in season 1.
import test_tabs { BrowserTab, css, open_tab }
import ./rules/facts { Villager }
import ./rules/samples { opening, three_days, up_to_fourth_outing, up_to_third_outing }
import ./steps {
  accuse, buy, end_days, nights, open_after, saved_text, stored_save, text, tip_offs,
}

with test_tabs

const grudge = "Major Bunting broods on one thing: twelve pantomimes as the back of the horse."
const unasked = "You haven't asked about Major Bunting's grudge."
const boots = "Lady Fitch last bought boots with the soles on backward."

fn facts(tab: BrowserTab, story: Str) -> List<Text> { tab.texts(css("#cold-{story} li")) }

test "a case that's due tonight is written up in the morning, and not before" {
  tab = open_after(up_to_third_outing())
  expect text(tab, "#case-marrows .deadline") == "Due tonight"
  tab.click("Records")
  expect text(tab, ".pages h3") == "The Stolen Tuba | The Swapped Trophies"
  expect tab.count(css(".pages article")) == 2 and not tab.is_visible("Gone cold")
  tab.click("Close")
  end_days(tab, 1)
  tab.click("Records")
  expect tab.is_visible("Gone cold") and text(tab, ".pages h4") == "The Missing Marrows"
}

test "a write-up has the ending and the nearest proof, earns nothing, and lasts through a reload" {
  tab = open_after(three_days())
  buy(tab, ["major-grudge"])
  for _ in 0..2 {
    tab.click("Records")
    expect text(tab, ".gone-cold :is(h3, h4, p, li)")
      == [
        "Gone cold",
        "The Missing Marrows",
        "Mr Dibble would have paid £14. It was due on day 3.",
        "Lady Fitch hollowed out the marrows and is running a canoe club.",
        "{grudge} Missed",
        boots,
      ].join(" | ")
    expect tab.count(css("#cold-marrows .ending > svg")) == 1
    tab.click("Close")
    expect text(tab, "#purse, #solved") == "£49 | 4" and tip_offs(tab).size == 4
    expect tab.count(css("#suspect-lady .guilt")) == 0 and tab.count(css(".fact")) == 7
    tab.reload()
  }
}

// The outline and the color of each shape in a portrait.
fn drawing(tab: BrowserTab, portrait: Str) -> List<(Text?, Text?)> {
  var shapes = List<(Text?, Text?)>()
  for position in 1..=tab.count(css("{portrait} > *")) {
    shape = css("{portrait} > :nth-child({position})")
    shapes.push((tab.attribute(shape, "d"), tab.attribute(shape, "fill")))
  }

  shapes
}

test "a write-up's portrait matches its culprit's photograph on the board" {
  tab = open_tab("/")
  end_days(tab, 3)
  lady = drawing(tab, "#suspect-lady .photo svg")
  baker = drawing(tab, "#suspect-baker .photo svg")
  expect lady != baker
  tab.click("Records")
  expect drawing(tab, "#cold-marrows .ending > svg") == lady
  expect drawing(tab, "#cold-trophies .ending > svg") == baker
}

test "the news has cold cases in the order that they arrived, and the Casebook goes by title" {
  tab = open_tab("/")
  end_days(tab, 7)
  expect tab.texts(css(".notepad p"))[0]
    == "“The Shrinking Maypole” and “The Dapper Scarecrow” went cold. 1 new client has called."
  tab.click("Records")
  expect tab.texts(css(".gone-cold h4"))[..2] == ["The Dapper Scarecrow", "The Shrinking Maypole"]
}

test "finishing another proof too late changes neither the nearest proof nor what was missed" {
  set_time_limit(120s)
  tab = open_after(three_days())
  buy(tab, ["lady-past"])
  end_days(tab, 11)
  tab.click("Close")
  tab.click("Records")
  expect facts(tab, "marrows") == ["{grudge} Missed", boots]
}

test "at the fête, the cold cases follow the solved ones, each with its nearest proof" {
  tab = open_after(up_to_fourth_outing() + nights(11))
  tab.click("Close")
  expect text(tab, "#purse") == "£126"
  tab.click("Records")
  headings = tab.texts(css(".pages :is(h3, h4)"))
  expect headings.size == 7 + 1 + 13 and headings[7..9] == ["Gone cold", "The Hidden Mastermind"]
  expect text(tab, "#cold-mastermind .receipt, #cold-mastermind strong")
    == "Scotland Yard would have paid £44. It was due on day 14. | Reverend Pew"
  expect facts(tab, "mastermind") == [
    "Major Bunting has filled the shed with earth, and denies that there's a tunnel. Missed",
    "Major Bunting last bought nine gallons of treacle and a paintbrush.",
    "Reverend Pew broods on one thing: a casserole dish, lent in 1947.",
    boots,
  ]
  expect facts(tab, "ducks") == [
    "Major Bunting has filled the shed with earth, and denies that there's a tunnel. Missed",
    "Reverend Pew last bought a ladder, after asking which was the quietest. Missed",
    "Miss Pym spent Saturday night asleep on the bus, and went round nine times.",
  ]
}

test "with nothing bought, all twenty go cold and every fact is missed, until the next try" {
  set_time_limit(120s)
  tab = open_tab("/")
  end_days(tab, 14)
  tab.click("Close")
  tab.click("Records")
  titles = tab.texts(css(".gone-cold h4"))
  expect titles.size == 20
  expect titles[..4]
    == ["The Hidden Mastermind", "The Kind Letters", "The Wandering Bench", "The Lying Signpost"]
  expect titles[17..] == ["The Stolen Tuba", "The Missing Marrows", "The Swapped Trophies"]
  listed = tab.texts(css(".gone-cold li"))
  expect listed.size == 6 * 2 + 13 * 3 + 4 and listed.all(fact => fact.ends_with(". Missed"))
  expect tab.is_visible("Nothing is solved yet. The village sleeps uneasily.")
  tab.click("Close")
  expect text(tab, "#purse, #solved") == "£82 | 0" and tip_offs(tab).is_empty()
  expect tab.count(css(".fact, .guilt")) == 0

  tab.click("Read the Gazette")
  tab.click("Try this season again")
  tab.click("Records")
  expect not tab.is_visible("Gone cold") and tab.count(css(".pages article")) == 0
}

test "an unbought fact is only named until it's bought, and is missed either way" {
  tab = open_after(three_days())
  tab.click("Records")
  expect facts(tab, "marrows") == ["{unasked} Missed", boots]
  tab.click("Close")
  buy(tab, ["major-grudge"])
  tab.click("Records")
  expect facts(tab, "marrows") == ["{grudge} Missed", boots]
}

test "an unbought fact is only named until the mole is caught, whoever else is accused" {
  (villager, expected) = each((Villager.ned, unasked), (Villager.lady, grudge))
  tab = open_after(opening())
  accuse(tab, villager)
  tab.click("Records")
  expect facts(tab, "marrows") == ["{expected} Missed", boots]
}

test "an unbought fact is still only named on day 14, when the mole can yet be accused" {
  tab = open_after(opening() + nights(10))
  tab.click("Records")
  expect facts(tab, "marrows") == ["{unasked} Missed", boots]
}

fn cold_warning(count: Str) -> Text { "{count} went cold. Starting a season clears the Casebook." }

test "the Gazette counts the cold cases, and its button shows them and changes nothing" {
  set_time_limit(120s)
  moves = up_to_fourth_outing() + nights(11)
  tab = open_after(moves)
  expect text(tab, "dialog :is(#cold-warning p, button:not(.icon))")
    == "{cold_warning("13 cases")} | Read the Casebook | Try this season again | On to season 2"
  tab.click("Read the Casebook")
  expect tab.count(css("dialog")) == 1 and tab.count(css(".pages > article")) == 7
  expect tab.count(css(".gone-cold article")) == 13
  tab.click("Close")
  expect text(tab, "#purse") == "£126" and stored_save(tab) == saved_text(moves)

  tab.click("Read the Gazette")
  expect tab.is_visible(cold_warning("13 cases"))
  (button, season) = each(("Try this season again", 1), ("On to season 2", 2))
  tab.click(button)
  expect stored_save(tab) == saved_text([], season: season)
}

// These outings close all twenty cases, and the last is needed for just one.
const perfect_outings: List<List<Str>> = [
  ["major-grudge", "baker-grudge"],
  ["major-shopping", "lady-shopping"],
  ["baker-past", "ned-past"],
  ["ned-alibi", "postmistress-alibi"],
  ["lady-alibi", "baker-alibi"],
  ["lady-past", "postmistress-past"],
  ["lady-shed", "postmistress-shed"],
  ["vicar-shopping", "baker-shopping"],
  ["ned-grudge"],
  ["major-alibi"],
]

test "the Gazette warns of twenty cold cases or of one, and says nothing if there are none" {
  set_time_limit(120s)
  (outings, solved, expected) = each(
    (0, 0, "{cold_warning("20 cases")} | Read the Casebook"),
    (9, 19, "{cold_warning("1 case")} | Read the Casebook"),
    (10, 20, ""),
  )
  tab = open_tab("/")
  for tags in perfect_outings[..outings] {
    buy(tab, tags)
    end_days(tab, 1)
  }

  end_days(tab, 14 - outings)
  expect text(tab, "#solved") == "{solved}" and tab.is_visible("On to season 2")
  expect text(tab, "#cold-warning > *") == expected
}

test "pressing Enter again and again on “Read the Casebook” doesn't clear the season" {
  set_time_limit(120s)
  tab = open_after(nights(14))
  tab.focus("Read the Casebook")
  for _ in 0..6 {
    tab.press("enter")
    expect stored_save(tab) == saved_text(nights(14))
  }
}
