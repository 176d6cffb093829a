// The page mustn't solve the puzzle, or let slip anything that the player hasn't earned.
import test_tabs { css }
import ./rules/agency { Agency }
import ./rules/deal { SeasonNumber, deal }
import ./rules/facts { Fact, Question, Topic, Villager, all_questions }
import ./rules/moves { Move, replay }
import ./rules/rival
import ./steps { open_after, text }
import ./views/findings { finding }

with test_tabs

// Copying the rival to the morning of day 14 solves most of a season's cases.
fn like_the_rival(number: SeasonNumber) -> List<Move> {
  pins = rival.play(deal(number)).pins.values()
  var moves = List<Move>()
  for day in 1..=13 {
    bought = pins.filter(pin => pin.day == day)
    if bought.first() is some(pin) {
      moves.push(:follow(pin.lead, bought.map(it => it.fact.question)))
    }

    moves.push(:end_day)
  }

  moves
}

fn season_with(mole: Villager) -> SeasonNumber {
  for number in 1..=9999 {
    if deal(number).plot.mole == mole { return number }
  }

  panic("everyone is the mole in some season")
}

fn earned_captions(agency: Agency, topic: Topic) -> List<Text> {
  tip_offs = agency.closures.values().map(closure => agency.season.tip_off(closure.case))
  tip_offs.filter(it => it.topic == topic).map(it => {
    "{finding(Fact { question: Question { villager: :ned, topic }, answer: it.answer }).caption}"
  })
}

test "whoever the mole is, the folder has just what was earned and bought, and marks nobody" {
  set_time_limit(120s)
  number = season_with(each(Villager.all))
  agency = replay(deal(number), like_the_rival(number))
  tab = open_after(like_the_rival(number), season: number)
  tab.click("The mole")
  var expected = Villager.all.map(villager => "{villager.title} Accuse")
  expected.push(
    "You may accuse one villager today. If you're right, the reward is £5. "
      + "If you're wrong, you pay £30 in damages. You have {agency.closures.size} tip-offs. "
      + "Each case that you close earns one. Press a portrait to cross it off in pencil."
  )

  for topic in Topic.all {
    captions = earned_captions(agency, topic)
    pins = Villager.all.filter_map(villager => agency.pins.get(Question { villager, topic }))
    expected.push(topic.title)
    expected += captions.map(caption => "{topic.title}: it isn't the one with “{caption}”.")
    if captions.is_empty() { expected.push("No tip-offs.") }
    expected += pins.map(pin => "{pin.fact.question.villager.title} {finding(pin.fact).caption}")
    if pins.is_empty() { expected.push("No facts pinned up.") }
  }

  expect text(tab, "dialog") == "The mole {expected.join(" ")}"
  expect tab.count(css(".choose:enabled")) == 6
  expect tab.count(css(".cross, .outcome-stamp, [aria-pressed=true], dialog [data-tip]")) == 0
}

test "outside its tip-off, the words of a card that's still for sale are nowhere on the page" {
  set_time_limit(120s)
  number = season_with(each(Villager.all))
  agency = replay(deal(number), like_the_rival(number))
  tab = open_after(like_the_rival(number), season: number)
  var seen = tab.screen()
  expect not seen.contains("was the mole")
  tab.click("Records")
  for book in ["Casebook", "Dossiers"] {
    tab.click(book)
    seen += tab.screen()
  }

  for question in all_questions {
    card = finding(agency.season.truth.fact(question))
    is_shown =
      seen.replace("“{card.caption}”.", "").contains(card.caption) or seen.contains(card.sentence)
    expect is_shown == agency.pins.has(question)
  }
}

test "a topic's tip-offs and facts fit in the folder together on a small phone" {
  set_time_limit(120s)
  tab = open_after(like_the_rival(1))
  tab.resize(320, 568)
  expect not tab.overflows_horizontally(css("html"))
  tab.click("The mole")
  folder = tab.bounding_box(css("dialog"))
  expect not tab.overflows_horizontally(css("dialog"))
  expect tab.bounding_boxes(css(".evidence")).all(box => box.height < folder.height - 40.0)
}
