// Plays whole seasons on the page beside a plain tally, and reads the board back after each move.
// The tally shares only the deal with the game, and none of the agency's code.
import test_tabs { BrowserTab, css }
import ./rules/deal { deal }
import ./rules/facts { Question, all_questions }
import ./rules/season { Case, Season }
import ./steps { buy, end_days, open_after, text }

with test_tabs

data Tally {
  season: Season,
  day: Int = 1,
  has_been_out: Bool = false,
  purse: Int = 40,
  known: List<Question> = [],
  paid: List<Case> = [],
}

fn Tally.open_cases(self) -> List<Case> {
  @season.cases.filter(case => case.arrives <= @day <= case.deadline and not @paid.has(case))
}

fn Tally.cost(self, questions: [Question]) -> Int {
  questions.sum(question => if @known.has(question) { 0 } else { Int(@season.price(question)) })
}

fn Tally.is_proved(self, case: Case) -> Bool { case.proofs.any(proof => @cost(proof) == 0) }

// With no fittings, an outing asks one question, or two that share a row or a column.
fn fit(questions: [Question], outings: Int) -> Bool {
  first = questions.first() else return true
  others = questions[1..]
  partners = others.filter(it => it.villager == first.villager or it.topic == first.topic)
  outings > 0
    and (fit(others, outings - 1)
      or partners.any(partner => fit(others.filter(it => it != partner), outings - 1)))
}

fn Tally.is_in_time(self, case: Case, proof: [Question]) -> Bool {
  days_left = case.deadline - @day + 1
  fit(proof.filter(it => not @known.has(it)), if @has_been_out { days_left - 1 } else { days_left })
}

// The two most useful facts of the most useful row, as far as the purse goes.
fn Tally.shopping_list(self) -> List<Question> {
  var chosen = List<Question>()
  for question in all_questions.sorted_by(it => -@season.demand_after(0, it)) {
    if chosen.size < 2
        and not @known.has(question)
        and chosen.all(other => other.topic == question.topic)
        and @cost(chosen) + @season.price(question) <= @purse {
      chosen.push(question)
    }
  }

  chosen
}

const deadlines = ["Due tonight", "Due tomorrow", "Due in 2 days", "Due in 3 days", "Due in 4 days"]

fn read_back_case(tab: BrowserTab, tally: Tally, case: Case) {
  file = "#case-{case.story.name}"
  to_go = case.proofs.map(proof => {
    if not tally.is_in_time(case, proof) { return "Too late" }
    "£{tally.cost(proof)}".replace("£0", "Proved")
  })

  expect tab.texts(css("{file} .to-go")) == to_go
  expect tab.texts(css("{file} .finished .to-go")) == to_go.filter(words => words == "Proved")
  expect tab.texts(css("{file} .too-late .to-go")) == to_go.filter(words => words == "Too late")

  terms = text(tab, "{file} .collect, {file} .fee, {file} .deadline")
  if tally.is_proved(case) {
    expect terms == "Name the culprit, collect £{case.fee}"
  } else {
    expect terms == "£{case.fee} fee | {deadlines[case.deadline - tally.day]}"
    expect (tab.count(css("{file} .urgent")) == 1) == (case.deadline == tally.day)
  }
}

fn read_back(tab: BrowserTab, tally: Tally) {
  expect text(tab, "#today, #purse, #solved")
    == "Day {tally.day} of 14 | £{tally.purse} | {tally.paid.size}"
  expect tab.count(css(".calendar .past")) == tally.day - 1

  for_sale = all_questions.filter(question => not tally.known.has(question))
  expect tab.texts(css(".tag .price"))
    == for_sale.map(question => "£{tally.season.price(question)}")

  waiting = tally.open_cases().filter(case => not tally.is_proved(case))
  clients = for_sale.map(
    question => waiting.count(
      case => case.proofs.any(proof => proof.has(question) and tally.is_in_time(case, proof))
    )
  )
  expect tab.texts(css(".tag .clients"))
    == clients.filter(count => count > 0).map(count => "{count}")

  // No two facts read alike.
  expect Set.of(tab.texts(css(".fact"))).size == tally.known.size

  expect tab.count(css(".cases article ul")) == tally.open_cases().size
  for case in tally.open_cases() { read_back_case(tab, tally, case) }
}

test "the board agrees with a plain tally on every day of a season" {
  set_time_limit(120s)
  number = each(1, 2, 9999)
  tab = open_after([], season: number)
  var tally = Tally { season: deal(number) }
  for day in 1..=14 {
    tally.day = day
    tally.has_been_out = false
    read_back(tab, tally)
    questions = tally.shopping_list()
    if day % 5 == 0 or questions.is_empty() {
      tally.purse += 3
      end_days(tab, 1)
      collect_fees(edit tally)
      continue
    }

    buy(
      tab,
      questions
        .map(question => "{question.villager.name}-{question.topic.name}")
        .map(tag => tag[..]),
    )
    tally.purse -= tally.cost(questions)
    tally.known += questions
    tally.has_been_out = true
    read_back(tab, tally)

    // On the other days, the fees are left to be collected that night.
    if day % 2 == 0 {
      for case in tally.open_cases().filter(case => tally.is_proved(case)) {
        tab.click(css("#case-{case.story.name} .collect"))
        expect text(tab, "#case-{case.story.name} .stamp").lower_ascii()
          == "solved · £{case.fee} paid"
      }
    }

    end_days(tab, 1)
    collect_fees(edit tally)
  }

  expect tally.paid.size >= 5
  expect text(tab, "#today, #purse, #solved")
    == "The day of the fête | £{tally.purse} | {tally.paid.size}"
}

fn collect_fees(edit tally: Tally) {
  for case in tally.open_cases().filter(case => tally.is_proved(case)) {
    tally.purse += case.fee
    tally.paid.push(case)
  }
}
