// What has changed since yesterday, in a few sentences.
import ../rules/agency { Agency }
import ../rules/rival
import ../rules/season { Case }
import ./findings { tip_off_words }

pub fn morning_news(agency: Agency) -> Text {
  cases = agency.season.cases
  solved = cases.filter(case => agency.closures.get(case.story)?.day == agency.day - 1)
  cold = cases.filter(case => agency.is_cold(case) and case.deadline == agency.day - 1)
  new = cases.filter(case => case.arrives == agency.day)
  proved = new.filter(case => agency.can_close(case))

  var news = List<Text>()
  if not solved.is_empty() {
    news.push("Yesterday's fees came to £{solved.sum(case => case.fee)}.")
  }

  if not cold.is_empty() { news.push("{titles(cold)} went cold.") }
  if not new.is_empty() {
    news.push("{new.size.with_noun("new client has", "new clients have")} called.")
  }

  if agency.day == 1 { news.push("A mole is selling your notes to {rival.name}.") }
  if not proved.is_empty() { news.push("The board already proves {titles(proved)}.") }
  news.join(" ")
}

// Today's tip-offs, or else yesterday's until the day's outing, since some are earned overnight.
pub fn tip_off_news(agency: Agency) -> Text? {
  latest = try agency.closures.values().last()
  is_today = latest.day == agency.day
  if not is_today and (latest.day < agency.day - 1 or agency.has_been_out) { return none }

  count = agency.closures.count((_, closure) => closure.day == latest.day)
  when = if is_today { "today" } else { "yesterday" }
  words = tip_off_words(agency.season.tip_off(latest.case))
  if count == 1 {
    "You earned a tip-off {when}. {words}"
  } else {
    "You earned {count} tip-offs {when}, including this one. {words}"
  }
}

fn titles(cases: [Case]) -> Text { cases.map(case => "“{case.story.title}”").join(" and ") }
