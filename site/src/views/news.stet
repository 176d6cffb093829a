// What has changed since yesterday, in a few sentences.
import ../rules/agency { Agency }
import ../rules/season { Case }

pub fn morning_news(agency: Agency) -> Text {
  cases = agency.season.cases
  solved = cases.filter(case => agency.closures.get(case.story)?.day == agency.day - 1)
  cold =
    cases.filter(case => case.deadline == agency.day - 1 and not agency.closures.has(case.story))
  new = cases.filter(case => case.arrives == agency.day)
  proved = new.filter(case => agency.can_close(case))

  var news = List<Text>()
  if not solved.is_empty() {
    news.push("Yesterday's fees came to £{solved.sum(case => case.fee)}.")
  }

  if not cold.is_empty() { news.push("{titles(cold)} went cold.") }
  if not new.is_empty() {
    news.push("{new.size.with_noun("new client has", "new clients have")} called.")
  }

  if not proved.is_empty() { news.push("The board already proves {titles(proved)}.") }
  news.join(" ")
}

fn titles(cases: [Case]) -> Text { cases.map(case => "“{case.story.title}”").join(" and ") }
