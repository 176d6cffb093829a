// The notepad under the board, where the day's outing is planned, paid for and written up.
import icons { Icon }
import ../game
import ../rules/agency { odd_job_pay }
import ../rules/outing { Outing }
import ../rules/season { last_day }
import ../saving
import ./findings { sentence }
import ./gazette { Gazette }
import ./news { morning_news, tip_off_news }

pub view Desk() {
  <footer class="desk">
    <div class="notepad" role="status" tabindex="-1">
      for mishap in saving.mishaps { <p class="mishap">{mishap.words}</p> }
      if game.agency.is_over() {
        <div>
          <h2>"The season is over"</h2><p>"Everyone has gone to the fête, including the guilty."</p>
          <TipOffNews/>
        </div>
      } else if game.agency.has_been_out {
        <div><Notes/><TipOffNews/></div>
      } else if game.plan is some(outing) {
        <Plan outing={outing}/>
      } else {
        <Prompt/>
      }
    </div>
    if game.agency.is_over() { <Gazette/> } else { <EndDay/> }
  </footer>
}

view Prompt() {
  live news = morning_news(game.agency)

  <div>
    <h2>"Pick up to {game.agency.questions_per_outing()} price tags for today's outing"</h2>
    if not @news.is_empty() { <p>{@news}</p> }
    if @news.is_empty() or game.agency.pins.is_empty() {
      <p>"Choose from one column to interview a villager, or from one row to visit an archive."</p>
    }
    <TipOffNews/>
  </div>
}

view Plan(outing: Outing) {
  live shortfall = outing.cost - game.agency.purse
  live proved = outing.proves.map(case => "{case.story.title} (£{case.fee})").join(" and ")

  <div>
    <h2>{outing.lead.title()}</h2>
    <p>
      "Ask about {outing.questions.map(question => question.title()).join(" and ")}. "
      if not outing.proves.is_empty() { <strong class="solves">"That proves {@proved}. "</strong> }
      if @shortfall > 0 { <strong class="short">"You're £{@shortfall} short."</strong> }
    </p>
    <TipOffNews/>
  </div>
  <button class="primary" id="pay" disabled={@shortfall > 0} on.click={game.go_out()}>
    "Pay £{outing.cost}"
  </button>
}

view Notes() {
  <ul class="notes">
    for pin in game.agency.pins.values().filter(pin => pin.day == game.agency.day)
        key pin.fact.question.index() {
      <li>{sentence(pin.fact)}</li>
    }
  </ul>
}

view TipOffNews() {
  if tip_off_news(game.agency) is some(news) { <div class="tip-off-news">{news}</div> }
}

view EndDay() {
  <button
    id="end-day"
    class.due={game.agency.has_been_out}
    aria-disabled={game.end_day.running}
    on.click={game.end_day()}
  >
    <Icon name={icons.moon}/>
    <span>
      if game.agency.day == last_day { "End the season" } else { "End the day" }
      if not game.agency.has_been_out { <small>" with an odd job, +£{odd_job_pay}"</small> }
    </span>
  </button>
}
