// The front page that sums up a season.
import ../game
import ../rules/accounts { best_buy, purse_by_day, times_used, was_free }
import ../rules/cold_cases { cold_cases }
import ../rules/leak { leaked_by }
import ../rules/rival
import ../rules/season { last_day }
import ../rules/verdict { rank }
import ./case_file { Ending }
import ./folder { Folder }
import ./purse_chart { PurseChart }
import ./records { Records }

type Reading = gazette | casebook

// The paper opens by itself when the season ends.
pub view Gazette() {
  var reading: Reading? = :gazette

  <button class="primary" on.click={@reading = :gazette}>"Read the Gazette"</button>
  if @reading == :gazette and not game.end_day.running {
    <Folder title="The Much Meddling Gazette" on.close={@reading = none}>
      <FrontPage on.read_casebook={@reading = :casebook}/>
    </Folder>
  } else if @reading == :casebook {
    <Folder title="Records" on.close={@reading = none}><Records/></Folder>
  }
}

view FrontPage(on.read_casebook) {
  live cold_count = cold_cases(game.agency).size
  live verdict = rank(game.agency.purse, game.rival_purse, game.agency.closures.size)

  <hgroup><h3>{@verdict.headline}</h3><p>{@verdict.remark}</p></hgroup>
  <Figures/>
  <PurseChart yours={purse_by_day(game.agency)} theirs={game.rival_purses}/>
  <div class="stories">
    <MoleStory/>
    if game.agency.closures.get(:mastermind) is some(closure) {
      <Ending case={closure.case}/>
    } else {
      <p>"The Hidden Mastermind is still at large, and judging the jam."</p>
    }
    if best_buy(game.agency) is some(pin) {
      uses = times_used(game.agency, pin.fact.question).with_noun("case", "cases")
      <p id="best-buy">
        "Your best buy was {pin.fact.question.title()}, which cost £{pin.paid} and helped to close {uses}."
      </p>
    }
  </div>
  if @cold_count > 0 {
    <div id="cold-warning">
      <p>
        "{@cold_count.with_noun("case", "cases")} went cold. Starting a season clears the Casebook."
      </p>
      <button on.click={on.read_casebook()}>"Read the Casebook"</button>
    </div>
  }
  <footer>
    <button on.click={game.start(game.season_number)}>"Try this season again"</button>
    <button class="primary" on.click={game.start(game.next_season)}>
      "On to season {game.next_season}"
    </button>
  </footer>
}

view Figures() {
  live free = game.agency.closures.count((_, closure) => was_free(game.agency, closure))

  <dl class="figures">
    <div><dt>"Your purse"</dt><dd>"£{game.agency.purse}"</dd></div>
    <div><dt>{rival.name}</dt><dd>"£{game.rival_purse}"</dd></div>
    <div>
      <dt>"Cases solved"</dt><dd>"{game.agency.closures.size} of {game.season.cases.size}"</dd>
    </div>
    <div><dt>"Proved on arrival"</dt><dd>"{@free}"</dd></div>
  </dl>
}

view MoleStory() {
  <p id="mole-story">
    <strong>{game.season.plot.mole.title}</strong>
    if game.agency.caught_on() is some(day) {
      " was the mole, and you caught them on day {day}."
    } else {
      " was the mole, and got away."
    }
    " Your notes earned {rival.name} £{leaked_by(game.agency, last_day)}."
  </p>
}
