// The agency's nameplate, the calendar and the purse.
import ../game
import ../rules/rival
import ../rules/season { last_day }
import ./menu { Menu }

pub view Masthead() {
  <header>
    <hgroup>
      <h1>"More " <em>"Red String"</em></h1>
      <p>"Much Meddling's finest detectives"</p>
    </hgroup>
    <Calendar today={game.agency.day}/>
    <dl>
      <div><dt>"Purse"</dt><dd id="purse" key={game.agency.purse}>"£{game.agency.purse}"</dd></div>
      <div><dt>"Solved"</dt><dd id="solved">"{game.agency.closures.size}"</dd></div>
      <div
        tabindex="0"
        data-tip="Your rivals have the same cases. This was their purse this morning."
      >
        <dt>{rival.name}</dt><dd id="rival">"£{game.rival_purse}"</dd>
      </div>
    </dl>
    <Menu/>
  </header>
}

view Calendar(today: Int) {
  <div class="calendar">
    <p id="today">
      if today > last_day { "The day of the fête" } else { "Day {today} of {last_day}" }
    </p>
    <ol aria-hidden="true">
      for day in 1..=last_day {
        <li class.past={day < today} class.today={day == today}>"{day}"</li>
      }
    </ol>
  </div>
}
