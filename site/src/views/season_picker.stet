// Starts another season, by its number.
import ../game
import ../rules/deal { SeasonNumber }

pub view SeasonPicker(on.start) {
  var number: SeasonNumber? = game.next_season

  fn start() {
    game.start(@number else return)
    on.start()
  }

  <form on.submit={start()}>
    <p>
      "This is season {game.season_number}. A number always deals the same cases and secrets, "
      "so you can give one to a friend and compare purses."
    </p>
    // With the focus here, a second press of the Enter that opened this would clear the game.
    <label>"Season number" <input inputmode="numeric" value={edit @number}/></label>
    if game.has_begun {
      <p class="alert warning">"Starting a season clears your board."</p>
    }
    <footer><button class="primary" disabled={@number is none}>"Start the season"</button></footer>
  </form>
}
