// A suspect's photograph, which the player can cross off in pencil. An accusation stamps it.
import ../game
import ../rules/facts { Villager }
import ./portrait { Portrait }

pub view Photo(villager: Villager) {
  live is_crossed_off = game.agency.crossed_off.has(villager)

  <div class="photo">
    <button
      class="plain"
      aria-label="Cross off {villager.title}"
      aria-pressed={@is_crossed_off}
      aria-disabled={game.agency.is_over()}
      on.click={game.pencil(villager)}
    >
      <Portrait villager={villager}/>
      if @is_crossed_off {
        <svg class="cross" viewBox="0 0 60 60" preserveAspectRatio="none" aria-hidden="true">
          <path d="M6 7q26 20 48 47M9 5q22 25 43 50M54 6Q28 28 7 54M52 4Q32 33 5 52"/>
        </svg>
      }
    </button>
    if game.agency.accusations.get(villager) is some(accusation) {
      <span class="outcome-stamp" class.caught={accusation.is_right}>
        if accusation.is_right { "The mole" } else { "Innocent" }
      </span>
    }
  </div>
}
