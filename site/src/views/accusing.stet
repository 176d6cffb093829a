// The suspects in a row, and accusing one of them.
import ../game
import ../rules/agency { Accusation, Refusal, damages }
import ../rules/facts { Villager }
import ./photo { Photo }
import ./replies { confession, protest }

pub view Accusing() {
  var chosen: Villager? = none

  // Another tab may have played on since the choice was made.
  live suspect = if @chosen is some(villager) and can_accuse(villager) { @chosen } else { none }

  fn confirm(villager: Villager) {
    game.accuse(villager)
    @chosen = none
  }

  <ul class="lineup" aria-label="Suspects">
    for villager in Villager.all {
      <li id="lineup-{villager.name}">
        <figure><Photo villager={villager}/><figcaption>{villager.title}</figcaption></figure>
        <button
          class="choose"
          aria-label="Accuse {villager.title}"
          aria-pressed={@suspect == villager}
          disabled={not can_accuse(villager)}
          on.click={@chosen = villager}
        >
          "Accuse"
        </button>
      </li>
    }
  </ul>

  // Focusing this would scroll a short window, and could bring "Yes" under a finger that taps
  // twice.
  <div id="accusing" role="status" tabindex="-1">
    if game.agency.accusing_refusal() is some(reason) {
      <p class="why-not">{why_not(reason)}</p>
    } else if @suspect is some(villager) {
      <p class="stakes"><strong>"Is {villager.title} the mole? "</strong> {stakes()}</p>
      <div class="answers">
        <button on.click={@chosen = none}>"Not yet"</button>
        <button class="primary" on.click={confirm(villager)}>"Yes, accuse {villager.title}"</button>
      </div>
    } else {
      <p class="stakes">"You may accuse one villager today. {stakes()}"</p>
    }
    for accusation in game.agency.accusations.values().reversed() key accusation.villager {
      <Outcome accusation={accusation}/>
    }
  </div>
}

fn can_accuse(villager: Villager) -> Bool {
  game.agency.accusing_refusal() is none and not game.agency.accusations.has(villager)
}

fn stakes() -> Text {
  "If you're right, the reward is £{game.agency.reward()}. If you're wrong, you pay £{damages} in damages."
}

fn why_not(reason: Refusal) -> Text {
  match reason {
    :mole_caught => "The mole is caught, so nobody else can be accused."
    :season_over => "The season is over, so nobody can be accused."
    :too_few_cases =>
      "You need five cases solved to accuse anyone, and have {game.agency.closures.size}."
    :accused_today => "You can accuse only once a day."
    :too_poor => "You need £{damages} in the purse to accuse anyone, and have £{game.agency.purse}."
    else => panic("that's no reason to refuse every accusation")
  }
}

view Outcome(accusation: Accusation) {
  live name = accusation.villager.title

  <div class="outcome" class.caught={accusation.is_right}>
    if accusation.is_right {
      <p>
        <strong>"{@name} is the mole."</strong>
        " You got £{accusation.gain} on day {accusation.day}."
      </p>
      <p class="reply">"“{confession(accusation.villager)}”"</p>
    } else {
      <p>
        <strong>"{@name} is innocent,"</strong>
        " and can't be accused again. You paid £{-accusation.gain} on day {accusation.day}."
      </p>
      <p class="reply">"“{protest(accusation.villager)}”"</p>
    }
  </div>
}
