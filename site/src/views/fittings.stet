// The catalogue of fittings.
import icons { Drawing, Icon }
import ../game
import ../rules/fittings { Fitting }

table fitting_icon(fitting: Fitting) -> Drawing {
  :bicycle   => icons.bike
  :teapot    => icons.coffee
  :ticket    => icons.ticket
  :telephone => icons.phone
}

pub view Fittings() {
  <p>"A fitting lasts all season, and buying one takes no time. You have £{game.agency.purse}."</p>
  <ul tabindex="-1">
    for fitting in Fitting.all {
      <li class.owned={game.agency.owns(fitting)}>
        <Icon name={fitting_icon(fitting)}/>
        <div><h3>{fitting.title}</h3><p>{fitting.benefit}</p></div>
        if game.agency.owns(fitting) {
          <strong>"Yours"</strong>
        } else {
          <button
            aria-label="{fitting.title}: buy for £{fitting.cost}"
            disabled={game.agency.fitting_refusal(fitting) is not none}
            on.click={game.install(fitting)}
          >
            "Buy for £{fitting.cost}"
          </button>
        }
      </li>
    }
  </ul>
}
