// The masthead's buttons, and the folders that they open.
import icons { Drawing, Icon }
import ../game
import ./advice { Advice }
import ./fittings { Fittings }
import ./folder { Folder }
import ./mole_file { MoleFile }
import ./records { Records }
import ./season_picker { SeasonPicker }

table MenuItem | title: Str    | icon: Drawing {
  mole         | "The mole"    | icons.user_search
  fittings     | "Fittings"    | icons.bike
  records      | "Records"     | icons.book_open
  advice       | "How to play" | icons.lightbulb
  seasons      | "Seasons"     | icons.calendar
}

pub view Menu() {
  var opened: MenuItem? = none

  <nav aria-label="The agency">
    for item in MenuItem.all {
      <button on.click={@opened = item}>
        <Icon name={item.icon}/>
        if item == :seasons { "Season {game.season_number}" } else { {item.title} }
      </button>
    }
  </nav>
  if @opened is some(item) {
    <Folder title={item.title} on.close={@opened = none}>
      match item {
        :mole => <MoleFile/>
        :fittings => <Fittings/>
        :records => <Records/>
        :advice => <Advice/>
        :seasons => <SeasonPicker on.start={@opened = none}/>
      }
    </Folder>
  }
}
