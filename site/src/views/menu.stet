// The masthead's buttons, and the folders that they open.
import icons { Drawing, Icon }
import ../game
import ./advice { Advice }
import ./folder { Folder }
import ./mole_file { MoleFile }
import ./office { Office }
import ./records { Records }
import ./season_picker { SeasonPicker }

table Drawer | title: Str    | icon: Drawing {
  mole       | "The mole"    | icons.user_search
  office     | "Fittings"    | icons.bike
  records    | "Records"     | icons.book_open
  advice     | "How to play" | icons.lightbulb
  seasons    | "Seasons"     | icons.calendar
}

pub view Menu() {
  var opened: Drawer? = none

  <nav aria-label="The agency">
    for drawer in Drawer.all {
      <button on.click={@opened = drawer}>
        <Icon name={drawer.icon}/>
        if drawer == :seasons { "Season {game.season_number}" } else { {drawer.title} }
      </button>
    }
  </nav>
  if @opened is some(drawer) {
    <Folder title={drawer.title} on.close={@opened = none}>
      match drawer {
        :mole => <MoleFile/>
        :office => <Office/>
        :records => <Records/>
        :advice => <Advice/>
        :seasons => <SeasonPicker on.start={@opened = none}/>
      }
    </Folder>
  }
}
