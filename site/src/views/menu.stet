// The masthead's buttons, and the folders that they open.
import icons { Drawing, Icon }
import ./advice { Advice }
import ./folder { Folder }
import ./office { Office }
import ./records { Records }

table Drawer | title: Str    | icon: Drawing {
  office     | "Fittings"    | icons.bike
  records    | "Records"     | icons.book_open
  advice     | "How to play" | icons.lightbulb
}

pub view Menu() {
  var opened: Drawer? = none

  <nav aria-label="The agency">
    for drawer in Drawer.all {
      <button on.click={@opened = drawer}><Icon name={drawer.icon}/>{drawer.title}</button>
    }
  </nav>
  if @opened is some(drawer) {
    <Folder title={drawer.title} on.close={@opened = none}>
      match drawer {
        :office => <Office/>
        :records => <Records/>
        :advice => <Advice/>
      }
    </Folder>
  }
}
