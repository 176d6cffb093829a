import widgets/tooltips
import ./game
import ./saving
import ./views/board { Board }
import ./views/desk { Desk }
import ./views/masthead { Masthead }

view Page() {
  <main
    class="light"
    class.has-mishap={not saving.mishaps.is_empty()}
    on.keydown.escape={game.clear_picks()}
  >
    <Masthead/>
    <Board/>
    <Desk/>
    <tooltips.Tooltips/>
  </main>
}
