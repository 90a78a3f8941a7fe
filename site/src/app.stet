// The page: the office floor, with the correspondence beside it.
import widgets/tooltips
import ./game
import ./phone
import ./stage { Stage }
import ./views/dialer { Dialer }
import ./views/keepsake { Ending }
import ./views/toolbar { Toolbar }
import ./views/topbar { Topbar }
import ./views/tray { Tray }

view Page() {
  <main class="dark">
    <section class="office">
      <Stage/>
      <Topbar/>
      if game.current.revealed() is some(admirer) {
        <Ending admirer={admirer}/>
      } else {
        <Toolbar/>
      }
      if phone.picked is some(spot) { <Dialer spot={spot}/> }
    </section>
    <Tray/>
    <tooltips.Tooltips/>
  </main>
}
