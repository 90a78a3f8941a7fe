// The page: the office floor, with the correspondence beside it.
import widgets/tooltips
import ./phone
import ./stage { Stage }
import ./views/dialer { Dialer }
import ./views/toolbar { Toolbar }
import ./views/tray { Tray }

view Page() {
  <main class="dark">
    <section class="office">
      <Stage/>
      <Toolbar/>
      if phone.picked is some(spot) { <Dialer spot={spot}/> }
    </section>
    <Tray/>
    <tooltips.Tooltips/>
  </main>
}
