// The page: the office floor, with the correspondence beside it.
import widgets/tooltips
import ./stage { Stage }
import ./views/toolbar { Toolbar }
import ./views/tray { Tray }

view Page() {
  <main class="dark">
    <section class="office"><Stage/><Toolbar/></section>
    <Tray/>
    <tooltips.Tooltips/>
  </main>
}
