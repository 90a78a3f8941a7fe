// The page: the office floor, with the correspondence beside it.
import widgets/tooltips
import ./controls
import ./game
import ./keys
import ./leaving
import ./pencil
import ./phone
import ./picking
import ./rules/courtship { Courtship }
import ./rules/session { Session }
import ./stage { Stage }
import ./views/dialer { Dialer }
import ./views/keepsake { Ending }
import ./views/toolbar { Toolbar }
import ./views/topbar { Topbar }
import ./views/tray { Tray }

// Nothing on the page goes around the session, so not even Cupid can try a move on a copy of the
// game.
claim never uses Courtship.new except [Session.new]
claim never uses Courtship.send except [Session.send]
claim never uses Courtship.dial except [Session.dial]

// There's no other way to get a fresh roll.
claim never uses Session.new except [game.first_session, Session.go_upstairs]

// Only a second finger or an interrupted touch takes ink back.
claim never uses Session.take_back_stroke except [controls.press, controls.cancel]

// Nothing gets around the rule that a tracing stays on a number that's ringing.
claim never uses Session.slide_tracing except [picking.slide_tracing]

// A call always rings before it's paid for, so that it can be hung up.
claim never uses Session.dial except [phone.dial, game.first_session]

// Only the player holds the pencil, and only on the picked machine.
claim never uses Session.use_pencil except [pencil.cross_off_or_rub_out, game.first_session]
claim never uses pencil.cross_off_or_rub_out except [keys.press, Dialer]

view Page() {
  if game.is_stale { return }

  <main class="dark">
    <section class="office">
      <Stage/>
      <Topbar/>
      if game.current.revealed() is some(admirer) {
        <Ending admirer={admirer}/>
      } else {
        <Toolbar/>
      }
      <Dialer/>
    </section>
    <Tray/>
    <tooltips.Tooltips/>
  </main>
}
