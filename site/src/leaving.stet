// Leaving the page, and coming back to it. A browser may keep it alive for Back or Forward, while
// the game goes on in another page of the same tab.
import browser
import ./cupid
import ./game
import ./pen
import ./phone

task hear_comings_and_goings {
  window.on_pagehide(_ => leave())
  window.on_pageshow(event => if event.persisted { come_back() })
  await until false
}

// The roll has already paid for a stroke that's under way, and it's saved once the pen is lifted.
fn leave() {
  cupid.give_back_pen()
  phone.hang_up()
  pen.lift()
}

fn come_back() {
  game.mark_stale()
  window.location.reload()
}
