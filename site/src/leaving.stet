// Leaving the page, and coming back to it. A browser may keep it alive for Back or Forward, while
// the game goes on in another page of the same tab.
import browser
import ./cupid
import ./game
import ./hands

task hear_comings_and_goings {
  window.on_pagehide(_ => leave())
  window.on_pageshow(event => if event.persisted { come_back() })
  await until false
}

// After a visit to another site, Chromium opens this page in a new process. The earlier pages'
// process keeps its old copy of the tab's storage, even through a reload. A message to those pages
// has Chromium discard them, and that copy too.
task discard_earlier_pages {
  channel = BroadcastChannel("opened")
  channel.on_message(_ => {})
  if window.supports("navigation") and window.navigation.activation?.from is none {
    channel.post_message(none)
  }

  await until false
}

fn leave() {
  cupid.give_back_pen()
  hands.put_everything_down()
}

fn come_back() {
  game.mark_stale()
  window.location.reload()
}
