// These are on floor 42. "The line" is a broad stroke that leaves 1,155 machines blushing.
import test_tabs { BrowserTab, css, open_tab, wait }
import ./rules/drawing { Dab }
import ./rules/grid { Spot }
import ./rules/journal { Journal, Move }
import ./visits { canvas, press_arrows, restore }

with test_tabs

const home = Spot { x: 144, y: 167 }
const ext_29698 = Spot { x: 225, y: 133 }

fn the_line() -> Move {
  :drawing(List.filled_by(50, k => Dab { at: Spot { x: 200 + k, y: 125 }, nib: :broad }))
}

// With no GPU, the camera stays close, and the aim is at home after a reload.
fn open_without_gpu(moves: List<Move>, crosses: List<Spot> = []) -> BrowserTab {
  tab = open_tab("/?seed=42")
  restore(tab, Journal { seed: 42, moves, crosses })
  tab
}

fn pick(tab: BrowserTab, spot: Spot, from: Spot = home) {
  tab.focus(canvas)
  press_arrows(tab, spot.x - from.x, spot.y - from.y)
  tab.press("enter")
}

// The number on the card, and what it offers.
fn card(tab: BrowserTab) -> Text { tab.texts(css(".dialer strong, .choices > *")).join(" | ") }

const open_card = "Ext. 29698 | Dare to dial | Cross off"
const crossed_card = "Ext. 29698 | Crossed off. | Rub out"

// The roll and the number of pages.
fn paper(tab: BrowserTab) -> (Text, Int) {
  (tab.texts(css(".paper-left"))[0], tab.count(css("#pages li")))
}

fn top(tab: BrowserTab) -> Text { tab.texts(css(".gossip"))[0] }

test "before any drawing, a cross lasts through a reload, and so does rubbing it out" {
  set_time_limit(8m)
  tab = open_tab("/?seed=42")
  pick(tab, ext_29698)
  for (label, afterward) in [("Cross off", crossed_card), ("Rub out", open_card)] {
    tab.click(label)
    expect card(tab) == afterward and top(tab) == "40,000 fax machines. One is in love with yours."
    tab.reload()
    pick(tab, ext_29698)
    expect card(tab) == afterward and paper(tab) == ("30.00 m", 1)
  }

  pick(tab, home, from: ext_29698)
  expect card(tab) == "Ext. 37419 | That's you."
}

test "a machine can't be crossed off while it rings, or once it has sent a menu" {
  set_time_limit(8m)
  tab = open_without_gpu([the_line()])
  pick(tab, ext_29698)
  tab.click("Dare to dial")
  expect tab.is_disabled("Cross off")
  wait(3s)
  expect paper(tab) == ("28.05 m", 3) and top(tab) == "1,154 machines are still blushing."
  tab.press_in(canvas, "enter")
  expect card(tab) == "Ext. 29698 | You have their menu."
}

test "the button keeps the focus and its place, so a second press only undoes the first" {
  set_time_limit(8m)
  tab = open_without_gpu([the_line()])
  tab.resize(each(320, 1280), 568)
  pick(tab, ext_29698)
  place = tab.bounding_box("Cross off")
  tab.press_in("Cross off", "enter")
  expect tab.is_focused("Rub out") and tab.bounding_box("Rub out") == place
  tab.press("enter")
  expect card(tab) == open_card
}
