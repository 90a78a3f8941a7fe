// Helpers for any test of the page: to open a game, to play it and to read what it shows.
// visits.tests has those that need a GPU, and floor_42.tests has the machines and the drawings.
import json
import test_tabs { BrowserTab, css, in_row, open_blank_tab, wait }
import ./floor_42 { home }
import ./rules/grid { Spot }
import ./rules/journal { Journal, Move }

// Opening a game

// Goes on from a saved game. With no GPU, the camera stays close to the player's own desk, and the
// keys' aim starts there.
pub fn open_game(
  moves: List<Move>,
  crosses: List<Spot> = [],
  seed: Int = 42,
  has_touch_screen: Bool = false,
) -> BrowserTab {
  tab = open_blank_tab()
  if has_touch_screen { tab.add_touch_screen() }
  tab.store(:session, "game", json.encode(Journal { seed, moves, crosses }))
  tab.visit("/?seed={seed}")
  tab
}

// Playing

pub const canvas = css("canvas")

// A button under this page of the tray.
pub fn on_page(page: Int, label: Str) -> Text { in_row("P.{page.zero_pad(2)}", label) }

pub fn press_arrows(tab: BrowserTab, across: Int, down: Int) {
  for _ in 0..across.abs() {
    tab.press(if across < 0 { "left" } else { "right" })
  }

  for _ in 0..down.abs() {
    tab.press(if down < 0 { "up" } else { "down" })
  }
}

// Up close, each arrow goes one desk. They start from home on floor 42, unless `from` says where
// their aim is.
pub fn aim_at(tab: BrowserTab, spot: Spot, from: Spot = home) {
  tab.focus(canvas)
  press_arrows(tab, spot.x - from.x, spot.y - from.y)
}

pub fn pick(tab: BrowserTab, spot: Spot, from: Spot = home) {
  aim_at(tab, spot, from: from)
  tab.press("enter")
}

// Dials the picked machine, and waits for it to answer.
pub fn dial_picked(tab: BrowserTab) {
  tab.click("Dare to dial")
  wait(2300ms)
}

// A finger's tap, or else a click, on whatever is at this pixel of the window.
pub fn tap_pixel(tab: BrowserTab, x: F64, y: F64, is_finger: Bool = true, held: Duration = 0s) {
  if is_finger {
    tab.finger_down(css("main"), x, y)
  } else {
    tab.point_at(css("main"), x, y)
    tab.pointer_down()
  }

  wait(held)
  if is_finger { tab.finger_up() } else { tab.pointer_up() }
}

// Reading the page

fn only_text(tab: BrowserTab, selector: Str) -> Text {
  [text] = tab.texts(css(selector)) else panic("the page should show just one {selector}")
  text
}

// The paper that's left, as in "29.55 m".
pub fn roll(tab: BrowserTab) -> Text { only_text(tab, ".paper-left") }

// The tray's pages: the first, the replies and the menus.
pub fn page_count(tab: BrowserTab) -> Int { tab.count(css("#pages li")) }

pub fn roll_and_pages(tab: BrowserTab) -> (Text, Int) { (roll(tab), page_count(tab)) }

// The first page and each reply have a picture.
pub fn picture_count(tab: BrowserTab) -> Int { tab.count(css(".scrap")) }

// Each menu has four dishes.
pub fn dish_count(tab: BrowserTab) -> Int { tab.count(css(".dish")) }

// The line at the top of the floor.
pub fn gossip(tab: BrowserTab) -> Text { only_text(tab, ".gossip") }

// The number that the gossip begins with, as in "1,155".
pub fn blushing(tab: BrowserTab) -> Text { gossip(tab).cut(' ').0 }

// The card's number and all that it offers, as in "Ext. 29698 | Dare to dial | Cross off".
pub fn card(tab: BrowserTab) -> Text { tab.texts(css(".dialer strong, .choices > *")).join(" | ") }

// Returns none if there's no card.
pub fn card_number(tab: BrowserTab) -> Text? { tab.texts(css(".dialer strong")).first() }

// What a button's tooltip says, once the mouse has rested on it.
pub fn tip(tab: BrowserTab, label: Str) -> Text {
  tab.hover(label)
  wait(1s)
  only_text(tab, "[role=tooltip]")
}

// The display and the pages' buttons have to agree on this.
pub fn is_tracing(tab: BrowserTab) -> Bool {
  is_out = tab.is_visible("Slide the tracing until it fits. Choose a nib to draw.")
  expect tab.count(css("button", text: "Put away")) == (if is_out { 1 } else { 0 })
  is_out
}

// Where the "You" tag is, which changes just when the view moves.
pub fn name_tag(tab: BrowserTab) -> Text? { tab.attribute(css(".name-tag"), "style") }
