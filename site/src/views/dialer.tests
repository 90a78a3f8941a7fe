import test_tabs { BrowserTab, css, open_tab, role, wait }
import ../rules/helpers { fine_dabs }
import ../rules/journal { Journal, Move }
import ../visits { canvas, open_office, press_arrows, restore, tap_pixel }

with test_tabs

const warning = "Last call: a wrong number ends the game."

// These are on floor 42, where the desks from column 138 to 162 are side by side.
const home = Spot { x: 144, y: 167 }
const admirer = Spot { x: 224, y: 133 }

fn stranger(number: Int) -> Spot {
  Spot { ..home, x: if number <= 6 { 137 + number } else { 138 + number } }
}

// With no GPU the camera stays close, so each arrow goes one desk. The aim starts at home.
data Player { tab: BrowserTab, aim: Spot = home }

fn after_18_menus(more: List<Move> = []) -> Player {
  tab = open_tab("/?seed=42")
  restore(tab, Journal {
    seed: 42,
    moves: List.filled_by(18, k => Move.call(stranger(k + 1))) + more,
  })

  Player { tab }
}

fn Player.walk_to(edit self, spot: Spot) {
  @tab.focus(canvas)
  press_arrows(@tab, spot.x - @aim.x, spot.y - @aim.y)
  @aim = spot
}

fn Player.pick(edit self, spot: Spot) {
  @walk_to(spot)
  @tab.press("enter")
}

fn Player.dial(self) {
  @tab.click("Dare to dial")
  wait(2300ms)
}

fn Player.is_warned(self) -> Bool { @tab.has_text(css(".dialer"), warning) }

test "a drawing that leaves 1.5 m brings the warning before it's sent" {
  set_time_limit(8m)
  var player = after_18_menus()
  tab = player.tab
  player.pick(stranger(19))
  expect tab.texts(css(".paper-left")) == ["3.00 m"] and not player.is_warned()

  // The first square has a dab too.
  tab.key_down("space")
  for step in 0..399 {
    if step == 398 { expect not player.is_warned() }
    tab.press(if step % 2 == 0 { "up" } else { "down" })
  }

  expect tab.texts(css(".paper-left")) == ["1.50 m"] and tab.count(css(".scrap")) == 1
  expect tab.texts(role(:alert)).has(warning)
  expect tab.attribute("Dare to dial", "aria-describedby") == "last-call"

  tab.key_up("space")
  player.dial()
  expect tab.is_visible("Out of paper. They were here all along.")
}

test "1,501 mm is enough for a menu, and then only machines that haven't been tried have the warning" {
  set_time_limit(8m)
  var player = after_18_menus(more: [:drawing(fine_dabs(1_199))])
  tab = player.tab
  player.pick(stranger(19))
  expect tab.texts(css(".paper-left")) == ["1.50 m"] and not player.is_warned()
  player.dial()
  expect tab.is_visible("Too little paper to draw. You have one last call.")

  for spot in [home] + List.filled_by(19, k => stranger(k + 1)) {
    player.pick(spot)
    expect tab.is_visible(if spot == home { "That's you." } else { "You have their menu." })
    expect not player.is_warned()
  }

  for spot in [stranger(20), admirer] {
    player.pick(spot)
    expect player.is_warned()
  }

  expect tab.is_visible("Ext. 29697")
  player.dial()
  expect tab.is_visible("Connected. Neither of you is going to hang up.")
}

test "a double tap only brings up the card, and a later tap dials" {
  set_time_limit(8m)
  tab = open_office(seed: 42, width: 390, height: 664, has_touch_screen: true).tab
  tap_pixel(tab, 188.0, 200.0)
  wait(2s)
  tap_pixel(tab, 188.0, 300.0)
  wait(120ms)
  tap_pixel(tab, 188.0, 300.0)
  wait(1s)
  expect tab.texts(css(".dialer strong, .choices > *"))
    == ["Ext. 21625", "Dare to dial", "Cross off"]
  expect tab.texts(css(".paper-left")) == ["30.00 m"]

  tap_pixel(tab, 188.0, 300.0)
  wait(3s)
  expect tab.is_visible("From: ext. 21625") and tab.texts(css(".paper-left")) == ["28.50 m"]
}

// A tap or a click at this pixel of the window, which is held down for a while.
fn press_pixel(tab: BrowserTab, x: F64, y: F64, is_finger: Bool, held: Duration) {
  if is_finger {
    tab.finger_down(css("main"), x, y)
  } else {
    tab.point_at(css("main"), x, y)
    tab.pointer_down()
  }

  wait(held)
  if is_finger { tab.finger_up() } else { tab.pointer_up() }
}

fn middle_pixel(tab: BrowserTab, target: Str) -> (F64, F64) {
  box = tab.bounding_box(target)
  ((box.x + box.width / 2.0).round(), (box.y + box.height / 2.0).round())
}

// Where this button will be, once a tap there has brought up its card.
fn find_button(tab: BrowserTab, button: Str) -> (F64, F64) {
  for key in ["up", "enter"] { tab.press(key) }
  (x, y) = middle_pixel(tab, button)
  tab.press("escape")
  tap_pixel(tab, x, y)
  middle_pixel(tab, button)
}

test "no button takes a press that begins under half a second and within 30 pixels of a tap on the floor" {
  set_time_limit(16m)
  tab = open_tab("/?seed=42")
  (x, y) = find_button(tab, css(".dialer button:is({each(".call", ".pencil", ".icon")})"))
  is_finger = each(true, false)
  for (pause, across, down, is_pressed) in [
    (0ms, 0.0, 0.0, false),
    (499ms, 0.0, 0.0, false),
    (500ms, 0.0, 0.0, true),
    (120ms, 0.0, -30.0, false),
    (120ms, 0.0, -31.0, true),
    (120ms, 18.0, -24.0, false),
    (120ms, -22.0, -22.0, true),
  ] {
    for held in [0ms, 600ms] {
      tab.press_in(canvas, "escape")
      wait(1s)
      press_pixel(tab, x + across, y + down, is_finger, held)
      card = tab.texts(css(".dialer"))
      expect card.size == 1
      wait(pause)
      press_pixel(tab, x, y, is_finger, held)
      expect (tab.texts(css(".dialer")) != card) == is_pressed
      expect is_pressed or tab.is_focused(canvas)
    }
  }
}

test "a double tap is still one after a tap elsewhere, and never holds up the keys" {
  set_time_limit(8m)
  tab = open_tab("/?seed=42")
  (x, y) = find_button(tab, "Dare to dial")
  tab.press("escape")
  wait(1s)
  for across in [0.0, -300.0, 0.0] { tap_pixel(tab, x + across, y) }
  expect tab.is_visible("Dare to dial")
  tab.press_in("Dare to dial", each("enter", "space"))
  expect tab.is_visible("Ringing…")
}

type Way = click | tap | enter | space

// Brings up the card of a machine that hasn't been tried, and presses these buttons.
fn use_card(tab: BrowserTab, buttons: [Text], way: Way, is_tracing: Bool) {
  for _ in 0..2 { tab.press_in(canvas, "escape") }
  while not tab.is_visible("Dare to dial") {
    for key in ["up", "enter"] { tab.press(key) }
  }

  if is_tracing { tab.click(css("li:last-child .trace")) }
  for button in buttons {
    match way {
      :click => tab.click(button)
      :tap => tab.tap(button)
      :enter | :space => tab.press_in(button, way.name)
    }
  }
}

// The name tag moves with the view.
fn office_shown(tab: BrowserTab) -> (List<Text>, Text?) {
  (tab.texts(css(".office")), tab.attribute(css(".name-tag"), "style"))
}

test "after any press of the card, the arrows and X do what they do in a tab whose floor has the keys" {
  set_time_limit(32m)
  (tab, model) = (open_tab("/?seed=42"), open_tab("/?seed=42"))
  (way, is_tracing) = (each(Way.all), each(false, true))
  cases: List<(List<Text>, Duration, List<Text>)> = [
    (["Cross off"], 0s, ["x", "up"]),
    (["Cross off"], 0s, ["up", "x"]),
    (["Cross off"], 0s, ["escape", "up"]),
    (["Cross off", "Rub out"], 0s, ["x", "left"]),
    (["Dare to dial"], 0s, ["x", "right"]),
    (["Dare to dial"], 3s, ["up", "x"]),
    (["Dare to dial", "Hang up"], 0s, ["x", "down"]),
    (["Hang up"], 0s, ["up", "x"]),
  ]

  for (buttons, pause, keys) in cases {
    for one in [tab, model] { use_card(one, buttons, way, is_tracing) }
    wait(pause)
    for key in keys {
      tab.press(key)
      if key == "escape" { model.press(key) } else { model.press_in(canvas, key) }
      expect office_shown(tab) == office_shown(model)
    }

    expect tab.is_visible(css(".crosshair"))
  }
}

test "the floor keeps the keys through a press on a button that's disabled, or beside one" {
  set_time_limit(8m)
  tab = open_tab("/?seed=42")
  use_card(tab, ["Dare to dial"], :click, is_tracing: false)
  for target in ["Ringing…", "Cross off", css(".dialer strong")] {
    (x, y) = middle_pixel(tab, target)
    for is_finger in [false, true] {
      press_pixel(tab, x, y, is_finger, held: 0s)
      expect tab.is_focused(canvas)
    }
  }
}
