import test_tabs { BrowserTab, css, open_tab, role, wait }
import ../floor_42 { admirer, beside_home, home }
import ../rules/helpers { fine_dabs }
import ../rules/journal { Move }
import ../tabs {
  canvas, card, dial_picked, name_tag, open_game, pick, picture_count, roll, tap_pixel, tip,
}
import ../visits { open_office }

with test_tabs

const warning = "Last call: a wrong number ends the game."

// The machines in home's row, counted from the left.
fn stranger(number: Int) -> Spot {
  Spot { ..home, x: if number <= 6 { 137 + number } else { 138 + number } }
}

fn eighteen_menus() -> List<Move> { List.filled_by(18, k => Move.call(stranger(k + 1))) }

fn is_warned(tab: BrowserTab) -> Bool { tab.has_text(css(".dialer"), warning) }

test "the tip of Dare to dial gives the price of a menu" {
  set_time_limit(8m)
  tab = open_tab("/?seed=42")
  pick(tab, beside_home)
  expect tip(tab, "Dare to dial") == "A wrong number uses 1.50 m of paper."
}

test "a drawing that leaves 1.5 m brings the warning before it's sent" {
  set_time_limit(8m)
  tab = open_game(eighteen_menus())
  pick(tab, stranger(19))
  expect roll(tab) == "3.00 m" and not is_warned(tab)

  // The first square has a dab too.
  tab.key_down("space")
  for step in 0..399 {
    if step == 398 { expect not is_warned(tab) }
    tab.press(if step % 2 == 0 { "up" } else { "down" })
  }

  expect roll(tab) == "1.50 m" and picture_count(tab) == 1
  expect tab.texts(role(:alert)).has(warning)
  expect tab.attribute("Dare to dial", "aria-describedby") == "last-call"

  tab.key_up("space")
  dial_picked(tab)
  expect tab.is_visible("Out of paper. They were here all along.")
}

test "1,501 mm is enough for a menu, and then only machines that haven't been tried have the warning" {
  set_time_limit(8m)
  tab = open_game(eighteen_menus() + [:drawing(fine_dabs(1_199))])
  pick(tab, stranger(19))
  expect roll(tab) == "1.50 m" and not is_warned(tab)
  dial_picked(tab)
  expect tab.is_visible("Too little paper to draw. You have one last call.")

  var aim = stranger(19)
  for spot in [home] + List.filled_by(19, k => stranger(k + 1)) {
    pick(tab, spot, from: replace(edit aim, spot))
    expect tab.is_visible(if spot == home { "That's you." } else { "You have their menu." })
    expect not is_warned(tab)
  }

  for spot in [stranger(20), admirer] {
    pick(tab, spot, from: replace(edit aim, spot))
    expect is_warned(tab)
  }

  expect tab.is_visible("Ext. 29697")
  dial_picked(tab)
  expect tab.is_visible("Connected. Neither of you is going to hang up.")
}

test "a double tap only brings up the card, and a later tap dials" {
  set_time_limit(8m)
  tab = open_office(seed: 42, width: 390, height: 664, has_touch_screen: true).tab
  tap_pixel(tab, 188.0, 200.0)
  wait(2s)
  tap_pixel(tab, 188.0, 300.0)
  wait(120ms)
  tap_pixel(tab, 188.0, 300.0)
  wait(1s)
  expect card(tab) == "Ext. 21625 | Dare to dial | Cross off" and roll(tab) == "30.00 m"

  tap_pixel(tab, 188.0, 300.0)
  wait(3s)
  expect tab.is_visible("From: ext. 21625") and roll(tab) == "28.50 m"
}

fn middle_pixel(tab: BrowserTab, target: Str) -> (F64, F64) {
  box = tab.bounding_box(target)
  ((box.x + box.width / 2.0).round(), (box.y + box.height / 2.0).round())
}

// Where this button will be, once a tap there has brought up its card.
fn find_button(tab: BrowserTab, button: Str) -> (F64, F64) {
  for key in ["up", "enter"] { tab.press(key) }
  (x, y) = middle_pixel(tab, button)
  tab.press("escape")
  tap_pixel(tab, x, y)
  middle_pixel(tab, button)
}

test "no button takes a press that begins under half a second and within 30 pixels of a tap on the floor" {
  set_time_limit(16m)
  tab = open_tab("/?seed=42")
  (x, y) = find_button(tab, css(".dialer button:is({each(".call", ".pencil", ".icon")})"))
  is_finger = each(true, false)
  for (pause, across, down, is_pressed) in [
    (0ms, 0.0, 0.0, false),
    (499ms, 0.0, 0.0, false),
    (500ms, 0.0, 0.0, true),
    (120ms, 0.0, -30.0, false),
    (120ms, 0.0, -31.0, true),
    (120ms, 18.0, -24.0, false),
    (120ms, -22.0, -22.0, true),
  ] {
    for held in [0ms, 600ms] {
      tab.press_in(canvas, "escape")
      wait(1s)
      tap_pixel(tab, x + across, y + down, is_finger: is_finger, held: held)
      before = tab.texts(css(".dialer"))
      expect before.size == 1
      wait(pause)
      tap_pixel(tab, x, y, is_finger: is_finger, held: held)
      expect (tab.texts(css(".dialer")) != before) == is_pressed
      expect is_pressed or tab.is_focused(canvas)
    }
  }
}

test "a double tap is still one after a tap elsewhere, and never holds up the keys" {
  set_time_limit(8m)
  tab = open_tab("/?seed=42")
  (x, y) = find_button(tab, "Dare to dial")
  tab.press("escape")
  wait(1s)
  for across in [0.0, -300.0, 0.0] { tap_pixel(tab, x + across, y) }
  expect tab.is_visible("Dare to dial")
  tab.press_in("Dare to dial", each("enter", "space"))
  expect tab.is_visible("Ringing…")
}

type Way = click | tap | enter | space

// Brings up the card of a machine that hasn't been tried, and presses these buttons.
fn use_card(tab: BrowserTab, buttons: [Text], way: Way, is_tracing: Bool) {
  for _ in 0..2 { tab.press_in(canvas, "escape") }
  while not tab.is_visible("Dare to dial") {
    for key in ["up", "enter"] { tab.press(key) }
  }

  if is_tracing { tab.click(css("li:last-child .trace")) }
  for button in buttons {
    match way {
      :click => tab.click(button)
      :tap => tab.tap(button)
      :enter | :space => tab.press_in(button, way.name)
    }
  }
}

fn office_shown(tab: BrowserTab) -> (List<Text>, Text?) {
  (tab.texts(css(".office")), name_tag(tab))
}

test "after any press of the card, the arrows and X do what they do in a tab whose floor has the keys" {
  set_time_limit(32m)
  (tab, model) = (open_tab("/?seed=42"), open_tab("/?seed=42"))
  (way, is_tracing) = (each(Way.all), each(false, true))
  cases: List<(List<Text>, Duration, List<Text>)> = [
    (["Cross off"], 0s, ["x", "up"]),
    (["Cross off"], 0s, ["up", "x"]),
    (["Cross off"], 0s, ["escape", "up"]),
    (["Cross off", "Rub out"], 0s, ["x", "left"]),
    (["Dare to dial"], 0s, ["x", "right"]),
    (["Dare to dial"], 3s, ["up", "x"]),
    (["Dare to dial", "Hang up"], 0s, ["x", "down"]),
    (["Hang up"], 0s, ["up", "x"]),
  ]

  for (buttons, pause, keys) in cases {
    for one in [tab, model] { use_card(one, buttons, way, is_tracing) }
    wait(pause)
    for key in keys {
      tab.press(key)
      if key == "escape" { model.press(key) } else { model.press_in(canvas, key) }
      expect office_shown(tab) == office_shown(model)
    }

    expect tab.is_visible(css(".crosshair"))
  }
}

test "the floor keeps the keys through a press on a button that's disabled, or beside one" {
  set_time_limit(8m)
  tab = open_tab("/?seed=42")
  use_card(tab, ["Dare to dial"], :click, is_tracing: false)
  for target in ["Ringing…", "Cross off", css(".dialer strong")] {
    (x, y) = middle_pixel(tab, target)
    for is_finger in [false, true] {
      tap_pixel(tab, x, y, is_finger: is_finger)
      expect tab.is_focused(canvas)
    }
  }
}
