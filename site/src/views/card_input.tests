import test_tabs { BrowserTab, css, open_tab, wait }
import ../floor_42 { beside_home, the_line }
import ../tabs {
  canvas, card, card_number, is_tracing, name_tag, on_page, open_game, pick, press_arrows, roll,
  tap_pixel,
}
import ../visits { open_office }

with test_tabs

test "a finger's tap doesn't go on to press the card that it brings up" {
  set_time_limit(8m)
  tab = open_game([the_line()])
  pick(tab, beside_home)
  button = tab.bounding_box(each("Dare to dial", "Hang up"))
  tab.press("escape")
  is_out = each(false, true)
  if is_out {
    // There's no card in the aisle by the wall.
    tab.click(on_page(2, "Trace"))
    press_arrows(tab, 0, 12)
    tab.point_at(canvas, 100.0, 100.0)
    tab.pointer_down()
    tab.point_at(canvas, 100.0, 790.0)
    tab.pointer_up()
  }

  expect card_number(tab) is none
  tab.focus("Sound")
  tab.finger_down(canvas, button.x + button.width / 2.0, button.y + button.height / 2.0)
  tab.finger_up()
  wait(3s)
  expect tab.is_visible("Dare to dial") and is_tracing(tab) == is_out and roll(tab) == "29.55 m"
  expect tab.is_focused(canvas)
}

test "a double tap only brings up the card, and a later tap dials" {
  set_time_limit(8m)
  tab = open_office(seed: 42, width: 390, height: 664, has_touch_screen: true).tab
  tap_pixel(tab, 188.0, 200.0)
  wait(2s)
  tap_pixel(tab, 188.0, 300.0)
  wait(120ms)
  tap_pixel(tab, 188.0, 300.0)
  wait(1s)
  expect card(tab) == "Ext. 21625 | Dare to dial | Cross off" and roll(tab) == "30.00 m"

  tap_pixel(tab, 188.0, 300.0)
  wait(3s)
  expect tab.is_visible("From: ext. 21625") and roll(tab) == "28.50 m"
}

fn middle_pixel(tab: BrowserTab, target: Str) -> (F64, F64) {
  box = tab.bounding_box(target)
  ((box.x + box.width / 2.0).round(), (box.y + box.height / 2.0).round())
}

// Where this button will be, once a tap there has brought up its card.
fn find_button(tab: BrowserTab, button: Str) -> (F64, F64) {
  for key in ["up", "enter"] { tab.press(key) }
  (x, y) = middle_pixel(tab, button)
  tab.press("escape")
  tap_pixel(tab, x, y)
  middle_pixel(tab, button)
}

test "no button takes a press that begins under half a second and within 30 pixels of a tap on the floor" {
  set_time_limit(16m)
  tab = open_tab("/?seed=42")
  (x, y) = find_button(tab, css(".dialer button:is({each(".call", ".pencil", ".icon")})"))
  is_finger = each(true, false)
  for (pause, across, down, is_pressed) in [
    (0ms, 0.0, 0.0, false),
    (499ms, 0.0, 0.0, false),
    (500ms, 0.0, 0.0, true),
    (120ms, 0.0, -30.0, false),
    (120ms, 0.0, -31.0, true),
    (120ms, 18.0, -24.0, false),
    (120ms, -22.0, -22.0, true),
  ] {
    for held in [0ms, 600ms] {
      tab.press_in(canvas, "escape")
      wait(1s)
      tap_pixel(tab, x + across, y + down, is_finger: is_finger, held: held)
      before = tab.texts(css(".dialer"))
      expect before.size == 1
      wait(pause)
      tap_pixel(tab, x, y, is_finger: is_finger, held: held)
      expect (tab.texts(css(".dialer")) != before) == is_pressed
      expect is_pressed or tab.is_focused(canvas)
    }
  }
}

test "a double tap is still one after a tap elsewhere, and never holds up the keys" {
  set_time_limit(8m)
  tab = open_tab("/?seed=42")
  (x, y) = find_button(tab, "Dare to dial")
  tab.press("escape")
  wait(1s)
  for across in [0.0, -300.0, 0.0] { tap_pixel(tab, x + across, y) }
  expect tab.is_visible("Dare to dial")
  tab.press_in("Dare to dial", each("enter", "space"))
  expect tab.is_visible("Ringing…")
}

type Way = click | tap | enter | space

// Brings up the card of a machine that hasn't been tried, and presses these buttons.
fn use_card(tab: BrowserTab, buttons: [Text], way: Way, is_tracing: Bool) {
  for _ in 0..2 { tab.press_in(canvas, "escape") }
  while not tab.is_visible("Dare to dial") {
    for key in ["up", "enter"] { tab.press(key) }
  }

  if is_tracing { tab.click(css("li:last-child .trace")) }
  for button in buttons {
    match way {
      :click => tab.click(button)
      :tap => tab.tap(button)
      :enter | :space => tab.press_in(button, way.name)
    }
  }
}

fn office_shown(tab: BrowserTab) -> (List<Text>, Text?) {
  (tab.texts(css(".office")), name_tag(tab))
}

test "after any press of the card, the arrows and X do what they do in a tab whose floor has the keys" {
  set_time_limit(32m)
  (tab, model) = (open_tab("/?seed=42"), open_tab("/?seed=42"))
  (way, is_tracing) = (each(Way.all), each(false, true))
  cases: List<(List<Text>, Duration, List<Text>)> = [
    (["Cross off"], 0s, ["x", "up"]),
    (["Cross off"], 0s, ["up", "x"]),
    (["Cross off"], 0s, ["escape", "up"]),
    (["Cross off", "Rub out"], 0s, ["x", "left"]),
    (["Dare to dial"], 0s, ["x", "right"]),
    (["Dare to dial"], 3s, ["up", "x"]),
    (["Dare to dial", "Hang up"], 0s, ["x", "down"]),
    (["Hang up"], 0s, ["up", "x"]),
  ]

  for (buttons, pause, keys) in cases {
    for one in [tab, model] { use_card(one, buttons, way, is_tracing) }
    wait(pause)
    for key in keys {
      tab.press(key)
      if key == "escape" { model.press(key) } else { model.press_in(canvas, key) }
      expect office_shown(tab) == office_shown(model)
    }

    expect tab.is_visible(css(".crosshair"))
  }
}

test "the floor keeps the keys through a press on a button that's disabled, or beside one" {
  set_time_limit(8m)
  tab = open_tab("/?seed=42")
  use_card(tab, ["Dare to dial"], :click, is_tracing: false)
  for target in ["Ringing…", "Cross off", css(".dialer strong")] {
    (x, y) = middle_pixel(tab, target)
    for is_finger in [false, true] {
      tap_pixel(tab, x, y, is_finger: is_finger)
      expect tab.is_focused(canvas)
    }
  }
}
