import test_tabs { BoundingBox, BrowserTab, css, open_blank_tab, open_tab, wait }
import ./rules/drawing { Dab }
import ./rules/grid { Spot }
import ./rules/helpers { fine_dabs }
import ./rules/journal { Journal }
import ./visits { canvas, open_office, press_arrows, restore, tap_pixel }

with test_tabs

const widths = [320, 360, 390, 568, 667, 700, 701, 844, 900, 901, 1280]
const heights = [320, 400, 568, 800]

test "a phone on its side has room for the floor" {
  set_time_limit(8m)
  tab = open_tab("/?seed=7")
  tab.resize(667, 330)
  expect tab.bounding_box(css("canvas")).height >= 250.0
}

fn is_inside(inner: BoundingBox, outer: BoundingBox) -> Bool {
  outer.x <= inner.x <= outer.x + outer.width - inner.width
    and outer.y <= inner.y <= outer.y + outer.height - inner.height
}

fn fit_side_by_side(parts: [BoundingBox], outer: BoundingBox) -> Bool {
  parts.all(part => is_inside(part, outer) and parts.count(it => it.overlaps(part)) <= 1)
}

test "every screen has room for the floor, for all that lies over it, and for a whole reply" {
  set_time_limit(8m)
  is_last_call = each(false, true)
  tab = open_tab("/?seed=9999")
  if is_last_call {
    restore(tab, Journal { seed: 9999, moves: [:drawing(fine_dabs(29_000))] })
  }

  for key in ["up", "enter"] { tab.press(key) }
  expect tab.is_visible("Dare to dial") and (tab.count(css("#last-call")) == 1) == is_last_call
  wait(2s)

  var faults = List<Text>()
  for width in widths {
    for height in heights {
      if max(width, height) < 568 { continue }
      tab.resize(width, height)
      (size, floor) = ("{width}x{height}", tab.bounding_box(css("canvas")))
      if min(floor.width, floor.height) < 250.0 { faults.push("{size}: a small floor") }

      parts = tab.bounding_boxes(css(".gossip, .dialer, .office button:not(.dialer *)"))
      if not fit_side_by_side(parts, floor) { faults.push("{size}: a hidden control") }

      if tab.overflows_horizontally(css(".dialer"))
          or not fit_side_by_side(
            tab.bounding_boxes(css(".dialer :is(p, strong, button)")),
            tab.bounding_box(css(".dialer")),
          ) {
        faults.push("{size}: a cramped card")
      }

      if tab.overflows_horizontally(css("header"))
          or not is_inside(
            tab.bounding_box(css("li:first-child .scrap")),
            tab.bounding_box(css("#pages")),
          ) {
        faults.push("{size}: a cramped tray")
      }
    }
  }

  expect faults.join(", ") == ""
}

// A touch screen has larger buttons.
test "every screen has room for all five digits and the card's buttons, crossed off or not" {
  set_time_limit(16m)
  tab = open_blank_tab()
  if each(false, true) { tab.add_touch_screen() }
  tab.visit("/?seed=42")
  restore(tab, Journal { seed: 42, moves: [:drawing(fine_dabs(29_000))] })
  press_arrows(tab, 81, -34)
  tab.press("enter")
  expect tab.is_visible("Ext. 29698") and tab.is_visible("Dare to dial")

  var faults = List<Text>()
  for label in ["Cross off", "Rub out"] {
    for width in widths {
      for height in heights {
        if max(width, height) < 568 { continue }
        tab.resize(width, height)
        (size, card) = ("{width}x{height} with {label}", tab.bounding_box(css(".dialer")))
        contents = tab.bounding_boxes(css(".dialer :is(p, strong, small, em, button)"))
        if not fit_side_by_side(contents, card) or tab.overflows_horizontally(label) {
          faults.push("{size}: a cramped card")
        }

        others = tab.bounding_boxes(css(".gossip, .office button:not(.dialer *)"))
        if not fit_side_by_side([card] + others, tab.bounding_box(css("canvas"))) {
          faults.push("{size}: a hidden control")
        }
      }
    }

    expect tab.has_text(css(".gossip"), "39,998 left to try.") == (label == "Rub out")
    tab.click(label)
  }

  expect faults.join(", ") == ""
}

fn open_with_keepsake_rolled_up() -> BrowserTab {
  tab = open_tab("/?seed=42")
  restore(tab, Journal { seed: 42, moves: [:call(Spot { x: 224, y: 133 })] })
  tab.click("Keepsake")
  tab.click("Roll it up")
  tab
}

test "Next floor leaves room for Zoom in on a phone" {
  set_time_limit(8m)
  tab = open_with_keepsake_rolled_up()
  tab.resize(390, 800)
  expect not tab.bounding_box("Next floor").overlaps(tab.bounding_box("Zoom in"))
}

test "every screen has room for the controls once the game is over" {
  set_time_limit(8m)
  tab = open_with_keepsake_rolled_up()
  var faults = List<Text>()
  for width in widths {
    for height in heights {
      if max(width, height) < 568 { continue }
      tab.resize(width, height)
      parts = tab.bounding_boxes(css(".gossip, .office button"))
      if not fit_side_by_side(parts, tab.bounding_box(css("canvas"))) {
        faults.push("{width}x{height}")
      }
    }
  }

  expect faults.join(", ") == ""
}

test "every screen has room for a page's buttons, and for a whole reply under the longer messages" {
  set_time_limit(8m)
  tab = open_tab("/?seed=42")
  edge = Dab { at: Spot { x: 224, y: 125 }, nib: :broad }
  restore(tab, Journal { seed: 42, moves: [:drawing([edge])] })
  if each(false, true) { tab.click(css("li:first-child .trace")) }
  wait(2s)
  var faults = List<Text>()
  for width in widths {
    for height in heights {
      if max(width, height) < 568 { continue }
      tab.resize(width, height)
      for page in ["#pages li:first-child", "#pages li:last-child"] {
        parts = tab.bounding_boxes(css("{page} :is(.scrap, button)"))
        if not fit_side_by_side(parts, tab.bounding_box(css(page))) {
          faults.push("{width}x{height}: a cramped page")
        }
      }

      floor = tab.bounding_box(css("canvas"))
      (reply, pages) =
        (tab.bounding_box(css("li:first-child .scrap")), tab.bounding_box(css("#pages")))
      if min(floor.width, floor.height) < 250.0 or not is_inside(reply, pages) {
        faults.push("{width}x{height}: a long message")
      }
    }
  }

  expect faults.join(", ") == ""
}

// What lies over the floor.
const controls = css(".gossip, .dialer, .office button:not(.dialer *)")

// The squares around the middle of the view, once a tap has zoomed in. Wherever that falls on a
// machine, all of the machine is in here.
fn middle_of_view(tab: BrowserTab) -> BoundingBox {
  floor = tab.bounding_box(canvas)
  square = min(floor.width, floor.height) / 15.0
  (x, y) = (floor.width / 2.0 - square, floor.height / 2.0 - square)
  BoundingBox { x, y, width: 2.0 * square, height: 2.0 * square }
}

fn shows_middle(tab: BrowserTab) -> Bool {
  middle = middle_of_view(tab)
  not tab.bounding_boxes(controls).any(part => part.overlaps(middle))
}

test "at 320 by 480, the tap after the zoom picks a machine, which can still be seen" {
  set_time_limit(8m)
  tab = open_office(seed: 42, width: 320, height: 480, has_touch_screen: true).tab
  floor = tab.bounding_box(canvas)
  for is_picked in [false, true] {
    tap_pixel(tab, floor.width / 2.0, floor.height / 2.0)
    wait(2s)
    expect tab.is_visible("Dare to dial") == is_picked
  }

  expect shows_middle(tab)
}

test "at 320 by 256, the Enter after the zoom picks a machine" {
  set_time_limit(8m)
  tab = open_office(seed: 42, width: 320, height: 256).tab
  for is_picked in [false, true] {
    tab.press_in(canvas, "enter")
    wait(2s)
    expect tab.is_visible("Dare to dial") == is_picked
  }
}

test "at 480 by 320, Zoom in is in sight, and zooms" {
  set_time_limit(8m)
  tab = open_office(seed: 42, width: 480, height: 320, has_touch_screen: true).tab
  buttons = ["Zoom in", "Zoom out", "Move"].map(label => tab.bounding_box(label))
  expect fit_side_by_side(buttons, tab.bounding_box(canvas))
  tab.tap("Zoom in")
  wait(1s)
  expect tab.is_enabled("Zoom out") and tab.attribute("Broad", "aria-pressed") == "true"
}

test "at 320 by 454, the card and its warning are clear of the other controls" {
  set_time_limit(8m)
  tab = open_blank_tab()
  tab.add_touch_screen()
  tab.resize(320, 454)
  tab.visit("/?seed=42")
  restore(tab, Journal { seed: 42, moves: [:drawing(fine_dabs(29_000))] })
  for key in ["right", "enter"] { tab.press(key) }
  expect tab.is_visible(css("#last-call"))
  expect fit_side_by_side(tab.bounding_boxes(controls), tab.bounding_box(canvas))
}
