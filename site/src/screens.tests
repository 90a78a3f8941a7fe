import test_tabs { BoundingBox, BrowserTab, css, open_tab, wait }
import ./floor_42 { admirer, ext_29698, long_scribble }
import ./rules/drawing { Dab }
import ./rules/grid { Spot }
import ./rules/journal { Move }
import ./tabs { canvas, open_game, pick, tap_pixel }
import ./visits { open_office }

with test_tabs

const widths = [320, 360, 390, 480, 533, 568, 667, 700, 701, 844, 900, 901, 1280]
const heights = [320, 400, 450, 530, 568, 800]

// These are the sizes in README.md.
fn is_supported(width: Int, height: Int) -> Bool {
  if height >= width { height >= 450 } else { width >= 480 }
}

// On a smaller screen, you may have to scroll to a reply.
fn is_roomy(width: Int, height: Int) -> Bool { max(width, height) >= 568 }

test "a phone on its side has room for the floor" {
  set_time_limit(8m)
  tab = open_tab("/?seed=7")
  tab.resize(667, 330)
  expect tab.bounding_box(css("canvas")).height >= 250.0
}

fn is_inside(inner: BoundingBox, outer: BoundingBox) -> Bool {
  outer.x <= inner.x <= outer.x + outer.width - inner.width
    and outer.y <= inner.y <= outer.y + outer.height - inner.height
}

fn fit_side_by_side(parts: [BoundingBox], outer: BoundingBox) -> Bool {
  parts.all(part => is_inside(part, outer) and parts.count(it => it.overlaps(part)) <= 1)
}

// What lies over the floor.
const controls = css(".gossip, .dialer, .office button:not(.dialer *)")

// The squares around the middle of the view, once a tap has zoomed in. Wherever that falls on a
// machine, all of the machine is in here.
fn middle_of_view(tab: BrowserTab) -> BoundingBox {
  floor = tab.bounding_box(canvas)
  square = min(floor.width, floor.height) / 15.0
  (x, y) = (floor.width / 2.0 - square, floor.height / 2.0 - square)
  BoundingBox { x, y, width: 2.0 * square, height: 2.0 * square }
}

fn shows_middle(tab: BrowserTab) -> Bool {
  middle = middle_of_view(tab)
  not tab.bounding_boxes(controls).any(part => part.overlaps(middle))
}

test "every screen has room for the floor, for all that lies over it, and for a whole reply" {
  set_time_limit(8m)
  is_last_call = each(false, true)
  tab = open_game(if is_last_call { [long_scribble()] } else { [] }, seed: 9999)
  for key in ["up", "enter"] { tab.press(key) }
  expect tab.is_visible("Dare to dial") and (tab.count(css("#last-call")) == 1) == is_last_call
  wait(2s)

  var faults = List<Text>()
  for width in widths {
    for height in heights {
      if not is_supported(width, height) { continue }
      tab.resize(width, height)
      (size, floor) = ("{width}x{height}", tab.bounding_box(css("canvas")))
      if min(floor.width, floor.height) < 250.0 { faults.push("{size}: a small floor") }

      parts = tab.bounding_boxes(controls)
      if not fit_side_by_side(parts, floor) { faults.push("{size}: a hidden control") }
      if not is_last_call and not shows_middle(tab) { faults.push("{size}: a hidden machine") }

      if tab.overflows_horizontally(css(".dialer"))
          or not fit_side_by_side(
            tab.bounding_boxes(css(".dialer :is(p, strong, button)")),
            tab.bounding_box(css(".dialer")),
          ) {
        faults.push("{size}: a cramped card")
      }

      if tab.overflows_horizontally(css("header"))
          or is_roomy(width, height)
            and not is_inside(
              tab.bounding_box(css("li:first-child .scrap")),
              tab.bounding_box(css("#pages")),
            ) {
        faults.push("{size}: a cramped tray")
      }
    }
  }

  expect faults.join(", ") == ""
}

test "every screen has room for all five digits and the card's buttons, crossed off or not" {
  set_time_limit(16m)
  tab = open_game([long_scribble()], has_touch_screen: each(false, true))
  pick(tab, ext_29698)
  expect tab.is_visible("Ext. 29698") and tab.is_visible("Dare to dial")

  var faults = List<Text>()
  for label in ["Cross off", "Rub out"] {
    for width in widths {
      for height in heights {
        if not is_supported(width, height) { continue }
        tab.resize(width, height)
        (size, card) = ("{width}x{height} with {label}", tab.bounding_box(css(".dialer")))
        contents = tab.bounding_boxes(css(".dialer :is(p, strong, small, em, button)"))
        if not fit_side_by_side(contents, card) or tab.overflows_horizontally(label) {
          faults.push("{size}: a cramped card")
        }

        others = tab.bounding_boxes(css(".gossip, .office button:not(.dialer *)"))
        if not fit_side_by_side([card] + others, tab.bounding_box(css("canvas"))) {
          faults.push("{size}: a hidden control")
        }

        if card.overlaps(tab.bounding_box(css(".toolbar"))) {
          faults.push("{size}: a card on the toolbar")
        }
      }
    }

    expect tab.has_text(css(".gossip"), "39,998 left to try.") == (label == "Rub out")
    tab.click(label)
  }

  expect faults.join(", ") == ""
}

fn open_with_keepsake_rolled_up(has_touch: Bool = false) -> BrowserTab {
  tab = open_game([:call(admirer)], has_touch_screen: has_touch)
  tab.click("Keepsake")
  tab.click("Roll it up")
  tab
}

test "Next floor leaves room for Zoom in on a phone" {
  set_time_limit(8m)
  tab = open_with_keepsake_rolled_up()
  tab.resize(390, 800)
  expect not tab.bounding_box("Next floor").overlaps(tab.bounding_box("Zoom in"))
}

test "every screen has room for the controls once the game is over" {
  set_time_limit(8m)
  tab = open_with_keepsake_rolled_up(has_touch: each(false, true))
  var faults = List<Text>()
  for width in widths {
    for height in heights {
      if not is_supported(width, height) { continue }
      tab.resize(width, height)
      parts = tab.bounding_boxes(css(".gossip, .office button"))
      if not fit_side_by_side(parts, tab.bounding_box(css("canvas"))) {
        faults.push("{width}x{height}")
      }
    }
  }

  expect faults.join(", ") == ""
}

test "every screen has room for a page's buttons, and for a whole reply under the longer messages" {
  set_time_limit(8m)
  edge = Dab { at: Spot { x: 224, y: 125 }, nib: :broad }
  tab = open_game([:drawing([edge])])
  if each(false, true) { tab.click(css("li:first-child .trace")) }
  wait(2s)
  var faults = List<Text>()
  for width in widths {
    for height in heights {
      if not is_roomy(width, height) { continue }
      tab.resize(width, height)
      for page in ["#pages li:first-child", "#pages li:last-child"] {
        parts = tab.bounding_boxes(css("{page} :is(.scrap, button)"))
        if not fit_side_by_side(parts, tab.bounding_box(css(page))) {
          faults.push("{width}x{height}: a cramped page")
        }
      }

      floor = tab.bounding_box(css("canvas"))
      (reply, pages) =
        (tab.bounding_box(css("li:first-child .scrap")), tab.bounding_box(css("#pages")))
      if min(floor.width, floor.height) < 250.0 or not is_inside(reply, pages) {
        faults.push("{width}x{height}: a long message")
      }
    }
  }

  expect faults.join(", ") == ""
}

test "on every touch screen, any card with no warning leaves the middle of the view in sight" {
  set_time_limit(16m)
  (called, crossed) = (Spot { x: 145, y: 167 }, Spot { x: 146, y: 167 })
  tab = open_game([:call(called)], crosses: [called, crossed], has_touch_screen: true)
  var faults = List<Text>()
  for offer in ["You have their menu.", "Crossed off.", "Dare to dial"] {
    for key in ["right", "enter"] { tab.press(key) }
    expect tab.is_visible(offer)
    for width in widths {
      for height in heights {
        if not is_supported(width, height) { continue }
        tab.resize(width, height)
        if not shows_middle(tab) or tab.overflows_horizontally(css(".dialer")) {
          faults.push("{width}x{height} with {offer}")
        }
      }
    }
  }

  expect faults.join(", ") == ""
}

// Turns the wheel to bring part of the newest page to the top of the tray. Returns whether all of
// that part is then in sight.
fn can_scroll_to(tab: BrowserTab, selector: Str) -> Bool {
  (part, pages) = (css("li:first-child {selector}"), tab.bounding_box(css("#pages")))
  tab.scroll_by(css("#pages li:first-child"), 0.0, (tab.bounding_box(part).y - pages.y).floor())
  wait(500ms)
  buttons = tab.bounding_box(css("li:first-child .uses"))
  is_inside(tab.bounding_box(part), pages)
    and is_inside(pages, tab.bounding_box(css("main")))
    and (selector == ".uses" or not tab.bounding_box(part).overlaps(buttons))
}

test "on every small screen, you can scroll to all of a page" {
  set_time_limit(16m)
  edge = Dab { at: Spot { x: 224, y: 125 }, nib: :broad }
  menus = List.filled_by(17, k => Move.call(Spot { x: 146 + k, y: 167 }))
  tab = open_game(menus + [:drawing([edge])], has_touch_screen: each(false, true))
  wait(2s)

  // No menu has a longer word.
  expect tab.has_text(css(".lunch h2"), "Memorandum")
  var faults = List<Text>()
  for width in widths {
    for height in heights {
      if is_roomy(width, height) or not is_supported(width, height) { continue }
      tab.resize(width, height)
      if tab.overflows_horizontally(css("#pages li")) { faults.push("{width}x{height}: cut off") }
      for part in [".uses", ".scrap", ".sender"] {
        if not can_scroll_to(tab, part) { faults.push("{width}x{height}: {part}") }
      }
    }
  }

  expect faults.join(", ") == ""
}

test "on a screen of any size, the Enter after the zoom picks a machine" {
  set_time_limit(16m)
  tab = open_office(seed: 42).tab
  var faults = List<Text>()
  for width in [100, 210, 320, 1280] {
    for height in [60, 209, 210, 256, 420, 800] {
      tab.resize(width, height)
      wait(400ms)
      for key in ["escape", "0", "enter"] { tab.press_in(canvas, key) }
      wait(1200ms)
      expect tab.count(css(".dialer")) == 0
      tab.press("enter")
      if tab.count(css(".dialer")) == 0 { faults.push("{width}x{height}") }
    }
  }

  expect faults.join(", ") == ""
}

test "at 320 by 480, the tap after the zoom picks a machine, which can still be seen" {
  set_time_limit(8m)
  tab = open_office(seed: 42, width: 320, height: 480, has_touch_screen: true).tab
  floor = tab.bounding_box(canvas)
  for is_picked in [false, true] {
    tap_pixel(tab, floor.width / 2.0, floor.height / 2.0)
    wait(2s)
    expect tab.is_visible("Dare to dial") == is_picked
  }

  expect shows_middle(tab)
}

test "at 320 by 256, the Enter after the zoom picks a machine" {
  set_time_limit(8m)
  tab = open_office(seed: 42, width: 320, height: 256).tab
  for is_picked in [false, true] {
    tab.press_in(canvas, "enter")
    wait(2s)
    expect tab.is_visible("Dare to dial") == is_picked
  }
}

test "at 480 by 320, Zoom in is in sight, and zooms" {
  set_time_limit(8m)
  tab = open_office(seed: 42, width: 480, height: 320, has_touch_screen: true).tab
  buttons = ["Zoom in", "Zoom out", "Move"].map(label => tab.bounding_box(label))
  expect fit_side_by_side(buttons, tab.bounding_box(canvas))
  tab.tap("Zoom in")
  wait(1s)
  expect tab.is_enabled("Zoom out") and tab.attribute("Broad", "aria-pressed") == "true"
}

test "at 320 by 454, the card and its warning are clear of the other controls" {
  set_time_limit(8m)
  tab = open_game([long_scribble()], has_touch_screen: true)
  tab.resize(320, 454)
  for key in ["right", "enter"] { tab.press(key) }
  expect tab.is_visible(css("#last-call"))
  expect fit_side_by_side(tab.bounding_boxes(controls), tab.bounding_box(canvas))
}
