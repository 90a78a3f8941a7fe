// How the page is laid out on screens of each size.
import test_tabs { BoundingBox, BrowserTab, css, role, wait }
import ./floor_42 { admirer, beside_home, ext_29698, long_scribble }
import ./rules/drawing { Dab }
import ./rules/grid { Spot }
import ./rules/journal { Move }
import ./tabs { canvas, card, gossip, on_page, open_game, pick, tap_pixel }
import ./visits { open_office }

with test_tabs

// The screens

data Screen { width: Int, height: Int }

fn every_size(widths: [Int], heights: [Int]) -> List<Screen> {
  widths.flat_map(width => heights.map(height => Screen { width, height }))
}

// These are the limits in README.md.
fn Screen.is_supported(self) -> Bool {
  if @height >= @width { @height >= 450 } else { @width >= 480 }
}

// On a smaller screen, you may have to scroll to a reply.
fn Screen.is_roomy(self) -> Bool { max(@width, @height) >= 568 }

fn supported_screens() -> List<Screen> {
  widths = [320, 360, 390, 480, 533, 568, 667, 700, 701, 844, 900, 901, 1280]
  heights = [320, 400, 450, 530, 568, 800]

  // A browser's bars can leave a phone with sizes such as the last two.
  every_size(widths, heights).filter(screen => screen.is_supported())
    + [Screen { width: 320, height: 454 }, Screen { width: 667, height: 330 }]
}

// Gives the tab each size in turn. `checks` says what should hold there, and whether it does.
fn sweep(tab: BrowserTab, screens: [Screen], checks: fn(Screen) -> List<(Text, Bool)>) {
  var faults = List<Text>()
  for screen in screens {
    tab.resize(screen.width, screen.height)
    for (wanted, holds) in checks(screen) {
      if not holds { faults.push("{screen.width}x{screen.height} lacks {wanted}") }
    }
  }

  expect not screens.is_empty() and faults.join(", ") == ""
}

// What's checked on a screen

fn is_inside(inner: BoundingBox, outer: BoundingBox) -> Bool {
  outer.x <= inner.x <= outer.x + outer.width - inner.width
    and outer.y <= inner.y <= outer.y + outer.height - inner.height
}

fn fit_side_by_side(parts: [BoundingBox], outer: BoundingBox) -> Bool {
  parts.all(part => is_inside(part, outer) and parts.count(it => it.overlaps(part)) <= 1)
}

fn are_apart(tab: BrowserTab, one: Str, other: Str) -> Bool {
  not tab.bounding_box(one).overlaps(tab.bounding_box(other))
}

fn has_large_floor(tab: BrowserTab) -> Bool {
  floor = tab.bounding_box(canvas)
  min(floor.width, floor.height) >= 250.0
}

// What lies over the floor.
const controls = css(".gossip, .dialer, .office button:not(.dialer *)")

fn controls_fit(tab: BrowserTab) -> Bool {
  fit_side_by_side(tab.bounding_boxes(controls), tab.bounding_box(canvas))
}

// Once a tap has zoomed in, all of the machine in the middle of the view is within these squares.
fn shows_middle(tab: BrowserTab) -> Bool {
  floor = tab.bounding_box(canvas)
  square = min(floor.width, floor.height) / 15.0
  (x, y) = (floor.width / 2.0 - square, floor.height / 2.0 - square)
  middle = BoundingBox { x, y, width: 2.0 * square, height: 2.0 * square }
  not tab.bounding_boxes(controls).any(part => part.overlaps(middle))
}

fn parts_fit(tab: BrowserTab, whole: Str, parts: Str) -> Bool {
  fit_side_by_side(tab.bounding_boxes(css("{whole} :is({parts})")), tab.bounding_box(css(whole)))
}

fn shows_whole_reply(tab: BrowserTab) -> Bool {
  is_inside(tab.bounding_box(css("li:first-child .scrap")), tab.bounding_box(css("#pages")))
}

// Turns the wheel to bring part of the newest page to the top of the tray. Returns whether all of
// that part is then in sight.
fn can_scroll_to(tab: BrowserTab, selector: Str) -> Bool {
  (part, pages) = (css("li:first-child {selector}"), tab.bounding_box(css("#pages")))
  tab.scroll_by(css("#pages li:first-child"), 0.0, (tab.bounding_box(part).y - pages.y).floor())
  wait(500ms)
  buttons = tab.bounding_box(css("li:first-child .uses"))
  is_inside(tab.bounding_box(part), pages)
    and is_inside(pages, tab.bounding_box(css("main")))
    and (selector == ".uses" or not tab.bounding_box(part).overlaps(buttons))
}

// Sweeps of many screens. A touch screen has larger buttons.

test "every screen has room for the floor, for all that lies over it, and for a whole reply" {
  set_time_limit(8m)
  is_last_call = each(false, true)
  tab = open_game(if is_last_call { [long_scribble()] } else { [] }, seed: 9999)
  for key in ["up", "enter"] { tab.press(key) }
  expect tab.is_visible("Dare to dial") and (tab.count(css("#last-call")) == 1) == is_last_call
  wait(2s)
  sweep(tab, supported_screens(), screen => [
    ("a large floor", has_large_floor(tab)),
    ("room for the controls", controls_fit(tab)),
    ("room beside the tools", are_apart(tab, role(:group, "Tools"), "Zoom in")),
    ("a view of the machine", is_last_call or shows_middle(tab)),
    ("a wide enough card", not tab.overflows_horizontally(css(".dialer"))),
    ("room on the card", parts_fit(tab, ".dialer", "p, strong, button")),
    ("a wide enough tray", not tab.overflows_horizontally(css("header"))),
    ("a whole reply", not screen.is_roomy() or shows_whole_reply(tab)),
  ])
}

test "every screen has room for all five digits and the card's buttons, crossed off or not" {
  set_time_limit(16m)
  tab = open_game([long_scribble()], has_touch_screen: each(false, true))
  pick(tab, ext_29698)
  expect card(tab) == "Ext. 29698 | Dare to dial | Cross off" and tab.is_visible(css("#last-call"))
  for label in ["Cross off", "Rub out"] {
    sweep(tab, supported_screens(), _ => [
      ("room on the card", parts_fit(tab, ".dialer", "p, strong, small, em, button")),
      ("room for {label}", not tab.overflows_horizontally(label)),
      ("room for the controls", controls_fit(tab)),
      ("room above the tools", are_apart(tab, css(".dialer"), css(".toolbar"))),
    ])

    expect gossip(tab).contains("39,998 left to try.") == (label == "Rub out")
    tab.click(label)
  }
}

test "on every touch screen, any card with no warning leaves the middle of the view in sight" {
  set_time_limit(16m)
  (called, crossed) = (beside_home, Spot { x: 146, y: 167 })
  tab = open_game([:call(called)], crosses: [called, crossed], has_touch_screen: true)
  for offer in ["You have their menu.", "Crossed off.", "Dare to dial"] {
    for key in ["right", "enter"] { tab.press(key) }
    expect tab.is_visible(offer)
    sweep(tab, supported_screens(), _ => [
      ("a view of the machine", shows_middle(tab)),
      ("room for {offer}", not tab.overflows_horizontally(css(".dialer"))),
    ])
  }
}

// The reply to this has an edge in it, which brings one of the display's longer messages.
fn dot_by_admirer() -> Move { :drawing([Dab { at: Spot { x: 224, y: 125 }, nib: :broad }]) }

test "every screen has room for a page's buttons, and for a whole reply under the longer messages" {
  set_time_limit(8m)
  tab = open_game([dot_by_admirer()])
  if each(false, true) { tab.click(on_page(2, "Trace")) }
  wait(2s)
  sweep(tab, supported_screens().filter(screen => screen.is_roomy()), _ => [
    ("room on the reply", parts_fit(tab, "#pages li:first-child", ".scrap, button")),
    ("room on the first page", parts_fit(tab, "#pages li:last-child", ".scrap, button")),
    ("a large floor", has_large_floor(tab)),
    ("a whole reply", shows_whole_reply(tab)),
  ])
}

test "on every small screen, you can scroll to all of a page" {
  set_time_limit(16m)
  menus = List.filled_by(17, k => Move.call(Spot { x: 146 + k, y: 167 }))
  tab = open_game(menus + [dot_by_admirer()], has_touch_screen: each(false, true))
  wait(2s)

  // No menu has a longer word.
  expect tab.has_text(css(".lunch h2"), "Memorandum")
  sweep(tab, supported_screens().filter(screen => not screen.is_roomy()), _ => [
    ("wide enough pages", not tab.overflows_horizontally(css("#pages li"))),
    ("a way to the buttons", can_scroll_to(tab, ".uses")),
    ("a way to the picture", can_scroll_to(tab, ".scrap")),
    ("a way to the sender", can_scroll_to(tab, ".sender")),
  ])
}

test "every screen has room for the controls once the game is over" {
  set_time_limit(8m)
  tab = open_game([:call(admirer)], has_touch_screen: each(false, true))
  for label in ["Keepsake", "Roll it up"] { tab.click(label) }
  expect tab.is_visible("Next floor")
  sweep(tab, supported_screens(), _ => [("room for the controls", controls_fit(tab))])
}

test "the reminder and the keepsake's buttons fit a phone" {
  set_time_limit(8m)
  tab = open_game(List.filled(20, Move.call(Spot { x: 60, y: 100 })), seed: 7)
  wait(8s)
  expect tab.is_visible("The One That Got Away")
  sweep(tab, [Screen { width: 320, height: 568 }, Screen { width: 568, height: 320 }], screen => {
    parts = tab.bounding_boxes(css("dialog > :not(footer), footer > *"))
    [
      ("the width", parts.all(part => part.x + part.width <= F64(screen.width))),
      ("the height", parts.all(part => part.y + part.height <= F64(screen.height))),
      ("room for each part", parts.all(part => parts.count(it => it.overlaps(part)) == 1)),
    ]
  })
}

test "on a screen of any size, the Enter after the zoom picks a machine" {
  set_time_limit(16m)
  tab = open_office(seed: 42).tab
  sweep(tab, every_size([100, 210, 320, 1280], [60, 209, 210, 256, 420, 800]), _ => {
    wait(400ms)
    for key in ["escape", "0", "enter"] { tab.press_in(canvas, key) }
    wait(1200ms)
    expect tab.count(css(".dialer")) == 0
    tab.press("enter")
    [("a card to dial from", tab.is_visible("Dare to dial"))]
  })
}

// A finger on a short screen

test "at 320 by 480, the tap after the zoom picks a machine, which can still be seen" {
  set_time_limit(8m)
  tab = open_office(seed: 42, width: 320, height: 480, has_touch_screen: true).tab
  floor = tab.bounding_box(canvas)
  for is_picked in [false, true] {
    tap_pixel(tab, floor.width / 2.0, floor.height / 2.0)
    wait(2s)
    expect tab.is_visible("Dare to dial") == is_picked
  }

  expect shows_middle(tab)
}

test "at 480 by 320, Zoom in is in sight, and zooms" {
  set_time_limit(8m)
  tab = open_office(seed: 42, width: 480, height: 320, has_touch_screen: true).tab
  buttons = ["Zoom in", "Zoom out", "Move"].map(label => tab.bounding_box(label))
  expect fit_side_by_side(buttons, tab.bounding_box(canvas))
  tab.tap("Zoom in")
  wait(1s)
  expect tab.is_enabled("Zoom out") and tab.attribute("Broad", "aria-pressed") == "true"
}
