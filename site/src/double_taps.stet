// A tap on the floor can bring up a card under the finger. If it's the first of a double tap, the
// second wasn't meant for that card.
import browser

const longest_pause_ms = 500.0
const farthest_pixels = 30.0

// The events that ended the latest taps and clicks on the floor.
var lifts = List<PointerEvent>()

// Whether the press that's under way on the card is the second of a double tap.
var is_second_tap = false

// Call this as a tap on the floor ends.
pub fn note_tap(lift: PointerEvent) {
  @lifts.retain(earlier => is_soon_after(lift, earlier))
  @lifts.push(lift)
}

// Call this as a press on the card begins.
pub fn note_press(press: PointerEvent) {
  @is_second_tap = @lifts.any(lift => is_soon_after(press, lift) and is_near(press, lift))
}

// Call this once for each click on the card. One that comes from a key has a `detail` of 0.
pub fn ends_second_tap(click: browser.PointerEvent) -> Bool {
  replace(edit @is_second_tap, false) and click.detail > 0
}

fn is_soon_after(event: PointerEvent, earlier: PointerEvent) -> Bool {
  event.time_stamp - earlier.time_stamp < longest_pause_ms
}

fn is_near(one: PointerEvent, other: PointerEvent) -> Bool {
  (one.client_x - other.client_x).hypot(one.client_y - other.client_y) <= farthest_pixels
}
