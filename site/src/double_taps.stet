// A tap on the floor can bring up a card under the finger. If it's the first of a double tap, the
// second wasn't meant for that card.

const longest_pause_ms = 500.0
const farthest_pixels = 30.0

// The events that ended the latest taps and clicks on the floor.
var lifts = List<PointerEvent>()

pub fn note_tap(lift: PointerEvent) {
  @lifts.retain(earlier => is_soon_after(lift, earlier))
  @lifts.push(lift)
}

pub fn is_second_tap(press: PointerEvent) -> Bool {
  @lifts.any(lift => is_soon_after(press, lift) and is_near(press, lift))
}

fn is_soon_after(event: PointerEvent, earlier: PointerEvent) -> Bool {
  event.time_stamp - earlier.time_stamp < longest_pause_ms
}

fn is_near(one: PointerEvent, other: PointerEvent) -> Bool {
  (one.client_x - other.client_x).hypot(one.client_y - other.client_y) <= farthest_pixels
}
