// The box around a machine's card. It screens out double taps, and sees that the floor gets the
// keys back, so that the card has only to say what it shows and what its buttons do.
import browser
import ../double_taps
import ../focus
import ../keys
import ../phone

pub view CardInput(children: view()) {
  <div
    role="presentation"
    on.pointerdown={double_taps.note_press(event)}
    on.mount={element.on_click(click => screen_click(click), capture: true)}
    // The focus falls to this box when a button or the whole card goes, or at a press beside one.
    tabindex="-1"
    on.focus={focus.give_to_floor()}
    // Dialing disables its button, which would keep the focus but hear no keys.
    on.click={if phone.is_ringing { focus.give_to_floor() }}
    on.keydown={keys.press_on_card(event)}
  >
    children()
  </div>
}

// This hears each click before its button does. A second tap counts for nothing, though its press
// has already taken the focus.
fn screen_click(click: browser.PointerEvent) {
  if double_taps.ends_second_tap(click) {
    click.stop_propagation()
    focus.give_to_floor()
  }
}
