// The box around a machine's card. It screens out double taps, and sees that the floor gets the
// keys back, so that the card has only to say what it shows and what its buttons do.
import browser
import ../double_taps
import ../focus
import ../keys
import ../phone

pub view CardInput(children: view()) {
  var was_ringing = false

  // A second tap counts for nothing, though its press has already taken the focus.
  fn before_click(click: browser.PointerEvent) {
    @was_ringing = phone.is_ringing
    if double_taps.ends_second_tap(click) {
      click.stop_propagation()
      focus.give_to_floor()
    }
  }

  // Dialing disables its button, which would keep the focus but hear no keys.
  fn after_click() {
    if phone.is_ringing and not @was_ringing { focus.give_to_floor() }
  }

  // The focus falls to this box when a button or the whole card goes, or at a press beside one.
  <div
    role="presentation"
    tabindex="-1"
    on.focus={focus.give_to_floor()}
    on.pointerdown={double_taps.note_press(event)}
    on.mount={element.on_click(click => before_click(click), capture: true)}
    on.click={after_click()}
    on.keydown={keys.press_on_card(event)}
  >
    children()
  </div>
}
