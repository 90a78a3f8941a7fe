// All that Escape does. It never stops Cupid by itself, but Cupid stops if its call is hung up.
import ./game
import ./phone
import ./picking

// Each press ends just one thing. The button that closes the card does the same.
pub fn back_out() {
  if phone.is_ringing {
    phone.hang_up()
  } else if game.is_tracing {
    game.put_tracing_away()
  } else {
    picking.forget_tap()
  }
}

// During a call or with a tracing out, Escape is heard wherever the focus is, and goes no further.
task hear_anywhere {
  run while phone.is_ringing or game.is_tracing

  loop {
    await Window.wait_for_key("Escape")
    if not phone.is_ringing { return back_out() }
    phone.hang_up()

    // A key that's held repeats, and would put the tracing away as well as hanging up.
    await Window.wait_for(["keyup", "blur"])
  }
}

// The floor hears what that task doesn't: any Escape at other times, a repeat, or one with Ctrl,
// Alt or Command. None of those puts a tracing away.
pub fn hear_on_floor() {
  if phone.is_ringing or not game.is_tracing { back_out() }
}
