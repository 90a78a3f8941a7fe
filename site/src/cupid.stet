// Cupid takes the player's pen, for one doodle or for the rest of the game.
import ./camera { middle_of }
import ./doodles
import ./game
import ./hands
import ./pen
import ./phone
import ./picking
import ./rules/grid { Spot }
import ./viewpoint

const doodle_steps = 100
const step_time = 22ms

// The machine that Cupid has dialed, while that rings.
var calling: Spot? = none

pub live is_busy = take_over.running

pub fn doodle_once() { take_over(plays_to_end: false) }

pub fn play_to_end() { take_over(plays_to_end: true) }

pub fn give_back_pen() {
  if not @is_busy { return }
  take_over.stop()
  hands.put_everything_down()
}

// Otherwise Cupid could wake from a pause on the next floor, and carry on there.
task bow_out {
  run while game.current.stage != :courting

  take_over.stop()
}

// If its call ends with no answer, the player has hung up, and Cupid mustn't dial again.
task take_the_hint {
  run while not phone.is_ringing

  if @calling.take() is some(spot) and phone.answered_by != spot { give_back_pen() }
}

action take_over(plays_to_end: Bool) {
  skip if running

  phone.hang_up()
  picking.forget_tap()
  game.put_tracing_away()
  game.send()
  if not plays_to_end { return await doodle() }
  while game.current.stage == :courting {
    if doodles.is_time_to_dial(game.current) { await call() } else { await doodle() }

    // This leaves time for a call to be answered, or a reply to be read.
    await sleep(3s)
  }
}

fn doodle() {
  idea = doodles.most_telling(game.current)
  viewpoint.move_in_on(idea.center, squares: idea.radius * 3.2)
  pen.choose(idea.nib())
  await sleep(900ms)
  for step in 0..doodle_steps {
    (from, to) = (F32(step) / doodle_steps, F32(step + 1) / doodle_steps)
    pen.draw(idea.place(from), idea.place(to), :permanent)
    await sleep(step_time)
  }

  game.finish_stroke()
  game.send()
}

fn call() {
  crosses = game.crosses
  spot = doodles.best_match(game.current, crosses)
  viewpoint.move_in_on(middle_of(spot))
  await sleep(1200ms)

  // If the player has used the pencil meanwhile, Cupid thinks again.
  if game.crosses != crosses { return }
  phone.dial(spot)
  @calling = spot
}
