// Where the player is looking.
import shading { Vec2, vec2 }
import extra/gestures { Motion }
import ./camera { Camera, Shot, middle_of, whole_floor }
import ./rules/grid { Spot }

// How many squares a close view has across its shorter side.
pub const close_view: F32 = 15

pub var lens = Camera()

pub fn step(window: Vec2, seconds: F32) {
  @lens.window = window
  @lens.step(seconds)
}

// Starts close to one machine, and pulls back to show how many there are.
pub fn pull_back_from(spot: Spot) {
  @lens.cut_to(@lens.close_up(middle_of(spot), 6))
  pull_back()
}

pub fn pull_back(seconds: F32 = 5) { glide(whole_floor, seconds) }

pub fn follow(motion: Motion) {
  to = vec2(F32(motion.x), F32(motion.y))
  @lens.cut_to(@lens.dragged(to - vec2(F32(motion.dx), F32(motion.dy)), to, F32(motion.scale)))
}

// A key's motion says which way the floor would slide, and the aim goes the other way.
pub fn heading(motion: Motion) -> Vec2 { -vec2(F32(motion.dx), F32(motion.dy)).normalize_or_zero() }

pub fn steer(motion: Motion) {
  @lens.cut_to(@lens.steered(heading(motion), F32(motion.scale)))
}

pub fn center_on(place: Vec2, growth: F32 = 1) {
  @lens.cut_to(Shot { center: place, zoom: @lens.shot.zoom * growth })
}

pub fn zoom_by(growth: F32) {
  glide(Shot { ..@lens.shot, zoom: @lens.shot.zoom * growth }, 0.35)
}

pub fn hold_still() { @lens.cut_to(@lens.shot) }

pub fn move_in_on(place: Vec2, squares: F32 = close_view) {
  glide(@lens.close_up(place, squares), 0.9)
}

fn glide(shot: Shot, seconds: F32) {
  @lens.glide_to(
    shot,
    if Window.matches_media("(prefers-reduced-motion: reduce)") { 0 } else { seconds },
  )
}
