// Where the player is looking.
import shading { Vec2 }
import ./camera { Camera, middle_of, whole_floor }
import ./rules/grid { Spot }

pub var lens = Camera()

pub fn step(window: Vec2, seconds: F32) {
  @lens.window = window
  @lens.step(seconds)
}

// Starts close to one machine, and pulls back to show how many there are.
pub fn pull_back_from(spot: Spot) {
  @lens.cut_to(@lens.close_up(middle_of(spot), 6))
  @lens.glide_to(whole_floor, 5)
}
