// The part of the floor that the window shows. Places on the floor are measured in squares, and
// places in the window in CSS pixels.
import shading { Camera2d, Vec2, clamp, floor, smoothstep, vec2 }
import ./rules/grid { Spot }
import ./rules/strokes { Point }

pub const floor_size: Vec2 = vec2(F32(grid.columns), F32(grid.rows))

// The widest shot leaves this many squares around the walls.
const margin: F32 = 7

// These are in pixels. The bars lie over the top and the bottom of the window.
const bars_height: F32 = 100
const largest_square: F32 = 150

// At a `zoom` of 1 the whole floor fits, whatever the size of the window.
pub data Shot { center: Vec2, zoom: F32 }

pub const whole_floor = Shot { center: floor_size / 2, zoom: 1 }

// The ends of a glide are centered on what's aimed at.
data Glide { from: Shot, to: Shot, seconds: F32, elapsed: F32 = 0 }

// `aim` is the place that the keys act on. The shot is centered on it, as far as the walls allow.
pub type Camera {
  pub window: Vec2 = vec2(960, 600),
  pub readonly shot: Shot = whole_floor,
  pub readonly aim: Vec2 = whole_floor.center,
  glide: Glide? = none,
}

pub fn Camera.new() -> Camera { Camera {} }

pub fn middle_of(spot: Spot) -> Vec2 { vec2(F32(spot.x) + 0.5, F32(spot.y) + 0.5) }

// Returns none if the place isn't a number.
pub fn point_at(place: Vec2) -> Point? {
  Point { x: try place.x.floor().to_int(), y: try place.y.floor().to_int() }
}

pub fn spot_at(place: Vec2) -> Spot? {
  point = try point_at(place)
  Spot.inside(point.x, point.y)
}

fn Camera.smallest_square(self) -> F32 {
  fit = (@window - vec2(0, min(bars_height, @window.y / 4))) / (floor_size + 2 * margin)
  min(fit.x, fit.y)
}

// The width of one square, in pixels.
pub fn Camera.square(self) -> F32 { @smallest_square() * @shot.zoom }

pub fn Camera.to_floor(self, pixel: Vec2) -> Vec2 {
  @shot.center + (pixel - @window / 2) / @square()
}

pub fn Camera.to_window(self, place: Vec2) -> Vec2 {
  (place - @shot.center) * @square() + @window / 2
}

pub fn Camera.shows(self, place: Vec2) -> Bool {
  pixel = @to_window(place)
  0 <= pixel.x <= @window.x and 0 <= pixel.y <= @window.y
}

pub fn Camera.visible(self) -> Camera2d {
  Camera2d { top_left: @to_floor(Vec2.zero()), size: @window / @square() }
}

pub fn Camera.closest_zoom(self) -> F32 { max(largest_square / @smallest_square(), 1) }

// A shot that has this many squares across the window's shorter side.
pub fn Camera.close_up(self, center: Vec2, squares: F32) -> Shot {
  Shot { center, zoom: min(@window.x, @window.y) / squares / @smallest_square() }
}

// The closer the camera is, the nearer the walls it may go, so zooming out brings it to the middle.
fn Camera.limited(self, shot: Shot) -> Shot {
  zoom = clamp(shot.zoom, 1, @closest_zoom())
  inset = floor_size / (2 * zoom * zoom)
  Shot { center: shot.center.max(inset).min(floor_size - inset), zoom }
}

// The shot in which what was at the pixel `from` is at `to`, and is `growth` times as large.
pub fn Camera.dragged(self, from: Vec2, to: Vec2, growth: F32) -> Shot {
  zoom = clamp(@shot.zoom * growth, 1, @closest_zoom())
  Shot { center: @to_floor(from) - (to - @window / 2) / (@smallest_square() * zoom), zoom }
}

// A step is about a twentieth of the view, in whole squares, so that up close it skips no desk.
pub fn Camera.stride(self) -> F32 { max((min(@window.x, @window.y) / @square() / 20).round(), 1) }

// The shot whose aim is one step away along `heading`.
pub fn Camera.steered(self, heading: Vec2, growth: F32) -> Shot {
  Shot { center: @aim.map(floor) + 0.5 + heading * @stride(), zoom: @shot.zoom * growth }
}

fn Camera.on_floor(self, shot: Shot) -> Shot {
  Shot { center: shot.center.max(vec2(0.5, 0.5)).min(floor_size - 0.5), zoom: @limited(shot).zoom }
}

pub fn Camera.cut_to(edit self, shot: Shot) {
  (@shot, @aim, @glide) = (@limited(shot), @on_floor(shot).center, none)
}

pub fn Camera.glide_to(edit self, shot: Shot, seconds: F32) {
  @glide = Glide { from: Shot { ..@shot, center: @aim }, to: @on_floor(shot), seconds }
}

pub fn Camera.step(edit self, seconds: F32) {
  glide = @glide else return
  elapsed = glide.elapsed + seconds
  if elapsed >= glide.seconds { return @cut_to(glide.to) }
  progress = smoothstep(0, glide.seconds, elapsed)
  @shot = @limited(glide.from).toward(@limited(glide.to), progress)
  @aim = glide.from.toward(glide.to, progress).center
  @glide = Glide { ..glide, elapsed }
}

// The zoom changes by equal ratios, and the center keeps pace with the width of the view. Otherwise
// the goal would swing out of sight on the way in.
fn Shot.toward(self, goal: Shot, progress: F32) -> Shot {
  ratio = goal.zoom / @zoom
  growth = ratio.pow(progress)
  traveled = if (ratio - 1).abs() < 0.01 { progress } else { (1 - 1 / growth) / (1 - 1 / ratio) }
  Shot { center: @center.mix(goal.center, traveled), zoom: @zoom * growth }
}
