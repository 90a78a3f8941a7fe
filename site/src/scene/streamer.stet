// The paper streamer, which loops from the admirer around the room in a heart, and lands at home.
import graphics { RenderPass }
import math { tau }
import shading { Rgba, Vec2, abs, black, cos, direction, fract, mix, rgb, smoothstep, vec2 }
import ../camera { floor_size }
import ../curves
import ./shapes { coverage }

pub const flight_seconds: F32 = 9
const segments = 2400
const loops = 30

// `age` is the time since it was thrown, in seconds.
pub data Streamer { from: Vec2, to: Vec2, age: F32 }

// A point on the paper. `across` is in squares, and `facing` is -1 where its back is uppermost.
data Fiber { across: F32, half_width: F32, along: F32, facing: F32 }

// From 0 at either desk to 1 under the ceiling.
fn height(along: F32) -> F32 { smoothstep(0, 0.2, along) * smoothstep(1, 0.93, along) }

// The paper is as narrow as a slot at either desk, and soon widens enough to be seen from afar.
fn unfurled(along: F32) -> F32 { smoothstep(0, 0.04, min(along, 1 - along)) }

pub fn Streamer.place(self, along: F32) -> Vec2 {
  desk = if along < 0.5 { @from } else { @to }
  aloft = floor_size / 2 + curves.heart(max(along - 0.16, 0) / 0.84) * vec2(100, 74)
  curl = direction(along * loops * tau - @age * 0.7) * 8
  desk.mix(aloft, height(along)) + curl * unfurled(along)
}

// The even corners of the strip run along one edge of the paper, and the odd ones along the other.
fn Streamer.corner(self, number: Int) -> (Vec2, Fiber) {
  along = F32(number / 2) / segments * smoothstep(0, 1, (@age / flight_seconds).pow(1.5))
  heading = (@place(along + 0.0005) - @place(along - 0.0005)).normalize_or_zero()
  facing = cos(along * 170 - @age * 2 * height(along))
  half_width = mix(0.115, 1.4, unfurled(along)) * (0.3 + 0.7 * abs(facing))
  across = if number % 2 == 0 { -half_width } else { half_width }
  (@place(along) + heading.perpendicular() * across, Fiber { across, half_width, along, facing })
}

// The first instance is the shadow, and the second is the paper.
pub fn Streamer.draw(self, edit pass: RenderPass, blur: F32) {
  visible = pass.camera
  pass.draw(
    :triangle_strip,
    2 * segments + 2,
    2,
    :alpha,
    (number, instance) => {
      (place, fiber) = @corner(number)
      slant = if instance == 0 { vec2(2, 3.5) * height(fiber.along) } else { Vec2.zero() }
      (visible.project(place + slant), fiber)
    },
    (_, fiber, instance) => if instance == 0 { fiber.shadow() } else { fiber.color(blur) },
  )
}

fn Fiber.shadow(self) -> Rgba {
  black.with_alpha(0.7 * smoothstep(@half_width, 0, abs(@across)))
}

fn Fiber.color(self, blur: F32) -> Rgba {
  side = if @facing > 0 { rgb(1, 0.95, 0.82) } else { rgb(1, 0.55, 0.62) }
  is_printed = fract(@along * 1100) < 0.3 and abs(@across) < @half_width * 0.55
  shade = (0.5 + 0.5 * abs(@facing)) * (if is_printed { 0.72 } else { 1 })
  (side * shade).with_alpha(coverage(abs(@across) - @half_width + blur * 0.3, blur))
}
