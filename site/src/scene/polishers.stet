// The floor polishers, which trundle around the departments all night behind their headlamps. They
// have no state, since the time alone says where each one is.
import gpu
import graphics { RenderPass }
import shading { Quad, Rgba, Vec2, abs, black, cos, gray, modulo, rgb, smoothstep, vec2 }
import ../rules/layout { Room }
import ./shapes { Paint, coverage, disc, slab }

// These are in squares a second, and in squares.
const speed: F32 = 1.8
const beam_length: F32 = 8

pub data Polisher { at: Vec2, heading: Vec2 }

// Every third room has one.
pub fn on_patrol(rooms: [Room], time: F32) -> List<Polisher> {
  List.filled_by(rooms.size / 3, k => {
    (room, traveled) = (rooms[k * 3], time * speed + F32(k) * 37)
    heading = (around(room, traveled + 0.8) - around(room, traveled - 0.8)).normalize_or_zero()
    Polisher { at: around(room, traveled), heading }
  })
}

// Goes clockwise along the aisle, from the room's top left corner.
fn around(room: Room, traveled: F32) -> Vec2 {
  corner = vec2(F32(room.left), F32(room.top)) - 0.5
  size = vec2(F32(room.right), F32(room.bottom)) + 0.5 - corner
  half_lap = size.x + size.y
  along = modulo(traveled, half_lap)
  offset = vec2(min(along, size.x), max(along - size.x, 0))
  if modulo(traveled, 2 * half_lap) < half_lap { corner + offset } else { corner + size - offset }
}

pub fn draw(edit pass: RenderPass, rooms: [Room], blur: F32, time: F32) {
  pass.draw_quads(
    gpu.Buffer.of(on_patrol(rooms, time)),
    :premultiplied,
    polisher => polisher.quad(),
    (pixel, polisher) => polisher.color_at(pixel.position_2d(), blur, time),
  )
}

fn Polisher.quad(self) -> Quad { Quad.stroke(@at, @at + @heading * (beam_length - 3), 3) }

// The color is premultiplied, so that the body hides the floor and the beam only brightens it.
fn Polisher.color_at(self, place: Vec2, blur: F32, time: F32) -> Rgba {
  at = vec2((place - @at).dot(@heading), abs((place - @at).cross(@heading)))
  brush =
    at.length() - 0.37 - cos((place.y - @at.y).atan2(place.x - @at.x) * 14 + time * 20) * 0.025
  var paint = Paint { color: black, glow: rgb(0.5, 0.36, 0.16) * beam(at), blur }
  paint.fill(brush, gray(0.2))
  paint.fill(disc(at, 0, 0, 0.3), rgb(0.6, 0.36, 0.04))
  paint.fill(slab(at, 0.03, 0, 0.2, 0.38, 0.09), gray(0.01))
  paint.shine(min(disc(at, 0.04, 0.085, 0.04), slab(at, 0.29, 0, 0.1, 0.2, 0.04)), rgb(1, 0.9, 0.6))
  paint.under(gray(1)).with_alpha(coverage(brush, blur))
}

fn beam(at: Vec2) -> F32 {
  spread = 0.15 + max(at.x, 0) * 0.35
  smoothstep(spread, 0, at.y) * smoothstep(0.1, 0.4, at.x)
    * smoothstep(beam_length, -2, at.x).powi(2)
}
