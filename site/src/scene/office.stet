// The color of the office at any place. From afar each desk is a soft dot, and as the camera comes
// closer that fades into a drawing of it.
import graphics { Grid }
import math { tau }
import shading { Rgb, Vec2, cos, floor, fract, modulo, noise, rgb, smoothstep }
import ./machine
import ./night
import ./shapes { Paint }
import ./squares { Square }

// `blur` is the width of a pixel, in squares.
pub fn color_at(place: Vec2, squares: Grid<Square>, blur: F32, time: F32) -> Rgb {
  if night.beyond_walls(place) >= 0 { return night.outdoors(place, blur, time) }
  square = squares.at(place.x.to_int_clamped(0, 999), place.y.to_int_clamped(0, 999))
  light = night.light(place, time)
  distant = from_afar(place.map(fract) - 0.5, square, blur).under(light)
  detail = smoothstep(1 / 6.0, 1 / 12.0, blur)
  if detail == 0 { return distant }
  distant.mix(up_close(place, square, blur, time).under(light), detail)
}

// A dot is made of cosines, which don't shimmer when it's only a few pixels wide.
fn from_afar(at: Vec2, square: Square, blur: F32) -> Paint {
  contrast = smoothstep(0.55, 0.3, blur)
  dot = (1 + contrast * cos(at.x * tau)) * (1 + contrast * cos(at.y * tau)) / 4
  if square.fixture != :desk { return Paint { color: square.carpet, blur } }
  Paint { color: square.carpet.mix(rgb(0.75, 0.7, 0.62), dot), blur }
}

fn up_close(place: Vec2, square: Square, blur: F32, time: F32) -> Paint {
  checker = modulo(floor(place.x * 2) + floor(place.y * 2), 2)
  var paint = Paint { color: square.carpet * (0.8 + checker * 0.2 + noise(place * 40) * 0.2), blur }
  if square.fixture == :desk {
    machine.draw(edit paint, place.map(fract) - 0.5, square, time)
  }

  paint
}
