// Draws the whole office. From afar each desk is a soft dot, and as the camera comes
// closer that fades into a drawing of it.
import graphics { Grid, RenderPass, Texture }
import math { tau }
import shading {
  Rgb, Vec2, black, cos, floor, fract, mix, modulo, noise, rgb, smoothstep, transparent,
}
import ../camera { floor_size }
import ../rules/grid
import ./furniture
import ./garden
import ./machine
import ./night
import ./shapes { Paint }
import ./squares { Square, rose }

// `blur` is the width of a pixel, in squares. The two looks are separate draws, so that a frame
// only pays for those that show.
pub fn draw(edit pass: RenderPass, squares: Grid<Square>, lamps: Texture, blur: F32, time: F32) {
  detail = smoothstep(1 / 6.0, 1 / 12.0, blur)
  pass.fill(pixel => {
    place = pixel.position_2d()
    if night.beyond_walls(place) >= 0 { return night.outdoors(place, blur, time) }
    illuminate(
      from_afar(place.map(fract) - 0.5, square_at(place, squares), blur),
      place,
      lamps,
      time,
    )
  })

  if detail == 0 { return }
  pass.fill_with_alpha(:alpha, pixel => {
    place = pixel.position_2d()
    if night.beyond_walls(place) >= 0 { return transparent }
    illuminate(up_close(place, squares, blur, time), place, lamps, time).with_alpha(detail)
  })
}

fn square_at(place: Vec2, squares: Grid<Square>) -> Square {
  squares.at(place.x.to_int_clamped(0, grid.columns), place.y.to_int_clamped(0, grid.rows))
}

// The eye gets used to the dark as it comes closer, and some lamplight catches the dust in the air.
fn illuminate(paint: Paint, place: Vec2, lamps: Texture, time: F32) -> Rgb {
  lamplight = lamps.sample(place / floor_size).rgb()
  closeness = smoothstep(1 / 6.0, 1 / 40.0, paint.blur)
  moonlight = night.light(place, time) * mix(0.55, 1.1, closeness)
  paint.under(moonlight + lamplight) + lamplight * mix(0.18, 0.025, closeness)
}

// A dot is made of cosines, which don't shimmer when it's only a few pixels wide.
fn from_afar(at: Vec2, square: Square, blur: F32) -> Paint {
  contrast = smoothstep(0.55, 0.3, blur)
  dot = (1 + contrast * cos(at.x * tau)) * (1 + contrast * cos(at.y * tau)) / 4
  glow = square.radiance() * (0.06 + dot * 0.3)
  match square.fixture {
    :desk => {
      dimming: F32 = if square.mood == :ruled_out { 0.45 } else { 1 }
      display = rgb(0.2, 0.7, 0.3) * square.brightness() + rose * (square.visible_blush() * 0.4)
      Paint {
        color: square.carpet.mix(rgb(0.75, 0.7, 0.62), dot) * dimming,
        glow: glow + display * dot,
        blur,
      }
    }
    :lawn | :plant => Paint { color: garden.grass, blur }
    else => Paint { color: square.carpet * 0.8, glow, blur }
  }
}

fn up_close(place: Vec2, squares: Grid<Square>, blur: F32, time: F32) -> Paint {
  square = square_at(place, squares)
  checker = modulo(floor(place.x * 2) + floor(place.y * 2), 2)
  var paint = Paint { color: square.carpet * (0.7 + checker * 0.2 + noise(place * 40) * 0.2), blur }
  at = place.map(fract) - 0.5
  match square.fixture {
    :desk => machine.draw(edit paint, at, square, time)
    :lawn | :pond => garden.draw(edit paint, place, square, squares, time)
    :plant => furniture.plant(edit paint, at, square.quirk, time)
    :cabinet => furniture.cabinet(edit paint, at, square.quirk, time)
    :cooler => furniture.cooler(edit paint, at, square.quirk, time)
    :vending => furniture.vending_machine(edit paint, at, square.quirk)
    :sofa => furniture.sofa(edit paint, at, square.quirk)
    :aisle => {}
  }

  paint
}
