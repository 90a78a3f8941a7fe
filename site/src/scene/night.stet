// The moonlight that falls through the skylights, and the city far below the windows.
import shading { Rgb, Vec2, abs, exp, floor, fract, noise, rgb, sin, smoothstep, vec2 }
import ../camera { floor_size }
import ./shapes { coverage, outline, slab }

const gloom = rgb(0.075, 0.095, 0.18)
const moon = rgb(0.17, 0.23, 0.34)

pub fn light(place: Vec2, time: F32) -> Rgb {
  // Each skylight throws four slanting panes, which creep as the moon moves and dim under clouds.
  slanted = vec2(place.x + place.y * 0.45 + sin(time * 0.01) * 40, place.y)
  from_middle = ((slanted / vec2(104, 90)).map(fract) - 0.5).abs() * vec2(104, 90)
  pane = smoothstep(1.6, -1.6, slab(from_middle, 13.5, 13.5, 23, 23, 0))
  clear_sky = smoothstep(0.15, 0.8, noise(place * 0.014 + vec2(time * 0.05, 3)))
  gloom * (0.8 + clear_sky * 0.4) + moon * (pane * (0.2 + clear_sky * 0.8))
}

// How far a place is outside the office. It's negative inside.
pub fn beyond_walls(place: Vec2) -> F32 {
  slab(place - floor_size / 2, 0, 0, floor_size.x, floor_size.y, 0)
}

pub fn outdoors(place: Vec2, blur: F32, time: F32) -> Rgb {
  beyond = beyond_walls(place)
  haze = rgb(0.004, 0.005, 0.014) + rgb(0.01, 0.006, 0.016) * noise(place * 0.02)
  city = (haze + traffic(place, time) + traffic(vec2(place.y + 40, place.x), time))
    * smoothstep(0, 14, beyond)
  wall = city.mix(rgb(0.035, 0.04, 0.075), coverage(beyond - 1.6, blur))
  is_glazed = smoothstep(0.36, 0.34, abs(fract((place.x + place.y) / 6) - 0.5))
  wall.mix(rgb(0.1, 0.17, 0.33), coverage(outline(beyond - 0.8, 0.5), blur) * is_glazed)
}

// Headlamps and tail lamps crawl along one set of parallel streets.
fn traffic(place: Vec2, time: F32) -> Rgb {
  turned = place.rotate(vec2(0.92, 0.39)) / 26
  (street, across) = (floor(turned.y), (fract(turned.y) - 0.5) * 26)
  heading = shading.sign(across)
  along = turned.x * 9 + time * heading * 0.5 + street * 0.37
  has_car = smoothstep(0.6, 0.8, noise(vec2(floor(along), street * 3 + heading)))
  lamp = exp(-vec2((fract(along) - 0.5) * 2.9, abs(across) - 0.6).length_squared() * 9) * has_car
  color = if heading > 0 { rgb(0.4, 0.28, 0.12) } else { rgb(0.35, 0.04, 0.03) }
  color * lamp + rgb(0.014, 0.008, 0.005) * exp(-across * across * 0.4)
}
