// Paper hearts, which drift down over the whole room once the streamer is nearly home.
import gpu
import graphics { RenderPass }
import shading { Quad, cos, direction, fract, random, rgb, sin, smoothstep, vec2 }
import ../camera { floor_size }
import ./shapes { heart }

const count = 300
const first_falls_at: F32 = 5

pub fn draw(edit pass: RenderPass, age: F32) {
  pass.draw_quads(
    gpu.Buffer.of(List.filled_by(count, k => random(k))),
    :alpha,
    quirk => quad(quirk, age),
    (pixel, quirk) => {
      color = rgb(1, 0.12, 0.3).mix(rgb(1, 0.85, 0.6), fract(quirk * 29).powi(2))
      color.with_alpha(smoothstep(0.05, -0.05, heart(pixel.uv * 2.4 - 1.2)))
    },
  )
}

// Each one grows, tumbles down a little way, shrinks, and starts again.
fn quad(quirk: F32, age: F32) -> Quad {
  fall = fract(max(age - first_falls_at - quirk * 7, 0) / 7)
  start = vec2(fract(quirk * 91), fract(quirk * 677)) * floor_size
  size = (1.2 + fract(quirk * 53) * 1.8) * smoothstep(0, 0.1, fall) * smoothstep(1, 0.7, fall)
  sway = sin(age * 1.5 + quirk * 80)
  tilt = direction(sway * 0.5) * size
  Quad {
    center: start + vec2(sway * 3, fall * 44 - 22),
    across: tilt * cos(age * 2 + quirk * 40),
    down: tilt.perpendicular(),
  }
}
