// The guides that lie over the floor: the nib's outline, a frame around the picked machine, and the
// tracing.
import gpu
import graphics { RenderPass }
import shading { Quad, Rgb, Rgba, Vec2, abs, black, fract, gray, rgb, smoothstep, vec2 }
import ../camera { middle_of }
import ../rules/glimpse { Sight }
import ../rules/tracing { Tracing }
import ./shapes { coverage, heart, line, outline, slab }

pub type Kind = nib | frame | ringing | sheet | traced(Sight) | heart

pub data Mark { kind: Kind, center: Vec2, radius: F32 }

// The frame holds just what that machine can see, to compare with a reply.
pub const frame_radius = F32(glimpse.side) / 2

const pink = rgb(1, 0.2, 0.4)

pub fn of_tracing(laid: Tracing) -> List<Mark> {
  middle = middle_of(laid.middle)
  squares = laid.squares().map(square => Mark {
    kind: :traced(square.sight),
    center: vec2(F32(square.at.x), F32(square.at.y)) + 0.5,
    radius: 0.5,
  })

  [Mark { kind: :sheet, center: middle, radius: frame_radius }]
    + squares
    + [Mark { kind: :heart, center: middle, radius: 0.5 }]
}

pub fn draw(edit pass: RenderPass, marks: [Mark], blur: F32, time: F32) {
  pass.draw_quads(
    gpu.Buffer.of(marks),
    :alpha,
    mark => mark.quad(blur),
    (pixel, mark) => mark.color_at(pixel.position_2d(), blur, time),
  )
}

fn Mark.quad(self, blur: F32) -> Quad { Quad.square(@center, @radius + 0.1 + blur * 4) }

fn Mark.color_at(self, place: Vec2, blur: F32, time: F32) -> Rgba {
  at = place - @center
  width = blur * 2 + 0.03
  match @kind {
    :nib =>
      rgb(0.4, 1, 0.55).with_alpha(0.5 * coverage(outline(at.length() - @radius, blur * 1.5), blur))
    :frame => {
      edge =
        min(abs(slab(at, 0, 0, @radius * 2, @radius * 2, 0.15)), abs(slab(at, 0, 0, 1, 1, 0.2)))
      pink.with_alpha(coverage(edge - width / 2, blur))
    }
    :ringing => {
      wave = fract(at.length() - time * 2.5) - 0.5
      fade = smoothstep(@radius, 1, at.length()) * smoothstep(0.5, 0.9, at.length())
      rgb(1, 0.7, 0.75).with_alpha(coverage(outline(wave, width), blur) * fade * 0.7)
    }
    :sheet => {
      paper = slab(at, 0, 0, @radius * 2, @radius * 2, 0.1)
      edge = coverage(outline(paper - width / 2, width), blur)
      rgb(1, 0.95, 0.85).with_alpha(max(edge, coverage(paper, blur) * 0.012))
    }
    :traced(:lit) => traced_line(at.length() - 0.41, rgb(1, 0.8, 0.05), blur)
    :traced(:dark) => traced_line(slab(at, 0, 0, 0.82, 0.82, 0.04), rgb(0.12, 0.25, 1), blur)
    :traced(:no_desk) =>
      traced_line(line(at, vec2(-0.36, 0.36), vec2(0.36, -0.36), 0), gray(0.9), blur)
    :heart => traced_line(heart(at / 0.32) * 0.32, pink, blur)
  }
}

// A thin line around a shape, which leaves what's beneath in sight. Its dark edges set it off from
// a glowing machine.
fn traced_line(distance: F32, color: Rgb, blur: F32) -> Rgba {
  stroke = outline(distance, max(0.06, blur))
  black.mix(color, coverage(stroke, blur)).with_alpha(coverage(stroke - 0.02, blur))
}
