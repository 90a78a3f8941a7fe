// The guides that lie over the floor: the nib's outline, and a frame around the picked machine.
import gpu
import graphics { RenderPass }
import shading { Quad, Rgba, Vec2, abs, fract, rgb, smoothstep }
import ../rules/glimpse
import ./shapes { coverage, outline, slab }

pub type Kind = nib | frame | ringing

pub data Mark { kind: Kind, center: Vec2, radius: F32 }

// The frame holds just what that machine can see, to compare with a reply.
pub const frame_radius = F32(glimpse.side) / 2

const pink = rgb(1, 0.2, 0.4)

pub fn draw(edit pass: RenderPass, marks: [Mark], blur: F32, time: F32) {
  pass.draw_quads(
    gpu.Buffer.of(marks),
    :alpha,
    mark => mark.quad(blur),
    (pixel, mark) => mark.color_at(pixel.position_2d(), blur, time),
  )
}

fn Mark.quad(self, blur: F32) -> Quad { Quad.square(@center, @radius + 0.1 + blur * 4) }

fn Mark.color_at(self, place: Vec2, blur: F32, time: F32) -> Rgba {
  at = place - @center
  width = blur * 2 + 0.03
  match @kind {
    :nib =>
      rgb(0.4, 1, 0.55).with_alpha(0.5 * coverage(outline(at.length() - @radius, blur * 1.5), blur))
    :frame => {
      edge =
        min(abs(slab(at, 0, 0, @radius * 2, @radius * 2, 0.15)), abs(slab(at, 0, 0, 1, 1, 0.2)))
      pink.with_alpha(coverage(edge - width / 2, blur))
    }
    :ringing => {
      wave = fract(at.length() - time * 2.5) - 0.5
      fade = smoothstep(@radius, 1, at.length()) * smoothstep(0.5, 0.9, at.length())
      rgb(1, 0.7, 0.75).with_alpha(coverage(outline(wave, width), blur) * fade * 0.7)
    }
  }
}
