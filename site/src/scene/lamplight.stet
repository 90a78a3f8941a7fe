// The light that squares shed on their neighbors, as a texture with a pixel for each square.
import graphics { Frame, Grid, Texture }
import shading { Rgb, Vec2, abs, black, exp, transparent, vec2 }
import ../camera { floor_size }
import ../rules/grid { columns, rows }
import ./squares { Square }

const spread = 7

pub fn render(edit frame: Frame, squares: Grid<Square>) -> Texture {
  sources = frame.render_to_texture(columns, rows, transparent, (edit pass) => {
    pass.fill(pixel => squares.at(pixel.column(), pixel.row()).radiance())
  })

  smear(edit frame, smear(edit frame, sources, vec2(1, 0)), vec2(0, 1))
}

fn smear(edit frame: Frame, light: Texture, heading: Vec2) -> Texture {
  frame.render_to_texture(columns, rows, transparent, (edit pass) => pass.fill(pixel => {
    var sum = black
    for k in -spread..=spread {
      weight = exp(-abs(F32(k)) * 0.5) / 4
      sum += light.sample(pixel.uv + heading * F32(k) / floor_size).rgb() * weight
    }

    sum
  }))
}
