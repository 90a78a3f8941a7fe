// Draws each frame. A Scene holds only what's on the GPU, so it can be made again at any time.
import browser
import gpu
import graphics { Frame, Grid }
import shading { black }
import ../camera { Camera }
import ../rules/drawing { Dab, Drawing }
import ../rules/floor { Floor }
import ../rules/grid { Spot }
import ./lamplight
import ./office
import ./squares { Square }

pub type Scene { squares: Grid<Square>, dabs: List<Dab> = [], time: F32 = 0 }

pub fn Scene.new(floor: Floor, home: Spot) -> Scene { Scene { squares: squares.of(floor, home) } }

// Wakes the machines under this drawing, and lets the rest sleep.
pub fn Scene.show(edit self, drawing: Drawing) {
  if drawing.dabs == @dabs { return }
  @dabs = drawing.dabs
  inked = gpu.Buffer.of(drawing.inked)
  @squares.cells.each((index, edit square) => { square.is_inked = inked.items()[index] })
}

pub fn Scene.step(edit self, seconds: F32) {
  @time += seconds
  @squares.cells.each((_, edit square) => square.step(seconds))
}

pub fn Scene.draw(self, canvas: HTMLCanvasElement, camera: Camera) {
  var frame = Frame.new(canvas)
  lamps = lamplight.render(edit frame, @squares)
  visible = camera.visible()
  blur = visible.size.y / F32(frame.height)
  frame.render_to_screen(black, (edit pass) => {
    pass.camera = visible
    office.draw(edit pass, @squares, lamps, blur, @time)
  })
}
