// Draws each frame. A Scene holds only what's on the GPU, so it can be made again at any time.
import browser
import graphics { Frame, Grid }
import shading { black }
import ../camera { Camera }
import ../rules/floor { Floor }
import ../rules/grid { Spot }
import ./lamplight
import ./office
import ./squares { Square }

pub type Scene { squares: Grid<Square>, time: F32 = 0 }

pub fn Scene.new(floor: Floor, home: Spot) -> Scene { Scene { squares: squares.of(floor, home) } }

pub fn Scene.step(edit self, seconds: F32) { @time += seconds }

pub fn Scene.draw(self, canvas: HTMLCanvasElement, camera: Camera) {
  var frame = Frame.new(canvas)
  lamps = lamplight.render(edit frame, @squares)
  visible = camera.visible()
  blur = visible.size.y / F32(frame.height)
  frame.render_to_screen(black, (edit pass) => {
    pass.camera = visible
    office.draw(edit pass, @squares, lamps, blur, @time)
  })
}
