// Draws each frame. A Scene holds nothing that the rules need, so it can be made again at any time.
import browser
import gpu
import graphics { Frame, Grid }
import shading { black, vec2 }
import ../camera { Camera, middle_of }
import ../rules/courtship { Courtship, Stage }
import ../rules/drawing { Dab, Drawing }
import ../rules/floor { Floor }
import ../rules/grid { Spot }
import ../rules/layout { Room }
import ./confetti
import ./lamplight
import ./machine
import ./marks { Mark }
import ./office
import ./polishers
import ./squares { Square }
import ./streamer { Streamer }

pub type Scene {
  squares: Grid<Square>,
  rooms: List<Room>,
  dabs: List<Dab> = [],
  crosses: Set<Spot> = Set(),
  exchanges_seen: Int = 0,
  fluster: F32 = 0,
  time: F32 = 0,
  streamer: Streamer? = none,
  stage_seen: Stage = :courting,
}

pub fn Scene.new(floor: Floor, home: Spot) -> Scene {
  Scene { squares: squares.of(floor, home), rooms: floor.rooms }
}

// Wakes the machines under this drawing, and lets the rest sleep.
pub fn Scene.show(edit self, drawing: Drawing) {
  if drawing.dabs == @dabs { return }
  @dabs = drawing.dabs
  inked = gpu.Buffer.of(drawing.inked)
  @squares.cells.each((index, edit square) => { square.is_inked = inked.items()[index] })
}

pub fn Scene.cross_off(edit self, crosses: Set<Spot>) {
  if crosses == @crosses { return }
  @crosses = crosses
  crossed = gpu.Buffer.of(squares.crossed_off(crosses))
  @squares.cells.each((index, edit square) => { square.is_crossed_off = crossed.items()[index] })
}

// Brings the machines' moods up to date with the correspondence.
pub fn Scene.follow(edit self, courtship: Courtship) {
  if (courtship.exchanges.size, courtship.stage) == (@exchanges_seen, @stage_seen) { return }
  (@exchanges_seen, @stage_seen) = (courtship.exchanges.size, courtship.stage)
  if courtship.stage == :united and courtship.revealed() is some(admirer) {
    @streamer = Streamer {
      from: middle_of(admirer) + machine.slot,
      to: middle_of(courtship.home) + machine.slot,
      age: 0,
    }
  }

  // The fewer suspects are left, the more deeply each one blushes.
  @fluster = min(8 / F32(courtship.suspects.size).pow(0.38), 1)
  moods = gpu.Buffer.of(squares.moods(courtship))
  @squares.cells.each((index, edit square) => { square.mood = moods.items()[index] })
}

pub fn Scene.step(edit self, seconds: F32) {
  @time += seconds
  (time, fluster) = (@time, @fluster)
  @squares.cells.each((_, edit square) => square.step(seconds, time, fluster))
  if edit @streamer is some(thrown) {
    thrown.age += seconds
    (from, age) = (thrown.from, thrown.age)
    @squares.update((x, y, edit square) => square.cheer(vec2(F32(x), F32(y)) + 0.5 - from, age))
  }
}

pub fn Scene.draw(self, canvas: HTMLCanvasElement, camera: Camera, guides: [Mark]) {
  var frame = Frame.new(canvas)
  lamps = lamplight.render(edit frame, @squares)
  visible = camera.visible()
  (blur, time) = (visible.size.y / F32(frame.height), @time)
  frame.render_to_screen(black, (edit pass) => {
    pass.camera = visible
    office.draw(edit pass, @squares, lamps, blur, time)
    polishers.draw(edit pass, @rooms, blur, time)
    if @streamer is some(thrown) {
      thrown.draw(edit pass, blur)
      confetti.draw(edit pass, thrown.age)
    }

    marks.draw(edit pass, guides, blur, time)
  })
}
