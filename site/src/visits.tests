// Helpers for tests that open the office in a tab with a GPU, and point at or look at places on its
// floor. tabs.tests has those for any tab, and floor_42.tests has the machines and the drawings.
import shading { Vec2, vec2 }
import test_tabs { BrowserTab, TestColor, open_blank_tab, wait }
import extra/gestures
import ./camera { Camera, middle_of }
import ./floor_42 { ext_29698, line_ends }
import ./rules/courtship { Courtship }
import ./rules/grid { Spot }
import ./rules/layout { Fixture }
import ./rules/thoughtful
import ./tabs { canvas, dial_picked }

// `lens` and `game` are the test's own copies, which say where things ought to be.
pub data Visit { tab: BrowserTab, lens: Camera, game: Courtship }

// Opening the office

// Returns as the page opens, before the camera has moved.
pub fn open_gpu_tab(
  seed: Int,
  width: Int = 1000,
  height: Int = 640,
  has_touch_screen: Bool = false,
  has_reduced_motion: Bool = false,
) -> BrowserTab {
  tab = open_blank_tab()
  tab.add_gpu()
  if has_touch_screen { tab.add_touch_screen() }
  if has_reduced_motion { tab.set_reduced_motion(true) }
  tab.resize(width, height)
  tab.set_frame_rate(5)
  tab.visit("/?seed={seed}")
  tab.set_gpu_drawing(false)
  tab
}

// Returns once the camera has pulled back to show the whole floor.
pub fn open_office(
  seed: Int = 7,
  width: Int = 1000,
  height: Int = 640,
  has_touch_screen: Bool = false,
) -> Visit {
  tab = open_gpu_tab(seed, width: width, height: height, has_touch_screen: has_touch_screen)
  wait(6s)
  box = tab.bounding_box(canvas)
  var lens = Camera()
  lens.window = vec2(F32(box.width), F32(box.height))
  Visit { tab, lens, game: Courtship(seed) }
}

// Draws the line on floor 42, and then shows columns 218 to 232, where the admirer sees its edge.
pub fn open_close_to_the_line() -> Visit {
  var visit = open_office(seed: 42)
  visit.send(line_ends)
  visit.move_in_on(ext_29698)
  visit
}

// Finding a square

// Tests can't read the secret either, so this plays a copy of the game to its end.
pub fn Visit.admirer(self) -> Spot {
  var played = copy @game
  thoughtful.play(edit played)
  played.revealed() else panic("the thoughtful player always wins")
}

// One square that has this fixture.
pub fn Visit.find(self, fixture: Fixture) -> Spot {
  found = grid.all_spots().filter(spot => @game.floor.fixtures[spot.index()] == fixture)
  found[found.size / 2]
}

// Moving the view

pub fn Visit.pan(edit self, pixels: Vec2) {
  (from, to) = (@lens.window / 2, @lens.window / 2 + pixels)
  @tab.key_down("shift")
  @tab.point_at(canvas, F64(from.x), F64(from.y))
  @tab.pointer_down()
  @tab.point_at(canvas, F64(to.x), F64(to.y))
  @tab.pointer_up()
  @tab.key_up("shift")
  @lens.cut_to(@lens.dragged(from, to, 1))
}

// Turns the wheel until a square is at least this many pixels wide, keeping it near the middle.
pub fn Visit.zoom_in_on(edit self, spot: Spot, width: F32 = 100) {
  middle = @lens.window / 2
  growth = gestures.wheel(PointerEvent { dy: -100.0 }, always_zooms: true).scale
  while @lens.square() < width {
    @tab.scroll_by(canvas, 0.0, -100.0)
    @lens.cut_to(@lens.dragged(middle, middle, F32(growth)))
    offset = middle - @lens.to_window(middle_of(spot))
    if offset.length() > 80 {
      @pan(offset.min(middle - 1).max(-middle + 1).map(shading.round))
    }
  }
}

// Zooms in until about fifteen columns show, with this square near the middle.
pub fn Visit.move_in_on(edit self, spot: Spot) {
  @zoom_in_on(spot, width: 40)
  @pan((@lens.window / 2 - @lens.to_window(middle_of(spot))).map(shading.round) + 9)
}

pub fn Visit.zoom_out(edit self) {
  @tab.press_in(canvas, "0")
  @lens.cut_to(camera.whole_floor)
}

// Playing by the mouse

pub fn Visit.point_at(self, spot: Spot) {
  pixel = @lens.to_window(middle_of(spot))
  @tab.point_at(canvas, F64(pixel.x), F64(pixel.y))
}

// Draws one stroke through these squares.
pub fn Visit.stroke(self, corners: [Spot]) {
  @point_at(corners[0])
  @tab.pointer_down()
  for corner in corners[1..] { @point_at(corner) }
  @tab.pointer_up()
}

// Draws one stroke, and waits for the reply.
pub fn Visit.send(self, corners: [Spot]) {
  @stroke(corners)
  wait(2s)
}

pub fn Visit.send_line(self, y: Int, from: Int, to: Int) {
  @send([Spot { x: from, y }, Spot { x: to, y }])
}

pub fn Visit.tap(self, spot: Spot) { @stroke([spot]) }

// Zooms in on a machine, dials it, and waits for it to answer.
pub fn Visit.dial(edit self, spot: Spot) {
  @zoom_in_on(spot, width: 20)
  @tap(spot)
  dial_picked(@tab)
}

// Playing by a finger

pub fn Visit.touch(self, spot: Spot, finger: Int = 1) {
  pixel = @lens.to_window(middle_of(spot))
  @tab.finger_down(canvas, F64(pixel.x), F64(pixel.y), finger: finger)
}

pub fn Visit.slide_to(self, spot: Spot, finger: Int = 1) {
  pixel = @lens.to_window(middle_of(spot))
  @tab.finger_move(canvas, F64(pixel.x), F64(pixel.y), finger: finger)
}

// Looking at the picture

// Drawing in software is slow, so it's off except for this one frame.
pub fn Visit.look(self) {
  @tab.set_gpu_drawing(true)
  wait(210ms)
  @tab.set_gpu_drawing(false)
}

// Gives the machines time to wake or nod off first.
pub fn Visit.look_again(self) {
  wait(1s)
  @look()
}

pub fn Visit.color_at(self, place: Vec2) -> TestColor {
  pixel = @lens.to_window(place)
  @tab.color_at(canvas, F64(pixel.x), F64(pixel.y))
}

// `x` and `y` are measured from the middle of the square.
pub fn Visit.color_of(self, spot: Spot, x: F32 = 0, y: F32 = 0) -> TestColor {
  @color_at(middle_of(spot) + vec2(x, y))
}

// What's traced on a square. A ring and a box both pass through the middle of its left side.
pub fn Visit.traced(self, spot: Spot) -> Text {
  side = @color_of(spot, x: -0.41)
  if is_yellow(side) { return "O" }
  if is_blue(side) { return "." }
  if is_white(@color_of(spot)) { "/" } else { "?" }
}

// What's really on a square. The sheet in a waking machine's feeder glows too.
pub fn Visit.beneath(self, spot: Spot) -> Text {
  if not @game.floor.has_machine(spot) { return "/" }
  if is_green(@color_of(spot, 0.03, -0.28)) { "O" } else { "." }
}

// Naming a color

pub fn brightness(color: TestColor) -> Int { (color.r + color.g + color.b) / 3 }

pub fn is_green(color: TestColor) -> Bool {
  color.g > 170 and color.g > color.r + 40 and color.g > color.b + 30
}

pub fn is_pink(color: TestColor) -> Bool { color.r > color.g + 40 and color.b > color.g }

pub fn is_yellow(color: TestColor) -> Bool { color.r > 200 and color.g > 180 and color.b < 130 }

pub fn is_blue(color: TestColor) -> Bool { color.b > 200 and color.r < 130 }

pub fn is_red(color: TestColor) -> Bool { color.r > 190 and color.g < 95 and color.b < 80 }

pub fn is_white(color: TestColor) -> Bool { brightness(color) > 215 }
