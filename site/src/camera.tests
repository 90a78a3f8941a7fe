fn is_near(a: Vec2, b: Vec2) -> Bool { (a - b).length() < 0.05 }

test "the widest shot shows the whole floor, in a window of any shape" {
  camera = Camera { window: each(vec2(390, 700), vec2(2000, 500)) }
  expect camera.shows(Vec2.zero()) and camera.shows(floor_size)
}

test "zooming keeps the same desk under the pointer" {
  var camera = Camera()
  pointer = vec2(200, 450)
  desk = camera.to_floor(pointer)
  camera.cut_to(camera.dragged(pointer, pointer, 8))
  expect camera.shot.zoom == 8 and is_near(camera.to_window(desk), pointer)
}

test "the floor can't be dragged out of sight" {
  var camera = Camera()
  camera.cut_to(camera.dragged(Vec2.zero(), vec2(90_000, 90_000), 20))
  expect camera.shows(vec2(3, 3))
  camera.cut_to(camera.dragged(Vec2.zero(), Vec2.zero(), 0))
  expect camera.shot == whole_floor
}

test "a glide keeps its goal in sight, and ends on it" {
  var camera = Camera()
  goal = vec2(280, 9)
  camera.glide_to(camera.close_up(goal, 10), 1)
  for _ in 0..21 {
    camera.step(0.05)
    expect camera.shows(goal)
  }

  expect is_near(camera.to_window(goal + vec2(0, 5)), vec2(480, 600))
}

test "a place belongs to the square that it's in" {
  expect spot_at(vec2(3.99, 0.01)) == Spot { x: 3, y: 0 }
  expect spot_at(vec2(-0.01, 5)) is none and spot_at(vec2(288, 5)) is none
  expect point_at(vec2(-50.5, 60.6)) == Point { x: -51, y: 60 }
}

type Key = left | right | up | down | closer | farther

test "the keys' aim stays on the floor and in sight" (presses: List<(Key, u8)>) {
  var camera = Camera { window: each(vec2(390, 700), vec2(2000, 500)) }
  for (pressed, times) in presses {
    (heading, growth) = match pressed {
      :left => (vec2(-1, 0), F32(1))
      :right => (vec2(1, 0), F32(1))
      :up => (vec2(0, -1), F32(1))
      :down => (vec2(0, 1), F32(1))
      :closer => (Vec2.zero(), F32(1.01))
      :farther => (Vec2.zero(), F32(0.99))
    }

    for _ in 0..times { camera.cut_to(camera.steered(heading, growth)) }
    expect spot_at(camera.aim) is not none and camera.shows(camera.aim)
  }
}
