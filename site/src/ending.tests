import shading
import test_tabs { TestColor, wait }
import ./camera { middle_of, whole_floor }
import ./rules/grid { Spot }
import ./scene/streamer { Streamer }
import ./visits { Visit, is_pink, open_office }

with test_tabs

fn is_paper(color: TestColor) -> Bool { color.r > 150 and color.g > 115 and color.b > 115 }

// Whether there's paper within a few squares of this part of the streamer's path.
fn Visit.shows_streamer(self, thrown: Streamer, along: F32) -> Bool {
  List
    .filled_by(9, k => thrown.place(along) + shading.vec2(F32(k % 3 - 1), F32(k / 3 - 1)))
    .any(place => is_paper(@color_at(place)))
}

test "the right number throws a streamer across the room, and the office cheers" {
  set_time_limit(8m)
  var visit = open_office()
  visit.dial(visit.admirer())
  expect visit.tab.is_visible("It was ext. 10303, in Accounts Receivable.")

  visit.lens.cut_to(whole_floor)
  (from, to) = (middle_of(visit.admirer()), middle_of(visit.game.home))
  wait(4400ms)
  visit.look()
  expect [0.03, 0.1, 0.6, 0.8].map(
    along => visit.shows_streamer(Streamer { from, to, age: 4.7 }, F32(along))
  ) == [true, true, false, false]

  wait(4400ms)
  visit.look()
  expect [0.03, 0.1, 0.6, 0.8, 0.96].all(
    along => visit.shows_streamer(Streamer { from, to, age: 9.3 }, F32(along))
  )
  row = List.filled_by(70, k => visit.color_of(Spot { x: k * 4, y: 172 }))
  expect 4 <= row.count(is_pink) <= 45
}

test "a streamer's ends stay in the two machines" {
  thrown = Streamer { from: shading.vec2(20, 30), to: shading.vec2(140, 160), age: each(1, 50) }
  expect (thrown.place(0) - thrown.from).length() < 0.01
    and (thrown.place(1) - thrown.to).length() < 0.01
}

test "the admirer has hearts for eyes, and later confetti falls past the walls" {
  set_time_limit(8m)
  var visit = open_office()
  admirer = visit.admirer()
  visit.dial(admirer)
  wait(900ms)
  visit.lens.cut_to(visit.lens.close_up(middle_of(admirer), 6))
  visit.look()
  expect [-0.045, 0.03, 0.105].map(x => visit.color_of(admirer, F32(x), -0.095).r > 200)
    == [true, false, true]

  wait(12s)
  visit.lens.cut_to(whole_floor)
  visit.look()
  expect List
    .filled_by(144, k => visit.color_at(shading.vec2(F32(k * 2), -3)))
    .any(color => color.r > 200)
}
