import test_tabs { TestColor }
import ../rules/layout { Fixture }
import ../visits { Visit, brightness, open_office }

with test_tabs

// The color at one point of a piece of furniture, seen up close.
fn Visit.inspect(edit self, fixture: Fixture, x: F32, y: F32) -> TestColor {
  @zoom_out()
  @zoom_in_on(@find(fixture))
  @look()
  @color_of(@find(fixture), x, y)
}

test "a plant has a clay pot, a water cooler a blue bottle, and a cabinet bright handles" {
  set_time_limit(8m)
  var visit = open_office()
  pot = visit.inspect(:plant, 0, 0.17)
  expect pot.r > pot.g + 15
  bottle = visit.inspect(:cooler, -0.09, -0.22)
  expect bottle.b > bottle.r + 100
  handle = visit.inspect(:cabinet, 0, 0.265)
  expect brightness(handle) > brightness(visit.color_of(visit.find(:cabinet), 0, 0.32)) + 20
}

test "a vending machine is lit, a sofa is warm, and a lawn is green" {
  set_time_limit(8m)
  var visit = open_office()
  expect visit.inspect(:vending, -0.08, -0.15).r > 220
  cushion = visit.inspect(:sofa, 0.15, 0.15)
  expect cushion.r > cushion.b + 20
  grass = visit.inspect(:lawn, 0, 0)
  expect grass.g > grass.r + 15
}
