import ./rules/drawing { Drawing }
import ./rules/strokes

fn Doodle.point(self, percent: Int) -> strokes.Point {
  camera.point_at(@place(F32(percent) / 100)) else panic("the place isn't a number")
}

fn drawn(doodle: Doodle, paper: Int) -> Drawing {
  var drawing = Drawing()
  for k in 0..100 {
    strokes.add_line(edit drawing, doodle.point(k), doodle.point(k + 1), doodle.nib(), paper)
  }

  drawing
}

test "hearts and squiggles find the admirer too, with paper to spare for three menus" {
  var game = Courtship(each(0..40))
  while not is_time_to_dial(game) { _ = game.send(drawn(most_telling(game), game.paper)) }
  expect game.dial(best_match(game, Set())) == :sweetheart
  expect game.paper > 4_500
}
