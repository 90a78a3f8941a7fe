// On floor 7.
const admirer = Spot { x: 266, y: 46 }
const stranger = Spot { x: 60, y: 100 }

fn Session.sweep(edit self, y: Int) { @draw(Point { x: 0, y }, Point { x: 287, y }, :broad) }

test "a drawing that takes the whole roll is answered before a wrong number can use it" {
  var session = Session(7)
  for y in 0..40 { session.sweep(y) }
  expect session.paper_left() == 0
  session.dial(stranger)
  [:letter(sent, _), menu] = session.courtship.exchanges else panic("the drawing wasn't answered")
  expect sent.price == 30_000 and menu == :wrong_number(stranger, 0)
  expect session.courtship.stage == :out_of_paper
}

test "taking back a stroke keeps those that were finished, and can't undo a sent drawing" {
  var session = Session(7)
  session.sweep(10)
  session.finish_stroke()
  session.sweep(50)
  session.take_back_stroke()
  expect session.paper_left() == 28_836 and session.draft.dabs.all(dab => dab.at.y == 10)

  session.send()
  session.take_back_stroke()
  session.send()
  expect session.paper_left() == 28_836 and session.courtship.exchanges.size == 1
}

test "the next floor opens only once the game is over, and no ink is carried up to it" {
  var session = Session(7)
  session.dial(stranger)
  session.go_upstairs()
  expect session.seed == 7 and session.paper_left() == 28_500

  session.dial(admirer)
  session.sweep(10)
  session.go_upstairs()
  expect session == Session(8)
}
