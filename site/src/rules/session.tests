// On floor 7.
const admirer = Spot { x: 266, y: 46 }
const stranger = Spot { x: 60, y: 100 }

fn Session.sweep(edit self, y: Int) {
  @draw(Point { x: 0, y }, Point { x: 287, y }, :broad, :provisional(0s))
}

test "a drawing that takes the whole roll is answered before a wrong number can use it" {
  var session = Session(7)
  for y in 0..40 { session.sweep(y) }
  expect session.paper_left() == 0
  session.dial(stranger)
  [:letter(sent, _), menu] = session.courtship.exchanges else panic("the drawing wasn't answered")
  expect sent.price == 30_000 and menu == :wrong_number(stranger, 0)
  expect session.courtship.stage == :out_of_paper
}

test "taking back a stroke keeps those that were finished, and can't undo a sent drawing" {
  var session = Session(7)
  session.sweep(10)
  session.finish_stroke()
  session.sweep(50)
  expect session.take_back_stroke(0s)
  expect session.paper_left() == 28_836 and session.draft.dabs.all(dab => dab.at.y == 10)

  session.send()
  expect session.take_back_stroke(0s)
  session.send()
  expect session.paper_left() == 28_836 and session.courtship.exchanges.size == 1
}

test "a stroke is as old as its first ink, even if that has been sent" {
  var session = Session(7)
  session.draw(Point { x: -9, y: 10 }, Point { x: -1, y: 10 }, :fine, :provisional(1s))
  session.draw(Point { x: -1, y: 10 }, Point { x: 9, y: 10 }, :fine, :provisional(2s))
  session.dial(stranger)
  session.draw(Point { x: 9, y: 10 }, Point { x: 19, y: 10 }, :fine, :provisional(2400ms))
  expect not session.take_back_stroke(2500ms) and session.draft.dabs.size == 11
  expect session.take_back_stroke(2499ms) and session.draft.dabs.is_empty()
}

test "a stroke can be taken back or not by its first ink, whatever follows" {
  var session = Session(7)
  (first, second) = each((Ink.permanent, Ink.provisional(0s)), (Ink.provisional(0s), Ink.permanent))
  session.draw(Point { x: 0, y: 10 }, Point { x: 9, y: 10 }, :fine, first)
  session.draw(Point { x: 9, y: 10 }, Point { x: 19, y: 10 }, :fine, second)
  expect session.take_back_stroke(0s) == (first != :permanent)
  expect session.draft.dabs.size == (if first == :permanent { 20 } else { 0 })
}

test "the next floor opens only once the game is over, and no ink is carried up to it" {
  var session = Session(7)
  session.dial(stranger)
  session.go_upstairs()
  expect session.seed == 7 and session.paper_left() == 28_500

  session.dial(admirer)
  session.sweep(10)
  session.go_upstairs()
  expect session == Session(8)
}

test "the floor shows the newest drawing, or one that's shown again, until the game ends" {
  var session = Session(7)
  for y in [10, 50] {
    session.sweep(y)
    expect session.lit_drawing().dabs[0].at.y == y
    session.dial(stranger)
    expect session.lit_drawing().dabs[0].at.y == y
  }

  session.show_again(0)
  session.send()
  expect session.lit_drawing().dabs[0].at.y == 10
  session.dial(admirer)
  expect session.lit_drawing().dabs.is_empty()
}

test "tracing sends a drawing that's waiting, and then nothing draws until it's put away" {
  var session = Session(7)
  session.sweep(40)
  session.trace(:first, stranger)
  session.sweep(50)
  expect session.courtship.exchanges.size == 1 and session.paper_left() == 28_836
  expect session.laid_tracing()
    == Tracing { picture: session.courtship.introduction(), middle: stranger }
  expect session.lit_drawing().dabs.is_empty()

  session.put_tracing_away()
  session.sweep(50)
  expect session.laid_tracing() is none and session.paper_left() == 27_672
}

test "a tracing's middle stops at the walls, and the rest hangs over" {
  var session = Session(7)
  session.trace(:first, stranger)
  session.slide_tracing(Point { x: 999, y: 180 })
  expect session.showing.tracing_middle() == Spot { x: 287, y: 179 }
  session.slide_tracing(Point { x: -9, y: 1 })
  expect session.laid_tracing()?.squares()[1].at == Point { x: -2, y: -2 }
}

test "a tracing outlasts a menu, but neither ending" {
  var session = Session(7)
  session.trace(:first, stranger)
  for _ in 0..19 { session.dial(stranger) }
  expect session.showing.tracing_middle() == stranger
  session.dial(each(admirer, stranger))
  expect session.laid_tracing() is none
  session.trace(:first, stranger)
  expect session.laid_tracing() is none
}

test "the pencil crosses off and rubs out, and doesn't send a drawing that's waiting" {
  var session = Session(7)
  session.sweep(40)
  before = copy session
  for spot in [stranger, admirer] { session.use_pencil(spot) }
  expect session == Session { ..before, crosses: Set.of([stranger, admirer]) }
  for spot in [stranger, admirer] { session.use_pencil(spot) }
  expect session == before
}

test "the pencil leaves no cross on an aisle, on your own machine or on one that has sent a menu" {
  var session = Session(7)
  session.dial(stranger)
  session.use_pencil(each(Spot { x: 0, y: 0 }, session.courtship.home, stranger))
  expect session.crosses.is_empty()
}

test "a cross outlasts a drawing and a menu, but neither ending" {
  var session = Session(7)
  crossed = Spot { x: 61, y: 100 }
  session.use_pencil(crossed)
  session.sweep(40)
  for _ in 0..19 { session.dial(stranger) }
  expect session.crosses.keys() == [crossed]
  session.dial(each(admirer, stranger))
  expect session.crosses.is_empty()
  session.use_pencil(crossed)
  expect session.crosses.is_empty()
}
