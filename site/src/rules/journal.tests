import ./courtship { Courtship }
import ./drawing { Nib }
import ./thoughtful

type Step =
  | draw(Spot, Spot, Nib, session.Ink)
  | finish
  | take_back(Duration)
  | send
  | dial(Spot)
  | pencil(Spot)
  | pencil_and_dial(Spot)
  | win
  | lose
  | go_upstairs

fn admirer_on(seed: Int) -> Spot {
  var played = Courtship(seed)
  thoughtful.play(edit played)
  played.revealed() else panic("the thoughtful player always wins")
}

fn take_step(edit game: Session, step: Step) {
  match step {
    :draw(from, to, nib, ink) =>
      game.draw(Point { x: from.x, y: from.y }, Point { x: to.x, y: to.y }, nib, ink)
    :finish => game.finish_stroke()
    :take_back(now) => _ = game.take_back_stroke(now)
    :send => game.send()
    :dial(spot) => game.dial(spot)
    :pencil(spot) => game.use_pencil(spot)
    :pencil_and_dial(spot) => {
      game.use_pencil(spot)
      game.dial(spot)
    }
    :win => game.dial(admirer_on(game.seed))
    :lose => for spot in game.courtship.floor.machines()[..20] { game.dial(spot) }
    :go_upstairs => game.go_upstairs()
  }
}

test "any game reads back as it was, with its draft sent" (seed: Int, steps: [Step; 6]) {
  set_time_limit(4m)
  var game = Session(seed)
  for step in steps { take_step(edit game, step) }
  game.finish_stroke()
  saved = json.encode(Journal.of(game))
  game.send()
  expect json.decode<Journal>(saved).replay() == game
}

test "the longest drawing takes under a third of a browser's 5 MB" {
  var game = Session(7)
  for _ in 0..200 {
    game.draw(Point { x: 100, y: 100 }, Point { x: 287, y: 179 }, :fine, :provisional(0s))
  }

  expect game.paper_left() == 0 and json.encode(Journal.of(game)).size < 1_500_000
}

test "a cross that's made during a stroke is saved, but not that stroke" {
  var game = Session(7)
  game.draw(Point { x: 0, y: 10 }, Point { x: 9, y: 10 }, :fine, :provisional(0s))
  game.finish_stroke()
  game.draw(Point { x: 0, y: 20 }, Point { x: 9, y: 20 }, :fine, :provisional(0s))
  game.use_pencil(Spot { x: 60, y: 100 })
  saved = Journal.of(game)
  expect game.take_back_stroke(0s)
  game.send()
  expect saved.replay() == game and game.crosses.size == 1 and game.paper_left() == 29_690
}

test "a game that was saved before there was a pencil still opens" {
  game = json.decode<Journal>(`{"seed":7,"moves":[{"call":{"x":60,"y":100}}]}`).replay()
  expect game.paper_left() == 28_500 and game.crosses.is_empty()
}

test "a cross on every machine takes under a megabyte, and reads back" {
  var game = Session(7)
  for spot in game.courtship.floor.machines() { game.use_pencil(spot) }
  saved = json.encode(Journal.of(game))
  expect game.crosses.size == 39_999 and saved.size < 1_000_000
  expect json.decode<Journal>(saved).replay() == game
}
