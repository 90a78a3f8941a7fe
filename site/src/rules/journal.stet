// A game as it's saved: the seed, and the player's moves. It holds no secret and no reply, and is
// read back by playing it, so even a journal that's been tampered with gives a game by the rules.
import json { Json }
import ./drawing { Dab }
import ./grid { Spot }
import ./session { Session }
import ./strokes { Point }

pub type Move = drawing(List<Dab>) | call(Spot)
pub Move is Json

pub data Journal { seed: Int, moves: List<Move> }
Journal is Json

// A draft counts as a drawing, since it was about to be sent.
pub fn Journal.of(game: Session) -> Journal {
  var moves = game.courtship.exchanges.map(exchange => match exchange {
    :letter(sent, _) => Move.drawing(sent.dabs)
    :wrong_number(dialed, _) => Move.call(dialed)
  })

  if not game.draft.dabs.is_empty() { moves.push(:drawing(game.draft.dabs)) }
  if game.courtship.stage == :united and game.courtship.revealed() is some(admirer) {
    moves.push(:call(admirer))
  }

  Journal { seed: game.seed, moves }
}

pub fn Journal.replay(self) -> Session {
  var game = Session(@seed)
  for move in @moves {
    match move {
      :drawing(dabs) => {
        for dab in dabs {
          point = Point { x: dab.at.x, y: dab.at.y }
          game.draw(point, point, dab.nib, 0s)
        }

        game.finish_stroke()
        game.send()
      }
      :call(spot) => game.dial(spot)
    }
  }

  game
}
