// A game as it's saved: the seed, the player's moves and the pencil's crosses. It holds no secret
// and no reply, and is read back by playing it, so even a journal that's been tampered with gives a
// game by the rules.
import json { Json }
import ./drawing { Dab }
import ./grid { Spot }
import ./session { Session }
import ./strokes { Point }

pub type Move = drawing(List<Dab>) | call(Spot)
pub Move is Json

pub data Journal { seed: Int, moves: List<Move>, crosses: List<Spot> = [] }
Journal is Json

// A draft's finished strokes count as a drawing, since they were about to be sent. One that's under
// way doesn't, or saving a cross could keep ink that's then taken back.
pub fn Journal.of(game: Session) -> Journal {
  var moves = game.courtship.exchanges.map(exchange => match exchange {
    :letter(sent, _) => Move.drawing(sent.dabs)
    :wrong_number(dialed, _) => Move.call(dialed)
  })

  if game.finished_dabs > 0 { moves.push(:drawing(game.draft.dabs[..game.finished_dabs])) }
  if game.courtship.stage == :united and game.courtship.revealed() is some(admirer) {
    moves.push(:call(admirer))
  }

  Journal { seed: game.seed, moves, crosses: game.crosses.keys() }
}

pub fn Journal.replay(self) -> Session {
  var game = Session(@seed)

  // These go first, since a machine keeps its cross through a menu, but can't get one afterward.
  for spot in @crosses { game.use_pencil(spot) }
  for move in @moves {
    match move {
      :drawing(dabs) => {
        for dab in dabs {
          point = Point { x: dab.at.x, y: dab.at.y }
          game.draw(point, point, dab.nib, :permanent)
        }

        game.finish_stroke()
        game.send()
      }
      :call(spot) => game.dial(spot)
    }
  }

  game
}
