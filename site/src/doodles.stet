// How Cupid plays. It knows only what the player does: the gossip, the replies and the crosses.
import random { Rng }
import shading { Vec2, clamp }
import ./camera { floor_size, middle_of }
import ./curves { Curve }
import ./rules/courtship { Courtship }
import ./rules/drawing { Nib }
import ./rules/glimpse { Glimpse }
import ./rules/grid { Spot }

const ideas = 40
const suspects_polled = 100

// Cupid stops doodling when there are this few suspects, or this little paper.
const few_suspects = 150
const paper_for_calls = 3 * courtship.menu_length

pub data Doodle { curve: Curve, center: Vec2, radius: F32 }

pub fn Doodle.nib(self) -> Nib {
  if @radius > 40 { :broad } else if @radius > 14 { :felt } else { :fine }
}

pub fn Doodle.place(self, along: F32) -> Vec2 { @center + @curve.trace(along) * @radius }

// Thinks of a few doodles, and picks the one that nearest to half of the suspects would see.
pub fn most_telling(game: Courtship) -> Doodle {
  var rng = random.stream(game.home.index(), game.exchanges.size)
  polled = rng.sample(game.suspects, suspects_polled).map(middle_of)
  curve = Curve.all[game.exchanges.size % Curve.all.size]
  candidates = List.filled_by(ideas, _ => imagine(curve, polled, edit rng))
  candidates.min_by(doodle => (doodle.audience(polled) * 2 - polled.size).abs())
    else panic("there are always ideas")
}

// A doodle that passes over one suspect, and is larger the more widely they're spread.
fn imagine(curve: Curve, suspects: [Vec2], edit rng: Rng) -> Doodle {
  (one, another) = (suspects[rng.below(suspects.size)], suspects[rng.below(suspects.size)])
  radius = clamp((one - another).length() * F32(0.2 + rng.float() * 0.7), 6, 82)
  center = one - curve.trace(F32(rng.float())) * radius
  inset = Vec2.zero() + radius * 0.5
  Doodle { curve, center: center.max(inset).min(floor_size - inset), radius }
}

// Roughly how many of these machines would see some of it.
fn Doodle.audience(self, machines: [Vec2]) -> Int {
  outline = List.filled_by(100, k => @place(F32(k) / 99))
  reach = F32(@nib().radius + glimpse.reach + 1)
  machines.count(
    machine => outline.any(place => (place - machine).length_squared() < reach * reach)
  )
}

pub fn is_time_to_dial(game: Courtship) -> Bool {
  game.suspects.size <= few_suspects or game.paper <= paper_for_calls
}

// A suspect that would have sent every one of the replies. If they've all been crossed off, the
// pencil must be wrong about one of them.
pub fn best_match(game: Courtship, crosses: Set<Spot>) -> Spot {
  claim game.suspects.has(result) and not game.has_menu_from(result)
  claim never panics
  claim could_have_sent_all(result, game)
  claim if crosses.has(result) {
    every spot in game.suspects { crosses.has(spot) or not could_have_sent_all(spot, game) }
  }

  // A player whose crosses are all right never pays for a call to one of them.
  claim crosses.has(game.secret()) or not crosses.has(result)

  // The admirer itself fits, so the search can't come up empty.
  prove every exchange in game.exchanges {
    if exchange is :letter(sent, reply) { Glimpse.from(game.secret(), game.floor, sent) == reply }
  }

  trusting = game.suspects.first_where(spot => not crosses.has(spot) and fits_replies(spot, game))
  if trusting is some(spot) { return spot }
  game.suspects.first_where(spot => fits_replies(spot, game))
    else panic("the admirer is a suspect, and its replies are true")
}

spec fn could_have_sent_all(spot: Spot, game: Courtship) -> Bool {
  every exchange in game.exchanges {
    if exchange is :letter(sent, reply) { Glimpse.from(spot, game.floor, sent) == reply }
  }
}

fn fits_replies(spot: Spot, game: Courtship) -> Bool {
  game.exchanges.all(exchange => match exchange {
    :letter(sent, reply) => Glimpse.from(spot, game.floor, sent) == reply
    :wrong_number(_, _) => true
  })
}
