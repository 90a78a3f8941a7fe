// One game: an admirer who stays put, a roll of paper, and all that's been sent and received.
import random { Rng }
import ./drawing { Drawing }
import ./floor { Floor }
import ./glimpse { Glimpse }
import ./grid { Spot }

// These are in millimeters.
pub const roll_length = 30_000
pub const menu_length = 1_500

// An admirer is chosen from the machines that can see at least three dozen desks.
const fewest_desks_in_view = 36

pub type Paper = Int where 0 <= it <= roll_length

pub type Exchange = letter(sent: Drawing, reply: Glimpse) | wrong_number(dialed: Spot, menu: Paper)

pub type Stage = courting | united | out_of_paper

pub type Answer = sweetheart | lunch_menu | no_answer

pub fn Exchange.paper_used(self) -> Int {
  match self {
    :letter(sent, _) => sent.price
    :wrong_number(_, menu) => menu
  }
}

// `home` is the player's own machine. No other module can read `admirer`, so the page learns of it
// only as the player does. `suspects` is the office gossip, which knows whether each reply had any
// light in it, but hasn't seen the pictures.
pub type Courtship {
  pub readonly floor: Floor,
  pub readonly home: Spot,
  pub readonly paper: Paper = roll_length,
  pub readonly exchanges: List<Exchange> = [],
  pub readonly stage: Stage = :courting,
  pub readonly suspects: List<Spot>,
  admirer: Spot,
}
  claim @floor.has_machine(@admirer) and @floor.has_machine(@home) and @admirer != @home
  // The admirer has three dozen desks in view, counting its own.
  claim glimpse.desks_around(@admirer, @floor) >= 36
  // The gossip knows just this much, so it can't give away any more.
  claim every spot: Spot {
    @suspects.has(spot)
      == (@floor.has_machine(spot)
        and spot != @home
        and every exchange in @exchanges { leaves_in_doubt(exchange, spot, @floor) })
  }
  // Nobody is counted twice.
  claim grid.is_in_reading_order(@suspects)
  // The gossip never rules out the real admirer.
  claim @suspects.has(@admirer)
  // Every millimeter is either on the roll or in the correspondence.
  claim @paper + @exchanges.sum(exchange => exchange.paper_used()) == roll_length
  // Every reply shows the same neighborhood, and the admirer never sends a menu.
  claim every exchange in @exchanges {
    match exchange {
      :letter(sent, reply) => glimpse.is_truthful(reply, @admirer, @floor, sent)
      :wrong_number(dialed, _) => dialed != @admirer
    }
  }
  // Nobody loses with paper still on the roll.
  claim if @stage == :out_of_paper { @paper == 0 }
  claim every method { @continues(old self) }

// Whether this machine could be the one, for all that the gossip hears of an exchange.
pub spec fn leaves_in_doubt(exchange: Exchange, spot: Spot, floor: Floor) -> Bool {
  match exchange {
    :letter(sent, reply) =>
      Glimpse.from(spot, floor, sent).sights.has(:lit) == reply.sights.has(:lit)
    :wrong_number(dialed, _) => dialed != spot
  }
}

// It's the same game, later on. Nobody has moved, no paper has come back, no page has been altered,
// and a game that was over is just as it ended.
pub spec fn Courtship.continues(self, before: Courtship) -> Bool {
  @admirer == before.admirer
    and @home == before.home
    and identical(@floor, before.floor)
    and @paper <= before.paper
    and @exchanges.size >= before.exchanges.size
    and every page in 0..before.exchanges.size { @exchanges[page] == before.exchanges[page] }
    and (before.stage == :courting or identical(self, before))
}

pub spec fn Courtship.has_menu_from(self, spot: Spot) -> Bool {
  any exchange in @exchanges { exchange is :wrong_number(dialed, _) and dialed == spot }
}

// This is for proofs alone, and is never built.
pub spec fn Courtship.secret(self) -> Spot { @admirer }

pub fn Courtship.new(seed: Int) -> Courtship {
  claim result.paper == roll_length and result.stage == :courting and result.exchanges.is_empty()

  var rng = random.new(seed)
  floor = Floor.new(edit rng)
  (home, admirer) = choose_couple(floor, edit rng)
  suspects = floor.machines().filter(spot => spot != home)
  Courtship { floor, home, suspects, admirer }
}

fn choose_couple(floor: Floor, edit rng: Rng) -> (Spot, Spot) {
  claim floor.has_machine(result.0) and floor.has_machine(result.1) and result.0 != result.1
  claim glimpse.desks_around(result.1, floor) >= 36

  blank = Drawing.new()
  loop {
    // Home is near the middle of the bottom wall.
    home = Spot { x: rng.between(124, 164), y: rng.between(156, 168) }
    admirer = Spot.at(rng.below(grid.squares))
    has_company = Glimpse.from(admirer, floor, blank).desk_count() >= fewest_desks_in_view
    if floor.has_machine(home) and floor.has_machine(admirer) and admirer != home and has_company {
      return (home, admirer)
    }
  }
}

// The picture that the admirer sends first, for free, while the whole floor is dark.
pub fn Courtship.introduction(self) -> Glimpse {
  claim glimpse.is_truthful(result, @admirer, @floor, Drawing.new())

  Glimpse.from(@admirer, @floor, Drawing.new())
}

pub fn Courtship.can_afford(self, price: Int) -> Bool { @stage == :courting and price <= @paper }

// Returns the admirer's reply, or none if the game is over or the roll is too short.
pub fn Courtship.send(edit self, take drawing: Drawing) -> Glimpse? {
  claim @stage == old @stage
  claim (result is not none) == (old @stage == :courting and drawing.price <= old @paper)
  claim if result is some(reply) {
    glimpse.is_truthful(reply, @admirer, @floor, drawing)
      and @paper == old @paper - drawing.price
      and @exchanges == old @exchanges + [Exchange.letter(drawing, reply)]
  } else {
    identical(self, old self)
  }

  if not @can_afford(drawing.price) { return none }
  reply = Glimpse.from(@admirer, @floor, drawing)
  saw_light = reply.has_light()
  @suspects = @suspects.filter(spot => glimpse.sees_light(spot, @floor, drawing) == saw_light)
  @paper -= drawing.price
  @exchanges.push(:letter(drawing, reply))
  reply
}

// Dialing takes no paper unless a menu comes back, so there's always one last call. The game is
// lost when a menu uses up the roll.
pub fn Courtship.dial(edit self, spot: Spot) -> Answer {
  claim (result == :sweetheart) == (old @stage == :courting and spot == @admirer)
  claim (result == :no_answer)
    == (old @stage != :courting or spot == @home or not @floor.has_machine(spot))
  claim match result {
    :sweetheart => identical(self, Courtship { ..old self, stage: :united })
    :lunch_menu => @paper == max(old @paper - menu_length, 0)
      and @exchanges.size == old @exchanges.size + 1
      and @exchanges.last() is some(:wrong_number(dialed, menu))
      and dialed == spot
      and menu == old @paper - @paper
      and @stage == (if @paper == 0 { Stage.out_of_paper } else { Stage.courting })
    :no_answer => identical(self, old self)
  }

  if @stage != :courting or spot == @home or not @floor.has_machine(spot) { return :no_answer }
  if spot == @admirer {
    @stage = :united
    return :sweetheart
  }

  menu = min(menu_length, @paper)
  @suspects.retain(suspect => suspect != spot)
  @paper -= menu
  @exchanges.push(:wrong_number(spot, menu))
  if @paper == 0 { @stage = :out_of_paper }
  :lunch_menu
}

pub fn Courtship.wrong_numbers(self) -> List<Spot> {
  claim every spot: Spot { result.has(spot) == @has_menu_from(spot) }

  @exchanges.filter_map(exchange => match exchange {
    :wrong_number(dialed, _) => some(dialed)
    :letter(_, _) => none
  })
}

// The admirer comes forward only when the game is over.
pub fn Courtship.revealed(self) -> Spot? {
  claim result == (if @stage == :courting { none } else { some(@admirer) })

  if @stage == :courting { none } else { @admirer }
}
