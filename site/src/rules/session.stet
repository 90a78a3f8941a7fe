// All that the page's handlers can change about a game. The drawing that's under way is kept with
// the courtship, since it has been promised some of the roll.
import ./courtship { Courtship, Exchange, menu_length }
import ./drawing { Dab, Drawing, Nib }
import ./glimpse { Sight }
import ./grid { Spot }
import ./showing { Page, Showing }
import ./strokes { Point }
import ./tracing { Tracing }

// The second finger of a pinch lands sooner than this after the first has left ink.
const time_to_pinch = 500ms

// A pointer's ink may turn out to be the start of a pinch, so its time matters. No other's can.
pub type Ink = provisional(since: Duration) | permanent

// `finished_dabs` is how many of the draft's dabs belong to finished strokes. `first_ink` is how
// the stroke that's under way began, even if that part of it has been sent.
// `crosses` are the machines that the player has crossed off in pencil.
pub type Session {
  pub readonly seed: Int,
  pub readonly courtship: Courtship,
  pub readonly draft: Drawing,
  pub readonly finished_dabs: Size = 0,
  pub readonly showing: Showing = :nothing,
  pub readonly crosses: Set<Spot> = Set(),
  first_ink: Ink? = none,
}
  // The roll can always pay for what the pen has allowed.
  claim @draft.dabs.is_empty() or @courtship.stage == :courting and @draft.price <= @courtship.paper
  claim @finished_dabs <= @draft.dabs.size
  // An unfinished stroke always has its first ink, and never gets any younger.
  claim @finished_dabs == @draft.dabs.size or @first_ink is not none
  claim every method except [finish_stroke, take_back_stroke, go_upstairs] {
    old @first_ink is none or @first_ink == old @first_ink
  }
  // Until the next floor, the admirer stays put and the roll is never refilled.
  claim every method except [go_upstairs] {
    @seed == old @seed and @courtship.continues(old @courtship)
  }
  // Ink stays in the draft until it's answered, unless the player takes it back.
  claim every method except [take_back_stroke] {
    @draft.dabs.starts_with(old @draft.dabs) or @has_answered(old self)
  }
  // There's no new ink while a tracing is out, and no tracing once the game is over.
  claim @showing is not :tracing(_, _) or @draft.dabs.is_empty() and @courtship.stage == :courting
  // Only the player moves a tracing.
  claim every method except [slide_tracing] {
    if old @showing is :tracing(_, before) and @showing is :tracing(_, middle) { middle == before }
  }
  // A cross is on somebody else's machine, and there are none once the game is over.
  claim every spot in @crosses {
    @courtship.stage == :courting and @courtship.floor.has_machine(spot) and spot != @courtship.home
  }
  // Until then, only the pencil adds or removes one.
  claim every method except [use_pencil] {
    @courtship.stage != :courting
      or every spot: Spot { @crosses.has(spot) == (old @crosses).has(spot) }
  }

// Whether the next page after those that `before` had is a reply to its draft.
spec fn Session.has_answered(self, before: Session) -> Bool {
  @courtship.exchanges.get(before.courtship.exchanges.size) is some(:letter(sent, _))
    and sent.dabs == before.draft.dabs
}

pub fn Session.new(seed: Int) -> Session {
  claim result.seed == seed and result.crosses.is_empty()
  claim before Courtship.new(chosen) { chosen == seed }

  Session { seed, courtship: Courtship(seed), draft: Drawing() }
}

pub fn Session.draw(edit self, from: Point, to: Point, nib: Nib, ink: Ink) {
  claim identical(@courtship, old @courtship)
  claim if old @first_ink is none {
    @first_ink == (if @draft.dabs.size > old @draft.dabs.size { some(ink) } else { none })
  }

  claim @showing == old @showing

  // The pen works for as long as the game is on, no tracing is out and the roll can pay.
  claim if @courtship.stage == :courting
      and @showing is not :tracing(_, _)
      and @draft.price + nib.price <= @courtship.paper
      and Spot.inside(to.x, to.y) is some(at) {
    @draft.dabs.has(Dab { at, nib })
  }

  // It leaves no gap on the way there, and no ink anywhere else.
  claim if @courtship.stage == :courting
      and @showing is not :tracing(_, _)
      and @draft.price + nib.price <= @courtship.paper {
    every point in strokes.line(from, to) {
      if Spot.inside(point.x, point.y) is some(at) { @draft.dabs.has(Dab { at, nib }) }
    }
  }

  claim every k in (old @draft.dabs.size)..@draft.dabs.size {
    dab = @draft.dabs[k]
    dab.nib == nib and strokes.line(from, to).has(Point { x: dab.at.x, y: dab.at.y })
  }

  if @courtship.stage != :courting or @showing is :tracing(_, _) { return }
  strokes.add_line(edit @draft, from, to, nib, @courtship.paper)
  if @first_ink is none and @draft.dabs.size > @finished_dabs { @first_ink = ink }
}

pub fn Session.finish_stroke(edit self) {
  // None of this ink can be taken back from now on.
  claim @finished_dabs == @draft.dabs.size and @first_ink is none
  claim identical(@courtship, old @courtship) and identical(@draft, old @draft)

  (@finished_dabs, @first_ink) = (@draft.dabs.size, none)
}

// Returns false if it's too late for that, or the stroke began in permanent ink.
pub fn Session.take_back_stroke(edit self, now: Duration) -> Bool {
  claim identical(@courtship, old @courtship)
  claim result == match old @first_ink {
    none => true
    some(:provisional(since)) => now - since < 500ms
    some(:permanent) => false
  }

  claim if result {
    @draft.dabs == (old @draft.dabs)[..old @finished_dabs] and @first_ink is none
  } else {
    identical(self, old self)
  }

  if @first_ink is some(:permanent) { return false }
  if @first_ink is some(:provisional(since)) and now - since >= time_to_pinch { return false }
  (@draft, @first_ink) = (Drawing.of(@draft.dabs[..@finished_dabs]), none)
  true
}

pub fn Session.send(edit self) {
  claim @draft.dabs.is_empty() and @courtship.stage == old @courtship.stage
  claim @courtship.paper == old @paper_left()

  @finished_dabs = 0
  if @draft.dabs.is_empty() { return }
  @showing = :drawing(@courtship.exchanges.size)
  _ = @courtship.send(replace(edit @draft, Drawing()))
}

// A drawing that's under way was measured against the roll as it is now, so it goes first.
pub fn Session.dial(edit self, spot: Spot) {
  claim if old @courtship.stage == :courting {
    (@courtship.stage == :united) == (spot == @courtship.secret())
  }

  // A stranger's number costs one menu, and no other call costs anything.
  spec is_stranger = old (@courtship.floor.has_machine(spot)
    and spot != @courtship.home
    and spot != @courtship.secret())
  spec pages = old @courtship.exchanges.size + (if old @draft.dabs.is_empty() { 0 } else { 1 })
  claim if old @courtship.stage == :courting and is_stranger {
    @courtship.paper == max(old @paper_left() - 1_500, 0)
      and @courtship.exchanges.size == pages + 1
      and @courtship.exchanges.last() is some(:wrong_number(dialed, _))
      and dialed == spot
  } else {
    @courtship.paper == old @paper_left() and @courtship.exchanges.size == pages
  }

  // A new stranger ends the game just when the player was warned.
  claim if old @courtship.stage == :courting
      and is_stranger
      and not old @courtship.has_menu_from(spot) {
    (@courtship.stage == :out_of_paper) == old @is_last_call(spot)
  }

  // A menu leaves a tracing as it was.
  claim if @courtship.stage == :courting and old @showing is :tracing(_, _) {
    @showing == old @showing
  }

  @send()
  _ = @courtship.dial(spot)
  if @courtship.stage != :courting { (@showing, @crosses) = (:nothing, Set()) }
}

// The drawing that the machines are awake under.
pub fn Session.lit_drawing(self) -> Drawing {
  if not @draft.dabs.is_empty() { return @draft }
  match @lit_exchange() {
    some(:letter(sent, _)) => sent
    else => Drawing()
  }
}

fn Session.lit_exchange(self) -> read Exchange? {
  @courtship.exchanges.get(try @showing.lit_index())
}

// A tracing that's out keeps its place, and changes to this exchange's reply.
pub fn Session.show_again(edit self, index: Int) {
  claim identical(self, Session { ..old self, showing: @showing })
  claim @showing.lit_index() == index
  claim @showing.tracing_middle() == old @showing.tracing_middle()

  @showing = match @showing {
    :tracing(_, middle) => :tracing(:reply(index), middle)
    else => :drawing(index)
  }
}

pub fn Session.put_drawing_to_sleep(edit self) {
  claim identical(self, Session { ..old self, showing: :nothing })

  @showing = :nothing
}

// A tracing that's already out keeps its place.
pub fn Session.trace(edit self, page: Page, landing: Spot) {
  claim if @courtship.stage == :courting {
    @showing == :tracing(page, old @showing.tracing_middle() else landing)
  }

  // It's free. All that it can do to the game is to send a drawing that was waiting.
  claim @paper_left() == old @paper_left()
  claim if old @draft.dabs.is_empty() {
    identical(@courtship, old @courtship)
  } else {
    @has_answered(old self) and @courtship.exchanges.size == old @courtship.exchanges.size + 1
  }

  if @courtship.stage != :courting { return }
  @send()
  @showing = :tracing(page, @showing.tracing_middle() else landing)
}

pub fn Session.slide_tracing(edit self, to: Point) {
  claim identical(self, Session { ..old self, showing: @showing })

  // Where it stops has nothing to do with who's there.
  claim @showing == match old @showing {
    :tracing(page, _) => Showing.tracing(page, tracing.nearest_spot(to))
    else => old @showing
  }

  if @showing is :tracing(page, _) { @showing = :tracing(page, tracing.nearest_spot(to)) }
}

pub fn Session.put_tracing_away(edit self) {
  claim identical(self, Session { ..old self, showing: @showing })
  claim @showing is not :tracing(_, _) and @showing.lit_index() == old @showing.lit_index()

  @showing = if @showing.lit_index() is some(index) { :drawing(index) } else { :nothing }
}

pub fn Session.laid_tracing(self) -> Tracing? {
  claim match @showing {
    :tracing(_, middle) => result is some(laid) and laid.middle == middle
    else => result is none
  }

  // It's its page's picture, over the drawing that its page answered, wherever it lies.
  claim if result is some(laid) {
    if @showing is :tracing(:reply(index), _)
        and @courtship.exchanges.get(index) is some(:letter(sent, reply)) {
      laid.picture == reply and @lit_drawing().dabs == sent.dabs
    } else {
      laid.picture == @courtship.introduction() and @lit_drawing().dabs.is_empty()
    }
  }

  middle = try @showing.tracing_middle()
  match @lit_exchange() {
    some(:letter(_, reply)) => Tracing { picture: reply, middle }
    else => Tracing { picture: @courtship.introduction(), middle }
  }
}

// No square of a tracing can turn the player away from the right machine.
pub proof fn tracing_fits_the_admirer(game: Session) {
  require game.showing.tracing_middle() == game.courtship.secret()
  claim game.laid_tracing() is some(laid) and every square in laid.squares() {
    square.sight == match Spot.inside(square.at.x, square.at.y) {
      some(spot)
        if game.courtship.floor.has_machine(spot) => if game.lit_drawing().inked[spot.index()] {
          Sight.lit
        } else {
          Sight.dark
        }
      else => Sight.no_desk
    }
  }
}

// Crosses off this machine, or rubs out its cross.
pub fn Session.use_pencil(edit self, spot: Spot) {
  // It's free, sends nothing, and leaves any tracing where it is.
  claim identical(self, Session { ..old self, crosses: @crosses })

  claim @crosses.has(spot) == (not (old @crosses).has(spot) and old @is_untried(spot))
  claim every other: Spot {
    other == spot or @crosses.has(other) == (old @crosses).has(other)
  }

  if not @crosses.swap_remove(spot) and @is_untried(spot) { @crosses.add(spot) }
}

// Whether the game is on, and this is a machine that the player has yet to call.
pub fn Session.is_untried(self, spot: Spot) -> Bool {
  // The admirer is treated like any stranger, so the pencil gives nothing away.
  claim result
    == (@courtship.stage == :courting
      and @courtship.floor.has_machine(spot)
      and spot != @courtship.home
      and not @courtship.has_menu_from(spot))

  @courtship.stage == :courting
    and @courtship.floor.has_machine(spot)
    and spot != @courtship.home
    and not @courtship.wrong_numbers().has(spot)
}

// Whether the game would end if this machine, which the player has yet to try, sent a menu.
pub fn Session.is_last_call(self, spot: Spot) -> Bool {
  // The admirer is treated like any stranger, so a warning gives nothing away.
  claim result
    == (@courtship.stage == :courting
      and @paper_left() <= 1_500
      and @courtship.floor.has_machine(spot)
      and spot != @courtship.home
      and not @courtship.has_menu_from(spot))

  @paper_left() <= menu_length and @is_untried(spot)
}

// What the roll will have left once the draft has been sent.
pub fn Session.paper_left(self) -> Int {
  claim result >= 0

  @courtship.paper - (if @draft.dabs.is_empty() { 0 } else { @draft.price })
}

pub fn Session.go_upstairs(edit self) {
  claim if old @courtship.stage == :courting {
    identical(self, old self)
  } else {
    @seed != old @seed and @courtship.stage == :courting and @paper_left() == 30_000
  }

  if @courtship.stage != :courting { self = Session(@seed +% 1) }
}
