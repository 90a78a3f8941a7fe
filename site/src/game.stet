// The game that's being played.
import router
import storage
import ./rules/drawing { Nib }
import ./rules/grid { Spot }
import ./rules/journal { Journal }
import ./rules/session { Ink, Session }
import ./rules/showing { Page }
import ./rules/strokes { Point }

// Each tab has its own game, so that two can't overwrite each other.
live saved = storage.slot<Journal?>("game", none, area: :session)

// Change this only by its methods. Assigning to it would get around their claims.
var state = first_session()

// The address may name a floor, as in /?seed=7. Unless it names another, the saved game goes on.
fn first_session() -> Session {
  named = router.query("seed")?.to_int()
  if @saved.value is some(journal) and (named is none or named == journal.seed) {
    return journal.replay()
  }

  Session(named else (Random.below(9999) + 1))
}

// Whether another page may have saved a later game. This one then has to be loaded again.
pub var is_stale = false

pub fn mark_stale() { @is_stale = true }

// The last floor's game is kept until there's a move or a cross on this one. Rubbing out the only
// cross leaves an empty journal, which has to be saved too.
task save {
  run while not @is_stale
  restart on @current.exchanges.size, @current.stage, @state.finished_dabs, @crosses

  journal = Journal.of(@state)
  is_empty = journal.moves.is_empty() and journal.crosses.is_empty()
  if not is_empty or @saved.value?.seed == journal.seed { @saved.set(journal) }
}

pub live seed = @state.seed
pub live current = @state.courtship
pub live draft = @state.draft
pub live paper_left = @state.paper_left()
pub live lit_index = @state.showing.lit_index()
pub live lit_drawing = @state.lit_drawing()
pub live traced_page = @state.showing.traced_page()
pub live tracing = @state.laid_tracing()
pub live is_tracing = @tracing is not none
pub live crosses = @state.crosses

pub fn is_untried(spot: Spot) -> Bool { @state.is_untried(spot) }

pub fn is_last_call(spot: Spot) -> Bool { @state.is_last_call(spot) }

pub fn draw(from: Point, to: Point, nib: Nib, ink: Ink) { @state.draw(from, to, nib, ink) }

pub fn finish_stroke() { @state.finish_stroke() }

pub fn take_back_stroke(now: Duration) -> Bool { @state.take_back_stroke(now) }

pub fn send() { @state.send() }

pub fn dial(spot: Spot) { @state.dial(spot) }

pub fn show_again(index: Int) { @state.show_again(index) }

pub fn put_drawing_to_sleep() { @state.put_drawing_to_sleep() }

pub fn trace(page: Page, landing: Spot) { @state.trace(page, landing) }

pub fn slide_tracing(to: Point) { @state.slide_tracing(to) }

pub fn put_tracing_away() { @state.put_tracing_away() }

pub fn use_pencil(spot: Spot) { @state.use_pencil(spot) }

pub fn go_upstairs() {
  @state.go_upstairs()
  router.replace("?seed={@seed}")
}
