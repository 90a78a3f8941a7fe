// What the display on the player's machine suggests doing next.
import ../rules/courtship { Courtship }
import ../rules/drawing { Nib, cover_sheet }
import ../rules/grid { Spot }
import ./directory

// With no more suspects than this, they can all be compared with a reply by eye.
const few_suspects = 150

const slide_tracing = "Slide the tracing until it fits. Choose a nib to draw."
const trace_edge = "They saw an edge! Trace the reply, and slide it along your drawing."

pub fn next_step(game: Courtship, is_tracing: Bool) -> Str {
  // The player is told to give up drawing just when no nib would work.
  claim result.starts_with("Too little paper")
    == (game.stage == :courting and every nib: Nib { cover_sheet + nib.price > game.paper })

  claim (result == slide_tracing) == (game.stage == :courting and game.paper > 300 and is_tracing)

  // Otherwise an edge is always pointed out, however many machines blush.
  claim (result == trace_edge)
    == (game.stage == :courting
      and game.paper > 300
      and not is_tracing
      and game.exchanges.last() is some(:letter(_, reply))
      and reply.sights.has(:lit)
      and reply.sights.has(:dark))

  if game.stage == :united { return "Connected. Neither of you is going to hang up." }
  if game.stage == :out_of_paper { return "Out of paper. They were here all along." }
  if not game.can_afford(cover_sheet + Nib.fine.price) {
    return "Too little paper to draw. You have one last call."
  }

  if is_tracing { return slide_tracing }

  match game.exchanges.last() {
    none => "Drag across the office to draw something big."
    some(:wrong_number(_, _)) => "Wrong number. Match the frame to a reply, gaps and all."
    some(:letter(_, reply)) if not reply.has_light() =>
      "They saw none of that. Draw over the machines that blush."
    some(:letter(_, reply)) if reply.sights.has(:dark) => trace_edge
    some(_) if game.suspects.size <= few_suspects =>
      "Zoom in, and tap the machine whose view matches the reply."
    some(_) => "They saw it! But which part? Draw something more telling."
  }
}

pub fn gossip(game: Courtship, crosses: Set<Spot>) -> Text {
  if game.revealed() is some(admirer) { return "It was {directory.listing(game.floor, admirer)}." }
  if game.exchanges.is_empty() { return "40,000 fax machines. One is in love with yours." }
  blushing = if game.suspects.size == 1 {
    "Only one machine is still blushing."
  } else {
    "{game.suspects.size.with_commas()} machines are still blushing."
  }

  left = left_to_try(game.suspects, crosses) else return blushing
  "{blushing} {left.with_commas()} left to try."
}

// Returns none unless the pencil has made a difference.
fn left_to_try(suspects: [Spot], crosses: Set<Spot>) -> Int? {
  claim (result is none) == every spot in suspects { not crosses.has(spot) }
  claim if result is some(left) { left == suspects.count(spot => not crosses.has(spot)) }

  left = suspects.count(spot => not crosses.has(spot))
  if left < suspects.size { left } else { none }
}
