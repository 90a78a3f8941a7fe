import ../rules/drawing { Dab, Drawing }
import ../rules/helpers { dot }
import ../rules/grid { Spot }

test "the gossip counts the machines that blush, and names nobody until the game is over" {
  var game = Courtship(7)
  admirer = Spot { x: 266, y: 46 }
  _ = game.dial(Spot { x: 60, y: 100 })
  expect gossip(game, crosses: Set()) == "39,998 machines are still blushing."

  // Only one machine can see both of these corners.
  _ = game.send(dot(admirer.x - 3, admirer.y - 3, :fine))
  _ = game.send(dot(admirer.x + 3, admirer.y + 3, :fine))
  expect gossip(game, crosses: Set()) == "Only one machine is still blushing."

  _ = game.dial(admirer)
  expect gossip(game, crosses: Set()) == "It was ext. 10303, in Accounts Receivable."
}

test "the display doesn't rule out a drawing that the fine nib could still make" {
  var game = Courtship(7)
  for _ in 0..19 { _ = game.dial(Spot { x: 60, y: 100 }) }
  _ = game.send(Drawing.of(List.filled(899, Dab { at: Spot { x: 9, y: 9 }, nib: :fine })))
  expect game.paper == 301
    and not next_step(game, is_tracing: false).starts_with("Too little paper")
  expect game.send(dot(9, 9, :fine)) is not none
    and next_step(game, is_tracing: false).starts_with("Too little paper")
}

test "the display points out an edge, with many machines blushing or few, and not a gap" {
  var game = Courtship(42)
  edge = "They saw an edge! Trace the reply, and slide it along your drawing."
  _ = game.send(dot(224, 133, :broad))
  expect next_step(game, is_tracing: false)
    == "They saw it! But which part? Draw something more telling."
  _ = game.send(dot(224, 125, :broad))
  expect game.suspects.size > 150 and next_step(game, is_tracing: false) == edge
  _ = game.send(dot(226, 133, :fine))
  expect game.suspects.size <= 150 and next_step(game, is_tracing: false) == edge
  _ = game.send(dot(224, 133, :broad))
  expect next_step(game, is_tracing: false)
    == "Zoom in, and tap the machine whose view matches the reply."
}

test "the display speaks of a tracing after any page, until there's too little paper to draw" {
  var game = Courtship(42)
  slide = "Slide the tracing until it fits. Choose a nib to draw."
  _ = game.send(dot(224, 125, :broad))
  for _ in 0..20 {
    expect next_step(game, is_tracing: true) == slide
    if game.paper > 1_500 { _ = game.dial(Spot { x: 225, y: 133 }) }
  }

  _ = game.send(Drawing.of(helpers.fine_dabs(game.paper - 600)))
  expect next_step(game, is_tracing: true) == "Too little paper to draw. You have one last call."
}

test "the count of what's left to try goes by the crosses on blushing machines alone" {
  var game = Courtship(7)
  (admirer, stranger) = (Spot { x: 266, y: 46 }, Spot { x: 60, y: 100 })
  (one, both) = (Set.of([stranger]), Set.of([stranger, admirer]))
  expect gossip(game, crosses: both) == "40,000 fax machines. One is in love with yours."
  _ = game.dial(Spot { x: 61, y: 100 })
  expect gossip(game, crosses: both) == "39,998 machines are still blushing. 39,996 left to try."

  _ = game.send(dot(admirer.x - 3, admirer.y - 3, :fine))
  _ = game.send(dot(admirer.x + 3, admirer.y + 3, :fine))
  expect gossip(game, crosses: one) == "Only one machine is still blushing."
  expect gossip(game, crosses: both) == "Only one machine is still blushing. 0 left to try."
}
