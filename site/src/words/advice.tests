import ../rules/helpers { dot }
import ../rules/grid { Spot }

test "the gossip counts the machines that blush, and names nobody until the game is over" {
  var game = Courtship(7)
  admirer = Spot { x: 266, y: 46 }
  _ = game.dial(Spot { x: 60, y: 100 })
  expect gossip(game) == "39,998 machines are still blushing."

  // Only one machine can see both of these corners.
  _ = game.send(dot(admirer.x - 3, admirer.y - 3, :fine))
  _ = game.send(dot(admirer.x + 3, admirer.y + 3, :fine))
  expect gossip(game) == "Only one machine is still blushing."

  _ = game.dial(admirer)
  expect gossip(game) == "It was ext. 10303, in Accounts Receivable."
}
