test "the thoughtful player finishes, with no wrong numbers" (seed: Int) {
  var game = Courtship(seed)
  play(edit game)
  expect game.stage == :united
  expect game.exchanges.all(exchange => exchange is :letter(_, _))
}
