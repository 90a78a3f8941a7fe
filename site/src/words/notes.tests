import ../rules/glimpse { Sight }

fn lit_at(positions: [Int]) -> Glimpse {
  Glimpse { sights: List.filled_by(49, k => if positions.has(k) { Sight.lit } else { Sight.dark }) }
}

test "a note says where the light is" {
  expect cover_note(lit_at([5, 6, 13]), 0).starts_with("A light, up to the right!")
  expect cover_note(lit_at([0, 21, 42]), 0).starts_with("A light, just to the left!")
  expect cover_note(lit_at([42, 48]), 0).starts_with("A light, just below me!")
  expect cover_note(lit_at([0, 48]), 0).starts_with("A light, going right past me!")
}

test "each of the eight neighbors is named for its own side" {
  // The admirer is at 24, and each row has seven places.
  expect [16, 17, 18, 23, 25, 30, 31, 32].map(k => bearing(lit_at([k]))) == [
    "up to the left", "just above me", "up to the right",
    "just to the left", "just to the right",
    "down to the left", "just below me", "down to the right",
  ]
}

test "the words fit the picture, and a gap isn't taken for a sleeper" {
  var all_awake = lit_at(List.filled_by(49, k => k))
  all_awake.sights[0] = :no_desk
  expect cover_note(all_awake, 0).starts_with("Oh! Everyone I can see is awake.")
  expect cover_note(lit_at([]), 0).starts_with("All dark here.")
  expect cover_note(lit_at([24]), 0).starts_with("You touched me.")
}

test "a note suits how much is lit" (turn: Int) {
  expect in_the_dark.has(cover_note(lit_at([]), turn))
  expect on_the_edge.has(cover_note(lit_at([24]), turn))
  expect in_the_thick.has(cover_note(lit_at(List.filled_by(49, k => k)), turn))
}

// Turn 8 is floor 7's second reply, and the first may have been lit.
test "the admirer doesn't deny the light that it has already seen" {
  expect not cover_note(lit_at([]), 8).contains("No light yet")
}

test "no note says that nothing has changed, since it's written from one picture" {
  lit = each<List<Int>>([], [24], [0], List.filled_by(49, k => k))
  note = cover_note(lit_at(lit), each(0..20))
  expect not ["Still ", " yet", " so far", "as before"].any(words => note.contains(words))
}
