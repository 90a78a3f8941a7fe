import ../rules/glimpse { Sight }

fn lit_at(positions: [Int]) -> Glimpse {
  Glimpse { sights: List.filled_by(49, k => if positions.has(k) { Sight.lit } else { Sight.dark }) }
}

test "a note says where the light is" {
  expect cover_note(lit_at([5, 6, 13]), 0).starts_with("A light, up to the right!")
  expect cover_note(lit_at([0, 21, 42]), 0).starts_with("A light, just to the left!")
  expect cover_note(lit_at([42, 48]), 0).starts_with("A light, just below me!")
  expect cover_note(lit_at([0, 48]), 0).starts_with("A light, going right past me!")
}

test "a note suits how much is lit" (turn: Int) {
  expect in_the_dark.has(cover_note(lit_at([]), turn))
  expect on_the_edge.has(cover_note(lit_at([24]), turn))
  expect in_the_thick.has(cover_note(lit_at(List.filled_by(49, k => k)), turn))
}
