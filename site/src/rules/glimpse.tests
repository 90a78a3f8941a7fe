import ./helpers { dot, floor_of }

table mark(sight: Sight) -> Str {
  :no_desk => " "
  :dark    => "."
  :lit     => "#"
}

fn printed(glimpse: Glimpse) -> List<Text> {
  List.filled_by(7, row => List.filled_by(7, column => mark(glimpse.at(column, row))).join(""))
}

test "a dot up and to the right shows in the top right corner" {
  glimpse = Glimpse.from(Spot { x: 8, y: 8 }, floor_of(1), dot(11, 6, :felt))
  expect printed(glimpse)
    == ["... ###", ".... ##", "....###", ".....##", ".......", ".......", "......."]

  // The two gaps are furniture.
  expect [Spot { x: 8, y: 5 }, Spot { x: 9, y: 6 }].all(spot => not floor_of(1).has_machine(spot))
}

test "aisles and walls show no desks, even under the ink" {
  glimpse = Glimpse.from(Spot { x: 2, y: 2 }, floor_of(1), dot(2, 2, :broad))
  expect printed(glimpse)
    == ["       ", "       ", "       ", "   ####", "   ####", "    ###", "   ####"]
  expect not floor_of(1).has_machine(Spot { x: 2, y: 4 })
}
