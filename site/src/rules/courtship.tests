import ./helpers { dot }

fn Courtship.stranger(self) -> Spot {
  @floor.machines().first_where(spot => spot != @admirer and spot != @home)
    else panic("no machines")
}

test "the seed sets the sweetheart" {
  expect Courtship(5).admirer == Courtship(5).admirer
  expect Set.of(List.filled_by(20, seed => Courtship(seed).admirer)).size == 20
}

test "the admirer sees a few dozen desks, and its own in the middle" (seed: Int) {
  var courtship = Courtship(seed)
  reply =
    courtship.send(dot(courtship.admirer.x, courtship.admirer.y, :fine)) else panic("no reply")
  expect reply.is_viewer_lit() and reply.lit_count() == 1 and reply.desk_count() >= 36
  expect courtship.paper == 29_699
}

test "twenty wrong numbers use up the roll, and then it's too late" {
  var courtship = Courtship(1)
  stranger = courtship.stranger()
  for _ in 0..20 {
    expect courtship.revealed() is none
    expect courtship.dial(stranger) == :lunch_menu
  }

  expect courtship.stage == :out_of_paper and courtship.revealed() == courtship.admirer
  expect courtship.dial(courtship.admirer) == :no_answer
}

test "a roll that's too short to draw on still allows a last call" {
  var courtship = Courtship(1)
  while courtship.send(dot(0, 0, :fine)) is not none {}
  expect courtship.exchanges.size == 99 and courtship.paper == 201
  expect courtship.dial(courtship.admirer) == :sweetheart
}

test "a menu is filed under the number dialed, and the last one takes what's left" {
  var courtship = Courtship(1)
  stranger = courtship.stranger()
  _ = courtship.send(dot(0, 0, :fine))
  while courtship.dial(stranger) == :lunch_menu {}
  expect courtship.exchanges.size == 21 and courtship.exchanges[0] is :letter(_, _)
  expect courtship.exchanges[1] == :wrong_number(stranger, 1_500)
  expect courtship.exchanges[20] == :wrong_number(stranger, 1_199)
}

test "your own number and an aisle cost nothing" {
  var courtship = Courtship(1)
  expect courtship.dial(courtship.home) == :no_answer
  expect courtship.dial(Spot { x: 0, y: 0 }) == :no_answer
  expect courtship.paper == roll_length
}

test "the gossip keeps the machines that saw light if the admirer did, and otherwise the rest" {
  var courtship = Courtship(7)
  Spot { x, y } = courtship.admirer
  expect courtship.suspects.size == 39_999

  _ = courtship.send(dot(x, y, :fine))
  expect courtship.suspects.size == courtship.introduction().desk_count()
  _ = courtship.send(dot(x + 4, y, :fine))
  expect courtship.suspects.all(spot => x - 3 <= spot.x <= x)

  expect courtship.suspects.has(Spot { x: x - 1, y })
  _ = courtship.dial(Spot { x: x - 1, y })
  expect not courtship.suspects.has(Spot { x: x - 1, y })
}

// One floor wouldn't do, since an admirer that's near a wall can hide a leak on that side.
test "a dark reply rules out only the machines that would have seen the drawing" {
  var courtship = Courtship(each(1..=7))
  Spot { x, y } = courtship.floor.machines()[20_000]
  expect courtship.send(dot(x, y, :fine)) is some(reply) and not reply.has_light()
  expect courtship.suspects == courtship.floor.machines().filter(
    spot => spot != courtship.home and not (x - 3 <= spot.x <= x + 3 and y - 3 <= spot.y <= y + 3)
  )
}
