import test_tabs { BrowserTab, css, open_tab, role }
import ../floor_42 { admirer, beside_home, home }
import ../rules/helpers { fine_dabs }
import ../rules/journal { Move }
import ../tabs { dial_picked, open_game, pick, picture_count, roll, tip }

with test_tabs

const warning = "Last call: a wrong number ends the game."

// The machines in home's row, counted from the left.
fn stranger(number: Int) -> Spot {
  Spot { ..home, x: if number <= 6 { 137 + number } else { 138 + number } }
}

fn eighteen_menus() -> List<Move> { List.filled_by(18, k => Move.call(stranger(k + 1))) }

fn is_warned(tab: BrowserTab) -> Bool { tab.has_text(css(".dialer"), warning) }

test "the tip of Dare to dial gives the price of a menu" {
  set_time_limit(8m)
  tab = open_tab("/?seed=42")
  pick(tab, beside_home)
  expect tip(tab, "Dare to dial") == "A wrong number uses 1.50 m of paper."
}

test "a drawing that leaves 1.5 m brings the warning before it's sent" {
  set_time_limit(8m)
  tab = open_game(eighteen_menus())
  pick(tab, stranger(19))
  expect roll(tab) == "3.00 m" and not is_warned(tab)

  // The first square has a dab too.
  tab.key_down("space")
  for step in 0..399 {
    if step == 398 { expect not is_warned(tab) }
    tab.press(if step % 2 == 0 { "up" } else { "down" })
  }

  expect roll(tab) == "1.50 m" and picture_count(tab) == 1
  expect tab.texts(role(:alert)).has(warning)
  expect tab.attribute("Dare to dial", "aria-describedby") == "last-call"

  tab.key_up("space")
  dial_picked(tab)
  expect tab.is_visible("Out of paper. They were here all along.")
}

test "1,501 mm is enough for a menu, and then only machines that haven't been tried have the warning" {
  set_time_limit(8m)
  tab = open_game(eighteen_menus() + [:drawing(fine_dabs(1_199))])
  pick(tab, stranger(19))
  expect roll(tab) == "1.50 m" and not is_warned(tab)
  dial_picked(tab)
  expect tab.is_visible("Too little paper to draw. You have one last call.")

  var aim = stranger(19)
  for spot in [home] + List.filled_by(19, k => stranger(k + 1)) {
    pick(tab, spot, from: replace(edit aim, spot))
    expect tab.is_visible(if spot == home { "That's you." } else { "You have their menu." })
    expect not is_warned(tab)
  }

  for spot in [stranger(20), admirer] {
    pick(tab, spot, from: replace(edit aim, spot))
    expect is_warned(tab)
  }

  expect tab.is_visible("Ext. 29697")
  dial_picked(tab)
  expect tab.is_visible("Connected. Neither of you is going to hang up.")
}
