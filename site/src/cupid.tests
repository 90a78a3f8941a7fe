import test_tabs { BrowserTab, becomes_true, css, open_tab, wait }
import ./floor_42 { beside_home, to_and_fro }
import ./rules/helpers { fine_dabs }
import ./tabs {
  canvas, card_number, dish_count, gossip, open_game, pick, picture_count, roll, roll_and_pages,
  tap_pixel,
}

with test_tabs

test "Cupid plays a whole game" {
  set_time_limit(8m)
  tab = open_tab("/?seed=7")
  tab.click("Watch Cupid")
  expect becomes_true(3m, () => tab.is_visible("Our Correspondence"))
}

test "on floor 42, Cupid wins with six drawings and no menu" {
  set_time_limit(8m)
  tab = open_tab("/?seed=42")
  tab.click("Watch Cupid")
  expect becomes_true(3m, () => tab.is_visible("Our Correspondence"))
  expect gossip(tab) == "It was ext. 29697, in Lost Property." and roll(tab) == "24.73 m"
  expect tab.is_visible("6 drawings, 0 lunch menus, 5.27 m of paper")
}

test "Cupid can draw just one doodle, or be stopped partway through another" {
  set_time_limit(8m)
  tab = open_tab("/?seed=7")
  tab.click("Doodle for me")
  wait(20s)
  expect picture_count(tab) == 2

  tab.click("Watch Cupid")
  wait(2s)
  tab.click("Stop Cupid")
  wait(20s)
  expect picture_count(tab) == 3
}

test "stopping Cupid while its call rings leaves the game to the player" {
  set_time_limit(8m)
  tab = open_tab("/?seed=7")
  tab.click("Watch Cupid")
  expect becomes_true(3m, () => tab.is_visible("Ringing…"))
  tab.click("Stop Cupid")
  wait(20s)
  expect not tab.is_visible("Our Correspondence") and tab.is_visible("Watch Cupid")
}

test "whenever and however Cupid is stopped, it spends no more paper and makes no call" {
  set_time_limit(8m)
  tab = open_tab("/?seed=7")
  target = each("Stop Cupid", canvas)

  // Each turn is a little longer, so the stops fall in every part of a doodle and of a call.
  var calls_stopped = 0, turn = 0
  while calls_stopped < 3 {
    tab.click("Watch Cupid")
    wait(500ms + 700ms * (turn % 5))
    if tab.is_visible("Ringing…") { calls_stopped += 1 }
    tab.click(target)
    paper = roll(tab)
    wait(5s)
    expect roll(tab) == paper and tab.is_visible("Watch Cupid")
    turn += 1
  }
}

// After `to_and_fro`, Cupid's first move is to dial this wrong number.
fn wait_for_cupids_call(tab: BrowserTab) {
  tab.click("Watch Cupid")
  expect becomes_true(10s, () => tab.is_visible("Ringing…"))
  expect tab.is_visible("Ext. 01492")
}

fn expect_nothing_spent(tab: BrowserTab) {
  wait(10s)
  expect roll_and_pages(tab) == ("3.94 m", 2)
  expect tab.is_visible("Watch Cupid")
}

test "Escape or closing the card hangs up on Cupid, which only pays for a call that's left to ring" {
  set_time_limit(8m)
  tab = open_game([to_and_fro()])
  wait_for_cupids_call(tab)
  tab.press("escape")
  expect_nothing_spent(tab)

  wait_for_cupids_call(tab)
  tab.click("Hang up")
  expect_nothing_spent(tab)

  wait_for_cupids_call(tab)
  expect becomes_true(1m, () => tab.is_visible("Connected. Neither of you is going to hang up."))
  expect tab.is_visible("From: ext. 01492") and roll(tab) == "2.44 m"
}

test "Escape doesn't stop Cupid before its call rings" {
  set_time_limit(8m)
  tab = open_game([to_and_fro()])
  expect roll(tab) == "3.94 m"
  tab.click("Watch Cupid")
  wait(500ms)
  expect card_number(tab) is none
  tab.press_in(canvas, "escape")
  expect becomes_true(1m, () => tab.is_visible("Connected. Neither of you is going to hang up."))
  expect tab.is_visible("From: ext. 01492") and roll(tab) == "2.44 m"
}

// Returns whether `step` hung up. If it didn't, this does.
fn interrupt_call(tab: BrowserTab, after: Duration, step: fn()) -> Bool {
  wait_for_cupids_call(tab)
  wait(after)
  step()
  has_hung_up = not tab.is_visible("Ringing…")
  expect tab.is_visible("Stop Cupid") != has_hung_up
  if not has_hung_up { tab.click("Stop Cupid") }
  expect_nothing_spent(tab)
  has_hung_up
}

test "any button or key that ends Cupid's call stops Cupid, and no other does" {
  set_time_limit(16m)
  tab = open_game([to_and_fro()])
  tab.resize(1280, 1400)
  after = each(0s, 2s)
  var hang_ups = 0, buttons = 1, tried = 0
  while tried < buttons {
    has_hung_up = interrupt_call(tab, after, () => {
      boxes = tab.bounding_boxes(css("button"))
      buttons = boxes.size
      box = boxes[tried]
      tap_pixel(tab, box.x + box.width / 2.0, box.y + box.height / 2.0)
    })

    if has_hung_up { hang_ups += 1 }
    tried += 1
  }

  // These are "Stop Cupid", the button that closes the card, and each page's "Trace".
  expect hang_ups == 4

  for target in [canvas, "Sound", "Hang up"] {
    expect interrupt_call(tab, after, () => tab.press_in(target, "escape"))
  }

  for key in ["enter", "space", "x", "left", "+", "tab"] {
    expect interrupt_call(tab, after, () => tab.press_in(canvas, key)) == (key is "enter" | "space")
  }
}

test "Doodle for me hangs up the player's call, and can spend the last of the paper" {
  set_time_limit(8m)
  tab = open_game([:drawing(fine_dabs(29_300))])
  pick(tab, beside_home)
  tab.click("Dare to dial")
  tab.click("Doodle for me")
  wait(10s)
  expect dish_count(tab) == 0 and roll(tab) == "0.00 m"
}
