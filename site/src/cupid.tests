import test_tabs { BrowserTab, becomes_true, css, open_tab, wait }
import ./rules/journal { Journal }
import ./visits { restore, to_and_fro }

with test_tabs

test "Cupid plays a whole game" {
  set_time_limit(8m)
  tab = open_tab("/?seed=7")
  tab.click("Watch Cupid")
  expect becomes_true(3m, () => tab.is_visible("Our Correspondence"))
}

test "Cupid can draw just one doodle, or be stopped partway through another" {
  set_time_limit(8m)
  tab = open_tab("/?seed=7")
  tab.click("Doodle for me")
  wait(20s)
  expect tab.count(css(".scrap")) == 2

  tab.click("Watch Cupid")
  wait(2s)
  tab.click("Stop Cupid")
  wait(20s)
  expect tab.count(css(".scrap")) == 3
}

test "stopping Cupid while its call rings leaves the game to the player" {
  set_time_limit(8m)
  tab = open_tab("/?seed=7")
  tab.click("Watch Cupid")
  expect becomes_true(3m, () => tab.is_visible("Ringing…"))
  tab.click("Stop Cupid")
  wait(20s)
  expect not tab.is_visible("Our Correspondence") and tab.is_visible("Watch Cupid")
}

test "whenever and however Cupid is stopped, it spends no more paper and makes no call" {
  set_time_limit(8m)
  tab = open_tab("/?seed=7")
  target = each("Stop Cupid", css("canvas"))

  // Each turn is a little longer, so the stops fall in every part of a doodle and of a call.
  var calls_stopped = 0, turn = 0
  while calls_stopped < 3 {
    tab.click("Watch Cupid")
    wait(500ms + 700ms * (turn % 5))
    if tab.is_visible("Ringing…") { calls_stopped += 1 }
    tab.click(target)
    paper = tab.texts(css(".paper-left"))
    wait(5s)
    expect tab.texts(css(".paper-left")) == paper and tab.is_visible("Watch Cupid")
    turn += 1
  }
}

// Cupid's first move here is to dial ext. 01492, which is a wrong number.
fn open_short_of_paper() -> BrowserTab {
  tab = open_tab("/?seed=42")
  restore(tab, Journal { seed: 42, moves: [to_and_fro()] })
  tab
}

fn wait_for_cupids_call(tab: BrowserTab) {
  tab.click("Watch Cupid")
  expect becomes_true(10s, () => tab.is_visible("Ringing…"))
  expect tab.is_visible("Ext. 01492")
}

fn expect_nothing_spent(tab: BrowserTab) {
  wait(10s)
  expect tab.texts(css(".paper-left")) == ["3.94 m"] and tab.count(css("#pages li")) == 2
  expect tab.is_visible("Watch Cupid")
}

test "Escape or closing the card hangs up on Cupid, which only pays for a call that's left to ring" {
  set_time_limit(8m)
  tab = open_short_of_paper()
  wait_for_cupids_call(tab)
  tab.press("escape")
  expect_nothing_spent(tab)

  wait_for_cupids_call(tab)
  tab.click("Hang up")
  expect_nothing_spent(tab)

  wait_for_cupids_call(tab)
  expect becomes_true(1m, () => tab.is_visible("Connected. Neither of you is going to hang up."))
  expect tab.is_visible("From: ext. 01492") and tab.texts(css(".paper-left")) == ["2.44 m"]
}
