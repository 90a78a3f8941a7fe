import test_tabs { BrowserTab, css, open_tab, wait }
import ./tabs { canvas, gossip, picture_count, roll, roll_and_pages }

with test_tabs

test "a reload keeps the correspondence, and doesn't refill the roll" {
  set_time_limit(8m)
  tab = open_tab("/?seed=7")
  tab.click("Doodle for me")
  wait(5s)
  paper = roll(tab)
  tab.reload()
  expect picture_count(tab) == 2 and roll(tab) == paper
}

type Turn = stroke | doodle | call | cupid_wins | go_upstairs

// With no GPU the camera stays at the player's own desk, where the keys are close enough to pick.
fn play(tab: BrowserTab, turn: Turn) {
  match turn {
    :stroke => draw_line(tab)
    :doodle => tab.click("Doodle for me")
    :call => {
      while not tab.is_visible("Dare to dial") {
        for key in ["up", "enter"] { tab.press_in(canvas, key) }
      }

      tab.click("Dare to dial")
    }
    :cupid_wins => {
      tab.click("Watch Cupid")
      wait(2m)
      tab.click("Roll it up")
    }
    :go_upstairs => for label in ["Keepsake", "Roll it up", "Next floor"] { tab.click(label) }
  }

  wait(4s)
}

fn draw_line(tab: BrowserTab) {
  tab.focus(canvas)
  tab.key_down("space")
  for _ in 0..9 { tab.press("right") }
  tab.key_up("space")
}

// The floor, the roll, the gossip and every page, with how many desks are lit.
fn game_shown(tab: BrowserTab) -> (List<Text>, Int) {
  (tab.texts(css("aside, .gossip")), tab.count(css(".desk.lit")))
}

test "a reload changes nothing, after any kind of turn, on a chosen floor or a random one" {
  set_time_limit(8m)
  tab = open_tab(each("/?seed=7", "/"))
  for turn in [Turn.call, :stroke, :doodle, :call, :cupid_wins, :go_upstairs, :stroke] {
    play(tab, turn)
    before = game_shown(tab)
    tab.reload()
    expect game_shown(tab) == before
  }
}

test "a stroke that was about to be sent is answered after a reload" {
  set_time_limit(8m)
  tab = open_tab("/?seed=7")
  draw_line(tab)
  tab.reload()
  expect picture_count(tab) == 2 and roll(tab) == "29.67 m"
}

test "a reload gives no paper back in the middle of a stroke, whoever has the pen" {
  set_time_limit(8m)
  tab = open_tab("/?seed=7")
  match each("keys", "finger", "Cupid") {
    "keys" => {
      tab.key_down("space")
      tab.press("right")
    }
    "finger" => {
      tab.finger_down(canvas, 100.0, 400.0)
      tab.finger_move(canvas, 500.0, 400.0)
    }
    else => {
      tab.click("Doodle for me")
      wait(2s)
    }
  }

  paper = roll(tab)
  expect paper != "30.00 m"
  tab.reload()
  expect roll(tab) == paper and picture_count(tab) == 2
}

test "a reload turns Sound on, and keeps a random floor only from its first move" {
  set_time_limit(8m)
  tab = open_tab("/")
  for has_moved in [false, true] {
    if has_moved { play(tab, :stroke) }
    tab.click("Sound")
    floor = tab.texts(css(".roll span:first-child"))
    tab.reload()
    expect (tab.texts(css(".roll span:first-child")) == floor) == has_moved
    expect tab.attribute("Sound", "aria-pressed") == "true"
  }
}

test "another floor or another tab starts afresh, and leaves the saved game alone" {
  set_time_limit(8m)
  tab = open_tab("/?seed=7")
  play(tab, :stroke)
  other = open_tab("/?seed=7")
  play(other, :call)
  expect roll(other) == "28.50 m"

  tab.visit("/?seed=9")
  expect tab.is_visible("Floor 9") and roll(tab) == "30.00 m"
  tab.visit("/?seed=7")
  expect roll(tab) == "29.67 m"
}

const saved_game = `{"seed":42,"moves":[{"drawing":[{"at":{"x":224,"y":125},"nib":"broad"}]},{"call":{"x":225,"y":133}}],"crosses":[{"x":226,"y":133}]}`

fn expect_saved_game(tab: BrowserTab) {
  expect tab.is_visible("Floor 42") and roll_and_pages(tab) == ("28.20 m", 3)
  expect gossip(tab) == "339 machines are still blushing. 338 left to try."
}

test "a saved game goes on unless the seed is another whole number, and isn't changed by a look" {
  set_time_limit(8m)
  tab = open_tab("/?seed=42")
  tab.store(:session, "game", saved_game)
  tab.reload()
  expect_saved_game(tab)
  tab.visit("/?seed=abc")
  expect_saved_game(tab)

  for floor in ["0", "-1"] {
    tab.visit("/?seed={floor}")
    expect tab.is_visible("Floor {floor}") and roll_and_pages(tab) == ("30.00 m", 1)
  }

  tab.visit("/")
  expect_saved_game(tab)
  expect tab.stored(:session, "game") == saved_game
}

test "the game goes on if what's saved can't be read, or nothing more can be saved" {
  set_time_limit(8m)
  tab = open_tab("/?seed=7")
  tab.store(:session, "game", `{"seed":7,"moves":[{"call":{"x":999,"y":0}}]}`)
  tab.reload()
  tab.set_storage_full(true)
  play(tab, :stroke)
  expect tab.screen().contains("Your changes couldn't be saved on this device.")
  expect picture_count(tab) == 2 and roll(tab) == "29.67 m"
}
