import test_tabs { open_tab, wait }
import ./floor_42 { beside_home, the_line }
import ./tabs {
  aim_at, blushing, canvas, card_number, is_tracing, on_page, open_game, pick, roll, roll_and_pages,
}

with test_tabs

test "Escape hangs up a call that has just been dialed" {
  set_time_limit(8m)
  tab = open_tab("/?seed=42")
  pick(tab, beside_home)
  tab.click("Dare to dial")
  wait(1s)
  tab.press("escape")
  wait(2s)
  expect roll(tab) == "30.00 m"
}

test "Escape hangs up, wherever Tab has taken the focus" {
  set_time_limit(8m)
  tab = open_tab("/?seed=42")
  tab.press("right")
  for tabs in 0..10 {
    tab.press_in(canvas, "enter")
    tab.press_in("Dare to dial", "enter")
    for _ in 0..tabs { tab.press("shift+tab") }
    expect tab.is_visible("Ringing…")
    tab.press("escape")
    wait(3s)
    expect roll(tab) == "30.00 m" and not tab.is_visible("Hang up")
  }
}

test "Escape and closing the card put a tracing away, but during a call they only hang up" {
  set_time_limit(8m)
  tab = open_game([the_line()])
  aim_at(tab, beside_home)
  is_escape = each(true, false)
  tab.click(on_page(1, "Trace"))
  tab.click("Show this drawing again")
  tab.click("Dare to dial")
  for is_still_out in [true, false] {
    if is_escape { tab.press("escape") } else { tab.click("Hang up") }
    wait(3s)
    expect is_tracing(tab) == is_still_out and (card_number(tab) == "Ext. 37420") == is_still_out
    expect roll_and_pages(tab) == ("29.55 m", 2) and blushing(tab) == "1,155"
    expect tab.is_visible("Put this drawing to sleep")
  }
}

test "Escape puts a tracing away, wherever the focus is, and even while a tooltip shows" {
  set_time_limit(8m)
  tab = open_game([the_line()])
  aim_at(tab, beside_home)
  for target in [canvas, "Put away", "Dare to dial", "Felt", "Sound"] {
    tab.click(on_page(2, "Trace"))
    tab.focus(target)
    tab.hover(target)
    wait(1s)
    tab.press("escape")
    expect not is_tracing(tab)
  }
}

test "holding Escape down only hangs up" {
  set_time_limit(8m)
  tab = open_game([the_line()])
  aim_at(tab, beside_home)
  tab.click(on_page(2, "Trace"))
  tab.click("Dare to dial")
  tab.focus(canvas)
  tab.key_down("escape")
  tab.key_repeat("escape")
  expect is_tracing(tab) and tab.is_visible("Dare to dial")
  tab.key_up("escape")
  tab.press("escape")
  expect not is_tracing(tab)
}
