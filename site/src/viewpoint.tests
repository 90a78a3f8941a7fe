import test_tabs { wait }
import ./tabs { canvas, card_number }
import ./visits { open_gpu_tab }

with test_tabs

test "the camera takes its time to pull back, unless the browser asks for reduced motion" {
  set_time_limit(8m)
  is_reduced = each(false, true)
  tab = open_gpu_tab(42, has_reduced_motion: is_reduced)
  wait(500ms)
  expect tab.is_disabled("Zoom out") == is_reduced
}

test "with reduced motion, Enter zooms in at once, so the next can pick" {
  set_time_limit(8m)
  tab = open_gpu_tab(42, has_reduced_motion: true)
  wait(500ms)
  tab.press_in(canvas, "enter")
  wait(300ms)
  tab.press("enter")
  expect card_number(tab) == "Ext. 20009"
}
