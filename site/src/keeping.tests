// What the browser keeps, when a student has several tabs.
import test_tabs { BrowserTab, wait }
import ./app { open_panel }
import ./session { draw_the_wall, listed, open_at_first_moment, send_barge }

with test_tabs

fn open_with_wall() -> BrowserTab {
  tab = open_at_first_moment()
  draw_the_wall(tab)
  wait(100ms)
  tab
}

fn leave_for_new_bay(tab: BrowserTab) {
  tab.click("New bay")
  tab.click("Leave")
  expect listed(tab).is_empty()
}

test "a second tab that's left alone, paused or playing, doesn't replace the first one's barges" {
  set_time_limit(10m)
  first = open_with_wall()
  second = open_panel()
  expect listed(second) == ["Embankment Year 1"]
  second.click(each("Pause", "Play"))
  for x in [30.0, 50.0, 70.0, 90.0] { send_barge(first, x, 90.0) }
  all_five = listed(first)
  first.close()
  wait(1100ms)
  second.close()
  expect all_five.size == 5 and listed(open_panel()) == all_five
}

test "a new bay gives up the works that are kept, unless another open tab has them" {
  set_time_limit(10m)
  first = open_with_wall()
  second = open_panel()
  leave_for_new_bay(second)
  second.close()
  third = open_panel()
  expect listed(third) == ["Embankment Year 1"]

  // The last tab that has them gives them up, though it didn't draw them.
  first.close()
  leave_for_new_bay(third)
  expect listed(open_panel()).is_empty()
}
