// What pointers and keys build on the map. barges.tests has the barge.
import test_tabs { BrowserTab, css }
import ./helpers {
  color_at, drag, ground_at, listed, open_map, open_panel, pixel_of, point_at, run_of_arrows,
  watch_for,
}

with test_tabs

fn touch(tab: BrowserTab, x: F64, y: F64, finger: Int) {
  (across, down) = pixel_of(tab, x, y)
  tab.finger_down(css("canvas"), across, down, finger: finger)
}

test "a drag raises an embankment or makes a cut, even while paused" {
  set_time_limit(15m)
  tab = open_map()
  tab.click("Pause")
  drag(tab, (120.0, 87.0), (145.0, 87.0))
  watch_for(tab, 50ms)
  expect color_at(tab, 125.0, 87.0).is_embankment() and color_at(tab, 140.0, 87.0).is_embankment()

  tab.click("Cut")
  drag(tab, (140.0, 82.0), (140.0, 92.0))
  drag(tab, (104.0, 12.0), (104.0, 20.0))
  watch_for(tab, 50ms)
  expect color_at(tab, 125.0, 87.0).is_embankment() and color_at(tab, 140.0, 87.0).is_sea()
  expect not color_at(tab, 104.0, 14.0).is_old_marsh()

  tab.click("New bay")
  tab.click("Leave")
  watch_for(tab, 50ms)
  expect not color_at(tab, 125.0, 87.0).is_embankment()

  // This bay has no works to ask about.
  tab.reload()
  expect tab.browser_messages().is_empty()
}

test "the keyboard chooses a tool, moves it, and builds only while Shift is held" {
  set_time_limit(6m)
  tab = open_map()
  tab.press("c")
  expect tab.attribute("Cut", "aria-pressed") == "true"
  tab.press("e")
  for _ in 0..10 { tab.press_in(css("canvas"), "right") }
  for _ in 0..7 { tab.press_in(css("canvas"), "shift+down") }
  watch_for(tab, 50ms)
  expect color_at(tab, 89.5, 62.0).is_embankment() and not color_at(tab, 84.0, 59.0).is_embankment()
}

test "each drag, and each run of arrow keys, is listed as one work" {
  set_time_limit(6m)
  tab = open_panel()
  tab.click("Pause")
  expect tab.is_visible("Bay 1") and listed(tab).is_empty()
  drag(tab, (120.0, 87.0), (145.0, 87.0))
  tab.press("c")
  for _ in 0..2 { run_of_arrows(tab, "down") }

  // A drag that begins as a measurement doesn't join the work before it.
  tab.press("m")
  point_at(tab, 30.0, 90.0)
  tab.pointer_down()
  tab.press("c")
  point_at(tab, 40.0, 90.0)
  tab.pointer_up()
  expect listed(tab) == ["Embankment Year 1", "Cut Year 1", "Cut Year 1", "Cut Year 1"]
}

test "a hand that rests on the map builds no wall to the mouse" {
  set_time_limit(6m)
  tab = open_map()
  tab.click("Pause")
  touch(tab, 110.0, 87.0, 1)
  point_at(tab, 140.0, 87.0)
  tab.finger_up()
  expect ground_at(tab, 110.0, 87.0) == "Embankment"
  expect ground_at(tab, 125.0, 87.0).starts_with("Water")
}

test "a finger goes on building when another is lifted" {
  set_time_limit(6m)
  tab = open_map()
  tab.click("Pause")
  touch(tab, 30.0, 87.0, 1)
  touch(tab, 110.0, 87.0, 2)
  tab.finger_up(finger: 1)
  (across, down) = pixel_of(tab, 140.0, 87.0)
  tab.finger_move(css("canvas"), across, down, finger: 2)
  tab.finger_up(finger: 2)
  expect ground_at(tab, 125.0, 87.0) == "Embankment"
  expect ground_at(tab, 70.0, 87.0).starts_with("Water")
}
