// What pointers and keys build on the map. barges.tests has the barge.
import test_tabs
import ./helpers { drag, listed, open_panel, point_at, run_of_arrows }

with test_tabs

test "each drag, and each run of arrow keys, is listed as one work" {
  set_time_limit(6m)
  tab = open_panel()
  tab.click("Pause")
  expect tab.is_visible("Bay 1") and listed(tab).is_empty()
  drag(tab, (120.0, 87.0), (145.0, 87.0))
  tab.press("c")
  for _ in 0..2 { run_of_arrows(tab, "down") }

  // A drag that begins as a measurement doesn't join the work before it.
  tab.press("m")
  point_at(tab, 30.0, 90.0)
  tab.pointer_down()
  tab.press("c")
  point_at(tab, 40.0, 90.0)
  tab.pointer_up()
  expect listed(tab) == ["Embankment Year 1", "Cut Year 1", "Cut Year 1", "Cut Year 1"]
}
