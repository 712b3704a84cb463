// Experiments, as a student runs them on the page.
import test_tabs { BrowserTab, css, wait }
import ./app { drag, open_panel, point_at }

with test_tabs

fn listed(tab: BrowserTab) -> List<Text> {
  wait(100ms)
  tab.texts(css(".notebook li"))
}

test "each drag, and each run of arrow keys, is listed as one work" {
  set_time_limit(6m)
  tab = open_panel()
  tab.click("Pause")
  expect tab.is_visible("Bay 1") and listed(tab).is_empty()
  drag(tab, (120.0, 87.0), (145.0, 87.0))
  tab.press("c")
  tab.focus(css("canvas"))
  for _ in 0..2 {
    tab.key_down("shift")
    for _ in 0..3 { tab.press("down") }
    tab.key_up("shift")
  }

  // A drag that begins as a measurement doesn't join the work before it.
  tab.press("m")
  point_at(tab, 30.0, 90.0)
  tab.pointer_down()
  tab.press("c")
  point_at(tab, 40.0, 90.0)
  tab.pointer_up()
  expect listed(tab) == ["Embankment Year 1", "Cut Year 1", "Cut Year 1", "Cut Year 1"]
}
