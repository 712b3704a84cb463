// The list of works, and the ways to take one out of it.
import test_tabs { BrowserTab, wait }
import ./app { drag }
import ./session { listed, open_at_first_moment }

with test_tabs

fn draw_walls(tab: BrowserTab, count: Int) {
  for k in 0..count {
    drag(tab, (20.0 + F64(k) * 9.0, 95.0), (20.0 + F64(k) * 9.0, 99.0))
  }

  wait(100ms)
}

// It's clicked where the pointer already is.
fn click(tab: BrowserTab) {
  tab.pointer_down()
  tab.pointer_up()
}

fn hold(tab: BrowserTab, keys: [Str], repeats: Int) {
  for key in keys { tab.key_down(key) }
  for _ in 0..repeats {
    wait(50ms)
    tab.key_repeat(keys[keys.size - 1])
  }

  for key in keys.reversed() { tab.key_up(key) }
}

const first_cross = "Remove work 1: Embankment, Year 1"

test "a double click on a cross removes one work, and so does holding Ctrl+Z" {
  set_time_limit(6m)
  tab = open_at_first_moment()
  draw_walls(tab, 5)
  tab.hover(first_cross)
  click(tab)
  wait(150ms)
  click(tab)
  expect listed(tab).size == 4

  hold(tab, ["ctrl", "z"], 20)
  expect listed(tab).size == 3
  for _ in 0..2 { tab.press("ctrl+z") }
  expect listed(tab).size == 1
}
