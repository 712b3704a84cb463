// What the browser keeps, for a reload and for other tabs.
import random
import test_tabs { BrowserTab, becomes_true, css, open_blank_tab, wait }
import ./helpers {
  arrive, drag, draw_the_cut, draw_the_wall, is_waiting, leave_for_new_bay, listed,
  open_at_first_moment, open_panel, send_barge,
}

with test_tabs

fn open_with_wall() -> BrowserTab {
  tab = open_at_first_moment()
  draw_the_wall(tab)
  wait(100ms)
  tab
}

// Each work is told from the rest by how far east it is.
fn kept_places(tab: BrowserTab) -> List<Int> {
  text = tab.stored(:local, key) else return []
  plan = Experiment.from_text(text) else panic("what's kept is damaged")
  plan.works.map(work => work.parts[0].from.x.round().to_int_clamped())
}

// A tab's works, and the step at which they were last changed.
data Version { places: List<Int> = [], step: Int = -1 }

test "a reload in play comes back paused at the same moment, even if it's reloaded on the way" {
  set_time_limit(6m)
  tab = open_at_first_moment()
  draw_the_wall(tab)
  tab.click("Fast")
  wait(3300ms)
  before = tab.texts(css(".calendar, .budget"))
  tab.reload()
  expect becomes_true(1s, () => is_waiting(tab))
  wait(200ms)
  tab.reload()
  arrive(tab)
  expect tab.texts(css(".calendar, .budget")) == before and listed(tab) == ["Embankment Year 1"]
  expect tab.browser_messages().is_empty()
}

test "each tab keeps its own experiment, and a new one takes up the works that changed last" {
  set_time_limit(6m)
  first = open_at_first_moment()
  second = open_at_first_moment()
  draw_the_wall(first)
  wait(100ms)
  second.click("New bay")
  wait(100ms)
  draw_the_cut(second)
  wait(100ms)
  first.reload()
  expect listed(first) == ["Embankment Year 1"] and first.is_visible("Bay 1")

  first.close()
  second.reload()
  second.close()
  third = open_panel()
  expect listed(third) == ["Cut Year 1"] and third.is_visible("Bay 2")
  third.click("Undo")
  wait(100ms)
  fourth = open_panel()
  expect fourth.is_visible("Bay 1") and fourth.attribute("Play", "aria-pressed") == "true"
}

test "a second tab that's left alone, paused or playing, doesn't replace the first one's barges" {
  set_time_limit(10m)
  first = open_with_wall()
  second = open_panel()
  expect listed(second) == ["Embankment Year 1"]
  second.click(each("Pause", "Play"))
  for x in [30.0, 50.0, 70.0, 90.0] { send_barge(first, x, 90.0) }
  all_five = listed(first)
  first.close()
  wait(1100ms)
  second.close()
  expect all_five.size == 5 and listed(open_panel()) == all_five
}

test "a new bay gives up the works that are kept, unless another open tab has them" {
  set_time_limit(10m)
  first = open_with_wall()
  second = open_panel()
  leave_for_new_bay(second)
  second.close()
  third = open_panel()
  expect listed(third) == ["Embankment Year 1"]

  // The last tab that has them gives them up, though it didn't draw them.
  first.close()
  leave_for_new_bay(third)
  expect listed(open_panel()).is_empty()
}

test "whatever is done in three tabs, the newest works that haven't been given up are kept" {
  set_time_limit(20m)
  var chance = random.new(each(1, 2)), tabs = List<(BrowserTab, Version)>(), newest = Version {}
  onlooker = open_blank_tab()
  for step in 0..40 {
    if tabs.is_empty() or (tabs.size < 3 and chance.below(3) == 0) {
      tabs.push((open_panel(), newest))
    }

    k = chance.below(tabs.size)
    (tab, before) = copy tabs[k]
    var places = copy before.places
    match chance.below(8) {
      0 | 1 | 2 => {
        places.push(20 + step * 3)
        drag(tab, (F64(20 + step * 3), 100.0), (F64(20 + step * 3), 102.0))
      }
      3 => if places.pop() is not none { tab.click("Undo") }
      4 => if not places.is_empty() {
        places.clear()
        leave_for_new_bay(tab)
      }
      5 => tab.click("Play")
      6 => tab.reload()
      else => tabs.remove(k).0.close()
    }

    if places != before.places {
      tabs[k].1 = if places.is_empty() { Version {} } else { Version { places, step } }
      if before == newest { newest = Version {} }
    }

    for (_, version) in tabs {
      if version.step > newest.step { newest = version }
    }

    wait(1100ms)
    expect kept_places(onlooker) == newest.places
    for (open, version) in tabs { expect listed(open).size == version.places.size }
  }
}
