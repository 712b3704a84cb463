// The list of works, and the ways to take one out of it.
import random
import test_tabs { BrowserTab, css, wait }
import ./helpers {
  arrive, click, draw_the_cut, draw_the_wall, draw_walls, figures, ground_at, hold, homes, listed,
  marsh, on_the_bed, open_at_first_moment, play_the_wall_and_the_cut, play_to, point_at, return_to,
  year_shown,
}

with test_tabs

const first_cross = "Remove work 1: Embankment, Year 1"

type Gesture = clicks_on_cross | clicks_on_undo | key_on_cross | key_on_undo | shortcut

// Returns how many works the student meant to remove.
fn perform(tab: BrowserTab, gesture: Gesture, edit chance: random.Rng) -> Int {
  times = 2 + chance.below(2)
  if gesture is :clicks_on_cross | :clicks_on_undo {
    // Where a long list is scrolled to its end, it's the row above that takes a removed one's
    // place.
    row = [1, listed(tab).size][chance.below(2)]
    tab.hover(
      if gesture == :clicks_on_undo { "Undo" } else { "Remove work {row}: Embankment, Year 1" }
    )
    gap = [60ms, 150ms, 450ms, 1s][chance.below(4)]
    for _ in 0..times {
      click(tab)
      wait(gap)
    }

    return if gesture == :clicks_on_cross and gap < 1s { 1 } else { times }
  }

  tab.focus(if gesture == :key_on_undo { "Undo" } else { first_cross })
  keys: List<Str> = if gesture == :shortcut {
    ["ctrl", "z"]
  } else {
    [["enter", "space"][chance.below(2)]]
  }

  for _ in 0..times {
    hold(tab, keys, [0, 1, 12][chance.below(3)])
    wait(100ms)
  }

  times
}

test "a work is marked when it's pointed at or focused, and a later one goes without a trace" {
  set_time_limit(6m)
  tab = open_at_first_moment()
  play_to(tab, 2)
  draw_the_cut(tab)
  return_to(tab, 1)
  draw_the_wall(tab)
  expect listed(tab) == ["Embankment Year 1", "Cut Year 2"] and tab.count(css(".marked")) == 0
  tab.hover(css(".notebook li", text: "Embankment Year 1"))
  expect tab.count(css(".marked .embankment")) == 1 and tab.count(css(".marked")) == 1
  tab.hover("Pause")
  tab.focus("Remove work 2: Cut, Year 2")
  expect tab.count(css(".marked .cut")) == 1 and tab.count(css(".marked")) == 1

  // Undo takes the one that was drawn last, though it's the first in time.
  tab.press("ctrl+z")
  expect listed(tab) == ["Cut Year 2"] and tab.count(css(".marked")) == 0

  // The cut hasn't begun, so the bay plays on.
  tab.click("Play")
  wait(200ms)
  tab.press_in("Remove work 1: Cut, Year 2", "enter")
  expect listed(tab).is_empty() and tab.attribute("Play", "aria-pressed") == "true"
  expect tab.count(css(".traces path")) == 0 and tab.is_disabled("Undo")
}

test "undo in the middle of a drag takes all of it, and the rest draws nothing" {
  set_time_limit(6m)
  tab = open_at_first_moment()
  untouched = figures(tab)
  point_at(tab, 30.0, 40.0)
  tab.pointer_down()
  point_at(tab, 60.0, 40.0)
  tab.press("ctrl+z")
  wait(100ms)
  point_at(tab, 90.0, 40.0)
  tab.pointer_up()
  expect listed(tab).is_empty() and figures(tab) == untouched
}

test "undo takes back the cut and then the wall, and leaves the bay as if it had had neither" {
  set_time_limit(20m)
  tab = play_the_wall_and_the_cut()
  tab.press("a")
  tab.click("Undo")
  arrive(tab)
  tab.press("a")
  expect ground_at(tab, 124.0, 40.0) == "Embankment"
  expect year_shown(tab) == "Year 3" and on_the_bed(tab) == "33,242,308,110 L"

  tab.press("a")
  tab.press("ctrl+z")
  arrive(tab)
  expect year_shown(tab) == "Year 1" and listed(tab).is_empty() and marsh(tab) == "1,812 ha"
  expect tab.count(css(".versus, .banner, .marsh polyline")) == 0
  untouched = figures(tab)
  tab.press("ctrl+z")
  expect figures(tab) == untouched

  play_to(tab, 11)
  expect homes(tab) == "56 homes" and marsh(tab) == "2,684 ha"
}

test "a double click on a cross removes one work, and so does holding Ctrl+Z" {
  set_time_limit(6m)
  tab = open_at_first_moment()
  draw_walls(tab, 5)
  tab.hover(first_cross)
  click(tab)
  wait(150ms)
  click(tab)
  expect listed(tab).size == 4

  hold(tab, ["ctrl", "z"], 20)
  expect listed(tab).size == 3
  for _ in 0..2 { tab.press("ctrl+z") }
  expect listed(tab).size == 1
}

test "however works are removed, each press of a key or separate click takes just one" {
  set_time_limit(10m)
  tab = open_at_first_moment()
  var chance = random.new(1)
  draw_walls(tab, 14)
  for _ in 0..6 {
    for gesture in Gesture.all {
      wait(1s)
      meant = perform(tab, gesture, edit chance)
      expect (gesture, listed(tab).size) == (gesture, 14 - meant)
      draw_walls(tab, meant)
    }
  }
}
