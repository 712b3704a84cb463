// The list of works, and the ways to take one out of it.
import random
import test_tabs { BrowserTab, wait }
import ./helpers { click, draw_walls, hold, listed, open_at_first_moment }

with test_tabs

const first_cross = "Remove work 1: Embankment, Year 1"

test "a double click on a cross removes one work, and so does holding Ctrl+Z" {
  set_time_limit(6m)
  tab = open_at_first_moment()
  draw_walls(tab, 5)
  tab.hover(first_cross)
  click(tab)
  wait(150ms)
  click(tab)
  expect listed(tab).size == 4

  hold(tab, ["ctrl", "z"], 20)
  expect listed(tab).size == 3
  for _ in 0..2 { tab.press("ctrl+z") }
  expect listed(tab).size == 1
}

type Gesture = clicks_on_cross | clicks_on_undo | key_on_cross | key_on_undo | shortcut

// Returns how many works the student meant to remove.
fn perform(tab: BrowserTab, gesture: Gesture, edit chance: random.Rng) -> Int {
  times = 2 + chance.below(2)
  if gesture is :clicks_on_cross | :clicks_on_undo {
    // Where a long list is scrolled to its end, it's the row above that takes a removed one's
    // place.
    row = [1, listed(tab).size][chance.below(2)]
    tab.hover(
      if gesture == :clicks_on_undo { "Undo" } else { "Remove work {row}: Embankment, Year 1" }
    )
    gap = [60ms, 150ms, 450ms, 1s][chance.below(4)]
    for _ in 0..times {
      click(tab)
      wait(gap)
    }

    return if gesture == :clicks_on_cross and gap < 1s { 1 } else { times }
  }

  tab.focus(if gesture == :key_on_undo { "Undo" } else { first_cross })
  keys: List<Str> = if gesture == :shortcut {
    ["ctrl", "z"]
  } else {
    [["enter", "space"][chance.below(2)]]
  }

  for _ in 0..times {
    hold(tab, keys, [0, 1, 12][chance.below(3)])
    wait(100ms)
  }

  times
}

test "however works are removed, each press of a key or separate click takes just one" {
  set_time_limit(10m)
  tab = open_at_first_moment()
  var chance = random.new(1)
  draw_walls(tab, 14)
  for _ in 0..6 {
    for gesture in Gesture.all {
      wait(1s)
      meant = perform(tab, gesture, edit chance)
      expect (gesture, listed(tab).size) == (gesture, 14 - meant)
      draw_walls(tab, meant)
    }
  }
}

test "holding Enter on the new bay's button doesn't answer its question" {
  set_time_limit(6m)
  tab = open_at_first_moment()
  draw_walls(tab, 2)
  tab.focus("New bay")
  hold(tab, ["enter"], 9)
  expect listed(tab).size == 2
}
