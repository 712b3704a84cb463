// The page as a whole: its guide, how it fits the screen, and README.md's example.
import test_tabs { css, role }
import ./draw/framing { camera }
import ./helpers {
  draw_walls, hold, homes, listed, lost, marsh, open_at_first_moment, open_panel, other_loss,
  play_to, text_of,
}

with test_tabs

test "the guide opens and closes, and the page fits a phone" {
  set_time_limit(6m)
  tab = open_panel()
  tab.click("How a delta works")
  expect tab.is_visible("Things to try") and tab.is_visible("Experiments")
  expect tab.is_visible("The barge") and tab.has_text(css(".guide .shortcuts"), "Barge")
  way_back = tab.bounding_box("Back to the bay")
  expect way_back.y + way_back.height <= 780.0
  tab.click("Back to the bay")
  expect not tab.is_visible("Things to try")

  tab.resize(360, 740)
  expect not tab.overflows_horizontally(css("html"))
  box = tab.bounding_box(css("canvas"))
  expect box.width > 330.0
  expect (box.width / box.height - F64(camera.size.x / camera.size.y)).abs() < 0.01
}

test "the map and the whole panel fit 1280 by 800, however many works there are" {
  set_time_limit(6m)
  tab = open_at_first_moment()
  draw_walls(tab, 12)
  expect listed(tab).size == 12 and not tab.overflows_horizontally(css("html, aside"))
  (map, legend) = (tab.bounding_box(css("canvas")), tab.bounding_box(css(".legend")))
  expect map.x >= 0.0 and map.y >= 0.0 and map.width > 880.0 and legend.y + legend.height <= 800.0
  expect not map.overlaps(tab.bounding_box(css("aside")))
  footer = tab.bounding_box(css("aside footer"))
  expect footer.y + footer.height <= 800.0 and footer.height < 40.0
  expect tab.bounding_box(css(".notebook ol")).height > 80.0
  tools = tab.bounding_box(role(:group, "Tool"))
  expect tools.x + tools.width <= footer.x + footer.width and tools.height < 40.0
}

test "README.md's example gives the figures that it says" {
  set_time_limit(20m)
  tab = open_at_first_moment()
  tab.click("Measure")
  tab.click(css("canvas"))
  tab.hover("Pause")
  tab.press("e")

  // A held key takes longer steps, which mustn't change the figures.
  is_held = each(true, false)
  tab.key_down("shift")
  for (arrow, presses) in [("left", 80), ("right", 160)] {
    if is_held {
      hold(tab, [arrow], presses / 2)
    } else {
      for _ in 0..presses { tab.press(arrow) }
    }
  }

  tab.key_up("shift")
  expect listed(tab) == ["Embankment Year 1"]
  play_to(tab, 8)
  expect homes(tab) == "32 homes vs 59" and marsh(tab) == "579 ha vs 2,253"
  expect lost(tab) == "7,145,103 L" and other_loss(tab) == "left alone, 157,007,298 L"
  expect text_of(tab, ".name.drowned") == "Heron Rest | Reedham"
}
