import shading { vec2 }
import test_tabs { BrowserTab, css, open_tab, role, wait }
import ./draw/egrets
import ./draw/framing { camera }
import ./helpers {
  bar_of, color_at, drag, draw_walls, ground_at, homes, listed, marsh, number_in,
  open_at_first_moment, open_map, open_panel, pixel_of, point_at, watch_for, word_for,
}

with test_tabs

test "the first screen has the river, the sea, the hills, and marsh colored by its age" {
  set_time_limit(6m)
  tab = open_map()
  expect color_at(tab, 81.0, 12.0).is_river()
  expect color_at(tab, 110.0, 100.0).is_sea()
  expect color_at(tab, 110.0, 110.0).g < color_at(tab, 110.0, 50.0).g - 20
  expect color_at(tab, 40.0, 6.0).is_hill()
  expect color_at(tab, 73.0, 41.0).is_young_marsh()
  expect color_at(tab, 104.0, 14.0).is_old_marsh()
}

test "the map comes back after the GPU is lost" {
  set_time_limit(15m)
  tab = open_map()
  tab.lose_gpu(missing_for: 1s)
  watch_for(tab, 3s)
  expect color_at(tab, 81.0, 12.0).is_river()
}

test "a browser with no GPU is told so" {
  set_time_limit(6m)
  expect open_tab("/").is_visible("This page needs a browser with WebGPU.")
}

test "a drag raises an embankment or cuts an opening, even while paused" {
  set_time_limit(15m)
  tab = open_map()
  tab.click("Pause")
  drag(tab, (120.0, 87.0), (145.0, 87.0))
  watch_for(tab, 50ms)
  expect color_at(tab, 125.0, 87.0).is_embankment() and color_at(tab, 140.0, 87.0).is_embankment()

  tab.click("Cut")
  drag(tab, (140.0, 82.0), (140.0, 92.0))
  drag(tab, (104.0, 12.0), (104.0, 20.0))
  watch_for(tab, 50ms)
  expect color_at(tab, 125.0, 87.0).is_embankment() and color_at(tab, 140.0, 87.0).is_sea()
  expect not color_at(tab, 104.0, 14.0).is_old_marsh()

  tab.click("New bay")
  tab.click("Leave")
  watch_for(tab, 50ms)
  expect not color_at(tab, 125.0, 87.0).is_embankment()

  // This bay has no works to ask about.
  tab.reload()
  expect tab.browser_messages().is_empty()
}

test "the keyboard chooses a tool, moves it, and builds only while Shift is held" {
  set_time_limit(6m)
  tab = open_map()
  tab.press("c")
  expect tab.attribute("Cut", "aria-pressed") == "true"
  tab.press("e")
  for _ in 0..10 { tab.press_in(css("canvas"), "right") }
  for _ in 0..7 { tab.press_in(css("canvas"), "shift+down") }
  watch_for(tab, 50ms)
  expect color_at(tab, 89.5, 62.0).is_embankment() and not color_at(tab, 84.0, 59.0).is_embankment()
}

test "the keyboard can read a single cell that the mouse can" {
  set_time_limit(6m)
  tab = open_map()
  tab.click("Pause")
  drag(tab, (81.0, 58.888), (81.0, 58.888))
  expect ground_at(tab, 81.0, 58.888) == "Embankment"

  tab.hover("Pause")
  var seen = List<Text>()
  for _ in 0..4 {
    tab.press_in(css("canvas"), "right")
    wait(100ms)
    seen.extend(tab.texts(css(".gauge h2")))
  }

  expect seen.has("Embankment")
}

test "a new bay asks first once something has been built, as does a reload that would lose it" {
  set_time_limit(15m)
  tab = open_map()
  tab.click("Pause")
  first_marsh = marsh(tab)
  tab.click("New bay")
  wait(100ms)
  expect marsh(tab) != first_marsh

  drag(tab, (120.0, 87.0), (145.0, 87.0))
  wait(100ms)
  tab.click("New bay")
  wait(100ms)
  expect tab.is_visible("Leave this bay?")
  tab.click("Stay")
  expect ground_at(tab, 125.0, 87.0) == "Embankment"

  warning = "This browser can’t keep your works. Save them as a file."
  expect not tab.is_visible(warning)
  tab.set_storage_full(true)
  drag(tab, (120.0, 97.0), (145.0, 97.0))
  wait(100ms)
  expect tab.is_visible(warning)
  tab.reload()
  expect tab.browser_messages() == ["Leave site?"]
}

fn touch(tab: BrowserTab, x: F64, y: F64, finger: Int) {
  (across, down) = pixel_of(tab, x, y)
  tab.finger_down(css("canvas"), across, down, finger: finger)
}

test "a hand that rests on the map builds no wall to the mouse" {
  set_time_limit(6m)
  tab = open_map()
  tab.click("Pause")
  touch(tab, 110.0, 87.0, 1)
  point_at(tab, 140.0, 87.0)
  tab.finger_up()
  expect ground_at(tab, 110.0, 87.0) == "Embankment"
  expect ground_at(tab, 125.0, 87.0).starts_with("Water")
}

test "a finger goes on building when another is lifted" {
  set_time_limit(6m)
  tab = open_map()
  tab.click("Pause")
  touch(tab, 30.0, 87.0, 1)
  touch(tab, 110.0, 87.0, 2)
  tab.finger_up(finger: 1)
  (across, down) = pixel_of(tab, 140.0, 87.0)
  tab.finger_move(css("canvas"), across, down, finger: 2)
  tab.finger_up(finger: 2)
  expect ground_at(tab, 125.0, 87.0) == "Embankment"
  expect ground_at(tab, 70.0, 87.0).starts_with("Water")
}

test "the panel's sediment adds up, and its calendar follows the pace" {
  set_time_limit(6m)
  tab = open_panel()
  expect tab.is_visible("Year 1") and tab.has_text(css(".calendar"), "autumn low water")
  tab.click("Fast")
  wait(1300ms)
  tab.click("Pause")
  expect tab.is_visible("Year 2") and tab.has_text(css(".calendar"), "spring flood")

  liters = tab.texts(css(".budget span")).map(text => number_in(text))
  [total, on_bed, in_water, offshore] = liters else panic("expected four figures")
  expect total == on_bed + in_water + offshore and on_bed > in_water > offshore > 0
  expect 1000 < number_in(marsh(tab)) < 3000

  shown = tab.screen()
  wait(1s)
  expect tab.screen() == shown
}

test "a village has houses and a name, and is shown as drowned once its island has gone" {
  set_time_limit(6m)
  tab = open_map()
  expect tab.texts(css(".name"))
    == ["Heron Rest", "Saltwick", "Last Light", "Oyster Bank", "Reedham"]
  expect homes(tab) == "60 homes"
  at_risk = number_in(bar_of(tab, "Last Light"))
  expect color_at(tab, 90.1, 87.1).is_roof()

  dig_away_last_light(tab)
  watch_for(tab, 2s)
  inside = color_at(tab, 90.1, 87.1)
  toward_wall = List.filled_by(6, k => color_at(tab, 90.1, 87.3 + F64(k) * 0.12))
  expect not inside.is_roof() and toward_wall.any(seen => seen.g < inside.g - 20)
  expect word_for(tab, "Last Light") == "drowned" and word_for(tab, "Oyster Bank") == "sinking"
  expect homes(tab) == "{60 - at_risk} homes vs 60"
  expect tab.is_visible("Last Light has drowned. New marsh would bring its people back.")
}

fn dig_away_last_light(tab: BrowserTab) {
  tab.click("Cut")
  for y in [82.0, 84.5, 87.0, 89.5, 92.0] { drag(tab, (84.0, y), (98.0, y)) }
}

test "in a dozen years open water becomes young marsh, the first marsh ages, and a bank breaks" {
  set_time_limit(15m)
  tab = open_map()
  first_green = color_at(tab, 73.0, 41.0).g
  expect young_marsh_across(tab, 54.0) == 0 and tab.count(css(".breach")) == 0

  tab.click("Fast")
  watch_for(tab, 23500ms)
  expect tab.is_visible("Year 13")
  expect young_marsh_across(tab, 54.0) >= 2
  expect color_at(tab, 73.0, 41.0).g < first_green - 30
  expect tab.count(css(".breach")) == 1
  expect tab.is_visible("The spring flood has broken through a bank.")
}

fn young_marsh_across(tab: BrowserTab, y: F64) -> Int {
  List
    .filled_by(10, k => color_at(tab, 45.0 + F64(k) * 6.0, y))
    .count(seen => seen.is_young_marsh())
}

test "the gauge reads the cell under the pointer, and its branches add up" {
  set_time_limit(6m)
  tab = open_map()
  tab.click("Measure")
  drag(tab, (104.0, 20.0), (104.0, 14.0))
  wait(100ms)
  expect tab.texts(css(".gauge h2")) == ["Marsh, 30 years old"]
  expect tab.texts(css(".gauge p")) == ["No river water reaches here."]

  point_at(tab, 81.0, 12.0)
  wait(100ms)
  expect tab.texts(css(".gauge h2")) == ["Water, 3.5 m deep"]
  sum = tab.texts(css(".gauge p"))[0]
  (entering, some(leaving)) = sum.cut_text(" = ") else panic("expected a sum")
  branches = leaving.split_text(" + ").list().map(text => number_in(text))
  expect branches.size > 1 and branches.sum() == number_in(entering)
  expect tab.count(css(".gauge line")) == branches.size
}

test "a pond is drawn calm and cloudy, and the gauge finds its water still" {
  set_time_limit(10m)
  tab = open_map()
  tab.click("Pause")
  corners = [(66.0, 8.0), (68.0, 42.0), (128.0, 42.0), (130.0, 8.0)]
  for k in 1..4 { drag(tab, corners[k - 1], corners[k]) }
  tab.click("Measure")
  tab.click("Fast")
  point_at(tab, 126.0, 22.0)
  watch_for(tab, 2s)
  expect tab.texts(css(".gauge p")) == ["The river’s water lies still here."]

  // Foam or a spot would stand out from the rest, and the sea beyond the wall has cleared.
  reds = List.filled_by(24, k => color_at(tab, 100.0 + F64(k), 39.0).r)
  for k in 1..reds.size { expect (reds[k] - reds[k - 1]).abs() < 20 }
  expect reds.all(red => color_at(tab, 110.0, 48.0).r + 20 < red < 150)
}

test "the ground can be colored by its soil or its height, and the legend follows" {
  set_time_limit(6m)
  tab = open_map()
  expect tab.texts(css(".marks span")) == ["new", "3", "12", "27", "48", "75"]

  // The old marsh is mostly mud, which is dark brown.
  tab.click("Soil")
  watch_for(tab, 50ms)
  mud = color_at(tab, 104.0, 14.0)
  expect 130 > mud.r > mud.g > mud.b
  expect tab.texts(css(".marks span")) == ["all mud", "mostly sand"]

  // It stands clear of the water, which makes it leaf green.
  tab.click("Height")
  watch_for(tab, 50ms)
  high = color_at(tab, 104.0, 11.0)
  expect high.g > 130 > high.r > high.b
  expect tab.is_visible("Meters above the waterline")
}

test "foam streaks the river, and egrets fly over its mouth" {
  set_time_limit(6m)
  tab = open_map()
  blues = List.filled_by(16, k => color_at(tab, 80.0 + F64(k) * 0.2, 11.0).b)
  expect blues.any(blue => blue > 120) and blues.any(blue => blue < 90)

  birds = egrets.flock(vec2(78, 28), 0.1).filter(bird => not bird.is_shadow)
  for bird in birds[..3] {
    expect color_at(tab, F64(bird.place.x), F64(bird.place.y)).b > 210
  }
}

test "the guide opens and closes, and the page fits a phone" {
  set_time_limit(6m)
  tab = open_panel()
  tab.click("How a delta works")
  expect tab.is_visible("Things to try") and tab.is_visible("Experiments")
  expect tab.is_visible("The barge") and tab.has_text(css(".guide .shortcuts"), "Barge")
  way_back = tab.bounding_box("Back to the bay")
  expect way_back.y + way_back.height <= 780.0
  tab.click("Back to the bay")
  expect not tab.is_visible("Things to try")

  tab.resize(360, 740)
  expect not tab.overflows_horizontally(css("html"))
  box = tab.bounding_box(css("canvas"))
  expect box.width > 330.0
  expect (box.width / box.height - F64(camera.size.x / camera.size.y)).abs() < 0.01
}

test "a village's name stands just below its island" {
  set_time_limit(6m)
  tab = open_map()
  (map, name) =
    (tab.bounding_box(css("canvas")), tab.bounding_box(css(".name", text: "Last Light")))
  (across, down) = pixel_of(tab, 91.0, 95.0)
  expect (name.x + name.width / 2.0 - map.x - across).abs() < 2.0
  expect (name.y + name.height / 2.0 - map.y - down).abs() < 4.0
}

test "the map and the whole panel fit 1280 by 800, however many works there are" {
  set_time_limit(6m)
  tab = open_at_first_moment()
  draw_walls(tab, 12)
  expect listed(tab).size == 12 and not tab.overflows_horizontally(css("html, aside"))
  (map, legend) = (tab.bounding_box(css("canvas")), tab.bounding_box(css(".legend")))
  expect map.x >= 0.0 and map.y >= 0.0 and map.width > 880.0 and legend.y + legend.height <= 800.0
  expect not map.overlaps(tab.bounding_box(css("aside")))
  footer = tab.bounding_box(css("aside footer"))
  expect footer.y + footer.height <= 800.0 and footer.height < 40.0
  expect tab.bounding_box(css(".notebook ol")).height > 80.0
  tools = tab.bounding_box(role(:group, "Tool"))
  expect tools.x + tools.width <= footer.x + footer.width and tools.height < 40.0
}
