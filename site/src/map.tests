// What the map draws.
import test_tabs { BrowserTab, css, open_tab, wait }
import ./draw/egrets
import ./helpers {
  bar_of, color_at, drag, homes, number_in, open_map, pixel_of, point_at, watch_for, word_for,
}
import ./rules/setups { around_reedham }

with test_tabs

fn young_marsh_across(tab: BrowserTab, y: F64) -> Int {
  List
    .filled_by(10, k => color_at(tab, 45.0 + F64(k) * 6.0, y))
    .count(seen => seen.is_young_marsh())
}

fn dig_away_last_light(tab: BrowserTab) {
  tab.click("Cut")
  for y in [82.0, 84.5, 87.0, 89.5, 92.0] { drag(tab, (84.0, y), (98.0, y)) }
}

test "the first screen has the river, the sea, the hills, and marsh colored by its age" {
  set_time_limit(6m)
  tab = open_map()
  expect color_at(tab, 81.0, 12.0).is_river()
  expect color_at(tab, 110.0, 100.0).is_sea()
  expect color_at(tab, 110.0, 110.0).g < color_at(tab, 110.0, 50.0).g - 20
  expect color_at(tab, 40.0, 6.0).is_hill()
  expect color_at(tab, 73.0, 41.0).is_young_marsh()
  expect color_at(tab, 104.0, 14.0).is_old_marsh()
}

test "foam streaks the river, and egrets fly over its mouth" {
  set_time_limit(6m)
  tab = open_map()
  blues = List.filled_by(16, k => color_at(tab, 80.0 + F64(k) * 0.2, 11.0).b)
  expect blues.any(blue => blue > 120) and blues.any(blue => blue < 90)

  birds = egrets.flock(vec2(78, 28), 0.1).filter(bird => not bird.is_shadow)
  for bird in birds[..3] {
    expect color_at(tab, F64(bird.place.x), F64(bird.place.y)).b > 210
  }
}

test "in a dozen years open water becomes young marsh, the first marsh ages, and a bank breaks" {
  set_time_limit(15m)
  tab = open_map()
  first_green = color_at(tab, 73.0, 41.0).g
  expect young_marsh_across(tab, 54.0) == 0 and tab.count(css(".breach")) == 0

  tab.click("Fast")
  watch_for(tab, 23500ms)
  expect tab.is_visible("Year 13")
  expect young_marsh_across(tab, 54.0) >= 2
  expect color_at(tab, 73.0, 41.0).g < first_green - 30
  expect tab.count(css(".breach")) == 1
  expect tab.is_visible("The spring flood has broken through a bank.")
}

test "a pond is drawn calm and cloudy, and the gauge finds its water still" {
  set_time_limit(10m)
  tab = open_map()
  tab.click("Pause")
  corners = around_reedham.map(place => (place.x, place.y))
  for k in 1..4 { drag(tab, corners[k - 1], corners[k]) }
  tab.click("Measure")
  tab.click("Fast")
  point_at(tab, 126.0, 22.0)
  watch_for(tab, 2s)
  expect tab.texts(css(".gauge p")) == ["The river’s water lies still here."]

  // Foam or a spot would stand out from the rest, and the sea beyond the wall has cleared.
  reds = List.filled_by(24, k => color_at(tab, 100.0 + F64(k), 39.0).r)
  for k in 1..reds.size { expect (reds[k] - reds[k - 1]).abs() < 20 }
  expect reds.all(red => color_at(tab, 110.0, 48.0).r + 20 < red < 150)
}

test "the ground can be colored by its soil or its height, and the legend follows" {
  set_time_limit(6m)
  tab = open_map()
  expect tab.texts(css(".marks span")) == ["new", "3", "12", "27", "48", "75"]

  // The old marsh is mostly mud, which is dark brown.
  tab.click("Soil")
  watch_for(tab, 50ms)
  mud = color_at(tab, 104.0, 14.0)
  expect 130 > mud.r > mud.g > mud.b
  expect tab.texts(css(".marks span")) == ["all mud", "mostly sand"]

  // It stands clear of the water, which makes it leaf green.
  tab.click("Height")
  watch_for(tab, 50ms)
  high = color_at(tab, 104.0, 11.0)
  expect high.g > 130 > high.r > high.b
  expect tab.is_visible("Meters above the waterline")
}

test "the map follows the switch between the bays, even while paused" {
  set_time_limit(10m)
  tab = open_map()
  tab.click("Pause")
  drag(tab, (120.0, 87.0), (145.0, 87.0))
  wait(100ms)
  tab.press("a")
  watch_for(tab, 50ms)
  expect color_at(tab, 125.0, 87.0).is_sea()
  tab.press("a")
  watch_for(tab, 50ms)
  expect color_at(tab, 125.0, 87.0).is_embankment()
}

test "a village has houses and a name, and is shown as drowned once its island has gone" {
  set_time_limit(6m)
  tab = open_map()
  expect tab.texts(css(".name"))
    == ["Heron Rest", "Saltwick", "Last Light", "Oyster Bank", "Reedham"]
  expect homes(tab) == "60 homes"
  at_risk = number_in(bar_of(tab, "Last Light"))
  expect color_at(tab, 90.1, 87.1).is_roof()

  dig_away_last_light(tab)
  watch_for(tab, 2s)
  inside = color_at(tab, 90.1, 87.1)
  toward_wall = List.filled_by(6, k => color_at(tab, 90.1, 87.3 + F64(k) * 0.12))
  expect not inside.is_roof() and toward_wall.any(seen => seen.g < inside.g - 20)
  expect word_for(tab, "Last Light") == "drowned" and word_for(tab, "Oyster Bank") == "sinking"
  expect homes(tab) == "{60 - at_risk} homes vs 60"
  expect tab.is_visible("Last Light has drowned. New marsh would bring its people back.")
}

test "a village's name stands just below its island" {
  set_time_limit(6m)
  tab = open_map()
  (map, name) =
    (tab.bounding_box(css("canvas")), tab.bounding_box(css(".name", text: "Last Light")))
  (across, down) = pixel_of(tab, 91.0, 95.0)
  expect (name.x + name.width / 2.0 - map.x - across).abs() < 2.0
  expect (name.y + name.height / 2.0 - map.y - down).abs() < 4.0
}

test "the map comes back after the GPU is lost" {
  set_time_limit(15m)
  tab = open_map()
  tab.lose_gpu(missing_for: 1s)
  watch_for(tab, 3s)
  expect color_at(tab, 81.0, 12.0).is_river()
}

test "a browser with no GPU is told so" {
  set_time_limit(6m)
  expect open_tab("/").is_visible("This page needs a browser with WebGPU.")
}
