// What the gauge says of the cell under the pointer.
import test_tabs { css, wait }
import ./helpers { drag, ground_at, number_in, open_at_first_moment, open_map, point_at, text_of }

with test_tabs

test "at the first moment, the gauge reads a hill and new marsh, and nothing off the map" {
  set_time_limit(6m)
  tab = open_at_first_moment()
  expect text_of(tab, ".calendar small") == "1,616 m³/s, autumn low water"
  tab.hover("Pause")
  wait(100ms)
  expect text_of(tab, ".gauge h2") == "Every cell is a fork"

  expect ground_at(tab, 10.0, 10.0) == "Hillside, 9.1 m high"
  expect text_of(tab, ".gauge p") == "No river water reaches here."
  expect ground_at(tab, 73.0, 41.0) == "Marsh, new this year"
  expect text_of(tab, ".gauge p") == "8,215 L/s in = 675 + 4,134 + 3,406 out"
}

test "the gauge reads the cell under the pointer, and its branches add up" {
  set_time_limit(6m)
  tab = open_map()
  tab.click("Measure")
  drag(tab, (104.0, 20.0), (104.0, 14.0))
  wait(100ms)
  expect tab.texts(css(".gauge h2")) == ["Marsh, 30 years old"]
  expect tab.texts(css(".gauge p")) == ["No river water reaches here."]

  point_at(tab, 81.0, 12.0)
  wait(100ms)
  expect tab.texts(css(".gauge h2")) == ["Water, 3.5 m deep"]
  sum = tab.texts(css(".gauge p"))[0]
  (entering, some(leaving)) = sum.cut_text(" = ") else panic("expected a sum")
  branches = leaving.split_text(" + ").list().map(text => number_in(text))
  expect branches.size > 1 and branches.sum() == number_in(entering)
  expect tab.count(css(".gauge line")) == branches.size
}

test "the keyboard can read a single cell that the mouse can" {
  set_time_limit(6m)
  tab = open_map()
  tab.click("Pause")
  drag(tab, (81.0, 58.888), (81.0, 58.888))
  expect ground_at(tab, 81.0, 58.888) == "Embankment"

  tab.hover("Pause")
  var seen = List<Text>()
  for _ in 0..4 {
    tab.press_in(css("canvas"), "right")
    wait(100ms)
    seen.extend(tab.texts(css(".gauge h2")))
  }

  expect seen.has("Embankment")
}
