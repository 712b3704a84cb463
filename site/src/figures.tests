// The panel's figures, and how they compare with those of the bay left alone.
import test_tabs { css, wait }
import ./helpers {
  bar_of, chart_points, delivered, drag, draw_the_wall, ground_at, homes, homes_in, is_marked_as,
  listed, lost, marsh, news_until, number_in, on_the_bed, open_at_first_moment, open_at_year,
  open_panel, other_loss, play_to, send_barge, take_back, text_of, word_for,
}

with test_tabs

test "the panel's sediment adds up, and its calendar follows the pace" {
  set_time_limit(6m)
  tab = open_panel()
  expect tab.is_visible("Year 1") and tab.has_text(css(".calendar"), "autumn low water")
  tab.click("Fast")
  wait(1300ms)
  tab.click("Pause")
  expect tab.is_visible("Year 2") and tab.has_text(css(".calendar"), "spring flood")

  liters = tab.texts(css(".budget span")).map(text => number_in(text))
  [total, on_bed, in_water, offshore] = liters else panic("expected four figures")
  expect total == on_bed + in_water + offshore and on_bed > in_water > offshore > 0
  expect 1000 < number_in(marsh(tab)) < 3000

  shown = tab.screen()
  wait(1s)
  expect tab.screen() == shown
}

test "a wall is compared with the bay left alone, and the switch shows either" {
  set_time_limit(20m)
  tab = open_at_first_moment()
  draw_the_wall(tab)
  play_to(tab, 6)
  expect homes_in(tab, "Reedham") == "0 vs 13" and homes(tab) == "47 homes vs 60"
  expect marsh(tab) == "734 ha vs 2,018"
  expect lost(tab) == "12,382,684 L" and other_loss(tab) == "left alone, 103,976,205 L"
  expect chart_points(tab, "polyline").last() == "100,0"
  expect chart_points(tab, "polygon")[6..] == ["100,63.6", "100,100"]

  tab.press("a")
  drag(tab, (120.0, 87.0), (145.0, 87.0))
  expect tab.is_visible("The bay left alone") and listed(tab) == ["Embankment Year 1"]
  expect ground_at(tab, 124.0, 40.0).starts_with("Water")
  expect tab.count(css(".name.drowned")) == 0 and homes_in(tab, "Reedham") == "0 vs 13"
  expect word_for(tab, "Reedham") == "sinking" and bar_of(tab, "Reedham") == "13 of 14 homes"
  expect tab.count(css("li.drowned")) == 0
  expect homes(tab) == "47 homes vs 60"
  expect on_the_bed(tab) == "42,491,831,683 L" and delivered(tab) == "42,892,824,843 L"
  expect lost(tab) == "103,976,205 L" and other_loss(tab) == "with your works, 12,382,684 L"

  tab.click("Show the bay left alone")
  expect ground_at(tab, 124.0, 40.0) == "Embankment" and not tab.is_visible("The bay left alone")
  expect text_of(tab, ".name.drowned") == "Reedham"
  expect word_for(tab, "Reedham") == "drowned" and bar_of(tab, "Reedham") == "0 of 14 homes"
  expect tab.count(css("li.drowned")) == 1
  expect on_the_bed(tab) == "42,568,304,032 L" and delivered(tab) == "42,892,824,843 L"
}

test "a wall isn't counted as marsh" {
  set_time_limit(10m)
  tab = open_at_first_moment()
  draw_the_wall(tab)
  play_to(tab, 5)
  expect marsh(tab) == "732 ha vs 1,939" and on_the_bed(tab) == "39,459,966,839 L"
  expect word_for(tab, "Reedham") == "drowned" and bar_of(tab, "Reedham") == "0 of 14 homes"
}

test "two walls across the bay cost it most of its homes and marsh by Year 12" {
  set_time_limit(20m)
  tab = open_at_first_moment()
  draw_the_wall(tab)
  drag(tab, (1.5, 60.0), (157.5, 60.0))
  play_to(tab, 12)
  expect homes(tab) == "21 homes vs 56" and marsh(tab) == "500 ha vs 2,827"
  expect on_the_bed(tab) == "58,850,843,307 L" and lost(tab) == "1,472,510,045 L"
}

test "Saltwick is too high as soon as it's built over, before it has lost a home" {
  set_time_limit(6m)
  tab = open_at_first_moment()
  for y in [75.0, 76.5, 78.0, 79.5, 81.0] { drag(tab, (44.0, y), (58.0, y)) }
  wait(100ms)
  expect word_for(tab, "Saltwick") == "too high" and homes_in(tab, "Saltwick") == "13 vs 13"
  expect is_marked_as(tab, "Saltwick", "too_high") and text_of(tab, ".pin small") == "too high"

  play_to(tab, 2)
  expect word_for(tab, "Saltwick") == "too high" and homes_in(tab, "Saltwick") == "2 vs 13"
}

test "Saltwick is too high under twenty barges or sixteen, and gains by eight" {
  set_time_limit(45m)
  tab = open_at_year(41)
  for _ in 0..20 { send_barge(tab, 51.0, 78.0) }
  expect word_for(tab, "Saltwick") == "too high" and homes_in(tab, "Saltwick") == "10 vs 10"

  told = news_until(tab, 42).filter(line => line.contains("Saltwick"))
  expect told == ["Saltwick is too high for marsh, and its last family has left."]
  expect word_for(tab, "Saltwick") == "too high" and homes_in(tab, "Saltwick").starts_with("0 vs")
  expect is_marked_as(tab, "Saltwick", "too_high") and text_of(tab, ".pin small") == "too high"
  tab.press("a")
  expect word_for(tab, "Saltwick") != "too high" and tab.count(css(".too_high, .pin small")) == 0
  tab.press("a")

  expect not news_until(tab, 61).any(line => line.contains("Saltwick has drowned"))
  expect word_for(tab, "Saltwick") == "sinking" and homes_in(tab, "Saltwick").starts_with("12 vs")

  take_back(tab, 4)
  play_to(tab, 42)
  expect word_for(tab, "Saltwick") == "too high" and homes_in(tab, "Saltwick").starts_with("2 vs")

  take_back(tab, 8)
  play_to(tab, 42)
  expect word_for(tab, "Saltwick") == "gaining" and homes_in(tab, "Saltwick").starts_with("12 vs")
}
