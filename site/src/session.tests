// Going back in time, and the waits that it takes.
import test_tabs { becomes_true, css, open_blank_tab, role, wait }
import vectors { vec2 }
import ./helpers {
  arrive, chart_points, drag, draw_the_cut, draw_the_wall, figures, ground_at, homes_in, is_waiting,
  listed, lost, marsh, open_at_first_moment, other_loss, pixel_of, play_to, return_to, text_of,
  year_shown,
}

with test_tabs

test "a later work is drawn faintly, and happens again, even after drawing in the past" {
  set_time_limit(6m)
  tab = open_at_first_moment()
  draw_the_wall(tab)
  at_first = figures(tab)
  play_to(tab, 2)
  draw_the_cut(tab)
  expect listed(tab) == ["Embankment Year 1", "Cut Year 2"] and tab.count(css(".to-come")) == 0

  // This is all by the keyboard.
  tab.press("g")
  expect tab.texts(role(:menuitem)) == ["1", "2"]
  tab.press("home")
  tab.press("enter")
  arrive(tab)
  expect figures(tab) == at_first and ground_at(tab, 124.0, 40.0) == "Embankment"
  faint = tab.bounding_box(css(".to-come .cut"))
  (map, (across, down)) = (tab.bounding_box(css("canvas")), pixel_of(tab, 124.0, 40.0))
  expect (faint.x + faint.width / 2.0 - map.x - across).abs() < 1.0
  expect (faint.y + faint.height / 2.0 - map.y - down).abs() < 1.0

  drag(tab, (30.0, 90.0), (40.0, 90.0))
  expect listed(tab) == ["Embankment Year 1", "Cut Year 1", "Cut Year 2"]
  play_to(tab, 2, pace: "Play")
  expect ground_at(tab, 124.0, 40.0).starts_with("Water") and tab.count(css(".to-come")) == 0
}

test "going back tells no news, and a replay gives the same figures until a work is removed" {
  set_time_limit(20m)
  tab = open_at_first_moment()
  draw_the_wall(tab)
  play_to(tab, 6)

  // The news of those years has to fade first.
  wait(20s)
  return_to(tab, 3)
  expect ground_at(tab, 124.0, 40.0) == "Embankment"
    and homes_in(tab, "Reedham").starts_with("10 vs")
  expect marsh(tab) == "1,468 ha vs 1,781" and chart_points(tab, "polyline").size == 3
  expect tab.count(css(".toast")) == 0
  draw_the_cut(tab)
  play_to(tab, 6)
  expect homes_in(tab, "Reedham") == "9 vs 13" and marsh(tab) == "1,209 ha vs 2,018"
  expect lost(tab) == "640,215,604 L" and other_loss(tab) == "left alone, 103,976,205 L"
  after_the_cut = figures(tab)

  // The replay is the same at any pace.
  return_to(tab, 1)
  expect ground_at(tab, 124.0, 40.0) == "Embankment" and marsh(tab) == "1,775 ha vs 1,812"
  expect listed(tab) == ["Embankment Year 1", "Cut Year 3"] and tab.count(css(".to-come")) == 1
  for pace in ["Play", "Pause", "Fast", "Pause", "Play", "Pause"] {
    tab.click(pace)
    wait(1130ms)
  }

  play_to(tab, 6, pace: "Play")
  expect figures(tab) == after_the_cut

  // Without the wall, the cut still happens in its year.
  tab.click("Remove work 1: Embankment, Year 1")
  arrive(tab)
  expect year_shown(tab) == "Year 1" and marsh(tab) == "1,812 ha vs 1,812"
  expect listed(tab) == ["Cut Year 3"] and tab.count(css(".to-come")) == 1
  play_to(tab, 6)
  expect marsh(tab) == "2,019 ha vs 2,018"
  expect lost(tab) == "103,904,552 L" and other_loss(tab) == "left alone, 103,976,205 L"
}

test "going back shows its progress, and can be stopped short with every other work kept" {
  set_time_limit(6m)
  tab = open_at_first_moment()
  play_to(tab, 2)
  tab.click("Fast")
  wait(1900ms)
  tab.click("Pause")
  draw_the_wall(tab)
  at_the_wall = figures(tab)
  draw_the_cut(tab)
  tab.click("Undo")
  expect becomes_true(1s, () => is_waiting(tab))
  expect tab.is_visible("On the way to Year 2")
  tab.press("escape")
  wait(100ms)
  expect not is_waiting(tab) and listed(tab) == ["Embankment Year 2"]
  stopped = figures(tab)
  expect tab.count(css(".to-come")) == 1 and stopped != at_the_wall
  wait(1s)
  expect figures(tab) == stopped
}

test "catching up shows its progress, builds nothing, tells no news, and can be stopped" {
  set_time_limit(6m)
  var planned = Experiment(1)
  planned.add(Act.embank(vec2(1.5, 40.0), vec2(157.5, 40.0)), false)
  planned.moment = experiment.start_of(50)
  planned.add(Act.cut(vec2(124.0, 37.0), vec2(124.0, 43.0)), false)
  tab = open_blank_tab()
  tab.store(:local, "experiment", planned.to_text())
  tab.visit("/")
  wait(300ms)
  expect tab.is_visible("On the way to Year 50")
  earlier = tab.attribute(role(:progressbar), "value")
  draw_the_cut(tab)
  expect becomes_true(10s, () => text_of(tab, ".name.drowned") == "Reedham")
  expect tab.attribute(role(:progressbar), "value") != earlier and tab.count(css(".toast")) == 0

  tab.click("Stop here")
  arrive(tab)
  expect listed(tab) == ["Embankment Year 1", "Cut Year 50"] and year_shown(tab) != "Year 50"
}
