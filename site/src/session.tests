// Experiments, as a student runs them on the page.
import test_tabs { BrowserTab, becomes_true, css, open_blank_tab, open_tab, role, wait }
import vectors { vec2 }
import ./helpers {
  arrive, bar_of, catch_up_to, choose_file, click, delivered, drag, draw_the_cut, draw_the_wall,
  draw_walls, figures, ground_at, homes, homes_in, is_marked_as, is_waiting, leave_for_new_bay,
  listed, lost, marsh, messages, news_until, on_the_bed, open_at_first_moment, open_at_year,
  open_panel, other_loss, pixel_of, play_the_wall_and_the_cut, play_to, point_at, return_to,
  run_of_arrows, saved, send_barge, take_back, text_of, word_for, year_shown,
}

with test_tabs

test "each drag, and each run of arrow keys, is listed as one work" {
  set_time_limit(6m)
  tab = open_panel()
  tab.click("Pause")
  expect tab.is_visible("Bay 1") and listed(tab).is_empty()
  drag(tab, (120.0, 87.0), (145.0, 87.0))
  tab.press("c")
  for _ in 0..2 { run_of_arrows(tab, "down") }

  // A drag that begins as a measurement doesn't join the work before it.
  tab.press("m")
  point_at(tab, 30.0, 90.0)
  tab.pointer_down()
  tab.press("c")
  point_at(tab, 40.0, 90.0)
  tab.pointer_up()
  expect listed(tab) == ["Embankment Year 1", "Cut Year 1", "Cut Year 1", "Cut Year 1"]
}

test "a later work is drawn faintly, and happens again, even after drawing in the past" {
  set_time_limit(6m)
  tab = open_at_first_moment()
  draw_the_wall(tab)
  at_first = figures(tab)
  play_to(tab, 2)
  draw_the_cut(tab)
  expect listed(tab) == ["Embankment Year 1", "Cut Year 2"] and tab.count(css(".to-come")) == 0

  // This is all by the keyboard.
  tab.press("g")
  expect tab.texts(role(:menuitem)) == ["1", "2"]
  tab.press("home")
  tab.press("enter")
  arrive(tab)
  expect figures(tab) == at_first and ground_at(tab, 124.0, 40.0) == "Embankment"
  faint = tab.bounding_box(css(".to-come .opening"))
  (map, (across, down)) = (tab.bounding_box(css("canvas")), pixel_of(tab, 124.0, 40.0))
  expect (faint.x + faint.width / 2.0 - map.x - across).abs() < 1.0
  expect (faint.y + faint.height / 2.0 - map.y - down).abs() < 1.0

  drag(tab, (30.0, 90.0), (40.0, 90.0))
  expect listed(tab) == ["Embankment Year 1", "Cut Year 1", "Cut Year 2"]
  play_to(tab, 2, pace: "Play")
  expect ground_at(tab, 124.0, 40.0).starts_with("Water") and tab.count(css(".to-come")) == 0
}

test "a work is marked when it's pointed at or focused, and a later one goes without a trace" {
  set_time_limit(6m)
  tab = open_at_first_moment()
  play_to(tab, 2)
  draw_the_cut(tab)
  return_to(tab, 1)
  draw_the_wall(tab)
  expect listed(tab) == ["Embankment Year 1", "Cut Year 2"] and tab.count(css(".marked")) == 0
  tab.hover(css(".notebook li", text: "Embankment Year 1"))
  expect tab.count(css(".marked .embankment")) == 1 and tab.count(css(".marked")) == 1
  tab.hover("Pause")
  tab.focus("Remove work 2: Cut, Year 2")
  expect tab.count(css(".marked .opening")) == 1 and tab.count(css(".marked")) == 1

  // Undo takes the one that was drawn last, though it's the first in time.
  tab.press("ctrl+z")
  expect listed(tab) == ["Cut Year 2"] and tab.count(css(".marked")) == 0

  // The cut hasn't begun, so the bay plays on.
  tab.click("Play")
  wait(200ms)
  tab.press_in("Remove work 1: Cut, Year 2", "enter")
  expect listed(tab).is_empty() and tab.attribute("Play", "aria-pressed") == "true"
  expect tab.count(css(".traces path")) == 0 and tab.is_disabled("Undo")
}

test "undo in the middle of a drag takes all of it, and the rest draws nothing" {
  set_time_limit(6m)
  tab = open_at_first_moment()
  untouched = figures(tab)
  point_at(tab, 30.0, 40.0)
  tab.pointer_down()
  point_at(tab, 60.0, 40.0)
  tab.press("ctrl+z")
  wait(100ms)
  point_at(tab, 90.0, 40.0)
  tab.pointer_up()
  expect listed(tab).is_empty() and figures(tab) == untouched
}

test "going back shows its progress, and can be stopped short with every other work kept" {
  set_time_limit(6m)
  tab = open_at_first_moment()
  play_to(tab, 2)
  tab.click("Fast")
  wait(1900ms)
  tab.click("Pause")
  draw_the_wall(tab)
  at_the_wall = figures(tab)
  draw_the_cut(tab)
  tab.click("Undo")
  expect becomes_true(1s, () => is_waiting(tab))
  expect tab.is_visible("On the way to Year 2")
  tab.press("escape")
  wait(100ms)
  expect not is_waiting(tab) and listed(tab) == ["Embankment Year 2"]
  stopped = figures(tab)
  expect tab.count(css(".to-come")) == 1 and stopped != at_the_wall
  wait(1s)
  expect figures(tab) == stopped
}

test "a reload in play comes back paused at the same moment, even if it's reloaded on the way" {
  set_time_limit(6m)
  tab = open_at_first_moment()
  draw_the_wall(tab)
  tab.click("Fast")
  wait(3300ms)
  before = tab.texts(css(".calendar, .budget"))
  tab.reload()
  expect becomes_true(1s, () => is_waiting(tab))
  wait(200ms)
  tab.reload()
  arrive(tab)
  expect tab.texts(css(".calendar, .budget")) == before and listed(tab) == ["Embankment Year 1"]
  expect tab.browser_messages().is_empty()
}

test "catching up shows its progress, builds nothing, tells no news, and can be stopped" {
  set_time_limit(6m)
  var planned = Experiment(1)
  planned.add(Stroke { kind: :embankment, from: vec2(1.5, 40.0), to: vec2(157.5, 40.0) }, false)
  planned.moment = experiment.start_of(50)
  planned.add(Stroke { kind: :opening, from: vec2(124.0, 37.0), to: vec2(124.0, 43.0) }, false)
  tab = open_blank_tab()
  tab.store(:local, "experiment", planned.to_text())
  tab.visit("/")
  wait(300ms)
  expect tab.is_visible("On the way to Year 50")
  earlier = tab.attribute(role(:progressbar), "value")
  draw_the_cut(tab)
  expect becomes_true(10s, () => text_of(tab, ".name.drowned") == "Reedham")
  expect tab.attribute(role(:progressbar), "value") != earlier and tab.count(css(".toast")) == 0

  tab.click("Stop here")
  arrive(tab)
  expect listed(tab) == ["Embankment Year 1", "Cut Year 50"] and year_shown(tab) != "Year 50"
}

test "each tab keeps its own experiment, and a new one takes up the last that had works" {
  set_time_limit(6m)
  first = open_at_first_moment()
  second = open_at_first_moment()
  draw_the_wall(first)
  wait(100ms)
  second.click("New bay")
  wait(100ms)
  draw_the_cut(second)
  wait(100ms)
  first.reload()
  expect listed(first) == ["Embankment Year 1"] and first.is_visible("Bay 1")

  first.close()
  second.reload()
  second.close()
  third = open_panel()
  expect listed(third) == ["Cut Year 1"] and third.is_visible("Bay 2")
  third.click("Undo")
  wait(100ms)
  fourth = open_panel()
  expect fourth.is_visible("Bay 1") and fourth.attribute("Play", "aria-pressed") == "true"
}

test "the map and the whole panel fit 1280 by 800, however many works there are" {
  set_time_limit(6m)
  tab = open_at_first_moment()
  draw_walls(tab, 12)
  expect listed(tab).size == 12 and not tab.overflows_horizontally(css("html, aside"))
  (map, legend) = (tab.bounding_box(css("canvas")), tab.bounding_box(css(".legend")))
  expect map.x >= 0.0 and map.y >= 0.0 and map.width > 880.0 and legend.y + legend.height <= 800.0
  expect not map.overlaps(tab.bounding_box(css("aside")))
  footer = tab.bounding_box(css("aside footer"))
  expect footer.y + footer.height <= 800.0 and footer.height < 40.0
  expect tab.bounding_box(css(".notebook ol")).height > 80.0
  tools = tab.bounding_box(role(:group, "Tool"))
  expect tools.x + tools.width <= footer.x + footer.width and tools.height < 40.0
}

// ## The ticket's cases

fn chart_points(tab: BrowserTab, shape: Str) -> List<Text> {
  (tab.attribute(css(".marsh {shape}"), "points") else "").words().list().map(point => Text(point))
}

test "a wall is compared with the bay left alone, cut in Year 3, replayed, and removed" {
  set_time_limit(20m)
  tab = open_at_first_moment()
  draw_the_wall(tab)
  play_to(tab, 6)
  expect homes_in(tab, "Reedham") == "0 vs 13" and homes(tab) == "47 homes vs 60"
  expect marsh(tab) == "734 ha vs 2,018"
  expect lost(tab) == "12,382,684 L" and other_loss(tab) == "left alone, 103,976,205 L"
  expect chart_points(tab, "polyline").last() == "100,0"
  expect chart_points(tab, "polygon")[6..] == ["100,63.6", "100,100"]

  tab.press("a")
  drag(tab, (120.0, 87.0), (145.0, 87.0))
  expect tab.is_visible("The bay left alone") and listed(tab) == ["Embankment Year 1"]
  expect ground_at(tab, 124.0, 40.0).starts_with("Water")
  expect tab.count(css(".name.drowned")) == 0 and homes_in(tab, "Reedham") == "0 vs 13"
  expect word_for(tab, "Reedham") == "sinking" and bar_of(tab, "Reedham") == "13 of 14 homes"
  expect tab.count(css("li.drowned")) == 0
  expect homes(tab) == "47 homes vs 60"
  expect on_the_bed(tab) == "42,491,831,683 L" and delivered(tab) == "42,892,824,843 L"
  expect lost(tab) == "103,976,205 L" and other_loss(tab) == "with your works, 12,382,684 L"

  tab.click("Show the bay left alone")
  expect ground_at(tab, 124.0, 40.0) == "Embankment" and not tab.is_visible("The bay left alone")
  expect text_of(tab, ".name.drowned") == "Reedham"
  expect word_for(tab, "Reedham") == "drowned" and bar_of(tab, "Reedham") == "0 of 14 homes"
  expect tab.count(css("li.drowned")) == 1
  expect on_the_bed(tab) == "42,568,304,032 L" and delivered(tab) == "42,892,824,843 L"

  // Case 2 begins once the news of case 1 has faded.
  wait(20s)
  return_to(tab, 3)
  expect ground_at(tab, 124.0, 40.0) == "Embankment"
    and homes_in(tab, "Reedham").starts_with("10 vs")
  expect marsh(tab) == "1,468 ha vs 1,781" and chart_points(tab, "polyline").size == 3
  expect tab.count(css(".toast")) == 0
  draw_the_cut(tab)
  play_to(tab, 6)
  expect homes_in(tab, "Reedham") == "9 vs 13" and marsh(tab) == "1,209 ha vs 2,018"
  expect lost(tab) == "640,215,604 L" and other_loss(tab) == "left alone, 103,976,205 L"
  after_the_cut = figures(tab)

  // Case 3
  return_to(tab, 1)
  expect ground_at(tab, 124.0, 40.0) == "Embankment" and marsh(tab) == "1,775 ha vs 1,812"
  expect listed(tab) == ["Embankment Year 1", "Cut Year 3"] and tab.count(css(".to-come")) == 1
  for pace in ["Play", "Pause", "Fast", "Pause", "Play", "Pause"] {
    tab.click(pace)
    wait(1130ms)
  }

  play_to(tab, 6, pace: "Play")
  expect figures(tab) == after_the_cut

  // Case 4
  tab.click("Remove work 1: Embankment, Year 1")
  arrive(tab)
  expect year_shown(tab) == "Year 1" and marsh(tab) == "1,812 ha vs 1,812"
  expect listed(tab) == ["Cut Year 3"] and tab.count(css(".to-come")) == 1
  play_to(tab, 6)
  expect marsh(tab) == "2,019 ha vs 2,018"
  expect lost(tab) == "103,904,552 L" and other_loss(tab) == "left alone, 103,976,205 L"
}

test "a wall isn't counted as marsh" {
  set_time_limit(10m)
  tab = open_at_first_moment()
  draw_the_wall(tab)
  play_to(tab, 5)
  expect marsh(tab) == "732 ha vs 1,939" and on_the_bed(tab) == "39,459,966,839 L"
  expect word_for(tab, "Reedham") == "drowned" and bar_of(tab, "Reedham") == "0 of 14 homes"
}

test "undo takes back the cut and then the wall, and leaves the bay as if it had had neither" {
  set_time_limit(20m)
  tab = play_the_wall_and_the_cut()
  tab.press("a")
  tab.click("Undo")
  arrive(tab)
  tab.press("a")
  expect ground_at(tab, 124.0, 40.0) == "Embankment"
  expect year_shown(tab) == "Year 3" and on_the_bed(tab) == "33,242,308,110 L"

  tab.press("a")
  tab.press("ctrl+z")
  arrive(tab)
  expect year_shown(tab) == "Year 1" and listed(tab).is_empty() and marsh(tab) == "1,812 ha"
  expect tab.count(css(".versus, .banner, .marsh polyline")) == 0
  untouched = figures(tab)
  tab.press("ctrl+z")
  expect figures(tab) == untouched

  play_to(tab, 11)
  expect homes(tab) == "56 homes" and marsh(tab) == "2,684 ha"
}

test "an experiment comes back from a reload or its file, and any other file is refused" {
  set_time_limit(20m)
  tab = play_the_wall_and_the_cut()
  (after_the_cut, both) = (figures(tab), listed(tab))
  expect both == ["Embankment Year 1", "Cut Year 3"] and marsh(tab) == "1,209 ha vs 2,018"
  tab.reload()
  arrive(tab)
  expect tab.browser_messages().is_empty() and figures(tab) == after_the_cut and listed(tab) == both

  file = saved(tab)
  expect tab.downloads()[0].name == "bay-1-year-6.json"
  wrong: List<List<u8>> = [[], "It was a muddy river.".bytes, file[..file.size / 2], [255, 254]]
  for k, contents in wrong {
    wait(20s)
    expect tab.count(css(".toast")) == 0
    choose_file(tab, "wrong-{k}.json", contents)
    expect tab.has_text(css(".toast"), "That file isn’t a saved experiment")
    expect tab.count(role(:dialog)) == 0 and figures(tab) == after_the_cut and listed(tab) == both
  }

  wait(20s)
  leave_for_new_bay(tab)
  expect tab.is_visible("Bay 2")
  tab.click("Play")
  draw_the_cut(tab)
  choose_file(tab, "first.json", file)
  tab.click("Stay")
  expect listed(tab) == ["Cut Year 1"] and tab.is_visible("Bay 2")

  choose_file(tab, "second.json", file)
  tab.click("Leave")
  arrive(tab)
  expect tab.is_visible("Bay 1") and figures(tab) == after_the_cut and listed(tab) == both
  tab.click("Undo")
  expect listed(tab) == ["Embankment Year 1"]
}

test "a wall that's drawn slowly in play, into a new year, is one work, and the same in another browser" {
  set_time_limit(10m)
  tab = open_at_first_moment()
  tab.click("Fast")
  wait(400ms)
  point_at(tab, 30.0, 40.0)
  at_the_press = tab.texts(css(".calendar, .budget"))
  tab.pointer_down()
  for k in 1..=20 {
    wait(50ms)
    point_at(tab, 30.0 + F64(k) * 5.1, 40.0 + (F64(k) * 0.9).sin() * 9.0)
  }

  tab.pointer_up()
  wait(300ms)
  tab.click("Pause")
  expect year_shown(tab) == "Year 2" and listed(tab) == ["Embankment Year 1"]

  other = open_tab("/", browser: "teacher")
  choose_file(other, "handed-in.json", saved(tab))
  arrive(other)
  expect figures(other) == figures(tab) and listed(other) == ["Embankment Year 1"]

  tab.press("ctrl+z")
  arrive(tab)
  expect listed(tab).is_empty() and tab.texts(css(".calendar, .budget")) == at_the_press
}

// ## The barge

// Where each barge unloads, to the nearest cell width, in the order sent.
fn barges(tab: BrowserTab) -> List<(F64, F64)> {
  wait(100ms)
  plan = Experiment.from_text(saved(tab).utf8_lossy()) else panic("the file was refused")
  plan.works
    .filter(work => work.kind == :barge)
    .flat_map(work => work.parts)
    .map(part => (part.from.x.round(), part.from.y.round()))
}

test "a press is one barge, as is a run of arrow keys, or taking up the tool in mid-drag" {
  set_time_limit(6m)
  tab = open_at_first_moment()
  point_at(tab, 20.0, 90.0)
  tab.press("b")
  expect tab.attribute("Barge", "aria-pressed") == "true" and listed(tab).is_empty()

  // Choosing the tool that's already held doesn't take it up again.
  point_at(tab, 30.0, 90.0)
  tab.pointer_down()
  expect listed(tab) == ["Barge 261 L, short Year 1"]
  point_at(tab, 40.0, 90.0)
  tab.press("b")
  point_at(tab, 50.0, 90.0)
  tab.press("m")
  point_at(tab, 60.0, 90.0)
  tab.press("b")
  expect listed(tab).size == 2
  point_at(tab, 70.0, 90.0)
  tab.press("e")
  point_at(tab, 80.0, 90.0)
  tab.press("b")
  tab.pointer_up()

  point_at(tab, 100.0, 100.0)
  for _ in 0..2 { run_of_arrows(tab, "right") }

  expect listed(tab).map(row => Text(row.cut(' ').0))
    == ["Barge", "Barge", "Embankment", "Barge", "Barge", "Barge"]
  expect barges(tab) == [(30.0, 90.0), (60.0, 90.0), (80.0, 90.0), (100.0, 100.0), (103.0, 100.0)]
}

test "a barge that's pressed in the bay left alone, or in a wait, isn't brought by dragging on" {
  set_time_limit(6m)
  tab = open_at_first_moment()
  draw_the_cut(tab)
  wait(100ms)
  tab.press("b")
  tab.press("a")
  point_at(tab, 30.0, 90.0)
  tab.pointer_down()
  tab.press("a")
  point_at(tab, 40.0, 90.0)
  tab.pointer_up()
  expect listed(tab) == ["Cut Year 1"]

  play_to(tab, 2)
  tab.reload()
  expect becomes_true(1s, () => is_waiting(tab))
  tab.press("b")
  point_at(tab, 30.0, 90.0)
  tab.pointer_down()
  arrive(tab)
  point_at(tab, 40.0, 90.0)
  tab.pointer_up()
  expect listed(tab) == ["Cut Year 1"]
}

test "the map shows the barge's reach while it's held, and marks a barge in the list" {
  set_time_limit(6m)
  tab = open_at_first_moment()
  point_at(tab, 70.0, 60.0)
  expect tab.count(css(".reach")) == 0
  tab.press("b")
  (map, ring) = (tab.bounding_box(css("canvas")), tab.bounding_box(css(".reach")))
  (west, north) = pixel_of(tab, 65.0, 55.0)
  (east, south) = pixel_of(tab, 75.0, 65.0)
  expect (ring.x - map.x - west).abs() < 2.0 and (ring.y - map.y - north).abs() < 2.0
  expect (ring.width - (east - west)).abs() < 3.0 and (ring.height - (south - north)).abs() < 3.0

  click(tab)
  tab.press("m")
  expect listed(tab) == ["Barge 184 L, short Year 1"] and tab.count(css(".reach, .marked")) == 0
  tab.focus("Remove work 1: Barge, Year 1")
  expect tab.attribute(css(".marked .barge"), "stroke-width") == "10"
}

// ## The barge's cases

const bed_in_year_11 = "57,798,122,808 L"

fn open_at_year_11() -> BrowserTab {
  tab = open_at_year(11)
  expect on_the_bed(tab) == bed_in_year_11 and lost(tab) == "293,234,145 L"
  tab
}

test "barges to Saltwick and Oyster Bank are compared, replayed, kept, saved and removed" {
  set_time_limit(30m)
  tab = open_at_year_11()
  send_barge(tab, 51.5, 78.0)
  expect on_the_bed(tab) == "57,890,122,808 L" and lost(tab) == "201,234,145 L"
  expect marsh(tab) == "2,684 ha vs 2,684" and listed(tab) == ["Barge 92,000,000 L Year 11"]

  // Case 2
  play_to(tab, 12)
  paired = homes_in(tab, "Saltwick")
  expect word_for(tab, "Saltwick") == "gaining" and is_marked_as(tab, "Saltwick", "gaining")
  tab.press("a")
  expect word_for(tab, "Saltwick") == "sinking" and is_marked_as(tab, "Saltwick", "sinking")
  expect homes_in(tab, "Saltwick") == paired
  tab.press("a")
  play_to(tab, 16)
  expect homes_in(tab, "Saltwick") == "10 vs 9" and marsh(tab) == "3,326 ha vs 3,322"
  expect lost(tab) == "528,900,924 L"

  // Case 3
  return_to(tab, 13)
  expect lost(tab) == "366,462,944 L"
  send_barge(tab, 126.5, 62.5)
  expect lost(tab) == "276,462,944 L"
  play_to(tab, 16)
  expect marsh(tab) == "3,330 ha vs 3,322" and on_the_bed(tab) == "73,201,542,542 L"
  (with_both, both) = (figures(tab), listed(tab))
  expect both == ["Barge 92,000,000 L Year 11", "Barge 90,000,000 L Year 13"]
  tab.reload()
  catch_up_to(tab, 16)
  expect figures(tab) == with_both and listed(tab) == both

  other = open_tab("/", browser: "teacher")
  choose_file(other, "barges.json", saved(tab))
  catch_up_to(other, 16)
  expect figures(other) == with_both and listed(other) == both
  other.close()

  // Case 4
  tab.click("Remove work 1: Barge, Year 11")
  arrive(tab)
  expect year_shown(tab) == "Year 11" and on_the_bed(tab) == bed_in_year_11
  expect listed(tab) == ["Barge Year 13"] and tab.count(css(".to-come .barge")) == 1
  play_to(tab, 16)
  expect homes_in(tab, "Saltwick") == "9 vs 9" and lost(tab) == "529,676,784 L"
}

test "a barge unloads where it's pressed or where a run began, and skips walls and hills" {
  set_time_limit(20m)
  tab = open_at_year_11()
  expect ground_at(tab, 70.5, 100.5) == "Water, 2.8 m deep"
  tab.press("b")
  drag(tab, (70.5, 100.5), (100.0, 100.0))
  expect listed(tab) == ["Barge 92,000,000 L Year 11"] and on_the_bed(tab) == "57,890,122,808 L"
  expect ground_at(tab, 70.5, 100.5) == "Water, 2.7 m deep"
  by_pointer = figures(tab)

  take_back(tab, 1)
  expect listed(tab).is_empty() and on_the_bed(tab) == bed_in_year_11
  expect ground_at(tab, 70.5, 100.5) == "Water, 2.8 m deep"
  run_of_arrows(tab, "right")
  expect listed(tab) == ["Barge 92,000,000 L Year 11"] and figures(tab) == by_pointer
  expect ground_at(tab, 70.5, 100.5) == "Water, 2.7 m deep"

  // Case 6
  take_back(tab, 1)
  expect listed(tab).is_empty() and on_the_bed(tab) == bed_in_year_11
  tab.click("Embank")
  drag(tab, (60.0, 102.5), (80.0, 102.5))
  send_barge(tab, 70.5, 100.5)
  expect on_the_bed(tab) == "57,871,122,808 L"

  // Case 7
  take_back(tab, 2)
  expect listed(tab).is_empty() and on_the_bed(tab) == bed_in_year_11
  untouched = tab.texts(css(".budget span"))
  send_barge(tab, 10.0, 10.0)
  expect listed(tab) == ["Barge 0 L Year 11"] and tab.texts(css(".budget span")) == untouched
  expect marsh(tab) == "2,684 ha vs 2,684" and homes(tab) == "56 homes vs 56"
  send_barge(tab, 40.5, 12.5)
  expect on_the_bed(tab) == "57,848,122,808 L"
}

// ## A village that's too high

test "Saltwick is too high under twenty barges or sixteen, and gains by eight" {
  set_time_limit(45m)
  tab = open_at_year(41)
  for _ in 0..20 { send_barge(tab, 51.0, 78.0) }
  expect word_for(tab, "Saltwick") == "too high" and homes_in(tab, "Saltwick") == "10 vs 10"

  told = news_until(tab, 42).filter(line => line.contains("Saltwick"))
  expect told == ["Saltwick is too high for marsh, and its last family has left."]
  expect word_for(tab, "Saltwick") == "too high" and homes_in(tab, "Saltwick").starts_with("0 vs")
  expect is_marked_as(tab, "Saltwick", "too_high") and text_of(tab, ".pin small") == "too high"
  tab.press("a")
  expect word_for(tab, "Saltwick") != "too high" and tab.count(css(".too_high, .pin small")) == 0
  tab.press("a")

  expect not news_until(tab, 61).any(line => line.contains("Saltwick has drowned"))
  expect word_for(tab, "Saltwick") == "sinking" and homes_in(tab, "Saltwick").starts_with("12 vs")

  take_back(tab, 4)
  play_to(tab, 42)
  expect word_for(tab, "Saltwick") == "too high" and homes_in(tab, "Saltwick").starts_with("2 vs")

  take_back(tab, 8)
  play_to(tab, 42)
  expect word_for(tab, "Saltwick") == "gaining" and homes_in(tab, "Saltwick").starts_with("12 vs")
}

// ## What a barge laid

const low_mud = "The mud offshore has run low, and barges bring no sand."

test "each barge's row gives what it laid, and only sending a short one brings a message" {
  set_time_limit(20m)
  tab = open_at_year_11()
  for k, (x, y) in [(51.5, 78.0), (126.5, 62.5), (91.0, 87.0)] {
    send_barge(tab, x, y)
    expect messages(tab).size == k and messages(tab).all(line => line == low_mud)
  }

  rows: List<Text> = [
    "Barge 92,000,000 L Year 11",
    "Barge 68,933,880 L, short Year 11",
    "Barge 0 L, short Year 11",
  ]

  expect listed(tab) == rows
  tab.press("a")
  expect listed(tab) == rows
  tab.reload()
  always(() => tab.count(css(".toast")) == 0, () => catch_up_to(tab, 11))
  expect listed(tab) == rows

  // Case 8
  take_back(tab, 2)
  return_to(tab, 10)
  expect listed(tab) == ["Barge Year 11"]
  send_barge(tab, 126.5, 62.5)
  expect listed(tab) == ["Barge 90,000,000 L Year 10", "Barge Year 11"]
  expect not news_until(tab, 11).has(low_mud) and not messages(tab).has(low_mud)
  expect listed(tab) == ["Barge 90,000,000 L Year 10", "Barge 70,934,852 L, short Year 11"]
}

test "an opened file's barges show no liters until they've unloaded, whatever the last bay's did" {
  set_time_limit(6m)
  tab = open_at_first_moment()
  send_barge(tab, 30.0, 90.0)
  expect listed(tab) == ["Barge 261 L, short Year 1"]
  choose_file(
    tab,
    "later.json",
    saved(tab).replace(`"moment":150`, `"moment":200`).replace(`"tick":150`, `"tick":300`),
  )
  always(
    () => not (is_waiting(tab) and tab.count(css(".load")) > 0),
    () => {
      tab.click("Leave")
      arrive(tab)
    },
  )

  expect listed(tab) == ["Barge Year 2"]
}

test "the messages of short barges leave Reedham free to press on" {
  set_time_limit(6m)
  tab = open_at_first_moment()
  for _ in 0..5 { send_barge(tab, 116.0, 25.0) }
  expect listed(tab).size == 5 and messages(tab).size == 3
}
