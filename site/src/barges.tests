// The barge, as a student sends it on the page. rules/barge.tests has the mud that it lays.
import test_tabs { BrowserTab, becomes_true, css, open_tab, wait }
import ./experiment { Experiment }
import ./helpers {
  arrive, catch_up_to, choose_file, click, drag, draw_the_cut, figures, ground_at, homes, homes_in,
  is_marked_as, is_waiting, listed, lost, marsh, messages, news_until, on_the_bed,
  open_at_first_moment, open_at_year, pixel_of, play_to, point_at, return_to, run_of_arrows, saved,
  send_barge, take_back, word_for, year_shown,
}

with test_tabs

const bed_in_year_11 = "57,798,122,808 L"

const low_mud = "The mud offshore has run low, and barges bring no sand."

fn open_at_year_11() -> BrowserTab {
  tab = open_at_year(11)
  expect on_the_bed(tab) == bed_in_year_11 and lost(tab) == "293,234,145 L"
  tab
}

// Where each barge unloads, to the nearest cell width, in the order sent.
fn barges(tab: BrowserTab) -> List<(F64, F64)> {
  wait(100ms)
  plan = Experiment.from_text(saved(tab).utf8_lossy()) else panic("the file was refused")
  plan.works
    .filter(work => work.kind == :barge)
    .flat_map(work => work.parts)
    .map(part => (part.from.x.round(), part.from.y.round()))
}

// ## Sending one

test "a press is one barge, as is a run of arrow keys, or taking up the tool in mid-drag" {
  set_time_limit(6m)
  tab = open_at_first_moment()
  point_at(tab, 20.0, 90.0)
  tab.press("b")
  expect tab.attribute("Barge", "aria-pressed") == "true" and listed(tab).is_empty()

  // Choosing the tool that's already held doesn't take it up again.
  point_at(tab, 30.0, 90.0)
  tab.pointer_down()
  expect listed(tab) == ["Barge 261 L, short Year 1"]
  point_at(tab, 40.0, 90.0)
  tab.press("b")
  point_at(tab, 50.0, 90.0)
  tab.press("m")
  point_at(tab, 60.0, 90.0)
  tab.press("b")
  expect listed(tab).size == 2
  point_at(tab, 70.0, 90.0)
  tab.press("e")
  point_at(tab, 80.0, 90.0)
  tab.press("b")
  tab.pointer_up()

  point_at(tab, 100.0, 100.0)
  for _ in 0..2 { run_of_arrows(tab, "right") }

  expect listed(tab).map(row => Text(row.cut(' ').0))
    == ["Barge", "Barge", "Embankment", "Barge", "Barge", "Barge"]
  expect barges(tab) == [(30.0, 90.0), (60.0, 90.0), (80.0, 90.0), (100.0, 100.0), (103.0, 100.0)]
}

test "a barge that's pressed in the bay left alone, or in a wait, isn't brought by dragging on" {
  set_time_limit(6m)
  tab = open_at_first_moment()
  draw_the_cut(tab)
  wait(100ms)
  tab.press("b")
  tab.press("a")
  point_at(tab, 30.0, 90.0)
  tab.pointer_down()
  tab.press("a")
  point_at(tab, 40.0, 90.0)
  tab.pointer_up()
  expect listed(tab) == ["Cut Year 1"]

  play_to(tab, 2)
  tab.reload()
  expect becomes_true(1s, () => is_waiting(tab))
  tab.press("b")
  point_at(tab, 30.0, 90.0)
  tab.pointer_down()
  arrive(tab)
  point_at(tab, 40.0, 90.0)
  tab.pointer_up()
  expect listed(tab) == ["Cut Year 1"]
}

test "the map shows the barge's reach while it's held, and marks a barge in the list" {
  set_time_limit(6m)
  tab = open_at_first_moment()
  point_at(tab, 70.0, 60.0)
  expect tab.count(css(".reach")) == 0
  tab.press("b")
  (map, ring) = (tab.bounding_box(css("canvas")), tab.bounding_box(css(".reach")))
  (west, north) = pixel_of(tab, 65.0, 55.0)
  (east, south) = pixel_of(tab, 75.0, 65.0)
  expect (ring.x - map.x - west).abs() < 2.0 and (ring.y - map.y - north).abs() < 2.0
  expect (ring.width - (east - west)).abs() < 3.0 and (ring.height - (south - north)).abs() < 3.0

  click(tab)
  tab.press("m")
  expect listed(tab) == ["Barge 184 L, short Year 1"] and tab.count(css(".reach, .marked")) == 0
  tab.focus("Remove work 1: Barge, Year 1")
  expect tab.attribute(css(".marked .barge"), "stroke-width") == "10"
}

test "a barge unloads where it's pressed or where a run began, and skips walls and hills" {
  set_time_limit(20m)
  tab = open_at_year_11()
  expect ground_at(tab, 70.5, 100.5) == "Water, 2.8 m deep"
  tab.press("b")
  drag(tab, (70.5, 100.5), (100.0, 100.0))
  expect listed(tab) == ["Barge 92,000,000 L Year 11"] and on_the_bed(tab) == "57,890,122,808 L"
  expect ground_at(tab, 70.5, 100.5) == "Water, 2.7 m deep"
  by_pointer = figures(tab)

  take_back(tab, 1)
  expect listed(tab).is_empty() and on_the_bed(tab) == bed_in_year_11
  expect ground_at(tab, 70.5, 100.5) == "Water, 2.8 m deep"
  run_of_arrows(tab, "right")
  expect listed(tab) == ["Barge 92,000,000 L Year 11"] and figures(tab) == by_pointer
  expect ground_at(tab, 70.5, 100.5) == "Water, 2.7 m deep"

  // A wall within reach gets nothing.
  take_back(tab, 1)
  expect listed(tab).is_empty() and on_the_bed(tab) == bed_in_year_11
  tab.click("Embank")
  drag(tab, (60.0, 102.5), (80.0, 102.5))
  send_barge(tab, 70.5, 100.5)
  expect on_the_bed(tab) == "57,871,122,808 L"

  // Nor does a hill.
  take_back(tab, 2)
  expect listed(tab).is_empty() and on_the_bed(tab) == bed_in_year_11
  untouched = tab.texts(css(".budget span"))
  send_barge(tab, 10.0, 10.0)
  expect listed(tab) == ["Barge 0 L Year 11"] and tab.texts(css(".budget span")) == untouched
  expect marsh(tab) == "2,684 ha vs 2,684" and homes(tab) == "56 homes vs 56"
  send_barge(tab, 40.5, 12.5)
  expect on_the_bed(tab) == "57,848,122,808 L"
}

// ## Its row and its message

test "each barge's row gives what it laid, and only sending a short one brings a message" {
  set_time_limit(20m)
  tab = open_at_year_11()
  for k, (x, y) in [(51.5, 78.0), (126.5, 62.5), (91.0, 87.0)] {
    send_barge(tab, x, y)
    expect messages(tab).size == k and messages(tab).all(line => line == low_mud)
  }

  rows: List<Text> = [
    "Barge 92,000,000 L Year 11",
    "Barge 68,933,880 L, short Year 11",
    "Barge 0 L, short Year 11",
  ]

  expect listed(tab) == rows
  tab.press("a")
  expect listed(tab) == rows
  tab.reload()
  always(() => tab.count(css(".toast")) == 0, () => catch_up_to(tab, 11))
  expect listed(tab) == rows

  // A barge in the past makes a later one short, which only its row tells.
  take_back(tab, 2)
  return_to(tab, 10)
  expect listed(tab) == ["Barge Year 11"]
  send_barge(tab, 126.5, 62.5)
  expect listed(tab) == ["Barge 90,000,000 L Year 10", "Barge Year 11"]
  expect not news_until(tab, 11).has(low_mud) and not messages(tab).has(low_mud)
  expect listed(tab) == ["Barge 90,000,000 L Year 10", "Barge 70,934,852 L, short Year 11"]
}

test "an opened file's barges show no liters until they've unloaded, whatever the last bay's did" {
  set_time_limit(6m)
  tab = open_at_first_moment()
  send_barge(tab, 30.0, 90.0)
  expect listed(tab) == ["Barge 261 L, short Year 1"]
  choose_file(
    tab,
    "later.json",
    saved(tab).replace(`"moment":150`, `"moment":200`).replace(`"tick":150`, `"tick":300`),
  )
  always(
    () => not (is_waiting(tab) and tab.count(css(".load")) > 0),
    () => {
      tab.click("Leave")
      arrive(tab)
    },
  )

  expect listed(tab) == ["Barge Year 2"]
}

test "the messages of short barges leave Reedham free to press on" {
  set_time_limit(6m)
  tab = open_at_first_moment()
  for _ in 0..5 { send_barge(tab, 116.0, 25.0) }
  expect listed(tab).size == 5 and messages(tab).size == 3
}

// ## In an experiment

test "barges to Saltwick and Oyster Bank are compared, replayed, kept, saved and removed" {
  set_time_limit(30m)
  tab = open_at_year_11()
  send_barge(tab, 51.5, 78.0)
  expect on_the_bed(tab) == "57,890,122,808 L" and lost(tab) == "201,234,145 L"
  expect marsh(tab) == "2,684 ha vs 2,684" and listed(tab) == ["Barge 92,000,000 L Year 11"]

  // A year later Saltwick is gaining, but only in the bay with the barge.
  play_to(tab, 12)
  paired = homes_in(tab, "Saltwick")
  expect word_for(tab, "Saltwick") == "gaining" and is_marked_as(tab, "Saltwick", "gaining")
  tab.press("a")
  expect word_for(tab, "Saltwick") == "sinking" and is_marked_as(tab, "Saltwick", "sinking")
  expect homes_in(tab, "Saltwick") == paired
  tab.press("a")
  play_to(tab, 16)
  expect homes_in(tab, "Saltwick") == "10 vs 9" and marsh(tab) == "3,326 ha vs 3,322"
  expect lost(tab) == "528,900,924 L"

  // A second barge is sent in the past, and both come back from a reload or a file.
  return_to(tab, 13)
  expect lost(tab) == "366,462,944 L"
  send_barge(tab, 126.5, 62.5)
  expect lost(tab) == "276,462,944 L"
  play_to(tab, 16)
  expect marsh(tab) == "3,330 ha vs 3,322" and on_the_bed(tab) == "73,201,542,542 L"
  (with_both, both) = (figures(tab), listed(tab))
  expect both == ["Barge 92,000,000 L Year 11", "Barge 90,000,000 L Year 13"]
  tab.reload()
  catch_up_to(tab, 16)
  expect figures(tab) == with_both and listed(tab) == both

  other = open_tab("/", browser: "teacher")
  choose_file(other, "barges.json", saved(tab))
  catch_up_to(other, 16)
  expect figures(other) == with_both and listed(other) == both
  other.close()

  // Without the first, the second still unloads when its time comes.
  tab.click("Remove work 1: Barge, Year 11")
  arrive(tab)
  expect year_shown(tab) == "Year 11" and on_the_bed(tab) == bed_in_year_11
  expect listed(tab) == ["Barge Year 13"] and tab.count(css(".to-come .barge")) == 1
  play_to(tab, 16)
  expect homes_in(tab, "Saltwick") == "9 vs 9" and lost(tab) == "529,676,784 L"
}
