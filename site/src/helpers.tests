// What the page's tests share: ways to do what a student does, and to read what the page shows.
// Places are in cell widths, east and south.
import shading { vec2 }
import test_tabs { BrowserTab, becomes_true, css, open_blank_tab, open_tab, role, wait }
import ./draw/framing { camera }
import ./experiment { Experiment }

// ## Opening the page

// This tab has no GPU, so its map stays blank.
pub fn open_panel() -> BrowserTab {
  tab = open_tab("/")
  tab.set_frame_rate(20)
  tab
}

pub fn open_map() -> BrowserTab {
  tab = open_blank_tab()
  tab.add_gpu()
  tab.resize(1100, 584)
  tab.set_frame_rate(20)
  tab.visit("/")
  wait(150ms)
  tab.set_gpu_drawing(false)
  tab
}

pub fn open_at_first_moment() -> BrowserTab {
  tab = open_panel()
  return_to(tab, 1)
  tab
}

pub fn open_at_year(year: Int) -> BrowserTab {
  tab = open_blank_tab()
  tab.set_frame_rate(20)
  tab.store(
    :local,
    "experiment",
    Experiment { ..Experiment(1), moment: experiment.start_of(year) }.to_text(),
  )
  tab.visit("/")

  // Asking for layout starts a test over in Chromium, so it's best done before the long wait.
  _ = tab.bounding_box(css("canvas"))
  catch_up_to(tab, year)
  tab
}

// ## Passing time

pub fn is_waiting(tab: BrowserTab) -> Bool { tab.count(role(:progressbar)) > 0 }

// Sits out a short wait, which has to end paused.
pub fn arrive(tab: BrowserTab) {
  wait(100ms)
  expect becomes_true(10s, () => not is_waiting(tab))
  expect tab.attribute("Pause", "aria-pressed") == "true"
}

pub fn catch_up_to(tab: BrowserTab, year: Int) {
  expect becomes_true(1m, () => year_shown(tab) == "Year {year}")
  arrive(tab)
}

pub fn return_to(tab: BrowserTab, year: Int) {
  tab.click("Go back")
  tab.click(role(:menuitem, "Year {year}"))
  arrive(tab)
}

// Plays a little way into a year, and goes back to its start.
pub fn play_to(tab: BrowserTab, year: Int, pace: Str = "Fast") {
  tab.click(pace)
  expect becomes_true(2m, () => year_shown(tab) == "Year {year}")
  return_to(tab, year)
}

// Plays to the start of a year, and returns each piece of news on the way.
pub fn news_until(tab: BrowserTab, year: Int) -> List<Text> {
  var told = Set<Text>()
  tab.click("Fast")
  while year_shown(tab) != "Year {year}" {
    wait(250ms)
    for line in messages(tab) { told.add(line) }
  }

  return_to(tab, year)
  told.keys()
}

// ## The pointer and the keys

// The pixel of the canvas that shows a place on the grid.
pub fn pixel_of(tab: BrowserTab, x: F64, y: F64) -> (F64, F64) {
  box = tab.bounding_box(css("canvas"))
  part = (vec2(F32(x), F32(y)) - camera.top_left) / camera.size
  (F64(part.x) * box.width, F64(part.y) * box.height)
}

pub fn point_at(tab: BrowserTab, x: F64, y: F64) {
  (across, down) = pixel_of(tab, x, y)
  tab.point_at(css("canvas"), across, down)
}

// It's clicked where the pointer already is.
pub fn click(tab: BrowserTab) {
  tab.pointer_down()
  tab.pointer_up()
}

pub fn drag(tab: BrowserTab, from: (F64, F64), to: (F64, F64)) {
  point_at(tab, from.0, from.1)
  tab.pointer_down()
  point_at(tab, to.0, to.1)
  tab.pointer_up()
}

// Presses an arrow key three times on the map, with Shift held.
pub fn run_of_arrows(tab: BrowserTab, arrow: Str) {
  tab.focus(css("canvas"))
  tab.key_down("shift")
  for _ in 0..3 { tab.press(arrow) }
  tab.key_up("shift")
}

pub fn hold(tab: BrowserTab, keys: [Str], repeats: Int) {
  for key in keys { tab.key_down(key) }
  for _ in 0..repeats {
    wait(50ms)
    tab.key_repeat(keys[keys.size - 1])
  }

  for key in keys.reversed() { tab.key_up(key) }
}

// ## Works

// It runs right across the bay, and ponds the river over Reedham.
pub fn draw_the_wall(tab: BrowserTab) {
  tab.click("Embank")
  drag(tab, (1.5, 40.0), (157.5, 40.0))
}

// It opens that wall, beside Reedham.
pub fn draw_the_cut(tab: BrowserTab) {
  tab.click("Cut")
  drag(tab, (124.0, 37.0), (124.0, 43.0))
}

// These are short, and far out in the bay.
pub fn draw_walls(tab: BrowserTab, count: Int) {
  for k in 0..count {
    drag(tab, (20.0 + F64(k) * 9.0, 95.0), (20.0 + F64(k) * 9.0, 99.0))
  }

  wait(100ms)
}

pub fn send_barge(tab: BrowserTab, x: F64, y: F64) {
  tab.click("Barge")
  drag(tab, (x, y), (x, y))
  wait(100ms)
}

// Takes back the last `count` works by quick clicks on Undo.
pub fn take_back(tab: BrowserTab, count: Int) {
  for _ in 0..count { tab.click("Undo") }
  arrive(tab)
}

// The wall is built in Year 1 and cut in Year 3, and this is the start of Year 6.
pub fn play_the_wall_and_the_cut() -> BrowserTab {
  tab = open_at_first_moment()
  draw_the_wall(tab)
  play_to(tab, 3)
  draw_the_cut(tab)
  play_to(tab, 6)
  tab
}

// ## Files and other bays

pub fn saved(tab: BrowserTab) -> List<u8> {
  tab.click("Save")
  (tab.downloads().last() else panic("nothing was saved")).body
}

pub fn choose_file(tab: BrowserTab, name: Str, contents: [u8]) {
  tab.add_file(name, "application/json", contents)
  tab.type(css("input[type=file]"), name)
  wait(100ms)
}

pub fn leave_for_new_bay(tab: BrowserTab) {
  tab.click("New bay")
  tab.click("Leave")
  expect listed(tab).is_empty()
}

// ## Reading the panel

pub fn text_of(tab: BrowserTab, selector: Str) -> Text { tab.texts(css(selector)).join(" | ") }

pub fn number_in(text: Str) -> Int {
  text.cut(' ').0.replace(",", "").to_int() else panic("no number")
}

pub fn year_shown(tab: BrowserTab) -> Text { text_of(tab, ".calendar strong") }
pub fn homes(tab: BrowserTab) -> Text { text_of(tab, ".villages h2 span") }
pub fn marsh(tab: BrowserTab) -> Text { text_of(tab, ".marsh h2 span") }
pub fn delivered(tab: BrowserTab) -> Text { text_of(tab, ".budget h2 span") }
pub fn on_the_bed(tab: BrowserTab) -> Text { text_of(tab, "p.on-bed span") }
pub fn lost(tab: BrowserTab) -> Text { text_of(tab, "p.offshore span") }
pub fn other_loss(tab: BrowserTab) -> Text { text_of(tab, ".budget > small") }

// The selector of a village's row.
fn row_of(tab: BrowserTab, village: Str) -> Text {
  names = tab.texts(css(".villages li > :first-child"))
  index = names.find(village) else panic("the village has no row")
  ".villages li:nth-child({index + 1})"
}

pub fn homes_in(tab: BrowserTab, village: Str) -> Text {
  text_of(tab, "{row_of(tab, village)} .homes")
}

pub fn word_for(tab: BrowserTab, village: Str) -> Text { text_of(tab, "{row_of(tab, village)} em") }

pub fn bar_of(tab: BrowserTab, village: Str) -> Text {
  tab.attribute(css("{row_of(tab, village)} .bar"), "aria-label") else panic("the bar has no label")
}

// The corners of the marsh's chart. Its polygon is the bay with works, and its polyline the other.
pub fn chart_points(tab: BrowserTab, shape: Str) -> List<Text> {
  (tab.attribute(css(".marsh {shape}"), "points") else "").words().list().map(point => Text(point))
}

// Every figure on the panel, with the marsh's history.
pub fn figures(tab: BrowserTab) -> List<Text> {
  wait(100ms)
  var found = tab.texts(css(".calendar, .villages, .marsh, .budget"))
  found.push(tab.attribute(css(".marsh polygon"), "points") else panic("no chart"))
  found
}

// The rows of the list of works.
pub fn listed(tab: BrowserTab) -> List<Text> {
  wait(100ms)
  tab.texts(css(".notebook li"))
}

// What the gauge calls the ground at a place.
pub fn ground_at(tab: BrowserTab, x: F64, y: F64) -> Text {
  point_at(tab, x, y)
  wait(100ms)
  text_of(tab, ".gauge h2")
}

pub fn messages(tab: BrowserTab) -> List<Text> {
  tab.texts(css(".toast")).map(text => text.replace(" ×", ""))
}

// ## Reading the map

pub fn is_marked_as(tab: BrowserTab, village: Str, fortune: Str) -> Bool {
  tab.texts(css(".name.{fortune}")).has(village)
}

// Drawing in software is slow, so only the last few frames are drawn.
pub fn watch_for(tab: BrowserTab, time: Duration) {
  wait(time)
  tab.set_gpu_drawing(true)
  wait(100ms)
  tab.set_gpu_drawing(false)
}

pub data Color { r: Int, g: Int, b: Int }

pub fn color_at(tab: BrowserTab, x: F64, y: F64) -> Color {
  (across, down) = pixel_of(tab, x, y)
  seen = tab.color_at(css("canvas"), across, down)

  // The map has no black, and a blank canvas mustn't pass for something having gone.
  expect Int(seen.r) + seen.g + seen.b > 0
  Color { r: seen.r, g: seen.g, b: seen.b }
}

pub fn Color.is_sea(self) -> Bool { @b > @g > @r + 20 }
pub fn Color.is_river(self) -> Bool { @r > @g + 30 and @g > @b + 30 }
pub fn Color.is_hill(self) -> Bool { @r >= @g > @b > 110 }
pub fn Color.is_young_marsh(self) -> Bool { @g > 190 and @g > @r > @b + 40 }
pub fn Color.is_old_marsh(self) -> Bool { 130 > @g > @b > @r }
pub fn Color.is_embankment(self) -> Bool { @b > 150 and (@r - @b).abs() < 20 }
pub fn Color.is_roof(self) -> Bool { @r > 150 and @r > @g + 60 }
