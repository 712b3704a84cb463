// The page's state. One task owns the world, and publishes what the rest of the page shows of it.
import router
import widgets/dialog
import widgets/toasts
import ./chart { Chart }
import ./experiment { Experiment }
import ./hand
import ./lab { Lab }
import ./news
import ./rules/reading { Reading }
import ./world { Report }

pub table Pace | label: Str | ticks_per_second: F64 {
  paused       | "Pause"    | 0.0
  steady       | "Play"     | 30.0
  fast         | "Fast"     | 120.0
}

pub var pace = Pace.steady
var seed: u32 = 1

// Whether anything has been built or cut in this bay. Nothing is saved, so leaving would lose it.
var has_works = false

pub var latest_chart: Chart? = none
pub var report = Report {}
pub var latest_reading: Reading? = none

pub fn set_pace(chosen: Pace) { @pace = chosen }

pub action start_new_bay() {
  skip if running

  if @has_works {
    is_sure = await dialog.confirm(
      "Leave this bay?",
      detail: "Its embankments, its cuts and its delta will be gone for good.",
      accept: "Leave",
      decline: "Stay",
      is_destructive: true,
    )

    if not is_sure { return }
  }

  @seed = @seed +% 1
}

task guard_works {
  run while @has_works

  await router.ask_before_leaving("Leave this bay?")
}

task run_world {
  restart on @seed

  // Nothing about the last bay is news in this one.
  @report = Report {}
  @has_works = false
  var bench = lab.open(Experiment(@seed)), ticks_due = 0.0
  publish(bench)
  var last_frame = await Window.next_frame()
  loop {
    // A slow machine gets a slower world, rather than ever more ticks to catch up on.
    now = await Window.next_frame()
    ticks_due += min(now - last_frame, 50.0) / 1000.0 * @pace.ticks_per_second
    last_frame = now
    ticks = ticks_due.to_int_clamped(0, 100)
    ticks_due -= F64(ticks)

    strokes = hand.collect_strokes()
    for stroke in strokes { _ = lab.draw(edit bench, stroke, false) }
    if not strokes.is_empty() { @has_works = true }
    lab.advance(edit bench, ticks)
    if ticks > 0 or not strokes.is_empty() { publish(bench) }
    @latest_reading = hand.place.map(place => lab.measure(bench, :built, place))
  }
}

fn publish(bench: Lab) {
  @latest_chart = lab.survey(bench, :built)
  previous = replace(edit @report, lab.report(bench, :built))
  for line in news.between(previous, @report) { toasts.show(line) }
}
