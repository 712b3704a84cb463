// The page's state. One task owns the lab, and publishes what the rest of the page shows of it.
import widgets/toasts
import ./bays { Side }
import ./chart { Chart }
import ./experiment { Experiment, Tick, Work }
import ./hand
import ./keeping
import ./lab { Lab }
import ./news
import ./rules/reading { Reading }
import ./rules/works { Stroke }
import ./world { Report }

pub table Pace | label: Str | ticks_per_second: F64 {
  paused       | "Pause"    | 0.0
  steady       | "Play"     | 30.0
  fast         | "Fast"     | 120.0
}

// Catching up runs twice as many ticks in a frame as Fast ever does, and still hears Stop promptly.
const catching_up_ticks = 12

// The ticks that the bay set out from, has reached, and is catching up to.
pub data Wait { from: Size, reached: Size, to: Size }

// What the person has asked of the lab. These are carried out in turn, at the next frame.
type Order =
  | open(Experiment)
  | draw(stroke: Stroke, drag: Int)
  | go_back(Tick)
  | remove(index: Size)
  | undo
  | stop
  | look

pub var pace = Pace.steady
var orders: List<Order> = []

// The drag that drew the latest stroke.
var last_drag: Int? = none

pub var bay: u32 = 1
pub var works: List<Work> = []
var moment = experiment.start_of(1)
pub var wait: Wait? = none

// `built` is the bay with its works. It's only compared with the bay left `alone` if it has any.
pub var built = Report {}
pub var alone: Report? = none

// The map, the gauge and the budget show this one of the two.
pub var side = Side.built
pub live shown = if @side == :alone and @alone is some(report) { report } else { @built }
pub var latest_chart: Chart? = none
pub var latest_reading: Reading? = none

// During a wait, this has the moment that's being waited for.
pub fn plan() -> Experiment { Experiment { bay: @bay, moment: @moment, works: @works } }

pub fn set_pace(chosen: Pace) { @pace = chosen }

pub fn draw(stroke: Stroke, drag: Int) {
  if @side == :built { @orders.push(:draw(stroke, drag)) }
}

pub fn switch_sides() {
  if @works.is_empty() { return }
  @side = if @side == :built { :alone } else { :built }
  @orders.push(:look)
}

// What's left of a drag mustn't be built at another moment, or join another work.
fn interrupt(take order: Order) {
  hand.follow(:let_go)
  @orders.push(order)
}

pub fn go_back(year: Int) {
  @pace = :paused
  interrupt(:go_back(experiment.start_of(year)))
}

pub fn remove(index: Size) {
  // Until an order that shortens the list has been carried out, `index` is out of date.
  if not @orders.any(order => order is :open(_) | :remove(_) | :undo) { interrupt(:remove(index)) }
}

pub fn undo() { interrupt(:undo) }

pub fn stop_waiting() {
  if @wait is none { return }
  @pace = :paused
  @orders.push(:stop)
}

pub fn open(take other: Experiment) { interrupt(:open(other)) }

task run_lab {
  recalled = keeping.recall()
  if recalled is not none { @pace = :paused }
  var bench = await open_lab(recalled else Experiment(1)), ticks_due = 0.0
  var last_frame = await Window.next_frame()
  loop {
    now = await Window.next_frame()
    given = replace(edit @orders, [])
    for order in given { await obey(edit bench, order) }
    if not given.is_empty() { publish_plan(lab.plan_of(bench)) }

    // A slow machine gets a slower world, rather than ever more ticks to catch up on.
    ticks_due += min(now - last_frame, 50.0) / 1000.0 * @pace.ticks_per_second
    last_frame = now
    ticks = ticks_due.to_int_clamped(0, 100)
    ticks_due -= F64(ticks)

    if lab.is_catching_up(bench) {
      lab.advance(edit bench, catching_up_ticks)
      publish(bench)
    } else if ticks > 0 or not given.is_empty() {
      lab.advance(edit bench, ticks)
      publish(bench, ticks_played: ticks)
    }

    @latest_reading = hand.place.map(place => lab.measure(bench, @side, place))
  }
}

fn open_lab(opened: Experiment) -> Lab {
  publish_plan(opened)

  // The last bay's loads mustn't be listed with this one's barges, even while it's being made.
  @built.loads.clear()

  // Making a bay takes most of a second, so any wait that will follow is shown first.
  first = experiment.start_of(1)
  if opened.moment > first {
    @wait = Wait { from: first, reached: first, to: opened.moment }
    for _ in 0..2 { _ = await Window.next_frame() }
  }

  bench = lab.open(opened)

  // Nothing about the last bay is news in this one.
  (@built, @side) = (Report {}, :built)
  publish(bench)
  bench
}

fn obey(edit bench: Lab, order: Order) {
  match order {
    :open(opened) => bench = await open_lab(opened)
    :draw(stroke, drag) => if lab.draw(edit bench, stroke, @last_drag == drag) {
      @last_drag = drag
      if stroke.kind == :barge { tell_if_short(bench) }
    }
    :go_back(moment) => lab.go_back(edit bench, moment)
    :remove(index) => remove_from(edit bench, index)
    :undo => {
      count = lab.plan_of(bench).works.size
      if count > 0 { remove_from(edit bench, count - 1) }
    }
    :stop => lab.stop(edit bench)
    :look => {}
  }
}

// The barge that has just been sent is the last to have unloaded.
fn tell_if_short(bench: Lab) {
  if lab.report(bench, :built).loads.last() is some(load) and load.is_short {
    toasts.show("The mud offshore has run low, and barges bring no sand.")
  }
}

fn remove_from(edit bench: Lab, index: Size) {
  if lab.remove(edit bench, index) { @pace = :paused }
}

fn publish_plan(latest: Experiment) {
  (@bay, @moment, @works) = (latest.bay, latest.moment, latest.works)
  if @works.is_empty() { @side = :built }
}

fn publish(bench: Lab, ticks_played: Size = 0) {
  previous = copy @shown
  @latest_chart = lab.survey(bench, @side)
  @built = lab.report(bench, :built)
  @alone = if @works.is_empty() { none } else { lab.report(bench, :alone) }
  @moment = lab.moment_of(bench)
  reached = @built.tick
  from = min(@wait?.from else reached, reached)
  @wait = if reached < @moment { Wait { from, reached, to: @moment } } else { none }

  // Only what the bay has just been played through is news.
  if reached == previous.tick + ticks_played {
    for line in news.between(previous, @shown) {
      toasts.show(if @side == :alone { "Left alone: {line}" } else { line })
    }
  }
}
