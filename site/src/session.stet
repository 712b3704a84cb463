// The page's state. One task owns the lab. In each frame it carries out the person's orders, moves
// the bay on, and refreshes what the rest of the page shows. It speaks only by `tell`.
import widgets/toasts
import ./bays { Side }
import ./chart { Chart }
import ./experiment { Experiment, Tick, Work }
import ./hand
import ./keeping
import ./lab { Lab }
import ./news
import ./rules/reading { Reading }
import ./rules/works { Act }
import ./world { Report }

pub table Pace | label: Str | ticks_per_second: F64 {
  paused       | "Pause"    | 0.0
  steady       | "Play"     | 30.0
  fast         | "Fast"     | 120.0
}

// Catching up runs twice as many ticks in a frame as Fast ever does, and still hears Stop promptly.
const catching_up_ticks = 12

// The ticks that the bay set out from, has reached, and is catching up to.
pub data Wait { from: Size, reached: Size, to: Size }

// What the person has asked of the lab. These are carried out in turn, at the next frame.
type Order =
  | open(Experiment)
  | draw(act: Act, drag: Int)
  | go_back(Tick)
  | remove(index: Size)
  | undo
  | stop

pub var pace = Pace.steady
var orders: List<Order> = []

// The drag that drew the latest act.
var last_drag: Int? = none

pub var bay: u32 = 1
pub var works: List<Work> = []
var moment = experiment.start_of(1)
pub var wait: Wait? = none

// `built` is the bay with its works. It's only compared with the bay left `alone` if it has any.
pub var built = Report {}
pub var alone: Report? = none

// While a bay is being made, `works` are already its own, but `built` is still the last bay.
var is_making_bay = false
pub live loads = if @is_making_bay { [] } else { @built.loads }

// The map, the gauge and the budget show this one of the two.
pub var side = Side.built
pub live shown = if @side == :alone and @alone is some(report) { report } else { @built }
pub var latest_chart: Chart? = none
var charted_side = Side.built
pub var latest_reading: Reading? = none

// During a wait, this has the moment that's being waited for.
pub fn plan() -> Experiment { Experiment { bay: @bay, moment: @moment, works: @works } }

pub fn set_pace(chosen: Pace) { @pace = chosen }

pub fn draw(act: Act, drag: Int) {
  if @side == :built { @orders.push(:draw(act, drag)) }
}

pub fn switch_sides() {
  if @works.is_empty() { return }
  @side = if @side == :built { :alone } else { :built }
}

// What's left of a drag mustn't be built at another moment, or join another work.
fn interrupt(take order: Order) {
  hand.follow(:let_go)
  @orders.push(order)
}

pub fn go_back(year: Int) {
  @pace = :paused
  interrupt(:go_back(experiment.start_of(year)))
}

pub fn remove(index: Size) {
  // Until an order that shortens the list has been carried out, `index` is out of date.
  if not @orders.any(order => order is :open(_) | :remove(_) | :undo) { interrupt(:remove(index)) }
}

pub fn undo() { interrupt(:undo) }

pub fn stop_waiting() {
  if @wait is none { return }
  @pace = :paused
  @orders.push(:stop)
}

pub fn open(take other: Experiment) { interrupt(:open(other)) }

task run_lab {
  recalled = keeping.recall()
  if recalled is not none { @pace = :paused }
  var bench = await open_lab(recalled else Experiment(1)), ticks_due = 0.0
  var last_frame = await Window.next_frame()
  loop {
    now = await Window.next_frame()
    given = replace(edit @orders, [])
    for order in given { await obey(edit bench, order) }
    if not given.is_empty() { show_plan(lab.plan_of(bench)) }

    // A slow machine gets a slower world, rather than ever more ticks to catch up on.
    ticks_due += min(now - last_frame, 50.0) / 1000.0 * @pace.ticks_per_second
    last_frame = now
    ticks = ticks_due.to_int_clamped(0, 100)
    ticks_due -= F64(ticks)

    if lab.is_catching_up(bench) {
      lab.advance(edit bench, catching_up_ticks)
      refresh(bench)
    } else if ticks > 0 {
      play(edit bench, ticks)
    } else if not given.is_empty() or @side != @charted_side {
      // No time has passed, but the bay has been changed or the other one asked for.
      refresh(bench)
    }

    @latest_reading = hand.place.map(place => lab.measure(bench, @side, place))
  }
}

fn open_lab(opened: Experiment) -> Lab {
  @is_making_bay = true
  show_plan(opened)

  // Making a bay takes most of a second, so any wait that will follow is shown first.
  first = experiment.start_of(1)
  if opened.moment > first {
    @wait = Wait { from: first, reached: first, to: opened.moment }
    for _ in 0..2 { _ = await Window.next_frame() }
  }

  bench = lab.open(opened)
  (@is_making_bay, @side) = (false, :built)
  refresh(bench)
  bench
}

fn obey(edit bench: Lab, order: Order) {
  match order {
    :open(opened) => bench = await open_lab(opened)
    :draw(act, drag) => if lab.draw(edit bench, act, @last_drag == drag) {
      @last_drag = drag
      if act is :barge(_) { tell(news.of_barge(lab.report(bench, :built))) }
    }
    :go_back(moment) => lab.go_back(edit bench, moment)
    :remove(index) => remove_from(edit bench, index)
    :undo => {
      count = lab.plan_of(bench).works.size
      if count > 0 { remove_from(edit bench, count - 1) }
    }
    :stop => lab.stop(edit bench)
  }
}

fn remove_from(edit bench: Lab, index: Size) {
  if lab.remove(edit bench, index) { @pace = :paused }
}

// Only what the bay is played through is news, and never what it catches up on.
fn play(edit bench: Lab, ticks: Size) {
  before = copy @shown
  has_just_gone_back = lab.moment_of(bench) != before.tick
  lab.advance(edit bench, ticks)
  refresh(bench)
  if not has_just_gone_back { tell(news.between(before, @shown, @side)) }
}

fn tell(lines: [Text]) {
  for line in lines { toasts.show(line) }
}

// The works can be many, so they're only shown afresh after an order.
fn show_plan(latest: Experiment) {
  (@bay, @moment, @works) = (latest.bay, latest.moment, latest.works)
  if @works.is_empty() { @side = :built }
}

// Shows the bays as they are now, and how far any wait has got.
fn refresh(bench: Lab) {
  (@latest_chart, @charted_side) = (lab.survey(bench, @side), @side)
  @built = lab.report(bench, :built)
  @alone = if @works.is_empty() { none } else { lab.report(bench, :alone) }
  @moment = lab.moment_of(bench)
  reached = @built.tick
  from = min(@wait?.from else reached, reached)
  @wait = if reached < @moment { Wait { from, reached, to: @moment } } else { none }
}
