// The page's state. One task owns the world, and publishes what the rest of the page shows of it.
import ./chart { Chart }
import ./world

const ticks_per_second = 30.0

// `edition` counts the charts, so that the map can tell when it has a new one.
pub var latest_chart: Chart? = none
pub var edition = 0

task run_world {
  var bay = world.begin(1), ticks_due = 1.0
  var last_frame = await Window.next_frame()
  loop {
    ticks = ticks_due.to_int_clamped(0, 100)
    ticks_due -= F64(ticks)
    if ticks > 0 {
      world.advance(edit bay, ticks)
      @latest_chart = world.survey(bay)
      @edition += 1
    }

    // A slow machine gets a slower world, rather than ever more ticks to catch up on.
    now = await Window.next_frame()
    ticks_due += min(now - last_frame, 50.0) / 1000.0 * ticks_per_second
    last_frame = now
  }
}
