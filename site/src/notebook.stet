// The list of works, in order of time, and the buttons that take them back.
import icons { Icon }
import ./controls { GoBackMenu }
import ./experiment { Work }
import ./keeping
import ./rules/barge { Load }
import ./rules/river
import ./rules/works { Kind }
import ./session

table name_of(kind: Kind) -> Str {
  :embankment => "Embankment"
  :cut        => "Cut"
  :barge      => "Barge"
}

live in_order = experiment.by_time(session.works)
live loads = experiment.loads_by_work(session.works, session.loads)

// Rows go by their position, so when one is removed the next takes over its focus and the pointer.
var pointed_row: Size? = none
var focused_row: Size? = none

// The works to mark on the map, by their places in `session.works`.
pub live marked = [@pointed_row, @focused_row].filter_map(row => copy @in_order.get(try row))

// The last row isn't told that it has lost either of them as it goes.
task forget_lost_rows {
  restart on @in_order.size

  if (@pointed_row else 0) >= @in_order.size { @pointed_row = none }
  if (@focused_row else 0) >= @in_order.size { @focused_row = none }
}

// Clicks that follow each other within this many milliseconds are one double click, or a triple.
const double_click_gap = 700.0
var last_click: F64? = none

// Another row slides under the pointer after the first click, and mustn't be taken by the second.
fn press_cross(event: PointerEvent, index: Size) {
  is_by_key = event.click_count == 0
  if not is_by_key
      and replace(edit @last_click, event.time_stamp) is some(earlier)
      and event.time_stamp - earlier < double_click_gap {
    return
  }

  session.remove(index)
}

pub view Notebook() {
  <section class="notebook">
    <header>
      <h2>"Works"</h2>
      <GoBackMenu/>
      <button class="small" disabled={session.works.is_empty()} on.click={session.undo()}>
        <Icon name={icons.undo_2}/>"Undo"
      </button>
    </header>
    if session.works.is_empty() {
      <p class="hint">
        "None yet. Build or cut something, and compare it with the bay left alone."
      </p>
    }
    if keeping.is_at_risk {
      <p class="hint warning" role="status">
        "This browser can’t keep your works. Save them as a file."
      </p>
    }
    <ol aria-label="Works" tabindex="-1">
      for row, index in @in_order key row {
        <Entry
          row={row}
          work={session.works[index]}
          load={@loads[index]}
          on.remove={press_cross(value, index)}
        />
      }
    </ol>
  </section>
}

view Entry(row: Size, work: Work, load: Load?, on.remove: PointerEvent) {
  (name, year) = (name_of(work.kind), river.year(work.start()))

  <li
    class={work.kind.name}
    on.pointerenter={@pointed_row = row}
    on.pointerleave={@pointed_row = none}
  >
    "{name} "
    if load is some(laid) {
      <span class="load" class.short={laid.is_short}>
        "{laid.liters.with_commas()} L" if laid.is_short { ", short" }
      </span>" "
    }
    <small>"Year {year}"</small>
    <button
      class="ghost icon small"
      aria-label="Remove work {row + 1}: {name}, Year {year}"
      on.focus={@focused_row = row}
      on.blur={@focused_row = none}
      on.click={on.remove(event)}
    >
      <Icon name={icons.x}/>
    </button>
  </li>
}
