// The buttons and keys that choose a tool, set the pace, compare and go back.
import icons { Icon }
import widgets/menus
import widgets/shortcuts { Command }
import ./hand { Tool }
import ./rules/river
import ./session { Pace }

pub type Choice = tool(Tool) | toggle(Pace) | compare | go_back | undo | stop

pub const commands: List<Command<Choice>> = [
  Command { id: :tool(:embank), label: "Embank", keys: "e" },
  Command { id: :tool(:cut), label: "Cut", keys: "c" },
  Command { id: :tool(:barge), label: "Barge", keys: "b" },
  Command { id: :tool(:measure), label: "Measure", keys: "m" },
  Command { id: :toggle(:paused), label: "Pause or play", keys: "p" },
  Command { id: :toggle(:fast), label: "Fast or steady", keys: "f" },
  Command { id: :compare, label: "Show the bay left alone", keys: "a" },
  Command { id: :go_back, label: "Go back", keys: "g" },
  Command { id: :undo, label: "Undo", keys: "mod+z" },
  Command { id: :stop, label: "Stop waiting", keys: "escape" },
]

var listener = shortcuts.Listener()

pub fn hear_key(event: KeyEvent) {
  match @listener.press(event, commands) else return {
    :tool(tool) => hand.choose(tool)
    :toggle(pace) => session.set_pace(if session.pace == pace { :steady } else { pace })
    :compare => session.switch_sides()
    :go_back => menus.open_menu("go-back")
    :undo => if not event.repeat { session.undo() }
    :stop => session.stop_waiting()
  }
}

pub view ToolButtons() {
  <div class="segmented" role="group" aria-label="Tool">
    for tool in Tool.all {
      <button aria-pressed={hand.tool == tool} on.click={hand.choose(tool)}>
        match tool {
          :embank => <Icon name={icons.brick_wall}/>
          :cut => <Icon name={icons.shovel}/>
          :barge => <Icon name={icons.ship}/>
          :measure => <Icon name={icons.gauge}/>
        }
        {tool.label}
      </button>
    }
  </div>
}

pub view PaceButtons() {
  <div class="segmented" role="group" aria-label="Pace">
    for pace in Pace.all {
      <button
        aria-label={pace.label}
        data-tip={pace.label}
        aria-pressed={session.pace == pace}
        on.click={session.set_pace(pace)}
      >
        match pace {
          :paused => <Icon name={icons.pause}/>
          :steady => <Icon name={icons.play}/>
          :fast => <Icon name={icons.fast_forward}/>
        }
      </button>
    }
  </div>
}

// It's also the key to the figures that follow "vs".
pub view AloneSwitch() {
  <label class="compare">
    <span class="versus" aria-hidden="true">"vs the bay left alone"</span>
    <span aria-hidden="true">"Show it"</span>
    <input
      type="checkbox"
      role="switch"
      aria-label="Show the bay left alone"
      checked={session.side == :alone}
      on.change={session.switch_sides()}
    />
  </label>
}

pub view GoBackMenu() {
  <menus.Menu id="go-back" class="small" popup_class="years" popup_label="Go back to the start of">
    view label() { <Icon name={icons.rewind}/>"Go back" }
    <p aria-hidden="true">"To the start of year"</p>
    <Years/>
  </menus.Menu>
}

view Years() {
  // These are the years when the menu opened, since one more would move them under the pointer.
  var last = river.year(session.built.tick)

  <div role="group">
    for year in 1..=@last {
      <menus.MenuItem aria-label="Year {year}" on.click={session.go_back(year)}>
        "{year}"
      </menus.MenuItem>
    }
  </div>
}
