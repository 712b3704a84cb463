// The buttons and keys that choose a tool and set the pace.
import icons { Icon }
import widgets/shortcuts { Command }
import ./hand { Tool }
import ./session { Pace }

pub type Choice = tool(Tool) | toggle(Pace)

pub const commands: List<Command<Choice>> = [
  Command { id: :tool(:embank), label: "Embank", keys: "e" },
  Command { id: :tool(:cut), label: "Cut", keys: "c" },
  Command { id: :tool(:measure), label: "Measure", keys: "m" },
  Command { id: :toggle(:paused), label: "Pause or play", keys: "p" },
  Command { id: :toggle(:fast), label: "Fast or steady", keys: "f" },
]

var listener = shortcuts.Listener()

pub fn hear_key(event: KeyEvent) {
  match @listener.press(event, commands) else return {
    :tool(tool) => hand.choose(tool)
    :toggle(pace) => session.set_pace(if session.pace == pace { :steady } else { pace })
  }
}

pub view ToolButtons() {
  <div class="segmented" role="group" aria-label="Tool">
    for tool in Tool.all {
      <button aria-pressed={hand.tool == tool} on.click={hand.choose(tool)}>
        match tool {
          :embank => <Icon name={icons.brick_wall}/>
          :cut => <Icon name={icons.shovel}/>
          :measure => <Icon name={icons.gauge}/>
        }
        {tool.label}
      </button>
    }
  </div>
}

pub view PaceButtons() {
  <div class="segmented" role="group" aria-label="Pace">
    for pace in Pace.all {
      <button
        aria-label={pace.label}
        data-tip={pace.label}
        aria-pressed={session.pace == pace}
        on.click={session.set_pace(pace)}
      >
        match pace {
          :paused => <Icon name={icons.pause}/>
          :steady => <Icon name={icons.play}/>
          :fast => <Icon name={icons.fast_forward}/>
        }
      </button>
    }
  </div>
}
