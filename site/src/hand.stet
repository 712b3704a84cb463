// The tool that the person holds, and where on the map it is.
import ./grip { Gesture, Grip }
import ./rules/grid { Place }
import ./session

pub table Tool | label: Str | hint: Str {
  embank       | "Embank"   | "Drag on the map to raise a wall that turns the river."
  cut          | "Cut"      | "Drag from a channel to a village to send it mud."
  barge        | "Barge"    | "Press to bring back mud that was lost offshore."
  measure      | "Measure"  | "Point anywhere to see how the water divides there."
}

pub var tool = Tool.embank
var grip = Grip()
pub live place = @grip.place

// The drag that has had its barge, since the tool was taken up.
var barged_drag: Int? = none

pub fn choose(chosen: Tool) {
  if chosen == @tool { return }
  (@tool, @barged_drag) = (chosen, none)
  if chosen == :barge and @grip.is_drawing() and @place is some(at) { send_barge_once(at) }
}

pub fn follow(gesture: Gesture) {
  line = @grip.follow(gesture) else return
  match @tool {
    :embank => session.draw(:embank(line.from, line.to), @grip.drags)
    :cut => session.draw(:cut(line.from, line.to), @grip.drags)
    :barge => send_barge_once(line.from)
    :measure => {}
  }
}

// Dragging on brings no more, even if the first built nothing, as during a wait.
fn send_barge_once(at: Place) {
  if @barged_drag == @grip.drags { return }
  @barged_drag = @grip.drags
  session.draw(:barge(at), @grip.drags)
}
