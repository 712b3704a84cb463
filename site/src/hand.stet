// The tool that the person holds, and where on the map it is.
import ./grip { Gesture, Grip }
import ./rules/grid { Place }
import ./rules/works { Kind, Stroke }
import ./session

pub table Tool | label: Str | kind: Kind? | hint: Str {
  embank       | "Embank"   | :embankment | "Drag on the map to raise a wall that turns the river."
  cut          | "Cut"      | :cut        | "Drag from a channel to a village to send it mud."
  barge        | "Barge"    | :barge      | "Press to bring back mud that was lost offshore."
  measure      | "Measure"  | none        | "Point anywhere to see how the water divides there."
}

pub var tool = Tool.embank
var grip = Grip()
pub live place = @grip.place

// The drag that has had its barge, since the tool was taken up.
var barged_drag: Int? = none

pub fn choose(chosen: Tool) {
  if chosen == @tool { return }
  (@tool, @barged_drag) = (chosen, none)
  if chosen == :barge and @grip.is_drawing() and @place is some(at) { send_barge(at) }
}

pub fn follow(gesture: Gesture) {
  line = @grip.follow(gesture) else return
  if @tool == :barge {
    send_barge(line.from)
  } else if @tool.kind is some(kind) {
    session.draw(Stroke { kind, from: line.from, to: line.to }, @grip.drags)
  }
}

// A drag has had its barge even if that built nothing, as during a wait.
fn send_barge(at: Place) {
  if @barged_drag == @grip.drags { return }
  @barged_drag = @grip.drags
  session.draw(Stroke { kind: :barge, from: at, to: at }, @grip.drags)
}
