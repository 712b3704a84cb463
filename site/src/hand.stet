// The tool that the person holds, and where on the map it is.
import ./grip { Gesture, Grip }
import ./rules/works { Kind, Stroke }
import ./session

pub table Tool | label: Str | kind: Kind? | hint: Str {
  embank       | "Embank"   | :embankment | "Drag on the map to raise a wall that turns the river."
  cut          | "Cut"      | :opening    | "Drag from a channel to a village to send it mud."
  measure      | "Measure"  | none        | "Point anywhere to see how the water divides there."
}

pub var tool = Tool.embank
var grip = Grip()
pub live place = @grip.place

pub fn choose(chosen: Tool) { @tool = chosen }

pub fn follow(gesture: Gesture) {
  line = @grip.follow(gesture) else return
  if @tool.kind is some(kind) {
    session.draw(Stroke { kind, from: line.from, to: line.to }, @grip.drags)
  }
}
