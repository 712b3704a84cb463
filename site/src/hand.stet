// The tool that the person holds, and where on the map it is.
import ./draw/framing
import ./rules/grid { Place }
import ./rules/works { Stroke, Work }

pub table Tool | label: Str | work: Work? | hint: Str {
  embank       | "Embank"   | :embankment | "Drag on the map to raise a wall that turns the river."
  cut          | "Cut"      | :opening    | "Drag from a channel to a village to send it mud."
  measure      | "Measure"  | none        | "Point anywhere to see how the water divides there."
}

pub var tool = Tool.embank
pub var place: Place? = none
var is_pressed = false
var strokes: List<Stroke> = []

// Hands over what has been drawn since the last call.
pub fn collect_strokes() -> List<Stroke> { replace(edit @strokes, []) }

pub fn choose(chosen: Tool) { @tool = chosen }

pub fn press(at: Place) {
  (@place, @is_pressed) = (at, true)
  move_to(at)
}

pub fn move_to(to: Place) {
  if @is_pressed and @tool.work is some(work) {
    @strokes.push(Stroke { work, from: @place else to, to })
  }

  @place = to
}

pub fn release() { @is_pressed = false }

pub fn leave() { (@place, @is_pressed) = (none, false) }

// Moves by the keyboard, starting from the middle of the map.
pub fn nudge(step: Place, is_working: Bool) {
  from = @place else framing.place_at(0.5, 0.5)
  if is_working { press(from) }
  move_to(framing.nearest_in_view(from + step))
  release()
}
