// Where the tool is on the map, and the lines that pointers and keys draw with it.
import vectors { vec2 }
import ./draw/framing
import ./rules/grid { Place }

pub data Pointer { id: Int, is_finger: Bool }
pub data Line { from: Place, to: Place }

pub type Gesture =
  | press(Pointer, Place)
  | move(Pointer, Place)
  | lift(Pointer)
  | leave(Pointer)
  | nudge(step: Place, is_working: Bool)
  | end_run
  | let_go

// `holder` is the pointer that's drawing. While there's one, the others can't move the tool or put
// it down, or two would build a wall between them. `drags` counts the presses so far, and the runs
// of arrow keys, so that the lines of each can be told from the rest.
pub type Grip {
  pub readonly place: Place? = none,
  pub readonly drags: Int = 0,
  holder: Pointer? = none,
  is_in_run: Bool = false,
}

pub fn Grip.new() -> Grip { Grip {} }

// Returns the line that it draws, if any.
pub fn Grip.follow(edit self, gesture: Gesture) -> Line? {
  match gesture {
    :press(pointer, at) => {
      self = Grip { place: at, drags: @drags + 1, holder: pointer }
      return Line { from: at, to: at }
    }
    :move(pointer, to) => {
      if not @obeys(pointer) { return none }
      from = replace(edit @place, to) else to
      if @holder is not none { return Line { from, to } }
    }
    :lift(pointer) => if @obeys(pointer) { @holder = none }

    // The tool stays where a finger left it, so that the gauge can be read.
    :leave(pointer) => if @obeys(pointer) and not pointer.is_finger {
      (@place, @holder) = (none, none)
    }
    :nudge(step, is_working) => {
      // The keyboard starts from the middle of the map.
      from = @place else framing.place_at(0.5, 0.5)
      to = framing.nearest_in_view(from + step)
      if is_working and not @is_in_run { @drags += 1 }
      self = Grip { place: to, drags: @drags, is_in_run: is_working }
      if is_working { return Line { from, to } }
    }
    :end_run => @is_in_run = false
    :let_go => (@holder, @is_in_run) = (none, false)
  }

  none
}

pub fn Grip.is_drawing(self) -> Bool { @holder is not none or @is_in_run }

fn Grip.obeys(self, pointer: Pointer) -> Bool { @holder is none or @holder == pointer }

// An arrow key moves the tool by one cell, so that it can reach them all.
pub fn arrow_step(key: Str) -> Place? {
  match key {
    "ArrowLeft" => vec2(-1.0, 0.0)
    "ArrowRight" => vec2(1.0, 0.0)
    "ArrowUp" => vec2(0.0, -grid.row_spacing)
    "ArrowDown" => vec2(0.0, grid.row_spacing)
    else => none
  }
}
