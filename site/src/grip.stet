// Where the tool is on the map, and the lines that pointers and keys draw with it.
import ./draw/framing
import ./rules/grid { Place }

pub data Pointer { id: Int, is_finger: Bool }
pub data Line { from: Place, to: Place }

pub type Gesture =
  | press(Pointer, Place)
  | move(Pointer, Place)
  | lift(Pointer)
  | leave(Pointer)
  | nudge(step: Place, is_working: Bool)

pub type Grip { pub readonly place: Place? = none, is_pressed: Bool = false, latest: Int = 0 }

pub fn Grip.new() -> Grip { Grip {} }

// Returns the line that it draws, if any.
pub fn Grip.follow(edit self, gesture: Gesture) -> Line? {
  match gesture {
    :press(pointer, at) => {
      (@place, @is_pressed, @latest) = (at, true, pointer.id)
      return @move_to(at)
    }
    :move(pointer, to) => if not pointer.is_finger or pointer.id == @latest { return @move_to(to) }
    :lift(_) => @is_pressed = false
    :leave(pointer) => if not pointer.is_finger { (@place, @is_pressed) = (none, false) }
    :nudge(step, is_working) => {
      // The keyboard starts from the middle of the map.
      from = @place else framing.place_at(0.5, 0.5)
      if is_working { (@place, @is_pressed) = (from, true) }
      line = @move_to(framing.nearest_in_view(from + step))
      @is_pressed = false
      return line
    }
  }

  none
}

fn Grip.move_to(edit self, to: Place) -> Line? {
  from = replace(edit @place, to) else to
  if @is_pressed { Line { from, to } } else { none }
}
