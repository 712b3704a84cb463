import vectors { vec2 }

type Device = mouse | pen | finger | thumb
type Act = press | move | lift | leave | arrow_key
data Step { device: Device, act: Act, x: u8, y: u8 }

test "of several pointers, the last to press draws its own whole path, and nothing else is drawn" (
  steps: List<Step>,
) {
  var grip = Grip(), drawing: (Device, Place)? = none
  for step in steps {
    pointer = Pointer { id: Int(step.device), is_finger: step.device is :finger | :thumb }
    to = vec2(F64(step.x), F64(step.y))
    path_end = if drawing is some((device, at)) and device == step.device { some(at) } else { none }
    match step.act {
      :press => {
        expect grip.follow(:press(pointer, to)) == Line { from: to, to }
        drawing = (step.device, to)
      }
      :move => {
        expect grip.follow(:move(pointer, to)) == path_end.map(from => Line { from, to })
        if path_end is not none { drawing = (step.device, to) }
      }
      :lift => {
        expect grip.follow(:lift(pointer)) is none
        if path_end is not none { drawing = none }
      }
      :leave => {
        expect grip.follow(:leave(pointer)) is none
        if path_end is not none and not pointer.is_finger { drawing = none }
      }
      :arrow_key => {
        expect grip.follow(:nudge(vec2(1.0, 0.0), false)) is none
        drawing = none
      }
    }
  }
}
