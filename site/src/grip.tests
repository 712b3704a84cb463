type Device = mouse | pen | finger | thumb
type Act = press | move | lift | leave | arrow_key
data Step { device: Device, act: Act, x: u8, y: u8 }

test "of several pointers, the last to press draws its own whole path, and nothing else is drawn" (
  steps: List<Step>,
) {
  var grip = Grip(), drawing: (Device, Place)? = none
  for step in steps {
    pointer = Pointer { id: Int(step.device), is_finger: step.device is :finger | :thumb }
    to = vec2(F64(step.x), F64(step.y))
    path_end = if drawing is some((device, at)) and device == step.device { some(at) } else { none }
    match step.act {
      :press => {
        expect grip.follow(:press(pointer, to)) == Line { from: to, to }
        drawing = (step.device, to)
      }
      :move => {
        expect grip.follow(:move(pointer, to)) == path_end.map(from => Line { from, to })
        if path_end is not none { drawing = (step.device, to) }
      }
      :lift => {
        expect grip.follow(:lift(pointer)) is none
        if path_end is not none { drawing = none }
      }
      :leave => {
        expect grip.follow(:leave(pointer)) is none
        if path_end is not none and not pointer.is_finger { drawing = none }
      }
      :arrow_key => {
        expect grip.follow(:nudge(vec2(1.0, 0.0), false)) is none
        drawing = none
      }
    }
  }
}

fn on_map(spot: (u8, u8)) -> Place { framing.place_at(F64(spot.0) / 255.0, F64(spot.1) / 255.0) }

fn Grip.cell(self) -> grid.Cell { grid.cell_at(@place else panic("the tool is off the map")) }

test "the arrow keys reach any cell that a mouse can point at, from anywhere" (
  start: (u8, u8),
  goal: (u8, u8),
) {
  var grip = Grip { place: on_map(start) }
  cell = grid.cell_at(on_map(goal))
  for _ in 0..grid.rows + grid.columns {
    rows_left = cell / grid.columns - grip.cell() / grid.columns
    key = if grip.cell() == cell {
      break
    } else if rows_left != 0 {
      if rows_left > 0 { "ArrowDown" } else { "ArrowUp" }
    } else {
      if cell > grip.cell() { "ArrowRight" } else { "ArrowLeft" }
    }

    _ = grip.follow(:nudge(arrow_step(key) else panic("not an arrow"), false))
  }

  expect grip.cell() == cell
}

test "a run of arrow keys is one drag, until Shift is let go or something else takes over" {
  (mouse, step) = (Pointer { id: 0, is_finger: false }, vec2(1.0, 0.0))
  gestures: List<(Gesture, Int)> = [
    (:nudge(step, true), 1),
    (:move(mouse, step), 1),
    (:leave(mouse), 1),
    (:nudge(step, true), 1),
    (:end_run, 1),
    (:nudge(step, true), 2),
    (:nudge(step, false), 2),
    (:nudge(step, true), 3),
    (:press(mouse, step), 4),
    (:end_run, 4),
    (:move(mouse, step), 4),
    (:nudge(step, true), 5),
  ]

  var grip = Grip()
  for (gesture, drags) in gestures {
    _ = grip.follow(gesture)
    expect grip.drags == drags
  }
}
