// The bay with its works, and the same bay left alone, always at the same moment.
import ./rules/works { Stroke }
import ./world { World }

pub type Side = built | alone

// Until the first stroke the two are the same, so there's only one to run.
pub type Bays { pub readonly built: World, alone: World? = none }

pub fn Bays.new(bay: u32) -> Bays { Bays { built: world.begin(bay) } }

pub fn Bays.tick(self) -> Size { @built.delta.tick }

pub fn Bays.on(self, side: Side) -> read World {
  if side == :alone and @alone is some(untouched) { untouched } else { @built }
}

pub fn Bays.build(edit self, strokes: [Stroke]) {
  for stroke in strokes {
    if @alone is none { @alone = @built }
    world.build(edit @built, stroke)
  }
}

pub fn Bays.step(edit self) {
  world.advance(edit @built, 1)
  if edit @alone is some(untouched) { world.advance(edit untouched, 1) }
}
