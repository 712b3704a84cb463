// The bay with its works, and the same bay left alone, always at the same moment.
import ./history
import ./rules/works { Act }
import ./world { World }

pub type Side = built | alone

// Until the first act the two are the same, so there's only one to run.
pub type Bays { pub readonly built: World, alone: World? = none }

pub fn Bays.new(bay: u32) -> Bays {
  claim identical(some(result.built), history.first_shown(bay))
  claim identical(result.left_alone(), result.built) and result.tick() == world.head_start

  Bays { built: world.begin(bay) }
}

pub spec fn Bays.left_alone(self) -> World { @alone else @built }

pub fn Bays.tick(self) -> Size { @built.delta.tick }

pub fn Bays.on(self, side: Side) -> read World {
  claim identical(result, if side == :built { @built } else { @left_alone() })

  if side == :alone and @alone is some(untouched) { untouched } else { @built }
}

pub fn Bays.build(edit self, acts: [Act]) {
  claim identical(some(@built), history.with_all(some(old @built), acts))
  claim identical(@left_alone(), (old self).left_alone()) and @tick() == old @tick()

  for k, act in acts {
    invariant identical(some(@built), history.with_all(some(old @built), acts[..k]))

    if @alone is none { @alone = @built }
    world.build(edit @built, act)
  }
}

pub fn Bays.step(edit self) {
  claim identical(some(@built), history.after_tick(old @built))
  claim identical(some(@left_alone()), history.after_tick((old self).left_alone()))
  claim @tick() == old @tick() + 1

  world.advance(edit @built, 1)
  if edit @alone is some(untouched) { world.advance(edit untouched, 1) }
}
