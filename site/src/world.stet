// The page's only door to the rules. These functions run as Wasm, where the World stays.
import ./chart { Chart }
import ./rules/delta { Delta }
import ./rules/works { Stroke }

// The river runs this long before it's first shown, so that its mud has reached the bay.
const head_start = 150

pub unique type World { delta: Delta }

export fn begin(seed: u32) -> World {
  var world = World { delta: Delta(seed) }
  advance(edit world, head_start)
  world
}

export fn advance(edit world: World, ticks: Size) {
  for _ in 0..ticks { world.delta.step() }
}

export fn build(edit world: World, stroke: Stroke) { stroke.apply(edit world.delta) }

export fn survey(world: World) -> Chart { Chart.of(world.delta) }
