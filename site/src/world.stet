// One bay at one moment: its delta, its villages and its history.
import ./chart { Chart }
import ./rules/barge { Load }
import ./rules/breach { Breach }
import ./rules/coast
import ./rules/delta { Delta }
import ./rules/fork { Flow }
import ./rules/grid { Place }
import ./rules/ledger { Budget }
import ./rules/marsh
import ./rules/reading { Reading }
import ./rules/river
import ./rules/village { Village }
import ./rules/works { Act }

// The river runs this long before it's first shown, so that its mud has reached the bay.
pub const head_start = 150

const years_remembered = 150

// `marsh_by_year` has the hectares of marsh at the start of each recent year. `old_marsh` is what
// had been delivered before the first.
pub type World {
  pub readonly delta: Delta,
  villages: List<Village>,
  marsh_by_year: List<Int> = [],
  old_marsh: ProofOnly<Flow>,
}
  // Whatever anyone does, what's delivered is the old marsh and all that the river has brought.
  claim @delta.ledger.delivered.sand == @old_marsh.sand + brought_by(@delta.tick).sand
  claim @delta.ledger.delivered.mud == @old_marsh.mud + brought_by(@delta.tick).mud
  claim @delta.ledger.delivered.water == brought_by(@delta.tick).water
  // No village's word is ever out of date with the ground under it.
  claim every village in @villages { village.is_rightly_called(@delta) }

spec data Total { water: Int, sand: Int, mud: Int }

// All that has come in by the river's inlets, up to the end of this tick.
spec fn brought_by(tick: Size) -> Total {
  if tick == 0 { return Total { water: 0, sand: 0, mud: 0 } }
  (earlier, inlets) = (brought_by(tick - 1), coast.inlets.size)
  inflow = river.inflow(tick, inlets)
  Total {
    water: earlier.water + inlets * inflow.water,
    sand: earlier.sand + inlets * inflow.sand,
    mud: earlier.mud + inlets * inflow.mud,
  }
}

// What the panel shows.
pub data Report {
  tick: Size = 0,
  villages: List<Village> = [],
  fresh_breach: Breach? = none,
  newest_marsh: Place? = none,
  budget: Budget = Budget {},
  marsh_hectares: Int = 0,
  marsh_by_year: List<Int> = [],
  loads: List<Load> = [],
}

pub fn begin(seed: u32) -> World {
  delta = Delta(seed)
  spec laid_down = delta.ledger.delivered
  var world = World { villages: village.found_all(delta), delta, old_marsh: proof_only(laid_down) }
  advance(edit world, head_start)
  world
}

pub fn advance(edit world: World, ticks: Size) {
  claim world.delta.tick == (old world).delta.tick + ticks
  claim world.old_marsh == (old world).old_marsh

  for _ in 0..ticks { world.step() }
}

pub fn build(edit world: World, act: Act) {
  claim if act is :barge(at) {
    barge.has_only_added_mud((old world).delta, world.delta, at)
  } else {
    ledger.is_shut((old world).delta.ledger, world.delta.ledger)
  }

  claim marsh.has_not_grown((old world).delta.patches, world.delta.patches)

  act.apply(edit world.delta)
  for edit village in world.villages { village.check_height(world.delta) }
}

pub fn survey(world: World) -> Chart { Chart.of(world.delta) }

pub fn measure(world: World, place: Place) -> Reading {
  Reading.at(world.delta, grid.cell_at(place))
}

pub fn report(world: World) -> Report {
  claim result.budget == world.delta.ledger.budget() and result.loads == world.delta.loads
  claim every village in result.villages { village.is_rightly_called(world.delta) }

  Report {
    tick: world.delta.tick,
    villages: world.villages,
    fresh_breach: world.fresh_breach(),
    newest_marsh: world.newest_marsh(),
    budget: world.delta.ledger.budget(),
    marsh_hectares: world.delta.marsh_hectares(),
    marsh_by_year: world.marsh_by_year,
    loads: world.delta.loads,
  }
}

fn World.fresh_breach(self) -> Breach? {
  gap = try @delta.latest_breach
  if @delta.tick - gap.tick < river.ticks_per_year { gap } else { none }
}

// The place where the most marsh has taken root in the last two years, if any has.
fn World.newest_marsh(self) -> Place? {
  var young = List<Place>()
  for cell in 0..grid.cell_count by 3 {
    patch = @delta.patches[cell]
    if patch.is_established() and patch.years_old(@delta.tick) < 2 { young.push(grid.center(cell)) }
  }

  young.max_by(place => young.count(other => (other - place).length() < 10.0))
}

fn World.step(edit self) {
  if @delta.tick % river.ticks_per_year == 0 {
    @marsh_by_year.push(@delta.marsh_hectares())
    if @marsh_by_year.size > years_remembered { _ = @marsh_by_year.remove(0) }
  }

  @delta.step()
  for edit village in @villages { village.review(@delta) }
}
