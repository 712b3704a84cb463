import vectors { vec2 }
import ./setups { act_of, run_for }
import ./works { Kind }

// ## Helpers that other files share
// They can't go in setups.tests, since only this file may reach into a delta.

// The first bay before its first tick, as if this much had already been lost offshore.
pub fn having_lost(lost: Sediment) -> Delta {
  var delta = Delta(1)
  delta.ledger.deliver(0, Flow { sand: lost.sand, mud: lost.mud })
  delta.ledger.move_water(List<Outlets>.filled(cell_count, [0; 6]))
  delta
}

// A channel runs south down column 80, `level` meters above a flat bay. Its banks are of mud, and
// the western one is twice as wide as the eastern.
pub fn perched_channel(level: F64) -> Delta {
  var delta = Delta(1)
  delta.ledger = Ledger()
  for cell in 0..cell_count {
    column = cell % grid.columns
    delta.grounds[cell] = Ground { clay: -2.0, resting_height: -2.0 }
    delta.waters[cell] = Water { level: if column == 80 { level } else { 0.0 }, ease: 1.0 }
    if column == 80 {
      delta.ledger.deliver(cell, Flow { water: 400_000 })
    } else if 72 <= column <= 84 {
      delta.ledger.deliver(cell, Flow { mud: 26_000_000 })
      delta.ledger.settle(cell, fork.Sediment { mud: 26_000_000 })
    }
  }

  delta
}

pub fn flood(edit delta: Delta) { delta.break_weakest_bank() }

pub fn drop_mud(edit delta: Delta, cell: Cell, liters: Size) {
  delta.ledger.deliver(cell, Flow { mud: liters })
  delta.ledger.settle(cell, Sediment { mud: liters })
}

pub fn wear_wall(edit delta: Delta, cell: Cell, ticks: Size) {
  for _ in 0..ticks { delta.grounds[cell].wash_out() }
}

// ## This file's helpers

// How far from the river's mouth, on average, the beds have gained some kind of sediment.
fn mean_reach(before: Delta, after: Delta, amount: fn(fork.Sediment) -> Int) -> F64 {
  var weighted = 0.0, total = 0.0
  for cell in 0..cell_count {
    gain = F64(max(amount(after.ledger.beds[cell]) - amount(before.ledger.beds[cell]), 0))
    weighted += gain * (grid.center(cell) - coast.mouth).length()
    total += gain
  }

  weighted / total
}

fn from_mouth(cell: Cell) -> grid.Place { grid.center(cell) - coast.mouth }

// The channels that cross a circle around the river's first mouth. Each ends at a bank of marsh,
// and carries a twentieth of the usual river or more.
fn branch_count(delta: Delta) -> Int {
  ring = grid.cells_along(coast.mouth, coast.mouth, 15.0)
    .filter(cell => from_mouth(cell).length() > 14.0)
  var count = 0, water = 0
  for cell in ring.sorted_by(cell => from_mouth(cell).x.atan2(from_mouth(cell).y)) {
    if not delta.patches[cell].is_established() {
      water += delta.ledger.flows[cell].water
      continue
    }

    if water >= 125_000 { count += 1 }
    water = 0
  }

  count
}

// The hectares near that mouth that are channel in one delta, and backwater or land in the other.
fn channel_only_in(one: Delta, other: Delta) -> List<Cell> {
  grid.cells_along(coast.mouth, coast.mouth, 22.0).filter(cell => {
    one.ledger.flows[cell].water >= 60_000 and other.ledger.flows[cell].water < 15_000
  })
}

// A tool that's used between two places on the map, and the ticks that pass after it.
data Turn { kind: Kind, from: (u8, u8), to: (u8, u8), ticks: Int where 0 <= it <= 3 }
type Turns = List<Turn> where it.size <= 4

fn on_map(spot: (u8, u8)) -> grid.Place { vec2(F64(spot.0) / 1.6, F64(spot.1) / 2.2) }

// ## Tests

test "the river crosses the bay to the sea, and keeps off the hills" {
  var delta = Delta(1)
  run_for(edit delta, 400)
  expect delta.ledger.offshore.water > delta.ledger.delivered.water / 4
  southern_edge = delta.ledger.flows[cell_count - grid.columns..]
  expect southern_edge.sum(flow => flow.water) > 100_000
  expect delta.ledger.flows[..grid.columns].all(flow => flow == Flow {})
  for cell, flow in delta.ledger.flows {
    if delta.height(cell) > 1.0 { expect flow == Flow {} }
  }
}

test "sand drops near the river's mouth, and mud farther out" {
  var delta = Delta(1)
  run_for(edit delta, 200)
  sand_reach = mean_reach(Delta(1), delta, bed => bed.sand)
  expect mean_reach(Delta(1), delta, bed => bed.mud) > sand_reach * 1.3
}

test "in five years new marsh rises off the mouth, while a far island sinks" {
  set_time_limit(2m)
  first = Delta(1)
  var delta = copy first
  run_for(edit delta, 5 * river.ticks_per_year)
  near_mouth = grid.cells_along(coast.mouth, coast.mouth, 25.0).map(cell => delta.patches[cell])
  expect near_mouth.count(patch => patch.is_established() and patch.rooted_at > 0) > 100

  island = grid.cell_at(coast.islands[1])
  expect 0.05 < first.height(island) - delta.height(island) < 0.2
  expect delta.ledger.beds[island] == first.ledger.beds[island]
}

// A flood is muddier as well as larger, so a year has an eighth more sediment than 240 usual ticks.
test "in a year the river delivers 600 million of water, 945 of sand and 2,160 of mud" {
  var delta = Delta(1)
  before = copy delta.ledger.delivered
  run_for(edit delta, river.ticks_per_year)
  after = delta.ledger.delivered

  // Each of five inlets rounds down by less than a liter in a tick.
  expect 0 <= 600_000_000 - (after.water - before.water) < 1200
  expect 0 <= 945_000_000 - (after.sand - before.sand) < 1200
  expect 0 <= 2_160_000_000 - (after.mud - before.mud) < 1200
}

test "still water runs again where it has a way out, and stays where it's walled in" {
  var delta = Delta(1)
  (free, ringed) = (grid.cell_at(vec2(60.0, 60.0)), grid.cell_at(vec2(100.0, 60.0)))
  for cell in grid.neighbors(ringed) { delta.embank(cell) }
  for cell in [free, ringed] {
    delta.ledger.deliver(cell, Flow { water: 1_000_000 })
    delta.ledger.hold([(cell, Flow { water: 1_000_000 })], [cell])
  }

  // About a 200th leaves in a tick, so a year leaves three tenths.
  run_for(edit delta, river.ticks_per_year)
  expect 280_000 < delta.ledger.still[free].water < 350_000
  expect delta.ledger.still[ringed].water == 1_000_000
}

test "still water drops its sand sooner than its mud, and sets none of it running" {
  var delta = Delta(1)
  (cell, load) = (grid.cell_at(vec2(60.0, 60.0)), Flow { water: 5000, sand: 1000, mud: 1000 })
  bed = copy delta.ledger.beds[cell]
  delta.ledger.deliver(cell, load)
  delta.ledger.hold([(cell, load)], [cell])
  delta.settle_and_drain(cell, :held)
  expect delta.ledger.beds[cell] == Sediment { sand: bed.sand + 300, mud: bed.mud + 20 }
  expect delta.ledger.flows[cell] == Flow {}
}

// Each of the first eight bays passes. Some of these four fail without snags, breaches or
// undercut banks.
test "the river branches, and in thirty years chokes old channels and takes to new ones" {
  set_time_limit(45m)
  var delta = Delta(each(1, 2, 3, 4))
  run_for(edit delta, 6 * river.ticks_per_year)
  expect branch_count(delta) >= 3

  young = copy delta
  run_for(edit delta, 30 * river.ticks_per_year)
  abandoned = channel_only_in(young, delta)
  expect abandoned.count(cell => delta.ledger.beds[cell].total() > young.ledger.beds[cell].total())
    >= 100
  expect channel_only_in(delta, young).size >= 50
  expect delta.waters.all(water => 0.0 <= water.level <= 3.0)
}

test "marsh takes root on a calm shoal, but not in a fast current or the open sea's waves" {
  var delta = Delta(1)
  shoals =
    [vec2(60.0, 60.0), vec2(100.0, 60.0), vec2(80.0, 125.0)].map(place => grid.cell_at(place))
  for cell in shoals { delta.grounds[cell].clay += -0.1 - delta.height(cell) }
  for _ in 0..20 {
    for cell in grid.neighbors(shoals[1]) { delta.ledger.deliver(cell, Flow { water: 1_000_000 }) }
    delta.step()
  }

  expect shoals.map(cell => delta.patches[cell].cover) == [20, 0, 0]
}

// A wall of firm ground is what the claim of `step` asks for, so this shows that it can be met.
test "a ring of embankments walls its water in, and is proof against floods" {
  var delta = Delta(1)
  middle = grid.cell_at(vec2(100.0, 60.0))
  for cell in grid.neighbors(middle) { delta.embank(cell) }
  expect delta.height(middle) < delta.coming_waters()[middle].level
  claim pond.is_walled_in([middle], delta.coming_waters(), delta.heights())
  claim breach.is_floodproof([middle], delta)
}

test "whatever has been built or cut, what has only just settled can be lifted again" (
  bay: u8,
  turns: Turns,
) {
  set_time_limit(10m)
  var delta = Delta(bay)
  for turn in turns {
    act_of(turn.kind, on_map(turn.from), on_map(turn.to)).apply(edit delta)
    run_for(edit delta, turn.ticks)
  }

  for cell in 0..cell_count {
    if delta.grounds[cell].embankment > 0.0 { continue }
    before = delta.ledger.beds[cell].total()
    drop_mud(edit delta, cell, 1_000_000)
    delta.erode(cell, cell, 1_000_000.0)

    // The sand and the mud are each rounded down.
    expect 0 <= delta.ledger.beds[cell].total() - before <= 2
  }
}
