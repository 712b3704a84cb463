import shading { Rgba }
import vectors { vec2 }
import ./rules/coast
import ./rules/setups { around_reedham, has_way_to, lines_through, walled_in_cells }

const across_the_bay = [vec2(1.5, 40.0), vec2(157.5, 40.0)]

fn first_bay_with_wall(corners: [Place]) -> World {
  var world = begin(1)
  for act in lines_through(:embankment, corners) { build(edit world, act) }
  world
}

// Runs a year, and returns the liters that "On the bed" has gained.
fn gain_in_a_year(edit world: World) -> Int {
  before = report(world).budget.on_bed
  advance(edit world, river.ticks_per_year)
  report(world).budget.on_bed - before
}

// The river brings 600 million in a year, and at least half of that has to get out in one.
fn reaches_the_sea_within(edit world: World, years: Size) -> Bool {
  for _ in 0..years {
    before = world.delta.ledger.offshore.water
    advance(edit world, river.ticks_per_year)
    if world.delta.ledger.offshore.water - before > 300_000_000 { return true }
  }

  false
}

test "a pond around Reedham silts up, and then the river finds the sea again" {
  set_time_limit(6m)
  var world = first_bay_with_wall(around_reedham)
  reedham = grid.cell_at(vec2(116.0, 29.0))
  first_height = world.delta.height(reedham)
  for year in 1..=5 {
    expect gain_in_a_year(edit world) > 0
    expect report(world).budget.in_water < 5_000_000_000
    if year == 2 { expect world.delta.height(reedham) >= first_height - 0.15 }
  }

  expect reaches_the_sea_within(edit world, 5)
}

test "until it spills, a pond carries no more than the river, and is calm away from the inflow" {
  set_time_limit(6m)
  var world = first_bay_with_wall(around_reedham)
  while walled_in_cells(world.delta) is some(pond) {
    expect world.delta.tick < 10 * river.ticks_per_year
    expect pond.all(cell => measure(world, grid.center(cell)).entering <= 3_750_000)

    // The currents that were there before the wall have a month to die away.
    if world.delta.tick >= head_start + 20 and world.delta.tick % 5 == 0 {
      drawn = survey(world).waters
      for cell in pond.filter(cell => grid.center(cell).x > coast.mouth.x + 25.0) {
        // This is the size of the flow, by which water is drawn pale or given foam.
        expect Rgba.from_bytes(drawn[cell]).a < 0.1
      }
    }

    advance(edit world, 1)
  }

  expect world.delta.tick > head_start + river.ticks_per_year
}

test "the bed grows behind a wall across the bay, and then the river finds the sea again" {
  set_time_limit(6m)
  var world = first_bay_with_wall(across_the_bay)
  for _ in 0..3 { expect gain_in_a_year(edit world) > 0 }
  expect reaches_the_sea_within(edit world, 7)
}

test "a pond washes out its wall with a second one below, and never stands far above it" {
  set_time_limit(20m)
  var world = first_bay_with_wall(across_the_bay)
  y = each(60.0, 50.0)
  build(edit world, Act.embank(vec2(1.5, y), vec2(157.5, y)))
  between = grid.cell_at(vec2(100.0, 45.0))
  while river.year(world.delta.tick) <= 16 {
    if world.delta.tick == 6 * river.ticks_per_year { expect not has_way_to(world.delta, between) }
    if world.delta.tick == 8 * river.ticks_per_year { expect has_way_to(world.delta, between) }
    expect measure(world, vec2(116.0, 29.0)).freeboard >= -1.7
    advance(edit world, 1)
  }
}

test "the river runs out by a cut in that wall, and the bed still grows" {
  set_time_limit(6m)
  var world = first_bay_with_wall(across_the_bay)
  build(edit world, Act.cut(vec2(124.0, 37.0), vec2(124.0, 43.0)))
  for _ in 0..3 { expect gain_in_a_year(edit world) > 0 }
  expect measure(world, vec2(124.0, 40.0)).entering > 300_000
  expect reaches_the_sea_within(edit world, 1)
}

test "with no works the bed grows every year, while Saltwick sinks" {
  set_time_limit(6m)
  var world = begin(1)
  for _ in 0..5 { expect gain_in_a_year(edit world) > 0 }
  newest = report(world).newest_marsh else panic("no marsh has risen")
  expect (newest - coast.mouth).length() < 25.0
  expect world.villages[1].name == "Saltwick" and world.villages[1].fortune() == :sinking
}

test "a barge brings back no more than the mud that's been lost, and leaves the marsh as it was" {
  set_time_limit(6m)
  var world = begin(1)
  advance(edit world, 90)
  (before, lost) = (report(world), world.delta.ledger.offshore.mud)
  for _ in 0..3 { build(edit world, :barge(vec2(51.5, 78.0))) }

  brought = lost - lost % 92
  budget = Budget {
    ..before.budget,
    on_bed: before.budget.on_bed + brought,
    offshore: before.budget.offshore - brought,
  }

  loads = [brought, 0, 0].map(liters => Load { liters, is_short: true })
  expect 0 < brought < 92_000_000 and report(world) == Report { ..before, budget, loads }
}
