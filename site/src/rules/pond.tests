import vectors { vec2 }
import ./setups {
  Corners, around_reedham, draw, run_behind_wall, run_for, wall_off, walled_in_cells,
}
import ./coast

const inland: Cell = 30 * grid.columns + 80
const seaward: Cell = 90 * grid.columns + 80

// The surface falls to the south, between hills on the other three sides.
fn sloping_waters() -> List<Water> {
  List.filled_by(cell_count, cell => Water { level: 1.0 - grid.center(cell).y / 200.0, ease: 1.0 })
}

// A wall of this height runs along row 50.
pub fn bay_with_wall(crest: F64) -> List<F64> {
  List.filled_by(cell_count, cell => {
    row = cell / grid.columns
    if grid.is_edge(cell) and row < grid.rows - 1 { 5.0 } else if row == 50 { crest } else { -1.0 }
  })
}

fn still_water(delta: Delta) -> Int { delta.ledger.still.sum(flow => flow.water) }

test "water is held behind a wall, unless it can pour over" {
  found = find_drainage(sloping_waters(), bay_with_wall(1.6))
  expect [found[inland], found[50 * grid.columns + 80], found[seaward]] == [:held, :open, :open]
  expect find_drainage(sloping_waters(), bay_with_wall(0.7))[inland] == :open
}

test "an opening drains only the water that can run down to it" {
  var heights = bay_with_wall(1.6)
  heights[50 * grid.columns + 80] = -1.0
  found = find_drainage(sloping_waters(), heights)
  expect found[inland] == :open and found[inland - 40] == :held
}

test "a channel runs on into a pond, a thin flow slows, and a dead end stops everything" {
  thin = Flow { water: 156_250, sand: 500, mud: 1000 }
  onward: Outlets = [1, 0, 0, 0, 0, 0]
  expect coming_to_rest(Flow { ..thin, water: 500_000 }, onward, 0) == Flow {}
  expect coming_to_rest(Flow { ..thin, water: 2_400_000 }, onward, 0).water == 1_200_000
  expect coming_to_rest(thin, onward, 0) == Flow { water: 23_438, mud: 150 }
  expect coming_to_rest(thin, [0; 6], 0) == thin
}

test "still water drains as its level falls, or as its bed fills" {
  still = Flow { water: 500_000, mud: 2000 }
  expect draining(still, 1.0, -2.0) == Flow {}
  expect draining(still, 0.5, -2.0) == Flow { water: 1250, mud: 5 }
  expect draining(still, 1.0, 1.2) == Flow { water: 2500, mud: 10 }
}

test "behind a wall of any shape, water rises, drops its load and digs nothing" (
  bay: u8,
  corners: Corners,
) {
  set_time_limit(25m)
  var delta = Delta(bay)
  wall_off(edit delta, corners)
  first = copy delta
  run_behind_wall(edit delta, 120)

  (before, after) = (first.ledger.budget(), delta.ledger.budget())
  expect after.on_bed - before.on_bed > (after.delivered - before.delivered) / 3
  expect delta.ledger.flows.sum(flow => flow.water) < delta.ledger.delivered.water / 2
  pond = walled_in_cells(first) else panic("the wall had a gap")
  expect pond.all(cell => delta.waters[cell].level > first.waters[cell].level + 0.02)
}

test "a deep pond digs nothing either, in its third year" {
  set_time_limit(5m)
  var delta = Delta(each(1, 2))
  wall_off(edit delta, [(0, 90), (255, 90)])
  run_behind_wall(edit delta, 5 * river.ticks_per_year / 2)
  expect delta.waters[grid.cell_at(coast.mouth)].level > 0.4
}

test "a pond digs nothing until it gets around its wall over low hillside, and then it scours" {
  set_time_limit(2m)
  var delta = Delta(0)
  wall_off(edit delta, [(202, 196), (112, 0), (170, 177), (198, 94)])

  // This wall stops at the foot of the hills.
  for cell in 0..grid.cell_count {
    if not grid.is_edge(cell) and delta.grounds[cell].is_hill() { delta.cut(cell) }
  }

  pond = walled_in_cells(delta) else panic("the wall has a gap")
  while delta.tick < river.ticks_per_year {
    beds = copy delta.ledger.beds
    delta.step()
    lost = pond.count(cell => delta.ledger.beds[cell].total() < beds[cell].total())
    if lost > 0 { break }
  }

  expect 60 < delta.tick < river.ticks_per_year and walled_in_cells(delta) is none
}

test "an opened pond falls and gives up its still water, while a shut one goes on filling" {
  set_time_limit(5m)
  var shut = Delta(each(1, 2))
  draw(edit shut, :embankment, around_reedham)
  run_for(edit shut, river.ticks_per_year)
  inside = grid.cell_at(vec2(100.0, 25.0))
  (held, level) = (still_water(shut), shut.waters[inside].level)
  expect held > 500_000_000

  var opened = copy shut
  draw(edit opened, :cut, around_reedham[1..=2])
  run_for(edit opened, 1)

  // It doesn't all come out at once.
  expect still_water(opened) > held * 99 / 100
  run_for(edit opened, river.ticks_per_year - 1)
  before = copy opened.ledger
  run_for(edit opened, river.ticks_per_year)
  expect still_water(opened) < held * 2 / 3 and opened.waters[inside].level < level / 2.0

  // In that second year, the sea got more than the river brought.
  expect opened.ledger.offshore.water - before.offshore.water > 650_000_000

  run_for(edit shut, 60)
  expect still_water(shut) > held and shut.waters[inside].level > level
}
