import random
import vectors { vec2 }
import ./breach
import ./delta { flood, perched_channel }
import ./coast
import ./river
import ./setups {
  Corners, around_reedham, draw, flooded_cells, has_way_to, places_of, run_behind_wall, run_for,
  wall_off, walled_in_cells,
}

fn water_near(delta: Delta, place: Place) -> Int {
  grid.cells_along(place, place, 8.0).sum(cell => delta.ledger.flows[cell].water)
}

fn sediment_near(delta: Delta, place: Place) -> Int {
  grid.cells_along(place, place, 8.0).sum(cell => delta.ledger.beds[cell].total())
}

test "an embankment at any angle leaves no gap" (turn: u8, offset: u8) {
  along = vec2(F64(turn).cos(), F64(turn).sin())
  middle = vec2(80.0, 60.0) + F64(offset) / 97.0
  wall = grid.cells_along(middle - along * 9.0, middle + along * 9.0, Kind.embankment.radius)
  for cell in grid.cells_along(middle, middle, 6.0) {
    side = along.cross(grid.center(cell) - middle)
    for other in grid.neighbors(cell) {
      is_across = side * along.cross(grid.center(other) - middle) <= 0.0
      if is_across { expect wall.has(cell) or wall.has(other) }
    }
  }
}

test "a ring of embankments keeps the river out" {
  var delta = Delta(1)
  corners = [vec2(45.0, 20.0), vec2(68.0, 22.0), vec2(66.0, 44.0), vec2(44.0, 41.0)]
  draw(edit delta, :embankment, corners + [corners[0]])
  run_for(edit delta, 150)
  expect water_near(delta, vec2(56.0, 32.0)) == 0
  expect water_near(delta, vec2(78.0, 32.0)) > 0
}

test "an opening sends sediment to a bay that had little" {
  set_time_limit(2m)
  var opened = Delta(1), untouched = Delta(1)
  bay = vec2(107.0, 23.0)
  draw(edit opened, :opening, [vec2(80.0, 17.0), bay])
  run_for(edit opened, 300)
  run_for(edit untouched, 300)
  expect sediment_near(opened, bay) > sediment_near(untouched, bay) + 100_000_000
}

test "an opening removes an embankment" {
  var delta = Delta(1)
  place = vec2(70.0, 70.0)
  draw(edit delta, :embankment, [place, place])
  expect delta.height(grid.cell_at(place)) > 1.5
  draw(edit delta, :opening, [place, place])
  expect delta.grounds.all(ground => ground.embankment == 0.0)
  expect (delta.height(grid.cell_at(place)) + 2.4).abs() < 0.001
}

test "a cut takes a wall off a hillside, and leaves the hill as it was" {
  first = Delta(1)
  var delta = copy first
  line = [vec2(0.0, 11.0), vec2(160.0, 11.0)]
  draw(edit delta, :embankment, line)
  expect delta.grounds.any(ground => ground.is_hill() and ground.embankment > 0.0)
  draw(edit delta, :opening, line)
  for cell, ground in first.grounds {
    if ground.is_hill() { expect delta.grounds[cell] == ground }
  }
}

test "a cut stirs the sediment that it meets into the water" {
  var delta = Delta(1)
  island = grid.cell_at(coast.islands[1])
  bed = copy delta.ledger.beds[island]
  draw(edit delta, :opening, [coast.islands[1], coast.islands[1]])
  stirred = delta.ledger.flows[island]
  expect bed.total() > 10_000_000 and delta.ledger.beds[island].total() == 0
  expect (stirred.water, stirred.sand, stirred.mud) == (0, bed.sand, bed.mud)
}

test "a second cut stirs up what has settled in the first" {
  var delta = Delta(1)
  line = [vec2(80.0, 17.0), vec2(106.0, 24.0)]
  channel = grid.cells_along(line[0], line[1], Kind.opening.radius)
  draw(edit delta, :opening, line)
  run_for(edit delta, river.ticks_per_year)
  silted = channel.sum(cell => delta.ledger.beds[cell].total())
  draw(edit delta, :opening, line)
  expect silted > 100_000_000 and channel.sum(cell => delta.ledger.beds[cell].total()) < silted / 20
}

test "a flood can't break an embankment, so it takes the other bank" {
  var delta = perched_channel(0.5)
  for row in 0..grid.rows { delta.embank(row * grid.columns + 83) }
  gap = breach.weakest_bank(delta) else panic("both banks held")
  expect gap.to.x < gap.from.x
}

test "a flood breaks no bank inside a pond" {
  var delta = Delta(71)
  wall_off(edit delta, [(0, 210)])
  run_for(edit delta, 40)
  expect river.is_breaking_banks(delta.tick) and delta.latest_breach is none
}

test "a river that's dammed from hill to hill rises, and washes the dam out" {
  set_time_limit(2m)
  var delta = Delta(1)
  wall_off(edit delta, [])
  dam_size = delta.grounds.count(ground => ground.embankment > 0.0)
  run_for(edit delta, 20)
  expect water_near(delta, vec2(80.0, 21.0)) == 0
  run_for(edit delta, 700)
  expect delta.grounds.count(ground => ground.embankment > 0.0) < dam_size
  expect delta.ledger.flows[40 * grid.columns..].sum(flow => flow.water) > 50_000_000
}

test "nothing is built in the valley, or beyond the map" {
  var delta = Delta(1)
  draw(edit delta, :embankment, [vec2(-50.0, 4.0), vec2(250.0, 4.0)])
  draw(edit delta, :embankment, [vec2(-50.0, 0.0), vec2(-50.0, 900.0)])
  expect delta.grounds == Delta(1).grounds
}

// Its ends are anywhere along the top of the map, on either side of the river.
test "a wall from hill to hill would hold water up to its crest, in any bay" (
  bay: u8,
  west: u8,
  east: u8,
  corners: Corners,
) {
  set_time_limit(10m)
  var delta = Delta(bay)
  (from, to) = (76.0 - F64(west) * 0.29, 88.0 + F64(east) * 0.27)
  places =
    [vec2(from, 3.5), vec2(from, 11.0)] + places_of(corners) + [vec2(to, 11.0), vec2(to, 3.5)]
  draw(edit delta, :embankment, places)
  expect flooded_cells(delta, _ => 1.59) is not none
}

test "behind a wall of any shape, water rises, drops its load and digs nothing" (
  bay: u8,
  corners: Corners,
) {
  set_time_limit(25m)
  var delta = Delta(bay)
  wall_off(edit delta, corners)
  first = copy delta
  run_behind_wall(edit delta, 120)

  (before, after) = (first.ledger.budget(), delta.ledger.budget())
  expect after.on_bed - before.on_bed > (after.delivered - before.delivered) / 3
  expect delta.ledger.flows.sum(flow => flow.water) < delta.ledger.delivered.water / 2
  pond = walled_in_cells(first) else panic("the wall had a gap")
  expect pond.all(cell => delta.waters[cell].level > first.waters[cell].level + 0.02)
}

// The upper wall is near the river's mouth, so that its pond soon fills.
test "whatever lies beyond it, a wall has a gap within a year of a pond's topping it" {
  set_time_limit(20m)
  bay: u32 = each(1, 2, 3, 4, 5, 6)
  var delta = Delta(bay), chance = random.new(bay)
  corners =
    [50.0, 82.0, 110.0].map(x => vec2(x + chance.float() * 8.0, 15.0 + chance.float() * 9.0))
  for layer in 0..1 + bay % 2 {
    line = [vec2(45.0, 3.5)] + corners + [vec2(120.0, 3.5)]
    draw(edit delta, :embankment, line.map(place => place + vec2(0.0, F64(layer) * 1.5)))
  }

  wall = List<grid.Cell>
    .filled_by(grid.cell_count, cell => cell)
    .filter(cell => delta.grounds[cell].embankment > 0.0 and not delta.grounds[cell].is_hill())

  // Beyond it is the sea, or one more pond, or two.
  for k in 0..bay % 3 {
    y = 32.0 + F64(k) * 15.0 + chance.float() * 10.0
    draw(edit delta, :embankment, [vec2(0.0, y), vec2(160.0, y)])
  }

  beyond = grid.cell_at(vec2(84.0, 29.0))
  while wall.all(cell => delta.freeboard(cell) >= 0.0) {
    expect delta.tick < 6 * river.ticks_per_year and not has_way_to(delta, beyond)
    run_for(edit delta, 5)
  }

  topped = delta.tick
  while not has_way_to(delta, beyond) {
    expect delta.tick < topped + river.ticks_per_year
    run_for(edit delta, 5)
  }
}

test "a wall isn't worn when a level beside it leaps, as the shore there floods" {
  var delta = Delta(75)
  wall_off(edit delta, [])
  run_behind_wall(edit delta, 120)
}

test "a wall holds where it meets low hillside" {
  set_time_limit(2m)
  var delta = Delta(0)
  wall_off(edit delta, [(202, 196), (112, 0), (170, 177), (198, 94)])
  run_behind_wall(edit delta, river.ticks_per_year)
}

test "a wall can be built on the shore at the head of the bay" {
  var delta = Delta(8)
  shore = grid.cells_along(vec2(0.0, 7.0), vec2(160.0, 7.0), 0.9)
    .filter(cell => not delta.grounds[cell].is_hill() and (grid.center(cell).x - 82.0).abs() > 6.0)
  expect not shore.is_empty()
  draw(edit delta, :embankment, [vec2(0.0, 7.0), vec2(160.0, 7.0)])
  expect shore.all(cell => delta.height(cell) > 1.59)
}

test "a pond digs nothing until it gets around its wall over low hillside, and then it scours" {
  set_time_limit(2m)
  var delta = Delta(0)
  wall_off(edit delta, [(202, 196), (112, 0), (170, 177), (198, 94)])

  // This wall stops at the foot of the hills.
  for cell in 0..grid.cell_count {
    if not grid.is_edge(cell) and delta.grounds[cell].is_hill() { delta.dredge(cell) }
  }

  pond = walled_in_cells(delta) else panic("the wall has a gap")
  while delta.tick < river.ticks_per_year {
    beds = copy delta.ledger.beds
    delta.step()
    lost = pond.count(cell => delta.ledger.beds[cell].total() < beds[cell].total())
    if lost > 0 { break }
  }

  expect 60 < delta.tick < river.ticks_per_year and walled_in_cells(delta) is none
}

// A grown delta has marsh, lakes and perched channels, and its banks are ready to break.
test "behind walls across a grown delta, not even a great flood digs anything" {
  set_time_limit(10m)
  bay: u32 = each(1, 3)
  var grown = Delta(bay), chance = random.new(bay)
  run_for(edit grown, 12 * river.ticks_per_year + 30)
  for count in 0..12 {
    corners = List.filled_by(count % 6, _ => (u8(chance.below(256)), u8(chance.below(256))))
    var walled = copy grown
    wall_off(edit walled, corners)
    run_behind_wall(edit walled, 60)
  }

  // With no wall, that flood does dig.
  run_for(edit grown, 10)
  expect grown.latest_breach is some(gap) and gap.tick == grown.tick
}

test "a deep pond digs nothing either, in its third year" {
  set_time_limit(5m)
  var delta = Delta(each(1, 2))
  wall_off(edit delta, [(0, 90), (255, 90)])
  run_behind_wall(edit delta, 5 * river.ticks_per_year / 2)
  expect delta.waters[grid.cell_at(coast.mouth)].level > 0.4
}

test "a flood that breaks out beside an embankment leaves it standing" {
  var delta = perched_channel(0.5)
  gap = breach.weakest_bank(delta) else panic("the bank held")
  beside = grid.cell_at(gap.from + grid.directions[0] * 2.0 + grid.directions[1])
  delta.embank(beside)
  crest = delta.height(beside)
  flood(edit delta)
  expect delta.latest_breach == gap
  expect delta.height(beside) == crest
}

test "no flood breaks out from the top of an embankment" {
  var delta = perched_channel(2.0)
  expect breach.weakest_bank(delta) is not none
  for row in 0..grid.rows { delta.embank(row * grid.columns + 80) }
  expect breach.weakest_bank(delta) is none
}

fn still_water(delta: Delta) -> Int { delta.ledger.still.sum(flow => flow.water) }

test "an opened pond falls and gives up its still water, while a shut one goes on filling" {
  set_time_limit(5m)
  var shut = Delta(each(1, 2))
  draw(edit shut, :embankment, around_reedham)
  run_for(edit shut, river.ticks_per_year)
  inside = grid.cell_at(vec2(100.0, 25.0))
  (held, level) = (still_water(shut), shut.waters[inside].level)
  expect held > 500_000_000

  var opened = copy shut
  draw(edit opened, :opening, around_reedham[1..=2])
  run_for(edit opened, 1)

  // It doesn't all come out at once.
  expect still_water(opened) > held * 99 / 100
  run_for(edit opened, river.ticks_per_year - 1)
  before = copy opened.ledger
  run_for(edit opened, river.ticks_per_year)
  expect still_water(opened) < held * 2 / 3 and opened.waters[inside].level < level / 2.0

  // In that second year, the sea got more than the river brought.
  expect opened.ledger.offshore.water - before.offshore.water > 650_000_000

  run_for(edit shut, 60)
  expect still_water(shut) > held and shut.waters[inside].level > level
}
