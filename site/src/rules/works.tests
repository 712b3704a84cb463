import vectors { vec2 }
import ./coast
import ./river
import ./setups { Corners, draw, flooded_cells, places_of, run_for, water_near }

fn sediment_near(delta: Delta, place: Place) -> Int {
  grid.cells_along(place, place, 8.0).sum(cell => delta.ledger.beds[cell].total())
}

test "an embankment at any angle leaves no gap" (turn: u8, offset: u8) {
  along = vec2(F64(turn).cos(), F64(turn).sin())
  middle = vec2(80.0, 60.0) + F64(offset) / 97.0
  wall = grid.cells_along(middle - along * 9.0, middle + along * 9.0, Kind.embankment.radius)
  for cell in grid.cells_along(middle, middle, 6.0) {
    side = along.cross(grid.center(cell) - middle)
    for other in grid.neighbors(cell) {
      is_across = side * along.cross(grid.center(other) - middle) <= 0.0
      if is_across { expect wall.has(cell) or wall.has(other) }
    }
  }
}

test "a ring of embankments keeps the river out" {
  var delta = Delta(1)
  corners = [vec2(45.0, 20.0), vec2(68.0, 22.0), vec2(66.0, 44.0), vec2(44.0, 41.0)]
  draw(edit delta, :embankment, corners + [corners[0]])
  run_for(edit delta, 150)
  expect water_near(delta, vec2(56.0, 32.0)) == 0
  expect water_near(delta, vec2(78.0, 32.0)) > 0
}

test "a cut sends sediment to a bay that had little" {
  set_time_limit(2m)
  var opened = Delta(1), untouched = Delta(1)
  bay = vec2(107.0, 23.0)
  draw(edit opened, :cut, [vec2(80.0, 17.0), bay])
  run_for(edit opened, 300)
  run_for(edit untouched, 300)
  expect sediment_near(opened, bay) > sediment_near(untouched, bay) + 100_000_000
}

test "a cut removes an embankment" {
  var delta = Delta(1)
  place = vec2(70.0, 70.0)
  draw(edit delta, :embankment, [place, place])
  expect delta.height(grid.cell_at(place)) > 1.5
  draw(edit delta, :cut, [place, place])
  expect delta.grounds.all(ground => ground.embankment == 0.0)
  expect (delta.height(grid.cell_at(place)) + 2.4).abs() < 0.001
}

test "a cut takes a wall off a hillside, and leaves the hill as it was" {
  first = Delta(1)
  var delta = copy first
  line = [vec2(0.0, 11.0), vec2(160.0, 11.0)]
  draw(edit delta, :embankment, line)
  expect delta.grounds.any(ground => ground.is_hill() and ground.embankment > 0.0)
  draw(edit delta, :cut, line)
  for cell, ground in first.grounds {
    if ground.is_hill() { expect delta.grounds[cell] == ground }
  }
}

test "a cut stirs the sediment that it meets into the water" {
  var delta = Delta(1)
  island = grid.cell_at(coast.islands[1])
  bed = copy delta.ledger.beds[island]
  draw(edit delta, :cut, [coast.islands[1], coast.islands[1]])
  stirred = delta.ledger.flows[island]
  expect bed.total() > 10_000_000 and delta.ledger.beds[island].total() == 0
  expect (stirred.water, stirred.sand, stirred.mud) == (0, bed.sand, bed.mud)
}

test "a second cut stirs up what has settled in the first" {
  var delta = Delta(1)
  line = [vec2(80.0, 17.0), vec2(106.0, 24.0)]
  channel = grid.cells_along(line[0], line[1], Kind.cut.radius)
  draw(edit delta, :cut, line)
  run_for(edit delta, river.ticks_per_year)
  silted = channel.sum(cell => delta.ledger.beds[cell].total())
  draw(edit delta, :cut, line)
  expect silted > 100_000_000 and channel.sum(cell => delta.ledger.beds[cell].total()) < silted / 20
}

test "nothing is built in the valley, or beyond the map" {
  var delta = Delta(1)
  draw(edit delta, :embankment, [vec2(-50.0, 4.0), vec2(250.0, 4.0)])
  draw(edit delta, :embankment, [vec2(-50.0, 0.0), vec2(-50.0, 900.0)])
  expect delta.grounds == Delta(1).grounds
}

// Its ends are anywhere along the top of the map, on either side of the river.
test "a wall from hill to hill would hold water up to its crest, in any bay" (
  bay: u8,
  west: u8,
  east: u8,
  corners: Corners,
) {
  set_time_limit(10m)
  var delta = Delta(bay)
  (from, to) = (76.0 - F64(west) * 0.29, 88.0 + F64(east) * 0.27)
  places =
    [vec2(from, 3.5), vec2(from, 11.0)] + places_of(corners) + [vec2(to, 11.0), vec2(to, 3.5)]
  draw(edit delta, :embankment, places)
  expect flooded_cells(delta, _ => 1.59) is not none
}

test "a wall can be built on the shore at the head of the bay" {
  var delta = Delta(8)
  shore = grid.cells_along(vec2(0.0, 7.0), vec2(160.0, 7.0), 0.9)
    .filter(cell => not delta.grounds[cell].is_hill() and (grid.center(cell).x - 82.0).abs() > 6.0)
  expect not shore.is_empty()
  draw(edit delta, :embankment, [vec2(0.0, 7.0), vec2(160.0, 7.0)])
  expect shore.all(cell => delta.height(cell) > 1.59)
}
