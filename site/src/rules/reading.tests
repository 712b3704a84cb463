import ./river
import ./setups { around_reedham, draw, run_for }

test "what the gauges show leaving each side is what the next cell gets" {
  var delta = Delta(1)
  run_for(edit delta, 100)
  var expected = List.filled(grid.cell_count, 0), forks = 0
  for cell in 0..grid.cell_count {
    if grid.is_edge(cell) { continue }
    found = Reading.at(delta, cell)
    if found.leaving.is_empty() { expected[cell] += found.entering }
    if found.leaving.count(flow => flow > 0) > 1 { forks += 1 }
    for side, flow in found.leaving {
      expected[grid.cell_at(grid.center(cell) + grid.directions[side])] += flow
    }
  }

  var books = copy delta.ledger
  books.move_water(delta.all_outlets())
  expect forks > 1000 and books.flows.map(flow => flow.water) == expected
}

test "beside a deep pond, a wall near the waterline is still a wall, and drowned hillside is water" {
  set_time_limit(2m)
  var delta = Delta(1)
  draw(edit delta, :embankment, around_reedham)
  run_for(edit delta, 3 * river.ticks_per_year)
  cells = List<Cell>.filled_by(grid.cell_count, cell => cell)
  low_wall =
    cells.filter(cell => delta.grounds[cell].embankment > 0.0 and delta.freeboard(cell) < 0.8)

  drowned = cells.filter(cell => {
    delta.grounds[cell].is_hill() and delta.freeboard(cell) < 0.0 and delta.patches[cell].cover == 0
  })

  expect Set.of(low_wall.map(cell => Reading.at(delta, cell).surface))
    == Set.of([Surface.embankment])
  expect Set.of(drowned.map(cell => Reading.at(delta, cell).surface))
    == Set.of([Surface.open_water])
}
