import ./delta { run_for }

test "what the gauges show leaving each side is what the next cell gets" {
  var delta = Delta(1)
  run_for(edit delta, 100)
  var expected = List.filled(grid.cell_count, 0), forks = 0
  for cell in 0..grid.cell_count {
    if grid.is_edge(cell) { continue }
    found = Reading.at(delta, cell)
    if found.leaving.is_empty() { expected[cell] += found.entering }
    if found.leaving.count(flow => flow > 0) > 1 { forks += 1 }
    for side, flow in found.leaving {
      expected[grid.cell_at(grid.center(cell) + grid.directions[side])] += flow
    }
  }

  var books = copy delta.ledger
  books.move_water(delta.all_outlets())
  expect forks > 1000 and books.flows.map(flow => flow.water) == expected
}
