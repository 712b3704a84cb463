pub fn run_for(edit delta: Delta, ticks: Size) {
  for _ in 0..ticks { delta.step() }
}

test "the river crosses the bay to the sea, and keeps off the hills" {
  var delta = Delta(1)
  run_for(edit delta, 400)
  expect delta.ledger.offshore.water > delta.ledger.delivered.water / 4
  southern_edge = delta.ledger.flows[cell_count - grid.columns..]
  expect southern_edge.sum(flow => flow.water) > 100_000
  expect delta.ledger.flows[..grid.columns].all(flow => flow == Flow {})
  for cell, flow in delta.ledger.flows {
    if delta.height(cell) > 1.0 { expect flow == Flow {} }
  }
}

// How far from the river's mouth, on average, the beds have gained some kind of sediment.
fn mean_reach(before: Delta, after: Delta, amount: fn(fork.Sediment) -> Int) -> F64 {
  var weighted = 0.0, total = 0.0
  for cell in 0..cell_count {
    gain = F64(max(amount(after.ledger.beds[cell]) - amount(before.ledger.beds[cell]), 0))
    weighted += gain * (grid.center(cell) - coast.mouth).length()
    total += gain
  }

  weighted / total
}

test "sand drops near the river's mouth, and mud farther out" {
  var delta = Delta(1)
  run_for(edit delta, 200)
  sand_reach = mean_reach(Delta(1), delta, bed => bed.sand)
  expect mean_reach(Delta(1), delta, bed => bed.mud) > sand_reach * 1.3
}

test "in five years new marsh rises off the mouth, while a far island sinks" {
  set_time_limit(2m)
  first = Delta(1)
  var delta = copy first
  run_for(edit delta, 5 * river.ticks_per_year)
  near_mouth = grid.cells_along(coast.mouth, coast.mouth, 25.0).map(cell => delta.patches[cell])
  expect near_mouth.count(patch => patch.is_established() and patch.rooted_at > 0) > 100

  island = grid.cell_at(coast.islands[1])
  expect 0.05 < first.height(island) - delta.height(island) < 0.2
  expect delta.ledger.beds[island] == first.ledger.beds[island]
}
