const muddy = Flow { water: 600, sand: 30, mud: 90 }

// This cell is next to the map's eastern edge.
const cell: Cell = 11 * grid.columns - 2

fn with_one_flow() -> Ledger {
  var ledger = Ledger()
  ledger.deliver(cell, muddy)
  ledger
}

test "each branch arrives at the neighbor on its own side" {
  var ledger = with_one_flow()
  ledger.move_water(List<Outlets>.filled(cell_count, [2, 0, 0, 1, 0, 0]))
  expect ledger.flows[cell + 1] == Flow { water: 400, sand: 20, mud: 60 }
  expect ledger.flows[cell - 1] == Flow { water: 200, sand: 10, mud: 30 }
  expect ledger.flows[cell] == Flow {}
}

test "water with no outlet waits" {
  var ledger = with_one_flow()
  ledger.move_water(List<Outlets>.filled(cell_count, [0; 6]))
  expect ledger.flows[cell] == muddy
}

test "the budget follows sediment to the bed and over the edge" {
  var ledger = with_one_flow()
  ledger.settle(cell, Sediment { sand: 24, mud: 6 })
  for _ in 0..2 {
    ledger.move_water(List<Outlets>.filled(cell_count, [2, 0, 0, 1, 0, 0]))
  }

  expect ledger.budget() == Budget { delivered: 120, in_water: 30, on_bed: 30, offshore: 60 }
}

test "no more settles or is lifted than is there" {
  var ledger = with_one_flow()
  ledger.settle(cell, Sediment { sand: 999, mud: 10 })
  expect ledger.beds[cell] == Sediment { sand: 30, mud: 10 }

  ledger.lift(cell, cell - 1, Sediment { sand: 5, mud: 999 })
  expect ledger.beds[cell] == Sediment { sand: 25 }
  expect ledger.flows[cell - 1] == Flow { sand: 5, mud: 10 }
}

test "what's held is shared evenly, lies still, and counts as in the water" {
  var ledger = with_one_flow()
  ledger.hold([(cell, Flow { water: 100, mud: 999 })], [cell - 2, cell - 1, cell])
  ledger.move_water(List<Outlets>.filled(cell_count, [1, 0, 0, 0, 0, 0]))
  expect ledger.still[cell - 2..=cell].map(f => (f.water, f.mud)) == [(33, 30), (33, 30), (34, 30)]
  expect ledger.flows[cell + 1] == Flow { water: 500, sand: 30 }
  expect ledger.budget() == Budget { delivered: 120, in_water: 120 }
}

test "no more is released than was held" {
  var ledger = with_one_flow()
  ledger.hold([(cell, muddy)], [cell])
  ledger.release(cell, Flow { water: 999, mud: 10 })
  expect ledger.flows[cell] == Flow { water: 600, mud: 10 }
  expect ledger.still[cell] == Flow { sand: 30, mud: 80 }
}

test "a branch lands one step away in its side's direction, from any cell" (from: Cell) {
  if grid.is_edge(from) { return }
  var ledger = Ledger()
  ledger.deliver(from, Flow { water: 2100, sand: 210, mud: 21 })
  ledger.move_water(List<Outlets>.filled(cell_count, [1, 2, 3, 4, 5, 6]))
  for side, direction in grid.directions {
    part = side + 1
    expect ledger.flows[grid.cell_at(grid.center(from) + direction)]
      == Flow { water: 100 * part, sand: 10 * part, mud: part }
  }
}
