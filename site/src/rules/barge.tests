import vectors { vec2 }
import ./fork { Flow, Sediment }
import ./setups { draw, run_for }

const saltwick = vec2(51.5, 78.0)

fn gains(before: Delta, after: Delta) -> List<Int> {
  List
    .filled_by(
      cell_count,
      cell => after.ledger.beds[cell].total() - before.ledger.beds[cell].total(),
    )
    .filter(gain => gain != 0)
}

fn gains_from_barge(before: Delta, place: Place) -> List<Int> {
  var after = copy before
  unload(edit after, place)
  gains(before, after)
}

test "a full load lays 10 cm on each cell in reach, and the skipped ones' shares stay offshore" {
  first = delta.having_lost(Sediment { sand: 7, mud: 500_000_000 })
  var bay = copy first
  unload(edit bay, saltwick)
  middle = grid.cell_at(saltwick)
  expect gains(first, bay) == List.filled(92, 1_000_000)
  expect (bay.height(middle) - first.height(middle) - 0.1).abs() < 1e-9
  expect bay.ledger.offshore == Flow { sand: 7, mud: 408_000_000 }

  before_wall = copy bay
  draw(edit bay, :embankment, [vec2(60.0, 102.5), vec2(80.0, 102.5)])
  unload(edit bay, vec2(70.5, 100.5))
  expect gains(before_wall, bay) == List.filled(73, 1_000_000)
  expect bay.ledger.offshore.mud == 335_000_000

  expect gains_from_barge(first, vec2(10.0, 10.0)).is_empty()
  expect gains_from_barge(first, vec2(40.5, 12.5)) == List.filled(50, 1_000_000)
}

test "a barge leaves the river's valley alone, but not the river below it" {
  first = delta.having_lost(Sediment { mud: 500_000_000 })
  var bay = copy first
  unload(edit bay, vec2(82.0, 8.0))
  (above, below) = (grid.cell_at(vec2(82.0, 6.0)), grid.cell_at(vec2(82.0, 10.0)))
  expect not first.grounds[above].is_hill() and bay.height(above) == first.height(above)
  expect bay.height(below) > first.height(below)
}

test "when too little mud has been lost, a barge spreads it thinner, and brings no sand" {
  for (mud, share) in [
    (92_000_000, 1_000_000), (91_999_999, 999_999), (46_000_091, 500_000), (92, 1),
  ] {
    first = delta.having_lost(Sediment { sand: 900_000_000, mud })
    expect gains_from_barge(first, saltwick) == List.filled(92, share)
  }

  for mud in [0, 91] {
    first = delta.having_lost(Sediment { sand: 900_000_000, mud })
    expect gains_from_barge(first, saltwick).is_empty()
  }
}

test "the cells that aren't skipped get no more of a short load either" {
  var bay = delta.having_lost(Sediment { mud: 46_000_000 })
  draw(edit bay, :embankment, [vec2(60.0, 102.5), vec2(80.0, 102.5)])
  expect gains_from_barge(bay, vec2(70.5, 100.5)) == List.filled(73, 500_000)
}

test "a load is short when the mud is, and not because cells are skipped or out of reach" {
  for (place, mud, liters, is_short) in [
    (saltwick, 92_000_000, 92_000_000, false),
    (saltwick, 91_999_999, 91_999_908, true),
    (vec2(40.5, 12.5), 500_000_000, 50_000_000, false),
    (vec2(10.0, 10.0), 500_000_000, 0, false),
    (vec2(-5.0, 100.0), 0, 0, false),
  ] {
    var bay = delta.having_lost(Sediment { sand: 900_000_000, mud })
    unload(edit bay, place)
    expect bay.loads == [Load { liters, is_short }]
  }
}

test "a barge beyond the map brings nothing" {
  first = delta.having_lost(Sediment { mud: 500_000_000 })
  for place in [vec2(80.0, 121.5), vec2(-5.0, 100.0), vec2(1.7e308, -1.7e308)] {
    expect gains_from_barge(first, place).is_empty()
  }
}

test "a barge's mud sinks, and can be cut" {
  var bay = delta.having_lost(Sediment { mud: 500_000_000 })
  place = vec2(40.0, 90.0)
  cell = grid.cell_at(place)
  expect bay.ledger.beds[cell] == Sediment {}
  for _ in 0..3 { unload(edit bay, place) }
  laid = bay.height(cell)
  run_for(edit bay, 20)
  expect bay.height(cell) < laid and bay.ledger.beds[cell] == Sediment { mud: 3_000_000 }

  draw(edit bay, :cut, [place, place])
  expect bay.ledger.beds[cell] == Sediment {} and bay.ledger.flows[cell].mud == 3_000_000
}

test "the river scours a barge's mud from its channel, with no flood to help" {
  var bay = delta.having_lost(Sediment { mud: 500_000_000 })
  place = vec2(82.0, 12.0)
  cell = grid.cell_at(place)
  run_for(edit bay, 50)
  unload(edit bay, place)
  expect bay.ledger.beds[cell] == Sediment { mud: 1_000_000 }
  run_for(edit bay, 20)
  expect bay.ledger.beds[cell] == Sediment {}
}

test "the river gets past a heap of mud that dams it" {
  set_time_limit(6m)
  var bay = delta.having_lost(Sediment { mud: 6_000_000_000 })
  place = vec2(82.0, 11.0)
  for _ in 0..60 { unload(edit bay, place) }
  heap = grid.cells_along(place, place, reach)
  piled = heap.sum(cell => bay.ledger.beds[cell].mud)
  expect bay.freeboard(grid.cell_at(place)) > 2.0
  run_for(edit bay, 480)
  expect heap.sum(cell => bay.ledger.beds[cell].mud) < piled
  expect bay.ledger.flows[40 * grid.columns..].sum(flow => flow.water) > 50_000_000
}
