const cell: Cell = 10 * grid.columns + 10

test "water leaves downhill, and more of it by the deeper side" {
  var waters = List.filled(grid.cell_count, Water { level: 1.0, ease: 1.0 })
  waters[cell + 1] = Water { level: 0.5, ease: 3.0 }
  waters[cell - 1] = Water { level: 0.5, ease: 1.0 }
  waters[cell + grid.columns].level = 2.0

  found = outlets(waters, cell, _ => -1.0)
  expect found == [7500, 0, 0, 2500, 0, 0]
  expect heading(found) == vec2(0.5, 0.0)
}

test "water doesn't climb onto ground that stands above it" {
  var waters = List.filled(grid.cell_count, Water.at_rest(-1.0))
  waters[cell].level = 1.0
  expect outlets(waters, cell, _ => 1.1) == [0; 6]
}

test "a level settles between its neighbors', and dry ones hardly count" {
  var waters = List.filled(grid.cell_count, Water.at_rest(2.0))
  waters[cell - 1] = Water { level: 1.0, ease: 2.0 }
  waters[cell + 1] = Water { level: 0.5, ease: 2.0 }
  for _ in 0..30 { find_level(edit waters, cell, 0.0) }
  expect (waters[cell].level - 0.75).abs() < 0.01
}

// The water beside a cell whose own level is 1.0, in quarters of a meter.
type Quarters = Int where 0 <= it <= 6
data Side { level: Quarters, ground: Quarters, ease: Quarters }

test "each downhill side draws by its drop and its ease, whichever way it faces" (
  sides: [Side; 6],
) {
  from = cell + each(0, grid.columns)
  var waters = List.filled(grid.cell_count, Water { level: 1.0, ease: 1.0 })
  var heights = List.filled(grid.cell_count, 0.0)
  for k, side in sides {
    other = grid.cell_at(grid.center(from) + grid.directions[k])
    waters[other] = Water { level: F64(side.level) / 4.0, ease: F64(side.ease + 1) / 4.0 }
    heights[other] = F64(side.ground) / 4.0
  }

  pulls =
    sides.map(side => if side.ground < 4 { max(4 - side.level, 0) * (side.ease + 1) } else { 0 })
  for k, draw in outlets(waters, from, other => heights[other]) {
    expect 0 <= pulls[k] * 10_000 / max(pulls.sum(), 1) - draw <= 1
  }
}
