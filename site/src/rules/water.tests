const cell: Cell = 10 * grid.columns + 10

test "water leaves downhill, and more of it by the deeper side" {
  var waters = List.filled(grid.cell_count, Water { level: 1.0, ease: 1.0 })
  waters[cell + 1] = Water { level: 0.5, ease: 3.0 }
  waters[cell - 1] = Water { level: 0.5, ease: 1.0 }
  waters[cell + grid.columns].level = 2.0

  found = outlets(waters, cell, _ => -1.0)
  expect found == [7500, 0, 0, 2500, 0, 0]
  expect heading(found) == vec2(0.5, 0.0)
}

test "water doesn't climb onto ground that stands above it" {
  var waters = List.filled(grid.cell_count, Water.at_rest(-1.0))
  waters[cell].level = 1.0
  expect outlets(waters, cell, _ => 1.1) == [0; 6]
}

test "a level settles between its neighbors', and dry ones hardly count" {
  var waters = List.filled(grid.cell_count, Water.at_rest(2.0))
  waters[cell - 1] = Water { level: 1.0, ease: 2.0 }
  waters[cell + 1] = Water { level: 0.5, ease: 2.0 }
  for _ in 0..30 { find_level(edit waters, cell, 0.0) }
  expect (waters[cell].level - 0.75).abs() < 0.01
}
