test "each neighbor is one step away, in its own direction" (cell: Cell) {
  if is_edge(cell) { return }
  for side, other in neighbors(cell) {
    expect (center(other) - center(cell) - directions[side]).length() < 1e-9
  }
}

test "a cell is found at its own center" (cell: Cell) { expect cell_at(center(cell)) == cell }

test "a place beyond the map is on its edge" {
  expect cell_at(vec2(-9.0, -9.0)) == 0
  expect cell_at(vec2(999.0, 999.0)) == cell_count - 1
  expect cells_along(vec2(-9.0, 5.0), vec2(-9.0, 50.0), 2.0).is_empty()
}

test "a dot covers a cell and its neighbors" {
  cell = 40 * columns + 30
  found = cells_along(center(cell), center(cell), 1.1)
  expect found.size == 7 and found.has(cell) and neighbors(cell).all(other => found.has(other))
}

test "a line covers the cells between its ends, whichever way it's drawn" {
  cell = 40 * columns + 30
  expect cells_along(center(cell), center(cell + 2), 0.5) == [cell, cell + 1, cell + 2]
  expect cells_along(center(cell + 2), center(cell), 0.5) == [cell, cell + 1, cell + 2]
}
