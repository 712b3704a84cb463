const inland: Cell = 30 * grid.columns + 80
const seaward: Cell = 90 * grid.columns + 80

// The surface falls to the south, between hills on the other three sides.
fn sloping_waters() -> List<Water> {
  List.filled_by(cell_count, cell => Water { level: 1.0 - grid.center(cell).y / 200.0, ease: 1.0 })
}

// A wall of this height runs along row 50.
fn bay_with_wall(crest: F64) -> List<F64> {
  List.filled_by(cell_count, cell => {
    row = cell / grid.columns
    if grid.is_edge(cell) and row < grid.rows - 1 { 5.0 } else if row == 50 { crest } else { -1.0 }
  })
}

test "water is held behind a wall, unless it can pour over" {
  found = find_drainage(sloping_waters(), bay_with_wall(1.6))
  expect [found[inland], found[50 * grid.columns + 80], found[seaward]] == [:held, :open, :open]
  expect find_drainage(sloping_waters(), bay_with_wall(0.7))[inland] == :open
}

test "an opening drains only the water that can run down to it" {
  var heights = bay_with_wall(1.6)
  heights[50 * grid.columns + 80] = -1.0
  found = find_drainage(sloping_waters(), heights)
  expect found[inland] == :open and found[inland - 40] == :held
}

test "water pours over a wall only if it tops it, and there's lower water beyond" {
  wall: Cell = 50 * grid.columns + 80
  for (above, below, pours) in [(1.7, 0.5, true), (1.5, 0.5, false), (1.7, 1.65, false)] {
    waters = List.filled_by(cell_count, cell => {
      Water { level: if cell / grid.columns <= 50 { above } else { below }, ease: 1.0 }
    })

    expect pours_over(wall, waters, bay_with_wall(1.6)) == pours
  }
}

test "a channel runs on into a pond, a thin flow slows, and a dead end stops everything" {
  thin = Flow { water: 156_250, sand: 500, mud: 1000 }
  onward: Outlets = [1, 0, 0, 0, 0, 0]
  expect coming_to_rest(Flow { ..thin, water: 500_000 }, onward, 0) == Flow {}
  expect coming_to_rest(Flow { ..thin, water: 2_400_000 }, onward, 0).water == 1_200_000
  expect coming_to_rest(thin, onward, 0) == Flow { water: 23_438, mud: 150 }
  expect coming_to_rest(thin, [0; 6], 0) == thin
}

test "still water drains as its level falls, or as its bed fills" {
  still = Flow { water: 500_000, mud: 2000 }
  expect draining(still, 1.0, -2.0) == Flow {}
  expect draining(still, 0.5, -2.0) == Flow { water: 1250, mud: 5 }
  expect draining(still, 1.0, 1.2) == Flow { water: 2500, mud: 10 }
}
