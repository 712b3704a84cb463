// The map is a honeycomb of cells, in rows from the top. All six of a cell's neighbors are equally
// near, so channels favor no direction, and water can't slip diagonally through an embankment.
// Places are measured in cell widths, with y running out to sea.
import vectors { vec2 }

pub const columns = 160
pub const rows = 136
pub const cell_count = columns * rows
pub const row_spacing = 0.866

pub type Cell = Int where 0 <= it < cell_count
pub type Place = vectors.Vec2<F64>

// The way to each neighbor, clockwise from the east.
pub const directions: [Place; 6] = [
  vec2(1.0, 0.0),
  vec2(0.5, row_spacing),
  vec2(-0.5, row_spacing),
  vec2(-1.0, 0.0),
  vec2(-0.5, -row_spacing),
  vec2(0.5, -row_spacing),
]

pub fn is_edge(cell: Cell) -> Bool {
  column = cell % columns
  cell < columns or cell >= cell_count - columns or column == 0 or column == columns - 1
}

// The cells that are one step in from the edge.
const beside_edge: List<Cell> = List<Cell>
  .filled_by(cell_count, cell => cell)
  .filter(cell => not is_edge(cell) and neighbors(cell).any(is_edge))

// These are in the order of `directions`.
pub inline fn neighbors(cell: Cell) -> [Cell; 6] {
  require not is_edge(cell)

  // Odd rows are set half a cell to the east.
  shift = cell / columns % 2
  (above, below) = (cell - columns + shift, cell + columns + shift)
  [cell + 1, below, below - 1, cell - 1, above - 1, above]
}

// Where a cell is, in half widths across the map and in rows down it.
spec fn spot(cell: Cell) -> (Int, Int) { (cell % columns * 2 + cell / columns % 2, cell / columns) }

// Each side's neighbor is the cell that lies that way: east, southeast and so on around.
pub proof fn neighbors_go_clockwise(cell: Cell) {
  require not is_edge(cell)

  (x, y) = (spot(cell).0, spot(cell).1)
  claim spot(neighbors(cell)[0]) == (x + 2, y)
  claim spot(neighbors(cell)[1]) == (x + 1, y + 1)
  claim spot(neighbors(cell)[2]) == (x - 1, y + 1)
  claim spot(neighbors(cell)[3]) == (x - 2, y)
  claim spot(neighbors(cell)[4]) == (x - 1, y - 1)
  claim spot(neighbors(cell)[5]) == (x + 1, y - 1)
}

pub fn center(cell: Cell) -> Place {
  row = cell / columns
  vec2(F64(cell % columns) + F64(row % 2) * 0.5, F64(row) * row_spacing)
}

// Beyond the map, this is a cell on its edge.
pub fn cell_at(place: Place) -> Cell {
  row = (place.y / row_spacing).round().to_int_clamped(0, rows - 1)
  row * columns + (place.x - F64(row % 2) * 0.5).round().to_int_clamped(0, columns - 1)
}

// The cells that are within `radius` of a line, apart from those on the map's edge.
pub fn cells_along(from: Place, to: Place, radius: F64) -> List<Cell> {
  claim every cell in result { not is_edge(cell) }

  margin = vec2(radius + 1.0, radius + 1.0)
  var found = List<Cell>()
  for cell in cell_at(from.min(to) - margin)..=cell_at(from.max(to) + margin) {
    if not is_edge(cell) and distance_to_line(center(cell), from, to) <= radius { found.push(cell) }
  }

  found
}

// Marks `starts`, and every unmarked cell that they lead to, and returns them all. The map's edge
// has to be marked already, unless nothing leads to it.
pub fn spread(
  starts: [Cell],
  edit is_marked: [Bool],
  leads_to: fn(Cell, Cell) -> Bool,
) -> List<Cell> {
  require is_marked.size == cell_count

  claim every cell in result { not is_edge(cell) }
  claim every group: List<Cell> {
    if is_cut_off(group, starts, leads_to) {
      every cell in group { is_marked[cell] == (old is_marked)[cell] }
    }
  }

  for cell in starts { is_marked[cell] = true }
  var found: List<Cell> = starts, next = 0
  while next < found.size {
    invariant next <= found.size and every k in 0..next { not is_edge(found[k]) }
    invariant every group: List<Cell> {
      if is_cut_off(group, starts, leads_to) {
        every k in group { not found.has(k) and is_marked[k] == (old is_marked)[k] }
      }
    }

    cell = found[next]
    for other in neighbors(cell) {
      invariant every group: List<Cell> {
        if is_cut_off(group, starts, leads_to) {
          every k in group { not found.has(k) and is_marked[k] == (old is_marked)[k] }
        }
      }

      if not is_marked[other] and leads_to(cell, other) {
        prove is_edge(other) or neighbors(other).has(cell)
        is_marked[other] = true
        found.push(other)
      }
    }

    next += 1
  }

  found
}

// Whether each cell has a path to the map's edge, by steps from a cell to the next that are
// allowed.
pub fn leading_to_edge(can_step: fn(Cell, Cell) -> Bool) -> List<Bool> {
  claim result.size == cell_count
  claim every group: List<Cell> {
    if is_closed(group, can_step) {
      every cell in group { not result[cell] }
    }
  }

  var has_path = List.filled_by(cell_count, cell => is_edge(cell))
  exits =
    beside_edge.filter(cell => neighbors(cell).any(next => is_edge(next) and can_step(cell, next)))
  _ = spread(exits, edit has_path, (next, cell) => can_step(cell, next))
  has_path
}

// No step leads from this group of cells to any other, and none of them is on the map's edge.
pub spec fn is_closed(group: [Cell], can_step: fn(Cell, Cell) -> Bool) -> Bool {
  every cell in group {
    not is_edge(cell)
      and every next in neighbors(cell) { group.has(next) or not can_step(cell, next) }
  }
}

spec fn is_cut_off(group: [Cell], starts: [Cell], leads_to: fn(Cell, Cell) -> Bool) -> Bool {
  is_closed(group, (inside, outside) => leads_to(outside, inside))
    and not starts.any(cell => group.has(cell))
}

fn distance_to_line(place: Place, from: Place, to: Place) -> F64 {
  along = (place - from).dot(to - from) / max((to - from).length_squared(), 1e-9)
  (place - from.mix(to, along.clamp(0.0, 1.0))).length()
}
