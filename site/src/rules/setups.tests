// What the rules' tests share: works to build, and ways to watch a pond. The helpers that need a
// delta's private parts are at the top of delta.tests.
import vectors { vec2 }
import ./coast
import ./delta { Delta }
import ./grid { Place }
import ./works { Act, Kind }

// A wall by these corners pens in the river's mouth and Reedham.
pub const around_reedham = [vec2(66.0, 8.0), vec2(68.0, 42.0), vec2(128.0, 42.0), vec2(130.0, 8.0)]

pub fn run_for(edit delta: Delta, ticks: Size) {
  for _ in 0..ticks { delta.step() }
}

// A barge is sent to `from`.
pub fn act_of(kind: Kind, from: Place, to: Place) -> Act {
  match kind {
    :embankment => :embank(from, to)
    :cut => :cut(from, to)
    :barge => :barge(from)
  }
}

// One line from each of these places to the next.
pub fn lines_through(kind: Kind, places: [Place]) -> List<Act> {
  List.filled_by(places.size - 1, k => act_of(kind, places[k], places[k + 1]))
}

pub fn draw(edit delta: Delta, kind: Kind, places: [Place]) {
  for act in lines_through(kind, places) { act.apply(edit delta) }
}

// A wall runs from the western hills to the eastern by way of these, and may cross itself.
pub type Corners = List<(u8, u8)> where it.size <= 5

pub fn places_of(corners: Corners) -> List<Place> {
  corners.map(((x, y)) => vec2(16.0 + F64(x) / 2.0, 70.0 - F64(y) / 4.5))
}

pub fn wall_off(edit delta: Delta, corners: Corners) {
  draw(edit delta, :embankment, [vec2(0.0, 11.0)] + places_of(corners) + [vec2(160.0, 11.0)])
}

// The cells that the river could spread to at its present level, or none if it could reach the sea.
pub fn walled_in_cells(delta: Delta) -> List<grid.Cell>? {
  flooded_cells(delta, cell => delta.waters[cell].level)
}

pub fn flooded_cells(delta: Delta, level_at: fn(grid.Cell) -> F64) -> List<grid.Cell>? {
  var cells = copy coast.inlets, seen = Set.of(coast.inlets), next = 0
  while cells.get(next) is some(cell) {
    if grid.is_edge(cell) { return none }
    for other in grid.neighbors(cell) {
      if not seen.has(other) and delta.height(other) < level_at(cell) {
        seen.add(other)
        cells.push(other)
      }
    }

    next += 1
  }

  cells
}

// Whether a boat could get from the river to a cell, crossing no hill and nothing of any wall.
pub fn has_way_to(delta: Delta, goal: grid.Cell) -> Bool {
  var is_seen = List.filled_by(grid.cell_count, cell => grid.is_edge(cell))
  grid.spread(coast.inlets, edit is_seen, (_, next) => not delta.grounds[next].is_firm()).has(goal)
}

// In every tick, the river has to be walled in, and no cell of its pond may lose any of its bed.
// The wall mustn't be worn at all.
pub fn run_behind_wall(edit delta: Delta, ticks: Size) {
  wall = delta.grounds.map(ground => ground.embankment)
  for _ in 0..ticks {
    pond = walled_in_cells(delta) else panic("the wall has a gap at tick {delta.tick}")
    beds = copy delta.ledger.beds
    delta.step()
    expect pond.count(cell => delta.ledger.beds[cell].total() < beds[cell].total()) == 0
  }

  expect delta.grounds.map(ground => ground.embankment) == wall
}

pub fn water_near(delta: Delta, place: Place) -> Int {
  grid.cells_along(place, place, 8.0).sum(cell => delta.ledger.flows[cell].water)
}
