// A village is a ring of lots on an old island. A family leaves when the marsh under its house
// dies, and one comes back when marsh does.
import vectors { vec2 }
import ./coast
import ./delta { Delta }
import ./grid { Cell, Place }
import ./marsh

const names: [Str; 5] = ["Heron Rest", "Saltwick", "Last Light", "Oyster Bank", "Reedham"]
pub const lot_count = 14

// A village is gaining as soon as the shallows around it fill, well before its own lots flood.
const surroundings_radius = 9.0

// Turning by this much from one lot to the next spreads them evenly.
const golden_angle = 2.4

pub type House = unbuilt | lived_in | ruined
pub data Lot { place: Place, house: House = :unbuilt }

pub table Fortune | word: Str {
  gaining         | "gaining"
  sinking         | "sinking"
  drowned         | "drowned"
  too_high        | "too high"
}

// `usual_heights` trail those of its surroundings by about a year, so that a single flood can't
// mislead it. `gain` is how far above them the ground is now, in all the cells that count.
pub data Village {
  name: Text,
  place: Place,
  lots: List<Lot>,
  usual_heights: List<F64> = [],
  gain: F64 = 0.0,
  is_too_high: Bool = false,
}

pub fn found_all(delta: Delta) -> List<Village> {
  List.filled_by(names.size, k => Village(names[k], coast.islands[k], delta))
}

fn Village.new(name: Str, place: Place, delta: Delta) -> Village {
  lots = List.filled_by(lot_count, k => {
    angle = F64(k) * golden_angle + place.x
    Lot { place: place + vec2(angle.cos(), angle.sin()) * (1.45 * (F64(k) + 0.4).sqrt()) }
  })

  usual_heights = surroundings(place).map(cell => natural_height(delta, cell))
  var village = Village { name, place, lots, usual_heights }
  village.review(delta)
  village
}

fn surroundings(place: Place) -> List<Cell> { grid.cells_along(place, place, surroundings_radius) }

fn natural_height(delta: Delta, cell: Cell) -> F64 {
  delta.height(cell) - delta.grounds[cell].embankment
}

// Brings the village up to date with the ground under it. It's called at each tick.
pub fn Village.review(edit self, delta: Delta) {
  claim @is_rightly_called(delta)

  for edit lot in @lots {
    lot.house = lot.house.on(delta.patches[grid.cell_at(lot.place)])
  }

  nearby = surroundings(@place)
  counts = @unwalled(nearby, delta)
  @gain = 0.0
  for k, cell in nearby {
    rise = natural_height(delta, cell) - @usual_heights[k]
    @usual_heights[k] += rise * 0.004
    if counts[k] { @gain += rise }
  }

  @check_height(delta)
}

// A village is too high while most of its lots are. A work can change that between ticks.
pub fn Village.check_height(edit self, delta: Delta) {
  claim @is_rightly_called(delta)

  high_lots = @lots.count(lot => delta.freeboard(grid.cell_at(lot.place)) > marsh.highest_plant)
  @is_too_high = high_lots > lot_count / 2
}

// Whether each of these cells has a way to a lot that stays among them and crosses no embankment.
// Mud that lands behind one does the village no good.
fn Village.unwalled(self, cells: [Cell], delta: Delta) -> List<Bool> {
  var is_passable = List.filled(grid.cell_count, false)
  for cell in cells { is_passable[cell] = not delta.grounds[cell].has_embankment() }
  starts = @lots.map(lot => grid.cell_at(lot.place)).filter(cell => is_passable[cell])
  var is_reached = List.filled(grid.cell_count, false)
  _ = grid.spread(starts, edit is_reached, (_, next) => is_passable[next])
  cells.map(cell => is_reached[cell])
}

// People wait for full cover before they build, and stay till half of it has gone.
fn House.on(self, patch: marsh.Patch) -> House {
  if patch.cover == marsh.full_cover { return :lived_in }
  if self == :lived_in and not patch.is_established() { :ruined } else { self }
}

pub fn Village.homes(self) -> Int { @lots.count(lot => lot.house == :lived_in) }

pub fn Village.fortune(self) -> Fortune {
  if @is_too_high { return :too_high }
  if @homes() == 0 { return :drowned }
  if @gain > 0.0 { :gaining } else { :sinking }
}

// A village is called too high just when eight of its lots are over a meter above the water, and
// otherwise drowned just when it has no homes.
pub spec fn Village.is_rightly_called(self, bay: Delta) -> Bool {
  is_high = @lots.count(lot => delta.above_water(bay, grid.cell_at(lot.place)) > 1.0) >= 8
  (@fortune() == :too_high) == is_high
    and (@fortune() == :drowned) == (not is_high and @homes() == 0)
}
