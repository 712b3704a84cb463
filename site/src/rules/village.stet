// A village is a ring of lots on an old island. A family leaves when the marsh under its house
// dies, and one comes back when marsh does.
import vectors { vec2 }
import ./coast
import ./delta { Delta }
import ./grid { Place }
import ./marsh

const names: [Str; 5] = ["Heron Rest", "Saltwick", "Last Light", "Oyster Bank", "Reedham"]
pub const lot_count = 14

// A village is gaining as soon as the shallows around it fill, well before its own lots flood.
const surroundings_radius = 9.0

// Turning by this much from one lot to the next spreads them evenly.
const golden_angle = 2.4

pub type House = unbuilt | lived_in | ruined
pub data Lot { place: Place, house: House = :unbuilt }

pub type Fortune = gaining | sinking | drowned

// `height` is the mean of its surroundings'. `usual_height` trails that by about a year, so that a
// single flood can't mislead it.
pub data Village {
  name: Text,
  place: Place,
  lots: List<Lot>,
  height: F64 = 0.0,
  usual_height: F64 = 0.0,
}

pub fn found_all(delta: Delta) -> List<Village> {
  List.filled_by(names.size, k => Village(names[k], coast.islands[k], delta))
}

fn Village.new(name: Str, place: Place, delta: Delta) -> Village {
  lots = List.filled_by(lot_count, k => {
    angle = F64(k) * golden_angle + place.x
    Lot { place: place + vec2(angle.cos(), angle.sin()) * (1.45 * (F64(k) + 0.4).sqrt()) }
  })

  var village = Village { name, place, lots }
  village.review(delta)
  village.usual_height = village.height
  village
}

// Brings the village up to date with the ground under it. It's called at each tick.
pub fn Village.review(edit self, delta: Delta) {
  for edit lot in @lots {
    lot.house = lot.house.on(delta.patches[grid.cell_at(lot.place)])
  }

  surroundings = grid.cells_along(@place, @place, surroundings_radius)
  var total = 0.0
  for cell in surroundings { total += delta.height(cell) - delta.grounds[cell].embankment }
  @height = total / F64(surroundings.size)
  @usual_height += (@height - @usual_height) * 0.004
}

// People wait for full cover before they build, and stay till half of it has gone.
fn House.on(self, patch: marsh.Patch) -> House {
  if patch.cover == marsh.full_cover { return :lived_in }
  if self == :lived_in and not patch.is_established() { :ruined } else { self }
}

pub fn Village.homes(self) -> Int { @lots.count(lot => lot.house == :lived_in) }

pub fn Village.fortune(self) -> Fortune {
  if @homes() == 0 { return :drowned }
  if @height > @usual_height { :gaining } else { :sinking }
}
