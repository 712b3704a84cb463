// How much sediment should move between the water and the bed in one tick. Sand drops as soon as
// the current slackens, so it stays near the channels. Mud needs time in calm water, so it travels.
import ./fork { Flow, Sediment, whole_liters }
import ./ground { Ground, liters_per_meter }

// The flow per meter of depth that just keeps a channel open, in liters a second.
const channel_flow = 125_000.0

// The liters of sand that each liter a second can carry at that speed.
const sand_carried = 1.4

// A calm cell takes the mud out of this much water, if the current is slower than `mud_speed`.
const mud_clearing = 5_000.0
const mud_speed = 0.8

const least_eroding_speed = 0.15

// What matters about one cell. `speed` is 1.0 in a channel that neither fills nor deepens, and
// `marsh` goes from 0.0 for bare ground to 1.0.
pub data Stream { flow: Flow, depth: F64, speed: F64, marsh: F64 = 0.0 }

// The speed at the bed. Snags slow it, so an old channel chokes on its own sand. Waves stir the
// shallows as a current would, so no land can form in the open sea.
pub fn speed(flow: Flow, depth: F64, ground: Ground) -> F64 {
  current = F64(flow.water) / (channel_flow * (1.0 + 1.8 * ground.snags * ground.snags))
  (current + ground.swell) / max(depth, 0.15)
}

fn Stream.sand_capacity(self) -> F64 { F64(@flow.water) * sand_carried * @speed * @speed }

pub fn Stream.settling(self) -> Sediment {
  sand = 0.3 * (F64(@flow.sand) - @sand_capacity())

  calm = 1.0 - (@speed / mud_speed).powi(2)
  cleared = mud_clearing * (1.0 + 2.0 * @marsh) / F64(@flow.water + 1)
  mud = F64(@flow.mud) * min(cleared, 0.5) * calm

  within_room(sand, mud, @depth)
}

// What drops from the water that lies still in a cell. Its mud takes a few months.
pub fn settling_from_still(still: Flow, depth: F64) -> Sediment {
  within_room(0.3 * F64(still.sand), 0.02 * F64(still.mud), depth)
}

// Only a little of the depth can fill in one tick, so the bed never builds above the water.
fn within_room(sand: F64, mud: F64, depth: F64) -> Sediment {
  room = 0.1 * depth * liters_per_meter
  Sediment { sand: whole_liters(min(sand, room)), mud: whole_liters(min(mud, room)) }
}

pub fn Stream.can_erode(self) -> Bool { @speed >= least_eroding_speed }

// The liters that a current with strength to spare digs from its own bed.
pub fn Stream.scouring(self) -> F64 {
  spare = @sand_capacity() - F64(@flow.sand)
  (0.1 * spare * looseness(@marsh)).clamp(0.0, 0.02 * liters_per_meter)
}

// The liters that it takes from a bank that's `rise` meters above its bed. Without this, every
// channel would narrow to a single cell.
pub fn Stream.undercutting(self, rise: F64, bank_marsh: F64) -> F64 {
  min(0.04 * @sand_capacity(), 0.05 * liters_per_meter) * max(rise, 0.0) * looseness(bank_marsh)
}

// Roots hold the ground together.
fn looseness(marsh: F64) -> F64 { 1.0 - 0.9 * marsh }

// That many liters, mixed as the bed is.
pub fn scoop(bed: Sediment, liters: F64) -> Sediment {
  part = liters / F64(max(bed.total(), 1))
  Sediment { sand: whole_liters(F64(bed.sand) * part), mud: whole_liters(F64(bed.mud) * part) }
}
