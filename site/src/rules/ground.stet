// The ground under one cell. Heights are in meters above the sea.
import ./fork { Flow, Sediment }

// A cell is one hectare, so this much sediment raises it by a meter.
pub const liters_per_meter = 10_000_000.0

// The part of the way to its resting height that ground sinks in a tick.
const sinking = 0.00005

// The height of a new embankment.
const crest = 1.6

pub data Ground {
  // The top of the hard clay that lies under the river's sediment. No current can scour it.
  clay: F64,

  // The height that the ground would sink back to, if the river never came again.
  resting_height: F64,

  // How easily water runs here, where 1.0 is usual. Its unevenness is what starts channels off.
  smoothness: F64 = 1.0,

  // The size of the open sea's waves, which is 0.0 in the shelter of the bay.
  swell: F64 = 0.0,

  // The driftwood that has lodged in a long-used channel, from 0.0 to 1.0.
  snags: F64 = 0.0,

  // The thickness of any embankment. It's built of rock from the hills, and not of sediment.
  embankment: F64 = 0.0,
}

pub fn Ground.height(self, bed: Sediment) -> F64 {
  @clay + @embankment + F64(bed.total()) / liters_per_meter
}

// The clay gives way under its load, so the ground sinks without losing any sediment.
pub fn Ground.sink(edit self, bed: Sediment) {
  @clay -= sinking * max(@height(bed) - @embankment - @resting_height, 0.0)
}

// The liters that a current could take. What has sunk deep is packed too hard to scour, and what's
// under an embankment is out of reach.
pub fn Ground.loose_liters(self, bed: Sediment) -> F64 {
  if @has_embankment() { 0.0 } else { (@height(bed) - @resting_height + 0.2) * liters_per_meter }
}

// Snags take about fifteen years to gather, and as long to rot once the river has gone.
pub fn Ground.gather_snags(edit self, flow: Flow) {
  @snags += 0.0003 * (min(F64(flow.water) / 300_000.0, 1.0) - @snags)
}

pub fn Ground.is_hill(self) -> Bool { @resting_height > 0.0 }

// This is true until the last of its rock has been cut or washed away.
pub fn Ground.has_embankment(self) -> Bool { @embankment > 0.0 }

// No flood can break through a hill or an embankment.
pub fn Ground.is_firm(self) -> Bool { @is_hill() or @has_embankment() }

pub fn Ground.embank(edit self, bed: Sediment) { @embankment += max(crest - @height(bed), 0.0) }

// Digs into the clay itself, which people can do and the river can't. The ground rests on the new
// floor from then on, so whatever settles there is loose.
pub fn Ground.dig_to(edit self, floor: F64, bed: Sediment) {
  @clay -= max(@height(bed) - floor, 0.0)
  @resting_height = min(@resting_height, floor)
}

// This is one tick's wear. wall.stet says when there is any.
pub fn Ground.wash_out(edit self) { @embankment = max(@embankment - 0.04, 0.0) }
