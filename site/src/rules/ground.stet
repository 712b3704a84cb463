// The ground under one cell. Heights are in meters above the sea.
import ./fork { Sediment }

// A cell is one hectare, so this much sediment raises it by a meter.
pub const liters_per_meter = 10_000_000.0

pub data Ground {
  // The top of the hard clay that lies under the river's sediment. No current can scour it.
  clay: F64,

  // How easily water runs here, where 1.0 is usual. Its unevenness is what starts channels off.
  smoothness: F64 = 1.0,
}

pub fn Ground.height(self, bed: Sediment) -> F64 { @clay + F64(bed.total()) / liters_per_meter }
