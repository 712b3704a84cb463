// What the river brings down through the year.
import math { tau }
import ./fork { Flow, whole_liters }

pub const ticks_per_year = 240

// The river's usual flow, in liters a second.
pub const usual_water = 2_500_000.0

// These are the liters that the usual flow delivers in one tick.
const usual_sand = 3_500_000.0
const usual_mud = 8_000_000.0

// The flow as a multiple of the usual. It peaks in spring, a quarter of the way through the year.
pub fn strength(tick: Size) -> F64 {
  1.0 + 0.5 * (tau * F64(tick % ticks_per_year) / F64(ticks_per_year)).sin()
}

pub fn year(tick: Size) -> Int { tick / ticks_per_year + 1 }

pub fn season(tick: Size) -> Str {
  match tick % ticks_per_year * 8 / ticks_per_year {
    1 | 2 => "spring flood"
    3 | 4 => "summer"
    5 | 6 => "autumn low water"
    else => "winter"
  }
}

// Every so often, a spring flood is strong enough to break a bank. This is as it's rising.
pub fn is_breaking_banks(tick: Size) -> Bool { tick % (6 * ticks_per_year) == ticks_per_year / 6 }

// What enters at each of several inlets. A flood is muddier as well as larger.
pub fn inflow(tick: Size, inlet_count: Size) -> Flow {
  swell = strength(tick)
  share = swell / F64(inlet_count)
  Flow {
    water: whole_liters(usual_water * share),
    sand: whole_liters(usual_sand * share * swell),
    mud: whole_liters(usual_mud * share * swell),
  }
}
