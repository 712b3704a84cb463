// Marsh takes root on ground that surfaces, and dies where the ground sinks or is built too high.
// None grows on an embankment's rock.
import ./ground { Ground }
import ./river

pub const full_cover = 200
pub type Cover = Int where 0 <= it <= full_cover

// These are meters above the local waterline. Seeds take on flats that are bare at low tide, and
// grown plants can stand a little deeper.
const lowest_seedling = -0.3
const lowest_plant = -0.5
pub const highest_plant = 1.0

// A faster current tears plants out.
const fastest_current = 0.6

// `rooted_at` is the tick at which marsh last began here, which gives the ground its age.
pub data Patch { cover: Cover = 0, rooted_at: Int = 0 }

// The marsh that's there before the first year, on ground at this height above the sea.
pub fn Patch.at_start(height: F64, age_in_years: Int) -> Patch {
  claim result.cover == 0 or is_near_waterline(height)

  cover = if lowest_plant <= height <= highest_plant { full_cover } else { 0 }
  Patch { cover, rooted_at: -age_in_years * river.ticks_per_year }
}

pub fn Patch.density(self) -> F64 { F64(@cover) / F64(full_cover) }

pub fn Patch.is_established(self) -> Bool { @cover >= full_cover / 2 }

pub fn Patch.years_old(self, tick: Int) -> Int { (tick - @rooted_at) / river.ticks_per_year }

// The rule has its own numbers, so that a slip in the constants above can't loosen it.
pub spec fn is_near_waterline(freeboard: F64) -> Bool { -0.5 <= freeboard <= 1.0 }

// The patch one tick later, on ground that's `freeboard` meters above the waterline.
pub fn Patch.grown(self, ground: Ground, freeboard: F64, speed: F64, tick: Int) -> Patch {
  spec is_rock = ground.embankment > 0.0
  claim if is_rock { result.cover == 0 }

  // Away from the waterline, marsh never grows, and any that's there dies back.
  claim if not is_rock and not is_near_waterline(freeboard) { result.cover == max(@cover - 1, 0) }

  // It takes root on any calm ground that has just surfaced, apart from an embankment.
  claim if not is_rock and 0.0 <= freeboard <= 1.0 and speed <= 0.5 {
    result.cover == min(@cover + 1, full_cover)
  }

  if ground.has_embankment() { return Patch {} }
  lowest = if @is_established() { lowest_plant } else { lowest_seedling }
  if lowest <= freeboard <= highest_plant and speed < fastest_current {
    rooted_at = if @cover == 0 { tick } else { @rooted_at }
    Patch { cover: min(@cover + 1, full_cover), rooted_at }
  } else {
    Patch { ..self, cover: max(@cover - 1, 0) }
  }
}

pub spec fn has_not_grown(before: [Patch], after: [Patch]) -> Bool {
  before.size == after.size
    and every cell in 0..after.size { after[cell].cover <= before[cell].cover }
}
