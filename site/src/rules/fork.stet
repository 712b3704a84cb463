// Every cell is a fork, where the water and all that it carries divide among six neighbors.
// Amounts are whole numbers, so that the branches can add up exactly.

// These are in liters.
pub data Sediment { sand: Size = 0, mud: Size = 0 }

pub fn Sediment.total(self) -> Int { @sand + @mud }

// Rounds down, and takes a negative amount as nothing.
pub fn whole_liters(amount: F64) -> Size { amount.to_int_clamped(0, 1 << 50) }

// A stream of water, in liters a second, with the liters of sand and mud that it holds.
pub data Flow { water: Size = 0, sand: Size = 0, mud: Size = 0 }

pub fn Flow.joined(self, other: Flow) -> Flow {
  Flow { water: @water + other.water, sand: @sand + other.sand, mud: @mud + other.mud }
}

// Takes out what's wanted, or as much of it as there is.
pub fn Flow.draw_off(edit self, wanted: Flow) -> Flow {
  (water, sand, mud) = (min(wanted.water, @water), min(wanted.sand, @sand), min(wanted.mud, @mud))
  self = Flow { water: @water - water, sand: @sand - sand, mud: @mud - mud }
  Flow { water, sand, mud }
}

// How strongly each of a cell's sides draws its water. A side with 0 is closed.
pub type Outlets = [u16; 6]

pub fn total_draw(outlets: Outlets) -> Int { outlets.sum(draw => Int(draw)) }

// The flow that leaves by each side.
pub fn divide(flow: Flow, outlets: Outlets) -> [Flow; 6] {
  require total_draw(outlets) > 0

  // The flows leaving a fork add up exactly to the flow entering it.
  claim result.sum(branch => branch.water) == flow.water
  claim result.sum(branch => branch.sand) == flow.sand
  claim result.sum(branch => branch.mud) == flow.mud

  // Nothing leaks through a closed side, not even what's left over from rounding.
  claim every side in 0..6 {
    if outlets[side] == 0 { result[side] == Flow {} }
  }

  // Each branch gets its fair share of the water, the sand and the mud, to within a liter.
  claim every side in 0..6 {
    is_fair(result[side].water, flow.water, outlets[side], total_draw(outlets))
      and is_fair(result[side].sand, flow.sand, outlets[side], total_draw(outlets))
      and is_fair(result[side].mud, flow.mud, outlets[side], total_draw(outlets))
  }

  water = shares(flow.water, outlets)
  sand = shares(flow.sand, outlets)
  mud = shares(flow.mud, outlets)
  var leaving = [Flow {}; 6]
  for side in 0..6 {
    leaving[side] = Flow { water: water[side], sand: sand[side], mud: mud[side] }
  }

  leaving
}

// The same, or none if every side is closed.
pub fn branches(flow: Flow, outlets: Outlets) -> [Flow; 6]? {
  claim (result is none) == (total_draw(outlets) == 0)

  if total_draw(outlets) == 0 { none } else { divide(flow, outlets) }
}

spec fn is_fair(share: Int, amount: Int, draw: Int, whole: Int) -> Bool {
  (share - 1) * whole < amount * draw < (share + 1) * whole
}

// What's lost in rounding one share down is carried on to the next.
fn shares(amount: Size, outlets: Outlets) -> [Size; 6] {
  require total_draw(outlets) > 0
  claim result.sum() == amount
  claim every side in 0..6 {
    if outlets[side] == 0 { result[side] == 0 }
  }

  claim every side in 0..6 {
    is_fair(result[side], amount, outlets[side], total_draw(outlets))
  }

  whole = total_draw(outlets)
  var parts: [Size; 6] = [0; 6], carry = 0
  for side in 0..6 {
    invariant 0 <= carry < whole
    invariant parts.sum() * whole + carry == amount * outlets[..side].sum(draw => Int(draw))

    if outlets[side] == 0 { continue }
    due = amount * outlets[side] + carry
    parts[side] = due / whole
    carry = due % whole
  }

  parts
}
