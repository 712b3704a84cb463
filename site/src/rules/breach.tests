import random
import ./delta { flood, perched_channel }
import ./river
import ./setups { run_behind_wall, run_for, wall_off }

test "a flood breaks straight through the thinner bank" {
  gap = weakest_bank(perched_channel(0.5)) else panic("the bank held")
  expect gap.to - gap.from == grid.directions[0] * 5.0
}

test "a river that's hardly above the bay keeps its banks" {
  expect weakest_bank(perched_channel(0.05)) is none
}

test "a breach digs through the bank, and puts what it dug in the water" {
  var delta = perched_channel(0.5)
  flood(edit delta)
  gap = delta.latest_breach else panic("the bank held")
  middle = grid.cell_at(gap.from.mix(gap.to, 0.5))
  expect (delta.height(middle) + 1.3).abs() < 0.001
  expect (delta.ledger.flows[middle].mud - 19_000_000).abs() <= 1
}

test "a flood can't break an embankment, so it takes the other bank" {
  var delta = perched_channel(0.5)
  for row in 0..grid.rows { delta.embank(row * grid.columns + 83) }
  gap = weakest_bank(delta) else panic("both banks held")
  expect gap.to.x < gap.from.x
}

test "a flood that breaks out beside an embankment leaves it standing" {
  var delta = perched_channel(0.5)
  gap = weakest_bank(delta) else panic("the bank held")
  beside = grid.cell_at(gap.from + grid.directions[0] * 2.0 + grid.directions[1])
  delta.embank(beside)
  crest = delta.height(beside)
  flood(edit delta)
  expect delta.latest_breach == gap
  expect delta.height(beside) == crest
}

test "no flood breaks out from the top of an embankment" {
  var delta = perched_channel(2.0)
  expect weakest_bank(delta) is not none
  for row in 0..grid.rows { delta.embank(row * grid.columns + 80) }
  expect weakest_bank(delta) is none
}

test "a flood breaks no bank inside a pond" {
  var delta = Delta(71)
  wall_off(edit delta, [(0, 210)])
  run_for(edit delta, 40)
  expect river.is_breaking_banks(delta.tick) and delta.latest_breach is none
}

// A grown delta has marsh, lakes and perched channels, and its banks are ready to break.
test "behind walls across a grown delta, not even a great flood digs anything" {
  set_time_limit(10m)
  bay: u32 = each(1, 3)
  var grown = Delta(bay), chance = random.new(bay)
  run_for(edit grown, 12 * river.ticks_per_year + 30)
  for count in 0..12 {
    corners = List.filled_by(count % 6, _ => (u8(chance.below(256)), u8(chance.below(256))))
    var walled = copy grown
    wall_off(edit walled, corners)
    run_behind_wall(edit walled, 60)
  }

  // With no wall, that flood does dig.
  run_for(edit grown, 10)
  expect grown.latest_breach is some(gap) and gap.tick == grown.tick
}
