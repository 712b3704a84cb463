// Checks what only shows over a century. It takes a few minutes, so the gate doesn't run it:
//
//     stet build slow/century.stet && tmp/century
import random
import vectors { vec2 }
import /site/src/rules/coast
import /site/src/rules/delta { Delta }
import /site/src/rules/grid { Place }
import /site/src/rules/river
import /site/src/rules/works { Act }

fn run_for_years(edit delta: Delta, years: Size) {
  for _ in 0..years * river.ticks_per_year { delta.step() }
}

// The flows along a half circle around the river's first mouth, a degree apart.
fn flows_on_arc(delta: Delta) -> List<Int> {
  List.filled_by(180, degrees => {
    angle = F64(degrees) / 57.3
    delta.ledger.flows[grid.cell_at(coast.mouth + vec2(angle.cos(), angle.sin()) * 35.0)].water
  })
}

fn channel_count(flows: [Int]) -> Int {
  var count = 0
  for k in 1..flows.size {
    if flows[k - 1] < 20_000 <= flows[k] { count += 1 }
  }

  count
}

fn check(what: Str, holds: Bool) {
  Console.print("{if holds { "ok" } else { "FAILED" }}: {what}")
  if not holds { panic("a check failed") }
}

fn watch_a_wild_river() {
  var delta = Delta(1), bearings = List<Int>(), most_channels = 0, drowned_hectares = 0
  for _ in 0..20 {
    earlier = copy delta
    run_for_years(edit delta, 5)
    flows = flows_on_arc(delta)
    bearings.push(flows.find(flows.max() else 0) else panic("the arc is empty"))
    most_channels = max(most_channels, channel_count(flows))
    for cell, patch in earlier.patches {
      was_built = patch.is_established() and patch.rooted_at > 0
      was_eroded = delta.ledger.beds[cell].total() < earlier.ledger.beds[cell].total()
      if was_built and not was_eroded and delta.patches[cell].cover == 0 { drowned_hectares += 1 }
    }
  }

  swing = (bearings[4..].max() else 0) - (bearings[4..].min() else 0)
  check("the river had up to {most_channels} branches at once", most_channels >= 4)
  check("its main channel swung through {swing} degrees", swing > 45)
  check(
    "{drowned_hectares} ha that it had built drowned without being eroded",
    drowned_hectares > 1000,
  )
  check("{delta.marsh_hectares()} ha of marsh remain", delta.marsh_hectares() > 3000)
}

fn line_across(edit chance: random.Rng) -> (Place, Place) {
  from = vec2(chance.float() * 160.0, chance.float() * 60.0)
  (from, vec2(160.0 - from.x, chance.float() * 60.0))
}

fn meddle_at_random() {
  var delta = Delta(2), chance = random.new(1)
  for _ in 0..40 {
    wall = line_across(edit chance)
    cut = line_across(edit chance)
    (place, _) = line_across(edit chance)
    for act in [Act.embank(wall.0, wall.1), :cut(cut.0, cut.1), :barge(place)] {
      act.apply(edit delta)
    }

    run_for_years(edit delta, 1)
  }

  books = delta.ledger
  check(
    "the river found the sea past 120 random works",
    books.offshore.water * 10 > books.delivered.water * 9,
  )
  check(
    "every water level is a sensible number",
    delta.waters.all(water => 0.0 <= water.level <= 3.0),
  )
}

// A grown delta has marsh, lakes and perched channels, which the first year's bay hasn't.
fn dam_a_grown_delta() {
  var grown = Delta(3)
  run_for_years(edit grown, 30)
  for y in [20.0, 35.0, 50.0, 65.0] {
    var delta = copy grown, years = 0, least_gain = Int.max_value()
    Act.embank(vec2(0.0, y), vec2(160.0, y)).apply(edit delta)

    // What's already past the dam takes a year to leave.
    while years < 20 {
      before = copy delta.ledger
      run_for_years(edit delta, 1)
      years += 1
      if years > 1 and delta.ledger.offshore.water - before.offshore.water > 300_000_000 { break }
      least_gain = min(least_gain, delta.ledger.budget().on_bed - before.budget().on_bed)
    }

    check("behind a dam at {y}, the bed gained {least_gain} L or more a year", least_gain > 0)
    check("the river was past that dam in {years} years", years < 20)
  }
}

fn main() {
  watch_a_wild_river()
  meddle_at_random()
  dam_a_grown_delta()
}
