import random
import vectors { vec2 }
import ./rules/setups { act_of }
import ./rules/works { Kind }
import ./world { World }

const wall = Act.embank(vec2(1.5, 40.0), vec2(157.5, 40.0))
const cut = Act.cut(vec2(124.0, 37.0), vec2(124.0, 43.0))

fn finish_catching_up(edit lab: Lab) {
  while is_catching_up(lab) { advance(edit lab, 7) }
}

// The slow, plain way: one bay from its start, with no checkpoints.
fn replayed(first: World, drawn: [(Int, Act)], moment: Int) -> World {
  var bay = first
  loop {
    for (tick, act) in drawn {
      if tick == bay.delta.tick { world.build(edit bay, act) }
    }

    if bay.delta.tick == moment { return bay }
    world.advance(edit bay, 1)
  }
}

// What the bed gains by each of those acts that's a barge, if it has happened.
fn laid_by_each(first: World, drawn: [(Int, Act)], moment: Int) -> List<Int?> {
  var bay = first, laid = List<Int?>.filled(drawn.size, none)
  loop {
    for k, (tick, act) in drawn {
      if tick != bay.delta.tick { continue }
      before = bay.delta.ledger.budget().on_bed
      world.build(edit bay, act)
      if act is :barge(_) { laid[k] = bay.delta.ledger.budget().on_bed - before }
    }

    if bay.delta.tick == moment { return laid }
    world.advance(edit bay, 1)
  }
}

// A failed `expect` on the bays themselves would print every cell.
fn is_same(one: World, other: World) -> Bool {
  one.delta == other.delta and world.report(one) == world.report(other)
}

test "whatever is done around the turn of a year, both bays are as if played straight through" {
  set_time_limit(10m)
  var lab = open(Experiment { ..Experiment(1), moment: 232 }), chance = random.new(1)
  finish_catching_up(edit lab)
  first = copy lab.bays.built

  // Each work here has one act, and they're close enough to cross.
  var drawn = List<(Int, Act)>(), moment = 232
  for _ in 0..60 {
    match chance.below(6) {
      0 | 1 => {
        ticks = chance.below(9)
        advance(edit lab, ticks)
        moment += ticks
      }
      2 | 3 => {
        from = vec2(70.0 + chance.float() * 20.0, 20.0)
        act = act_of(Kind.all[chance.below(3)], from, vec2(160.0 - from.x, 30.0))
        expect draw(edit lab, act, false)
        drawn.push((moment, act))
      }
      4 => {
        moment = min(moment, [232, 239, 240, 241][chance.below(4)])
        go_back(edit lab, moment)
      }
      else => if not drawn.is_empty() {
        index = chance.below(drawn.size)
        (start, _) = drawn.remove(index)
        expect remove(edit lab, index) == (start <= moment)
        moment = min(moment, start)
      }
    }

    finish_catching_up(edit lab)
    expect is_same(lab.bays.on(:built), replayed(first, drawn, moment))
    expect is_same(lab.bays.on(:alone), replayed(first, [], moment))
    loads = experiment.loads_by_work(lab.plan.works, report(lab, :built).loads)
    expect loads.map(load => load?.liters) == laid_by_each(first, drawn, moment)
  }
}

test "catching up builds nothing that's drawn, and can be stopped with every work kept" {
  set_time_limit(6m)
  var plan = Experiment(1)
  plan.add(wall, false)
  plan.moment = 160
  plan.add(cut, false)
  var lab = open(plan)
  advance(edit lab, 4)
  expect not draw(edit lab, cut, false) and plan_of(lab) == plan

  stop(edit lab)
  expect not is_catching_up(lab) and plan_of(lab) == Experiment { ..plan, moment: 154 }
  expect measure(lab, :built, vec2(124.0, 40.0)).surface == :embankment
  advance(edit lab, 6)
  expect measure(lab, :built, vec2(124.0, 40.0)).surface == :open_water
}

test "a work that's removed while catching up ends the wait at the moment it began" {
  set_time_limit(6m)
  var plan = Experiment { ..Experiment(1), moment: 155 }
  plan.add(wall, false)
  var lab = open(Experiment { ..plan, moment: 900 })
  expect remove(edit lab, 0)
  advance(edit lab, 100)
  expect report(lab, :built).tick == 155 and report(lab, :built) == report(lab, :alone)
}

test "the last century has a checkpoint every three years, and all of time has few" {
  var years: List<Size> = [0]
  for now in 1..=5000 {
    years.retain(year => is_worth_keeping(year, now))
    years.push(now)
    expect years[0] == 0 and years.size <= if now <= 100 { 38 } else { 65 }
    for k in 1..years.size { expect years[k] <= now - 100 or years[k] - years[k - 1] <= 3 }
  }
}

test "a file's acts may be anywhere at all, and in any bay" {
  set_time_limit(6m)
  var plan = Experiment(u32.max_value())
  far = [-1.7e308, -1e30, 5e-324, 80.0, 1e30, 1.7e308]
  for x in far {
    for y in far {
      for kind in Kind.all { plan.add(act_of(kind, vec2(x, y), vec2(y, -x)), true) }
    }
  }

  var lab = open(Experiment.from_text(plan.to_text()) else panic("it was refused"))
  advance(edit lab, 2)
  expect plan_of(lab) == Experiment { ..plan, moment: 152 }
  expect survey(lab, :built).freeboards.all(meters => meters.is_finite())
}
