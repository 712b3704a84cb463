// The page's only door to the rules. These functions run as Wasm, where the Lab stays.
import ./bays { Bays, Side }
import ./chart { Chart }
import ./experiment { Experiment, Tick, Work, acts_at }
import ./history
import ./rules/grid { Place }
import ./rules/reading { Reading }
import ./rules/river
import ./rules/works { Act }
import ./world { Report }

// Runs an experiment. While the bays are short of its moment, they're catching up. Each of the
// `checkpoints` is the start of a year so far, before any works of that moment were done.
pub unique type Lab { plan: Experiment, bays: Bays, checkpoints: List<Bays> }
  // However this moment was reached, both bays are as if they'd been played straight through.
  claim world.head_start <= @bays.tick() <= @plan.moment
  claim identical(some(@bays.built), history.played(@plan.bay, @plan.works, @bays.tick()))
  claim identical(some(@bays.left_alone()), history.untouched(@plan.bay, @bays.tick()))
  claim are_sound(@checkpoints, @plan, @bays.tick())

// The first moment always has one, and none is out of date or later than `now`.
spec fn are_sound(checkpoints: [Bays], plan: Experiment, now: Int) -> Bool {
  checkpoints.any(kept => kept.tick() == world.head_start) and every kept in checkpoints {
    kept.tick() <= now and has_arrived(kept, plan.bay, plan.works)
  }
}

spec fn has_arrived(bays: Bays, number: u32, works: [Work]) -> Bool {
  bays.tick() >= world.head_start
    and identical(some(bays.built), history.arrived(number, works, bays.tick()))
    and identical(some(bays.left_alone()), history.untouched(number, bays.tick()))
}

spec fn has_same_works(before: Lab, after: Lab) -> Bool {
  after.plan.bay == before.plan.bay and identical(after.plan.works, before.plan.works)
}

// The bays start at Year 1, and have to catch up with the experiment's moment.
export fn open(take plan: Experiment) -> Lab {
  claim identical(result.plan, old plan)

  first = Bays(plan.bay)
  Lab { bays: with_works_done(first, plan), checkpoints: [first], plan }
}

export fn plan_of(lab: Lab) -> Experiment { copy lab.plan }

export fn moment_of(lab: Lab) -> Tick { lab.plan.moment }

export fn is_catching_up(lab: Lab) -> Bool { lab.bays.tick() < lab.plan.moment }

// Catching up stops at the experiment's moment, even if there are ticks to spare.
export fn advance(edit lab: Lab, ticks: Size) {
  claim has_same_works(old lab, lab)
  claim lab.plan.moment == (old lab).plan.moment + if is_catching_up(old lab) { 0 } else { ticks }
  claim lab.bays.tick() == min((old lab).bays.tick() + ticks, lab.plan.moment)

  if not is_catching_up(lab) { lab.plan.moment += ticks }
  for _ in 0..min(ticks, lab.plan.moment - lab.bays.tick()) { lab.step() }
}

// Gives up catching up, at the moment reached.
export fn stop(edit lab: Lab) {
  claim has_same_works(old lab, lab) and lab.plan.moment == (old lab).bays.tick()

  lab.plan.moment = lab.bays.tick()
}

// Returns false, and builds nothing, while the bays are catching up.
export fn draw(edit lab: Lab, act: Act, is_continuing: Bool) -> Bool {
  claim result == not is_catching_up(old lab)
  claim lab.plan.bay == (old lab).plan.bay and lab.plan.moment == (old lab).plan.moment
  claim every tick: Int {
    identical(
      history.due(lab.plan.works, tick),
      history.due((old lab).plan.works, tick)
        + if result and tick == lab.plan.moment { [act] } else { [] },
    )
  }

  if is_catching_up(lab) { return false }
  lab.plan.add(act, is_continuing)
  lab.bays.build([act])
  proof history.past_is_fixed(lab.plan.bay, (old lab).plan.works, lab.plan.works, lab.plan.moment)
  true
}

export fn go_back(edit lab: Lab, moment: Tick) {
  claim has_same_works(old lab, lab) and lab.plan.moment == min((old lab).plan.moment, moment)

  lab.plan.moment = min(lab.plan.moment, moment)
  if moment < lab.bays.tick() { lab.bays = rewound(edit lab.checkpoints, lab.plan) }
}

// Returns whether the work had begun, in which case the bays go back to when it did.
export fn remove(edit lab: Lab, index: Size) -> Bool {
  spec before = (old lab).plan
  claim identical(lab.plan.works[..], before.works[..index] + before.works[index + 1..])
  claim result == (before.works[index].start() <= before.moment) and lab.plan.bay == before.bay
  claim lab.plan.moment == min(before.moment, before.works[index].start())
  claim result or identical(lab.bays, (old lab).bays)

  start = lab.plan.remove(index)

  // The checkpoints from before it began are still right without it.
  proof history.past_is_fixed(lab.plan.bay, before.works, lab.plan.works, start)
  if start > lab.plan.moment { return false }
  lab.plan.moment = start
  if start <= lab.bays.tick() { lab.bays = rewound(edit lab.checkpoints, lab.plan) }
  true
}

export fn survey(lab: Lab, side: Side) -> Chart { world.survey(lab.bays.on(side)) }

export fn measure(lab: Lab, side: Side, place: Place) -> Reading {
  world.measure(lab.bays.on(side), place)
}

export fn report(lab: Lab, side: Side) -> Report {
  claim result.budget == lab.bays.on(side).delta.ledger.budget()

  world.report(lab.bays.on(side))
}

fn with_works_done(take bays: Bays, plan: Experiment) -> Bays {
  bays.build(acts_at(plan.works, bays.tick()))
  bays
}

fn Lab.step(edit self) {
  proved require is_catching_up(self)
  claim identical(@plan, old @plan) and @bays.tick() == (old @bays).tick() + 1

  @bays.step()
  now = @bays.tick()
  if now % river.ticks_per_year == 0 {
    @checkpoints.retain(kept => is_worth_keeping(years_in(kept.tick()), years_in(now)))
    @checkpoints.push(@bays)
  }

  @bays.build(acts_at(@plan.works, now))
}

// The bays at the last checkpoint on the way to the experiment's moment. Later ones are dropped,
// since the works before them may now change.
fn rewound(edit checkpoints: List<Bays>, plan: Experiment) -> Bays {
  proved require checkpoints.any(kept => kept.tick() == world.head_start)
  proved require every kept in checkpoints {
    kept.tick() > plan.moment or has_arrived(kept, plan.bay, plan.works)
  }

  claim world.head_start <= result.tick() <= plan.moment
  claim identical(some(result.built), history.played(plan.bay, plan.works, result.tick()))
  claim identical(some(result.left_alone()), history.untouched(plan.bay, result.tick()))
  claim are_sound(checkpoints, plan, result.tick())

  checkpoints.retain(kept => kept.tick() <= plan.moment)
  latest = checkpoints.max_by(kept => kept.tick()) else panic("the first checkpoint is always kept")
  with_works_done(latest, plan)
}

fn years_in(tick: Size) -> Size { tick / river.ticks_per_year }

// A checkpoint takes 6 MB, so older ones are thinned out. Within a century, there's always one less
// than three years before any moment. Beyond it, four are kept each time that their age doubles.
fn is_worth_keeping(year: Size, now: Size) -> Bool {
  claim if year == 0 { result }

  age = now - year
  if age <= 5 { return true }
  if age <= 102 { return year % 3 == 0 }

  var spacing = 24
  while spacing * 8 < age { spacing *= 2 }
  year % spacing == 0
}
