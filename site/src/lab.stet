// The page's only door to the rules. These functions run as Wasm, where the Lab stays.
import ./bays { Bays, Side }
import ./chart { Chart }
import ./experiment { Experiment, Tick, strokes_at }
import ./rules/grid { Place }
import ./rules/reading { Reading }
import ./rules/river
import ./rules/works { Stroke }
import ./world { Report }

// Runs an experiment. While the bays are short of its moment, they're catching up. Each of the
// `checkpoints` is the start of a year so far, before any works of that moment were done.
pub unique type Lab { plan: Experiment, bays: Bays, checkpoints: List<Bays> }

// The bays start at Year 1, and have to catch up with the experiment's moment.
export fn open(take plan: Experiment) -> Lab {
  first = Bays(plan.bay)
  Lab { bays: with_works_done(first, plan), checkpoints: [first], plan }
}

export fn plan_of(lab: Lab) -> Experiment { copy lab.plan }

export fn moment_of(lab: Lab) -> Tick { lab.plan.moment }

export fn is_catching_up(lab: Lab) -> Bool { lab.bays.tick() < lab.plan.moment }

// Catching up stops at the experiment's moment, even if there are ticks to spare.
export fn advance(edit lab: Lab, ticks: Size) {
  if not is_catching_up(lab) { lab.plan.moment += ticks }
  for _ in 0..min(ticks, lab.plan.moment - lab.bays.tick()) { lab.step() }
}

// Gives up catching up, at the moment reached.
export fn stop(edit lab: Lab) { lab.plan.moment = lab.bays.tick() }

// Returns false, and builds nothing, while the bays are catching up.
export fn draw(edit lab: Lab, stroke: Stroke, is_continuing: Bool) -> Bool {
  if is_catching_up(lab) { return false }
  lab.plan.add(stroke, is_continuing)
  lab.bays.build([stroke])
  true
}

export fn go_back(edit lab: Lab, moment: Tick) {
  lab.plan.moment = min(lab.plan.moment, moment)
  if moment < lab.bays.tick() { lab.restore_checkpoint() }
}

// Returns whether the work had begun, in which case the bays go back to when it did.
export fn remove(edit lab: Lab, index: Size) -> Bool {
  start = lab.plan.works.remove(index).start()
  if start > lab.plan.moment { return false }
  lab.plan.moment = start
  if start <= lab.bays.tick() { lab.restore_checkpoint() }
  true
}

export fn survey(lab: Lab, side: Side) -> Chart { world.survey(lab.bays.on(side)) }

export fn measure(lab: Lab, side: Side, place: Place) -> Reading {
  world.measure(lab.bays.on(side), place)
}

export fn report(lab: Lab, side: Side) -> Report {
  claim result.budget == lab.bays.on(side).delta.ledger.budget()

  world.report(lab.bays.on(side))
}

fn with_works_done(take bays: Bays, plan: Experiment) -> Bays {
  bays.build(strokes_at(plan.works, bays.tick()))
  bays
}

fn Lab.step(edit self) {
  @bays.step()
  now = @bays.tick()
  if now % river.ticks_per_year == 0 {
    @checkpoints.retain(kept => is_worth_keeping(years_in(kept.tick()), years_in(now)))
    @checkpoints.push(@bays)
  }

  @bays.build(strokes_at(@plan.works, now))
}

// Later checkpoints are dropped, since the works before them may now change.
fn Lab.restore_checkpoint(edit self) {
  moment = @plan.moment
  @checkpoints.retain(kept => kept.tick() <= moment)
  latest = @checkpoints.last() else panic("the first checkpoint is always kept")
  @bays = with_works_done(latest, @plan)
}

fn years_in(tick: Size) -> Size { tick / river.ticks_per_year }

// A checkpoint takes 6 MB, so older ones are thinned out. Within a century, there's always one less
// than three years before any moment. Beyond it, four are kept each time that their age doubles.
fn is_worth_keeping(year: Size, now: Size) -> Bool {
  age = now - year
  if age <= 5 { return true }
  if age <= 102 { return year % 3 == 0 }

  var spacing = 24
  while spacing * 8 < age { spacing *= 2 }
  year % spacing == 0
}
