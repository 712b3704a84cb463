// What a bay has to be at each moment, however it got there. Only claims use this.
import ./experiment { Part, Work }
import ./rules/works { Act, Kind }
import ./world { World }

// Bay `number`, played straight through from its start, with the works of this moment done.
pub spec fn played(number: u32, works: [Work], tick: Int) -> World? {
  with_all(arrived(number, works, tick), due(works, tick))
}

// The same, just before those works.
pub spec fn arrived(number: u32, works: [Work], tick: Int) -> World? {
  if tick <= world.head_start { return first_shown(number) }
  after_tick(try with_all(arrived(number, works, tick - 1), due(works, tick - 1)))
}

// The same bay, if nothing is ever built or cut.
pub spec fn untouched(number: u32, tick: Int) -> World? {
  if tick <= world.head_start { return first_shown(number) }
  after_tick(try untouched(number, tick - 1))
}

// The parts that were drawn at this moment, in the order drawn.
pub spec fn due(works: [Work], tick: Int) -> [Act] {
  works.flat_map(work => {
    work.parts.filter(part => part.tick == tick).map(part => meaning(work.kind, part))
  })
}

spec fn meaning(kind: Kind, part: Part) -> Act {
  match kind {
    :embankment => :embank(part.from, part.to)
    :cut => :cut(part.from, part.to)
    :barge => :barge(part.from)
  }
}

pub spec fn with_all(bay: World?, acts: [Act]) -> World? {
  last = acts.last() else return bay
  after_act(try with_all(bay, acts[..acts.size - 1]), last)
}

// What's done from some moment on can't change what came before it.
pub proof fn past_is_fixed(number: u32, works: [Work], others: [Work], tick: Int) {
  require agree_before(works, others, tick)
  claim every earlier: Int {
    earlier > tick or identical(arrived(number, works, earlier), arrived(number, others, earlier))
  }

  if tick > world.head_start { past_is_fixed(number, works, others, tick - 1) }
}

pub spec fn agree_before(works: [Work], others: [Work], tick: Int) -> Bool {
  every earlier: Int {
    earlier >= tick or identical(due(works, earlier), due(others, earlier))
  }
}

// With no works, the bay that's played is the untouched one.
pub proof fn untouched_has_no_works(number: u32, tick: Int) {
  claim identical(untouched(number, tick), played(number, [], tick))

  if tick > world.head_start { untouched_has_no_works(number, tick - 1) }
}

// To a proof, these three are none if they don't return.
pub fn first_shown(number: u32) -> World? { world.begin(number) }

pub fn after_tick(bay: World) -> World? {
  var next = copy bay
  world.advance(edit next, 1)
  next
}

pub fn after_act(bay: World, act: Act) -> World? {
  var next = copy bay
  world.build(edit next, act)
  next
}
