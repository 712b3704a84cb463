// Keeps the experiment in the browser. Each tab has its own, for a reload. A new tab takes up the
// one whose works were changed last, so that closing the page doesn't lose them.
import json
import router
import storage
import ./draft { Draft }
import ./experiment { Experiment }
import ./session

const key = "experiment"

var own = Draft.of(Experiment(1))
var has_failed = false
live is_started = session.latest_chart is not none

// Whether there are works that leaving the page would lose.
pub live is_at_risk = @has_failed and not session.works.is_empty()

pub fn recall() -> Experiment? {
  @own = try json.try_decode<Draft>(Storage.get(:session, key) else try Storage.get(:local, key))
  @own.plan()
}

fn lasting() -> Draft? { json.try_decode<Draft>(try Storage.get(:local, key)) }

fn keep() {
  change = @own.revise(session.plan(), lasting(), Clock.now().ms())
  text = json.encode(@own)
  is_stored = match change {
    :leave => true
    :replace => Storage.set(:local, key, text)
    :erase => Storage.set(:local, key, none)
  }

  @has_failed = not (Storage.set(:session, key, text) and is_stored)
}

task keep_up {
  run while @is_started
  restart on session.works.size

  keep()
  loop {
    await sleep(1s)
    if @has_failed or @own.plan() != session.plan() { keep() }
  }
}

// A tab that gives up its works can't tell who else has them, so those that are open put them back.
live other_tabs = storage.watch(key, on.outside_change: if @is_started { keep() })

// The bay may have moved on in the last second.
task keep_on_leaving {
  run while @is_started

  loop {
    await Window.wait_for(["pagehide"])
    keep()
  }
}

task guard_works {
  run while @is_at_risk

  await router.ask_before_leaving("Leave this bay?")
}
