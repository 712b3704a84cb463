// Keeps the experiment in the browser. Each tab has its own, for a reload. A new tab takes up the
// last one that had works, so that closing the page doesn't lose them.
import router
import ./experiment { Experiment }
import ./session

const key = "experiment"

var kept: Experiment? = none
var has_failed = false
live is_started = session.latest_chart is not none

// Whether there are works that leaving the page would lose.
pub live is_at_risk = @has_failed and not session.works.is_empty()

pub fn recall() -> Experiment? {
  Experiment.from_text(Storage.get(:session, key) else try Storage.get(:local, key))
}

fn keep(plan: Experiment) {
  text = plan.to_text()
  var is_stored = true
  if not plan.works.is_empty() {
    is_stored = Storage.set(:local, key, text)
  } else if Storage.get(:local, key) == Storage.get(:session, key) {
    // Those were this tab's own works, and it has given them up.
    _ = Storage.set(:local, key, none)
  }

  @has_failed = not (Storage.set(:session, key, text) and is_stored)
  @kept = plan
}

task keep_up {
  run while @is_started
  restart on session.works.size

  loop {
    plan = session.plan()
    if @has_failed or @kept != plan { keep(plan) }
    await sleep(1s)
  }
}

// The bay may have moved on in the last second.
task keep_on_leaving {
  run while @is_started

  loop {
    await Window.wait_for(["pagehide"])
    keep(session.plan())
  }
}

task guard_works {
  run while @is_at_risk

  await router.ask_before_leaving("Leave this bay?")
}
