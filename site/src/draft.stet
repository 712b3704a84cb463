// Tabs share one lasting copy of an experiment. These rules say when a tab may change it.
import json { Json }
import ./experiment { Experiment, Tick, Work }

// An experiment, and when its works were last `changed`, in milliseconds. A plain experiment's text
// reads as the oldest of drafts.
pub data Draft { bay: u32, moment: Tick, works: List<Work>, changed: Int = 0 }
pub Draft is Json { is_saved = true }

pub fn Draft.of(plan: Experiment, changed: Int = 0) -> Draft {
  Draft { bay: plan.bay, moment: plan.moment, works: plan.works, changed }
}

pub fn Draft.plan(self) -> Experiment { Experiment { bay: @bay, moment: @moment, works: @works } }

fn Draft.has_works_of(self, other: Draft) -> Bool { @bay == other.bay and @works == other.works }

pub type Change = leave | replace | erase

// Brings a tab's own draft up to date with `plan`, and returns what to do with the `lasting` one.
pub fn Draft.revise(edit self, plan: Experiment, lasting: Draft?, now: Int) -> Change {
  spec is_unchanged = plan.bay == old @bay and plan.works == old @works
  claim @bay == plan.bay and @moment == plan.moment and identical(@works, plan.works)

  // Works that haven't changed get no newer, and never replace or erase newer ones.
  claim if is_unchanged { @changed == old @changed }
  claim if is_unchanged and lasting is some(kept) and kept.changed > old @changed {
    result == :leave
  }

  // Any change is the newest, even if the clock has been set back.
  claim if not is_unchanged { @changed > max(old @changed, lasting?.changed else 0) }

  // Works are kept as soon as they change, and whenever older ones are kept, or none.
  claim if plan.works.size > 0 and not is_unchanged { result == :replace }
  claim if plan.works.size > 0
      and (lasting is none or lasting is some(kept) and kept.changed < @changed) {
    result == :replace
  }

  // A tab with no works erases only those that it has just had.
  claim if plan.works.size == 0 { result != :replace }
  claim if result == :erase {
    plan.works.size == 0 and lasting is some(kept) and kept.works == old @works
  }

  before = replace(edit self, Draft.of(plan, changed: @changed))
  if not before.has_works_of(self) {
    @changed = max(now, max(@changed, lasting?.changed else 0) + 1)
  }

  kept = lasting else return if @works.is_empty() { :leave } else { :replace }
  was_own = kept.changed == before.changed and kept.has_works_of(before)
  if @works.is_empty() {
    return if was_own { :erase } else { :leave }
  }

  if kept.changed < @changed or (was_own and @moment != before.moment) { :replace } else { :leave }
}
