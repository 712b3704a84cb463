import vectors { vec2 }
import ./rules/setups { act_of }

fn dot(kind: Kind, x: F64) -> Act { act_of(kind, vec2(x, 9.0), vec2(x, 9.0)) }

fn Experiment.add_at(edit self, moment: Tick, act: Act, is_continuing: Bool = false) {
  @moment = moment
  @add(act, is_continuing)
}

expect [1, 2, 6].map(year => start_of(year)) == [150, 240, 1200]

test "a drag is one work however long it takes, until the tool changes" {
  var plan = Experiment(1)
  plan.add_at(230, dot(:embankment, 1.0))
  plan.add_at(250, dot(:embankment, 2.0), is_continuing: true)
  plan.add_at(250, dot(:cut, 3.0), is_continuing: true)
  plan.add_at(250, dot(:cut, 4.0))
  expect plan.works.map(work => (work.kind, work.start(), work.parts.size))
    == [(:embankment, 230, 2), (:cut, 250, 1), (:cut, 250, 1)]
}

test "each barge is a work of its own, even in one drag" {
  var plan = Experiment(1)
  for x in [1.0, 2.0] { plan.add_at(230, dot(:barge, x), is_continuing: true) }
  expect plan.works.map(work => (work.kind, work.parts.size)) == [(:barge, 1), (:barge, 1)]
}

test "works are listed in order of time, and ties in the order drawn" {
  var plan = Experiment(1)
  for moment in [480, 150, 480, 240] { plan.add_at(moment, dot(:cut, 1.0)) }
  expect by_time(plan.works) == [1, 3, 0, 2]
}

// A pointer's place is always a finite number.
data Mark {
  moment: Int where 150 <= it < 154,
  kind: Kind,
  x: F64 where it.is_finite(),
  is_continuing: Bool,
}

fn drawn(marks: [Mark]) -> Experiment {
  var plan = Experiment(1)
  for mark in marks {
    plan.add_at(mark.moment, dot(mark.kind, mark.x), mark.is_continuing)
  }

  plan
}

test "each part happens at the moment it was drawn, in the order drawn" (marks: List<Mark>) {
  for tick in 150..154 {
    wanted = marks.filter(mark => mark.moment == tick).map(mark => dot(mark.kind, mark.x))
    expect acts_at(drawn(marks).works, tick) == wanted
  }
}

test "each barge is given its own load, in whatever order they were drawn" (marks: List<Mark>) {
  // Here a barge's load tells which mark it came from.
  numbered = List.filled_by(marks.size, k => Mark { ..marks[k], x: F64(k) })
  plan = drawn(numbered)
  var loads = List<Load>()
  for tick in 150..154 {
    for act in acts_at(plan.works, tick) {
      if act is :barge(at) {
        loads.push(Load { liters: at.x.to_int_clamped(), is_short: false })
      }
    }

    for k, load in loads_by_work(plan.works, loads) {
      work = plan.works[k]
      has_unloaded = work.kind == :barge and work.start() <= tick
      expect load.map(laid => F64(laid.liters))
        == if has_unloaded { some(work.parts[0].from.x) } else { none }
    }
  }
}

test "an experiment reads back from its text, and no shorter part of that is one" (
  marks: List<Mark>,
  cut: u16,
) {
  plan = drawn(marks)
  text = plan.to_text()
  expect Experiment.from_text(text) == plan
  expect Experiment.from_text(text.first_bytes(cut % text.size)) is none
}

const sample = """
  \{"bay":1,"moment":1200,"works":[\{"kind":"opening","parts":[
  \{"tick":480,"from":\{"x":124,"y":37},"to":\{"x":124,"y":40}},
  \{"tick":481,"from":\{"x":124,"y":40},"to":\{"x":124,"y":43}}]}]}
  """

test "a text that isn't a valid experiment is refused" {
  expect Experiment.from_text(sample)?.moment == 1200
  for text in ["", "The river is long and muddy.", `{}`, "[]", "null", sample + sample] {
    expect Experiment.from_text(text) is none
  }

  for (good, bad) in [
    (`"bay":1`, `"bay":-1`),
    ("1200", "149"),
    ("1200", "1200.5"),
    ("480", "149"),
    ("481", "479"),
    ("opening", "bridge"),
    ("opening", "cut"),
    ("37", "1e999"),
    ("37", "null"),
    (`"works":[`, `"works":[{"kind":"opening","parts":[]},`),
  ] {
    expect Experiment.from_text(sample.replace(good, bad)) is none
  }
}

test "a file from before there were barges opens as it was" {
  var plan = Experiment(1)
  plan.add_at(480, Act.cut(vec2(124.0, 37.0), vec2(124.0, 40.0)))
  plan.add_at(481, Act.cut(vec2(124.0, 40.0), vec2(124.0, 43.0)), is_continuing: true)
  expect Experiment.from_text(sample) == Experiment { ..plan, moment: 1200 }
}

test "a cut is still saved as an opening" {
  var plan = Experiment(1)
  plan.add_at(150, dot(:cut, 1.0))
  expect plan.to_text().contains(`"kind":"opening"`)
}

test "a barge that unloads twice, or along a line, is refused" {
  part = `{"tick":480,"from":{"x":9,"y":9},"to":{"x":9,"y":9}}`
  text = `{"bay":1,"moment":480,"works":[{"kind":"barge","parts":[` + part + `]}]}`
  expect Experiment.from_text(text).map(plan => acts_at(plan.works, 480)) == [dot(:barge, 9.0)]
  expect Experiment.from_text(text.replace(part, "{part},{part}")) is none
  expect Experiment.from_text(text.replace(`"to":{"x":9`, `"to":{"x":99`)) is none
}
