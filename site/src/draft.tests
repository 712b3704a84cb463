import vectors { vec2 }
import ./rules/works { Act }

fn with_walls(count: Size) -> Experiment {
  var plan = Experiment(1)
  wall = Act.embank(vec2(9.0, 9.0), vec2(19.0, 9.0))
  for _ in 0..count { plan.add(wall, false) }
  plan
}

test "an experiment that was kept with no time reads as the oldest draft" {
  expect json.try_decode<Draft>(with_walls(2).to_text()) == Draft.of(with_walls(2), changed: 0)
}

test "a change is the newest, even if the clock has been set back" {
  var own = Draft.of(with_walls(1), changed: 50)
  expect own.revise(with_walls(3), Draft.of(with_walls(2), changed: 900), 70) == :replace
  expect own.changed == 901
}

test "of two tabs with the same works, only one that has moved on keeps its moment" {
  var own = Draft.of(with_walls(1), changed: 50)
  played = Draft { ..own, moment: 900 }
  expect own.revise(with_walls(1), played, 70) == :leave
  expect own.revise(Experiment { ..with_walls(1), moment: 151 }, played, 70) == :replace
}
