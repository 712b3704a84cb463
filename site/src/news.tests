import test_tabs { wait }
import vectors { vec2 }
import ./helpers { draw_the_wall, homes_in, news_until, open_at_first_moment }
import ./rules/breach { Breach }
import ./rules/village { House, Lot, Village }

const place = vec2(9.0, 9.0)

fn with_one(house: House) -> Report {
  Report { villages: [Village { name: "Ely", place, lots: [Lot { place, house }] }] }
}

test "a village is in the news only when it drowns or is settled again" {
  (home, ruin) = (with_one(:lived_in), with_one(:ruined))
  expect between(home, ruin, :built) == ["Ely has drowned. New marsh would bring its people back."]
  expect between(ruin, home, :built) == ["A family has come home to Ely."]
  expect between(home, home, :built).is_empty() and between(ruin, ruin, :built).is_empty()
  expect between(Report {}, home, :built).is_empty()
}

test "a village that's too high is in the news when its last family leaves, and hasn't drowned" {
  var ruin = with_one(:ruined)
  ruin.villages[0].is_too_high = true
  expect between(with_one(:lived_in), ruin, :built)
    == ["Ely is too high for marsh, and its last family has left."]
  expect between(ruin, with_one(:ruined), :built).is_empty()
}

test "a breach is told once" {
  broken = Report { fresh_breach: Breach { from: place, to: place, slope: 0.1, tick: 40 } }
  expect between(Report {}, broken, :built) == ["The spring flood has broken through a bank."]
  expect between(broken, broken, :built).is_empty()
}

test "the news is of the bay that's on the map, and says if that's the one left alone"
    with test_tabs {
  set_time_limit(20m)
  tab = open_at_first_moment()
  draw_the_wall(tab)
  wait(100ms)
  tab.press("a")
  told = news_until(tab, 14)
  expect told.has("Left alone: The spring flood has broken through a bank.")
  expect not told.any(line => line.contains("Reedham has drowned"))
  expect homes_in(tab, "Reedham").starts_with("0 vs")
}
