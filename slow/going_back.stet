// Plays a century with works, and then goes back through it. It takes minutes, so the gate doesn't
// run it:
//
//     stet build slow/going_back.stet && tmp/going_back
import random
import vectors { vec2 }
import /site/src/experiment { Experiment }
import /site/src/lab { Lab }
import /site/src/rules/coast
import /site/src/rules/river
import /site/src/rules/works { Act }
import /site/src/world { Report }

fn both_reports(bench: Lab) -> (Report, Report) {
  (lab.report(bench, :built), lab.report(bench, :alone))
}

// Draws a winding wall in an even year and a cut in an odd one, with a part at each of sixty ticks.
fn draw_slowly(edit bench: Lab, year: Size) {
  var chance = random.new(year)
  var from = vec2(20.0 + chance.float() * 120.0, 20.0 + chance.float() * 60.0)
  for k in 0..60 {
    to = from + vec2(chance.float() - 0.3, chance.float() - 0.5)
    line: Act = if year % 2 == 0 { :embank(from, to) } else { :cut(from, to) }
    _ = lab.draw(edit bench, line, k > 0)
    lab.advance(edit bench, 1)
    from = to
  }
}

fn send_barge(edit bench: Lab, year: Size) {
  place = coast.islands[year % coast.islands.size]
  _ = lab.draw(edit bench, :barge(place), false)
}

// Finishes a wait, and checks that it's shorter than three years of play.
fn arrive(edit bench: Lab, what: Str) {
  (began, ticks) = (Clock.monotonic(), lab.moment_of(bench) - lab.report(bench, :built).tick)
  while lab.is_catching_up(bench) { lab.advance(edit bench, 12) }
  Console.print("{what} took {ticks} ticks, in {Clock.monotonic() - began}")
  if ticks >= 3 * river.ticks_per_year { panic("that's too long a wait") }
}

fn main() {
  var bench = lab.open(Experiment(1)), by_year = List<(Report, Report)>()
  began = Clock.monotonic()
  for year in 1..=100 {
    by_year.push(both_reports(bench))
    lab.advance(edit bench, 25)
    if year % 3 == 0 { draw_slowly(edit bench, year) }
    if year % 3 == 0 { send_barge(edit bench, year) }
    lab.advance(edit bench, experiment.start_of(year + 1) - lab.moment_of(bench))
  }

  Console.print("five years of play took {(Clock.monotonic() - began) / 20}")
  for year in [100, 93, 60, 31, 3, 1] {
    lab.go_back(edit bench, experiment.start_of(year))
    arrive(edit bench, "going back to Year {year}")
    if both_reports(bench) != by_year[year - 1] { panic("it isn't as it was") }
    if year == 93 {
      _ = lab.remove(edit bench, 58)
      arrive(edit bench, "removing the work of Year 90")
    }
  }
}
