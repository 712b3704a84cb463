// An experiment is a bay's number and its works. With the moment that it has reached, that's all
// that has to be kept or handed in, since the rules give the same delta from it every time.
import json { Json }
import ./history
import ./rules/barge { Load }
import ./rules/grid { Place }
import ./rules/river
import ./rules/works { Act, Kind }
import ./world

// A moment at which the bay can be seen, and drawn in.
pub type Tick = Size where it >= world.head_start

// Year 1 starts when the bay is first shown.
pub fn start_of(year: Int) -> Tick { max((year - 1) * river.ticks_per_year, world.head_start) }

pub data Part is Json { tick: Tick, from: Place, to: Place }

// One drag, one run of arrow keys, or one barge. They're all saved in one form, so a barge has a
// single part, whose two ends are its place.
pub data Work is Json { kind: Kind, parts: List<Part> }
  where parts.size > 0
    and is_in_order(parts)
    and (kind != :barge or (parts.size == 1 and parts[0].from == parts[0].to))

fn is_in_order(parts: [Part]) -> Bool {
  claim if result {
    every part in parts { parts[0].tick <= part.tick }
  }

  for k in 1..parts.size {
    if parts[k].tick < parts[k - 1].tick { return false }
  }

  true
}

pub fn Work.start(self) -> Tick { @parts[0].tick }

fn Work.end(self) -> Tick { @parts[@parts.size - 1].tick }

fn Work.act_of(self, part: Part) -> Act {
  match @kind {
    :embankment => :embank(part.from, part.to)
    :cut => :cut(part.from, part.to)
    :barge => :barge(part.from)
  }
}

// `works` are in the order that they were drawn, which needn't be the order of time.
pub data Experiment { bay: u32, moment: Tick, works: List<Work> }
pub Experiment is Json { is_saved = true }

pub fn Experiment.new(bay: u32) -> Experiment { Experiment { bay, moment: start_of(1), works: [] } }

pub fn Experiment.to_text(self) -> Text { json.encode(self) }

// This is none for anything but a whole, valid experiment.
pub fn Experiment.from_text(text: Str) -> Experiment? { json.try_decode<Experiment>(text) }

// What's built at one moment, in the order that it was drawn.
pub fn acts_at(works: [Work], tick: Size) -> List<Act> {
  claim identical(result[..], history.due(works, tick))

  works.flat_map(work => {
    work.parts.filter(part => part.tick == tick).map(part => work.act_of(part))
  })
}

// Adds an act at the present moment. `is_continuing` says that it continues the last one's drag.
pub fn Experiment.add(edit self, act: Act, is_continuing: Bool) {
  claim @bay == old @bay and @moment == old @moment

  // It happens now, after all else that does, and every other moment keeps just what it had.
  claim every tick: Int {
    identical(
      history.due(@works, tick),
      history.due(old @works, tick) + if tick == @moment { [act] } else { [] },
    )
  }

  match act {
    :embank(from, to) => @add_line(:embankment, Part { tick: @moment, from, to }, is_continuing)
    :cut(from, to) => @add_line(:cut, Part { tick: @moment, from, to }, is_continuing)
    :barge(at) =>
      @works.push(Work { kind: :barge, parts: [Part { tick: @moment, from: at, to: at }] })
  }
}

// A drag's line joins the last work, unless the tool has changed or the bay has gone back since.
fn Experiment.add_line(edit self, kind: Kind, part: Part, is_continuing: Bool) {
  if is_continuing
      and @works.last() is some(last)
      and last.kind == kind
      and last.end() <= part.tick {
    @works[@works.size - 1].parts.push(part)
  } else {
    @works.push(Work { kind, parts: [part] })
  }
}

// Returns the moment that the work began.
pub fn Experiment.remove(edit self, index: Size) -> Tick {
  claim @bay == old @bay and @moment == old @moment and result == (old @works)[index].start()
  claim identical(@works[..], (old @works)[..index] + (old @works)[index + 1..])
  claim history.agree_before(old @works, @works, result)

  @works.remove(index).start()
}

// Where each work is in `works`, in order of time.
pub fn by_time(works: [Work]) -> List<Size> {
  List<Size>.filled_by(works.size, index => index).sorted_by(index => works[index].start())
}

// The load of each work that's a barge and has unloaded, given the bay's `loads` so far.
pub fn loads_by_work(works: [Work], loads: [Load]) -> List<Load?> {
  var found = List<Load?>.filled(works.size, none)
  for turn, index in by_time(works).filter(index => works[index].kind == :barge) {
    found[index] = loads.get(turn)
  }

  found
}
