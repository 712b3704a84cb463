// Lines over the map, for the works that are still to come, for any that's picked out, and for the
// barge's reach.
import ./draw/framing { camera }
import ./experiment { Part, Work }
import ./hand
import ./notebook
import ./rules/barge
import ./session

pub view Traces() {
  (corner, size) = (camera.top_left.to_f64(), camera.size.to_f64())

  <svg class="traces" viewBox="{corner.x} {corner.y} {size.x} {size.y}" aria-hidden="true">
    for index, work in session.works key index {
      done = work.parts.partition_point(part => part.tick <= session.shown.tick)
      if session.side == :built and done < work.parts.size {
        <Trace work={work} first={done} class="to-come"/>
      }
      if notebook.marked.has(Size(index)) { <Trace work={work} first={0} class="marked"/> }
    }
    if hand.tool == :barge and hand.place is some(place) {
      <circle class="reach" cx={place.x} cy={place.y} r={barge.reach}/>
    }
  </svg>
}

// A work from its `first` part on, as wide as it's built.
view Trace(work: Work, first: Size, ...g) {
  live path = outline(work.parts[first..])

  <g ...><path class={work.kind.name} d={@path} stroke-width={work.kind.radius * 2.0}/></g>
}

fn outline(parts: [Part]) -> Text {
  parts.map(part => "M{part.from.x} {part.from.y}L{part.to.x} {part.to.y}").join("")
}
