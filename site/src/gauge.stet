// Shows the cell under the pointer as a fork, with the flows that leave it.
import ./rules/grid
import ./rules/reading { Reading }

pub view Gauge(reading: Reading?) {
  <section class="gauge">
    <svg viewBox="-11 -11 22 22" aria-hidden="true">
      <polygon points="0,-10 8.7,-5 8.7,5 0,10 -8.7,5 -8.7,-5"/>
      if reading is some(found) { <Branches found={found}/> }
    </svg>
    <div>
      if reading is some(found) {
        <h2>{describe_ground(found)}</h2>
        <p>{describe_flow(found)}</p>
      } else {
        <h2>"Every cell is a fork"</h2>
        <p>"Point at the river to see its flow divide."</p>
      }
    </div>
  </section>
}

// Each branch is as wide as its share of the flow.
view Branches(found: Reading) {
  for side, flow in found.leaving key side {
    if flow == 0 { continue }
    end = grid.directions[side] * 8.0
    <line x2={end.x} y2={end.y} stroke-width={5.0 * F64(flow) / F64(found.entering)}/>
  }
}

fn describe_ground(found: Reading) -> Text {
  meters = found.freeboard.abs().to_fixed(1)
  match found.surface {
    :hill => "Hillside, {meters} m high"
    :embankment => "Embankment"
    :marsh(0) => "Marsh, new this year"
    :marsh(years) => "Marsh, {years.with_noun("year", "years")} old"
    :bare_ground => "Bare ground"
    :open_water => "Water, {meters} m deep"
  }
}

fn describe_flow(found: Reading) -> Text {
  if found.entering == 0 and found.has_still_water { return "The river’s water lies still here." }
  if found.entering == 0 { return "No river water reaches here." }
  if found.leaving.is_empty() { return "The water here is waiting for a way out." }
  branches = found.leaving.filter(flow => flow > 0).map(flow => flow.with_commas())
  "{found.entering.with_commas()} L/s in = {branches.join(" + ")} out"
}
