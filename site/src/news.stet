// All that the person is told about the bay. session.stet decides when to tell it.
import ./bays { Side }
import ./world { Report }

// What's worth telling, of all that changed between two reports of the bay that's on the map.
pub fn between(before: Report, after: Report, side: Side) -> List<Text> {
  var lines = List<Text>()
  if before.fresh_breach is none and after.fresh_breach is not none {
    lines.push("The spring flood has broken through a bank.")
  }

  for k, earlier in before.villages {
    homes = after.villages[k].homes()
    if earlier.homes() > 0 and homes == 0 {
      lines.push(
        if after.villages[k].fortune() == :too_high {
          "{earlier.name} is too high for marsh, and its last family has left."
        } else {
          "{earlier.name} has drowned. New marsh would bring its people back."
        }
      )
    } else if earlier.homes() == 0 and homes > 0 {
      lines.push("A family has come home to {earlier.name}.")
    }
  }

  lines.map(line => if side == :alone { "Left alone: {line}" } else { line })
}

// The barge that has just been sent is the last to have unloaded in the bay that's `built`.
pub fn of_barge(built: Report) -> List<Text> {
  is_short = built.loads.last() is some(load) and load.is_short
  if is_short { ["The mud offshore has run low, and barges bring no sand."] } else { [] }
}
