// What's worth telling the person, of all that changed between two reports.
import ./world { Report }

pub fn between(before: Report, after: Report) -> List<Text> {
  var lines = List<Text>()
  if before.fresh_breach is none and after.fresh_breach is not none {
    lines.push("The spring flood has broken through a bank.")
  }

  for k, earlier in before.villages {
    homes = after.villages[k].homes()
    if earlier.homes() > 0 and homes == 0 {
      lines.push(
        if after.villages[k].fortune() == :too_high {
          "{earlier.name} is too high for marsh, and its last family has left."
        } else {
          "{earlier.name} has drowned. New marsh would bring its people back."
        }
      )
    } else if earlier.homes() == 0 and homes > 0 {
      lines.push("A family has come home to {earlier.name}.")
    }
  }

  lines
}
