// A short lesson on deltas, behind a button.
import widgets/dialog
import widgets/shortcuts
import ./controls

pub view Guide() {
  var is_open = false

  <button class="small" on.click={@is_open = true}>"How a delta works"</button>
  if @is_open {
    <dialog.Dialog class="guide" aria-label="Guide" on.close={@is_open = false}>
      <h2 tabindex="-1" autofocus>"How a delta works"</h2>
      <p>
        "A river slows as it meets the bay. It drops its sand beside its channels and its mud "
        "farther out, and marsh takes root wherever the bed nears the surface."
      </p>
      <p>
        "As a channel grows long, it chokes with sand and driftwood, and rides above the bays on "
        "either side. Then a flood breaks its bank, and a new lobe begins. All the ground is "
        "sinking, so the lobe that’s left behind slowly drowns."
      </p>
      <h2>"The barge"</h2>
      <p>
        "A "<b>"barge"</b>" brings back mud that was lost offshore. Each press lays 10 cm inside "
        "its ring, except on hills, embankments and the river’s valley. It brings no sand, so in "
        "the first years, or after other barges, there may only be mud for a thinner layer. Its row "
        "then says "<b>"short"</b>". "
        "Too many barges leave a village "<b>"too high"</b>" for marsh, until it sinks again."
      </p>
      <h2>"Experiments"</h2>
      <p>
        "Each drag or barge is a "<b>"work"</b>". Once there’s one, the figures after “vs” are "
        "those of the same bay "<b>"left alone"</b>", and the switch puts that bay on the map."
      </p>
      <p>
        <b>"Go back"</b>" to the start of any year so far, and try another plan. Later works are "
        "drawn faintly, and happen again when their time comes. Remove one from the list, or "
        <b>"undo"</b>
        " the last one drawn, and the bay goes back to just before it, if it had begun. "
        "You can stop a long wait without losing any."
      </p>
      <p>
        "The same bay and works always give the same delta. A reload keeps them, and "
        <b>"Save"</b>" makes a file to hand in, which anyone can "<b>"open"</b>"."
      </p>
      <h2>"Things to try"</h2>
      <ul>
        <li>"Cut a bank far upstream, where the river is highest."</li>
        <li>"Wall off the other branches, and a small opening becomes the main river."</li>
        <li>"Lead the river to a far village between two embankments."</li>
        <li>"Wait ten years, and send a barge to a village that the river hasn’t reached."</li>
        <li>"Ring a village with a wall. It keeps out the mud, and the village still sinks."</li>
      </ul>
      <h2>"Keys"</h2>
      <shortcuts.Sheet commands={controls.commands}/>
      <p>
        "On the map, the arrow keys move your tool, and holding Shift uses it. All that’s drawn "
        "before you let go of Shift is one work, or one barge where you began."
      </p>
      <button class="primary" on.click={@is_open = false}>"Back to the bay"</button>
    </dialog.Dialog>
  }
}
