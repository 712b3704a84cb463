// A short lesson on deltas, behind a button.
import widgets/dialog
import widgets/shortcuts
import ./controls

pub view Guide() {
  var is_open = false

  <button class="small" on.click={@is_open = true}>"How a delta works"</button>
  if @is_open {
    <dialog.Dialog class="guide" aria-label="Guide" on.close={@is_open = false}>
      <h2>"How a delta works"</h2>
      <p>
        "A river slows as it meets the bay. It drops its sand beside its channels and its mud "
        "farther out, and marsh takes root wherever the bed nears the surface."
      </p>
      <p>
        "As a channel grows long, it chokes with sand and driftwood, and rides above the bays on "
        "either side. Then a flood breaks its bank, and a new lobe begins. All the ground is "
        "sinking, so the lobe that’s left behind slowly drowns."
      </p>
      <h2>"Things to try"</h2>
      <ul>
        <li>"Cut a bank far upstream, where the river is highest."</li>
        <li>"Wall off the other branches, and a small opening becomes the main river."</li>
        <li>"Lead the river to a far village between two embankments."</li>
        <li>"Ring a village with a wall. It keeps out the mud, and the village still sinks."</li>
      </ul>
      <h2>"Keys"</h2>
      <shortcuts.Sheet commands={controls.commands}/>
      <p>"On the map, the arrow keys move your tool, and holding Shift uses it."</p>
      <button class="primary" on.click={@is_open = false}>"Back to the bay"</button>
    </dialog.Dialog>
  }
}
