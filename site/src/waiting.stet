// Shows how far the bay has got, while it goes back or catches up.
import ./rules/river
import ./session { Wait }

pub view Progress(wait: Wait) {
  <div class="waiting">
    <span role="status">"On the way to Year {river.year(wait.to)}"</span>
    <progress
      aria-label="Progress"
      value={wait.reached - wait.from}
      max={wait.to - wait.from}
    ></progress>
    <button class="small" on.click={session.stop_waiting()}>"Stop here"</button>
  </div>
}
