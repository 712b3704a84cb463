// The ways to take an experiment away, or to leave it for another.
import browser
import uploads
import widgets/dialog
import widgets/toasts
import ./experiment { Experiment }
import ./rules/river
import ./session

pub view BayButtons() {
  <button class="small" on.click={start_new_bay()}>"New bay"</button>
  <button class="small" data-tip="Save this experiment as a file" on.click={save_file()}>
    "Save"
  </button>
  <uploads.FileButton
    class="small"
    data-tip="Open a saved experiment"
    accept=".json,application/json"
    multiple={false}
    on.files={for file in value { open_file(file) }}
  >
    "Open"
  </uploads.FileButton>
}

fn is_ready_to_leave() -> Bool {
  if session.works.is_empty() { return true }
  await dialog.confirm(
    "Leave this bay?",
    detail: "Its works and its delta will be gone, unless you’ve saved them.",
    accept: "Leave",
    decline: "Stay",
    is_destructive: true,
  )
}

action start_new_bay() {
  skip if running

  if await is_ready_to_leave() { session.open(Experiment(session.bay +% 1)) }
}

fn save_file() {
  plan = session.plan()
  Files.download(File([plan.to_text()], "bay-{plan.bay}-year-{river.year(plan.moment)}.json"))
}

action open_file(file: File) {
  queue if running

  contents = await Files.read_text(file)
  if contents is some(text) and Experiment.from_text(text) is some(plan) {
    if await is_ready_to_leave() {
      session.set_pace(:paused)
      session.open(plan)
    }
  } else {
    toasts.show(
      "That file isn’t a saved experiment, or it’s damaged. Nothing has changed.",
      kind: :error,
    )
  }
}
