// The page: a map of the bay, and a panel beside it.
import site
import widgets/dialog
import widgets/toasts
import widgets/tooltips
import ./controls { PaceButtons, ToolButtons }
import ./figures { Calendar, MarshArea, SedimentBudget, Villages }
import ./gauge { Gauge }
import ./guide { Guide }
import ./hand
import ./legend { Legend }
import ./map { BayMap }
import ./notebook { Notebook }
import ./session

const config = site.Config { wasm: ["site/src/lab"] }

view Page() {
  <main class="dark" on.keydown={controls.hear_key(event)}>
    <div class="stage"><BayMap/><Legend/></div>
    <aside>
      <hgroup>
        <h1>"A River’s Many Mouths"</h1>
        <p>"Five villages are sinking. Send them mud."</p>
      </hgroup>
      <div class="clock">
        <Calendar bay={session.bay} tick={session.report.tick}/><PaceButtons/>
      </div>
      <section>
        <ToolButtons/>
        <p class="hint">{hand.tool.hint}</p>
      </section>
      <Gauge reading={session.latest_reading}/>
      <Villages villages={session.report.villages}/>
      <MarshArea hectares={session.report.marsh_hectares} by_year={session.report.marsh_by_year}/>
      <SedimentBudget budget={session.report.budget}/>
      <Notebook/>
      <footer class="row">
        <Guide/>
        <button class="small" on.click={session.start_new_bay()}>"New bay"</button>
      </footer>
    </aside>
    <dialog.ConfirmDialog/>
    <toasts.ToastList/>
    <tooltips.Tooltips/>
  </main>
}
