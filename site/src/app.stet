// The page: a map of the bay, and a panel beside it.
import site
import widgets/dialog
import widgets/toasts
import widgets/tooltips
import ./controls { AloneSwitch, PaceButtons, ToolButtons }
import ./figures { Calendar, MarshArea, OtherLoss, SedimentBudget, Villages }
import ./gauge { Gauge }
import ./guide { Guide }
import ./hand
import ./leaving { BayButtons }
import ./legend { Legend }
import ./map { BayMap }
import ./notebook { Notebook }
import ./session

const config = site.Config { wasm: ["site/src/lab"] }

view Page() {
  <main class="dark" on.keydown={controls.hear_key(event)}>
    <div class="stage"><BayMap/><Legend/></div>
    <aside>
      <hgroup>
        <h1>"A River’s Many Mouths"</h1>
        <p>"Five villages are sinking. Send them mud."</p>
      </hgroup>
      <div class="clock">
        <Calendar bay={session.bay} tick={session.built.tick}/><PaceButtons/>
      </div>
      <section>
        <ToolButtons/>
        <p class="hint">
          if session.side == :alone {
            "The tools build nothing in the bay left alone."
          } else {
            {hand.tool.hint}
          }
        </p>
      </section>
      <Gauge reading={session.latest_reading}/>
      if session.alone is not none { <AloneSwitch/> }
      <Villages built={session.built} alone={session.alone} shown={session.shown}/>
      <MarshArea built={session.built} alone={session.alone}/>
      <SedimentBudget budget={session.shown.budget}>
        if session.alone is some(alone) {
          <OtherLoss built={session.built} alone={alone} shown={session.side}/>
        }
      </SedimentBudget>
      <Notebook/>
      <footer class="row">
        <Guide/>
        <BayButtons/>
      </footer>
    </aside>
    <dialog.ConfirmDialog/>
    <toasts.ToastList/>
    <tooltips.Tooltips/>
  </main>
}
