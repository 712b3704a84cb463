// The page: a map of the bay.
import site
import ./map { BayMap }

const config = site.Config { wasm: ["site/src/world"] }

view Page() {
  <main class="dark">
    <div class="stage"><BayMap/></div>
  </main>
}
