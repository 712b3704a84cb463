// The panel's figures: the date, the villages, the marsh's area, and where the sediment has gone.
import ./rules/ledger { Budget }
import ./rules/river
import ./rules/village { Village, lot_count }

pub view Calendar(bay: u32, tick: Size) {
  cubic_meters = (river.usual_water * river.strength(tick) / 1000.0).to_int_clamped()

  <div class="calendar">
    <p><strong>"Year {river.year(tick)}"</strong>" in "<span>"Bay {bay}"</span></p>
    <small>"{cubic_meters.with_commas()} m³/s, {river.season(tick)}"</small>
  </div>
}

pub view Villages(villages: List<Village>) {
  <section class="villages">
    <h2>
      "Villages" <span>{villages.sum(village => village.homes()).with_noun("home", "homes")}</span>
    </h2>
    <ul>
      for village in villages key village.name {
        <li class={village.fortune().name}>
          <span>{village.name}</span>
          <div class="bar" role="img" aria-label="{village.homes()} of {lot_count} homes">
            <i style.width="{percent(village.homes(), lot_count)}%"></i>
          </div>
          <em>{village.fortune().name}</em>
        </li>
      }
    </ul>
  </section>
}

pub view MarshArea(hectares: Int, by_year: List<Int>) {
  <section class="marsh">
    <h2>"Marsh" <span>"{hectares.with_commas()} ha"</span></h2>
    <svg
      viewBox="0 0 100 100"
      preserveAspectRatio="none"
      role="img"
      aria-label="The marsh's area, year by year"
    >
      <polygon points={outline(by_year + [hectares])}/>
    </svg>
  </section>
}

// The corners of an area chart that fills a square of 100.
fn outline(values: [Int]) -> Text {
  highest = max(values.max() else 0, 1)
  var points = "0,100"
  for k, value in values {
    points.add(" {percent(k, values.size - 1)},{percent(highest - value, highest)}")
  }

  points + " 100,100"
}

expect outline([10, 40, 20]) == "0,100 0,75 50,0 100,50 100,100"

fn percent(part: Int, whole: Int) -> F64 {
  (F64(part) * 1000.0 / F64(max(whole, 1))).round() / 10.0
}

// These are given to the liter, so that anyone can add them up.
pub view SedimentBudget(budget: Budget) {
  <section class="budget">
    <h2>"Sediment delivered" <span>"{budget.delivered.with_commas()} L"</span></h2>
    <div class="bar">
      <i class="on-bed" style.width="{percent(budget.on_bed, budget.delivered)}%"></i>
      <i class="in-water" style.width="{percent(budget.in_water, budget.delivered)}%"></i>
      <i class="offshore" style.width="{percent(budget.offshore, budget.delivered)}%"></i>
    </div>
    <p class="on-bed">"On the bed" <span>"{budget.on_bed.with_commas()} L"</span></p>
    <p class="in-water">"In the water" <span>"{budget.in_water.with_commas()} L"</span></p>
    <p class="offshore">"Lost offshore" <span>"{budget.offshore.with_commas()} L"</span></p>
  </section>
}
