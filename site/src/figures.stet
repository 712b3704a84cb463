// The panel's figures: the date, the villages, the marsh's area, and where the sediment has gone.
import ./bays { Side }
import ./rules/ledger { Budget }
import ./rules/river
import ./rules/village { lot_count }
import ./world { Report }

pub view Calendar(bay: u32, tick: Size) {
  cubic_meters = (river.usual_water * river.strength(tick) / 1000.0).to_int_clamped()

  <div class="calendar">
    <p><strong>"Year {river.year(tick)}"</strong>" in "<span>"Bay {bay}"</span></p>
    <small>"{cubic_meters.with_commas()} m³/s, {river.season(tick)}"</small>
  </div>
}

// The figure of the bay left alone, which follows the one that it's compared with.
view Versus(figure: Int?) {
  if figure is some(amount) {
    " "<small class="versus">"vs {amount.with_commas()}"</small>
  }
}

// Each village's word and bar are those of the bay that's `shown` on the map.
pub view Villages(built: Report, alone: Report?, shown: Report) {
  <section class="villages" class.compared={alone is not none}>
    <h2>
      "Villages"
      <span>
        {all_homes(built).with_noun("home", "homes")}<Versus figure={alone.map(all_homes)}/>
      </span>
    </h2>
    <ul>
      for k, village in shown.villages key village.name {
        <li class={village.fortune().name}>
          <span>{village.name}</span>
          <div class="bar" role="img" aria-label="{village.homes()} of {lot_count} homes">
            <i style.width="{percent(village.homes(), lot_count)}%"></i>
          </div>
          <em>{village.fortune().word}</em>
          if alone is some(other) {
            <span class="homes">
              "{built.villages[k].homes()}"<Versus figure={other.villages[k].homes()}/>
            </span>
          }
        </li>
      }
    </ul>
  </section>
}

fn all_homes(report: Report) -> Int { report.villages.sum(village => village.homes()) }

pub view MarshArea(built: Report, alone: Report?) {
  (history, other_history) = (marsh_history(built), alone.map(marsh_history) else [])
  highest = max((history + other_history).max() else 0, 1)

  <section class="marsh">
    <h2>
      "Marsh"
      <span>"{built.marsh_hectares.with_commas()} ha"<Versus figure={alone?.marsh_hectares}/></span>
    </h2>
    <svg
      viewBox="0 0 100 100"
      preserveAspectRatio="none"
      role="img"
      aria-label="The marsh's area, year by year"
    >
      <polygon points="0,100 {outline(history, highest)} 100,100"/>
      if alone is not none { <polyline points={outline(other_history, highest)}/> }
    </svg>
  </section>
}

fn marsh_history(report: Report) -> List<Int> { report.marsh_by_year + [report.marsh_hectares] }

// The corners of a line across a square of 100, whose top stands for `highest`.
fn outline(values: [Int], highest: Int) -> Text {
  List
    .filled_by(
      values.size,
      k => "{percent(k, values.size - 1)},{percent(highest - values[k], highest)}",
    )
    .join(" ")
}

expect outline([10, 40, 20], 40) == "0,75 50,0 100,50"

fn percent(part: Int, whole: Int) -> F64 {
  (F64(part) * 1000.0 / F64(max(whole, 1))).round() / 10.0
}

// These are given to the liter, so that anyone can add them up.
pub view SedimentBudget(budget: Budget, children: view()) {
  <section class="budget">
    <h2>"Sediment delivered" <span>"{budget.delivered.with_commas()} L"</span></h2>
    <div class="bar">
      <i class="on-bed" style.width="{percent(budget.on_bed, budget.delivered)}%"></i>
      <i class="in-water" style.width="{percent(budget.in_water, budget.delivered)}%"></i>
      <i class="offshore" style.width="{percent(budget.offshore, budget.delivered)}%"></i>
    </div>
    <p class="on-bed">"On the bed" <span>"{budget.on_bed.with_commas()} L"</span></p>
    <p class="in-water">"In the water" <span>"{budget.in_water.with_commas()} L"</span></p>
    <p class="offshore">"Lost offshore" <span>"{budget.offshore.with_commas()} L"</span></p>
    children()
  </section>
}

// What's lost offshore in whichever bay the budget isn't showing.
pub view OtherLoss(built: Report, alone: Report, shown: Side) {
  match shown {
    :built => <small class="versus">"left alone, {alone.budget.offshore.with_commas()} L"</small>
    :alone => <small>"with your works, {built.budget.offshore.with_commas()} L"</small>
  }
}
