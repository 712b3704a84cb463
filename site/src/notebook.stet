// The list of works, in order of time.
import ./controls { GoBackMenu }
import ./experiment { Work }
import ./rules/river
import ./rules/works { Kind }
import ./session

table name_of(kind: Kind) -> Str {
  :embankment => "Embankment"
  :opening    => "Cut"
}

pub view Notebook() {
  live in_order = experiment.by_time(session.works)

  <section class="notebook">
    <header><h2>"Works"</h2><GoBackMenu/></header>
    if session.works.is_empty() {
      <p class="hint">
        "None yet. Build or cut something, and compare it with the bay left alone."
      </p>
    }
    <ol aria-label="Works">
      for row, index in @in_order key row { <Entry work={session.works[index]}/> }
    </ol>
  </section>
}

view Entry(work: Work) {
  <li class={work.kind.name}>
    "{name_of(work.kind)} " <small>"Year {river.year(work.start())}"</small>
  </li>
}
