// Everything that's known about the switch that's selected.
import widgets/range_slider { Range }
import widgets/tabs
import ../bench
import ../rules/figures { Focus }
import ../rules/paths { can_show_misses }
import ../rules/sifting { Tally }
import ./charts { Charts }
import ./closure_log { ClosureLog }
import ./matrix { Matrix }
import ./method { Method }

pub live whole_session = Range { low: 0, high: bench.span }

table Sheet | label: Str {
  charts    | "Charts"
  log       | "Log"
  matrix    | "Matrix"
  method    | "Method"
}

pub view Dossier(focus: Focus, edit minutes: Range) {
  var sheet = Sheet.charts
  live tally =
    Tally(bench.findings.journal.played_and_pressed.filter(it => focus.has(it.switch, it.at)))
  live misses =
    bench.findings.misses.count(miss => focus.has(miss.switch, bench.findings.time_of(miss)))

  switch = focus.switch

  <section id="dossier" class="panel dossier" aria-label="Selected switch">
    <header>
      <span class="token large is-{bench.findings.symptom_of(switch)?.name else "sound"}">
        "{switch.number}"
      </span>
      <hgroup>
        <h2>{switch.label}</h2>
        <p>
          "{@tally.raw} raw = {@tally.accepted} accepted + {@tally.set_aside} set aside"
          if can_show_misses(switch) {
            " · {@misses.with_noun("miss", "misses")}"
          } else {
            " · no path can prove a miss here"
          }
        </p>
      </hgroup>
      if @minutes != @whole_session {
        <button class="small" aria-label="Show all minutes" on.click={@minutes = @whole_session}>
          "Minutes {@minutes.low}–{@minutes.high} ×"
        </button>
      }
    </header>
    <tabs.Tabs
      id="sheets"
      aria-label="Views of the switch"
      items={Sheet.all}
      selected={@sheet}
      on.select={@sheet = value}
    >
      view label(item) { {item.label} }
    </tabs.Tabs>
    <tabs.Panel id="sheets" class="sheet">
      match @sheet {
        :charts => <Charts focus={focus} minutes={edit @minutes}/>
        :log => <ClosureLog key={switch} focus={focus}/>
        :matrix => <Matrix/>
        :method => <Method/>
      }
    </tabs.Panel>
  </section>
}
