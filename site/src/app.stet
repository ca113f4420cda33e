// A dashboard that finds a pinball machine's bad switches from the log of its test games.
import widgets/toasts
import widgets/tooltips
import ./bench
import ./rules/figures { Focus }
import ./rules/sifting { Tally }
import ./views/dossier { Dossier }
import ./views/ledger { Ledger }
import ./views/log_bar { LogBar }
import ./views/machine_picker { MachinePicker }
import ./views/playfield { Playfield }
import ./views/retest_table { RetestTable }
import ./views/suspect_list { SuspectList }

view Page() {
  var minutes = dossier.whole_session
  live focus = Focus { switch: bench.selected, from_minute: @minutes.low, to_minute: @minutes.high }

  // A log of another length has other columns, which the old range wouldn't fit.
  task follow_span {
    restart on bench.span

    @minutes = dossier.whole_session
  }

  <div class="workshop dark">
    <header class="masthead">
      <hgroup>
        <h1>"Pinball Switch Detective"</h1>
        <p>"Some shots don't score. Click a switch, or follow a suspect."</p>
      </hgroup>
      <MachinePicker/>
      <Ledger tally={Tally(bench.findings.journal.played_and_pressed)}/>
    </header>
    <LogBar/>
    if not bench.is_invented and bench.comparisons is some(comparisons) {
      <RetestTable comparisons={comparisons}/>
    }
    <main class="bench">
      <div class="table-side">
        <Playfield focus={@focus}/>
        <button class="narrow-only" on.click={Window.scroll_to("dossier")}>
          "Go to the charts of {bench.selected.label}"
        </button>
      </div>
      <Dossier focus={@focus} minutes={edit @minutes}/>
      <SuspectList/>
    </main>
    <toasts.ToastList/>
    <tooltips.Tooltips/>
  </div>
}
