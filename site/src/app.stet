// A dashboard that finds a pinball machine's bad switches from the log of its test games.
import widgets/tooltips
import ./bench
import ./rules/sifting { Tally }
import ./views/ledger { Ledger }
import ./views/playfield { Playfield }

view Page() {
  <div class="workshop dark">
    <header class="masthead">
      <hgroup>
        <h1>"Pinball Switch Detective"</h1>
        <p>"Some shots don't score. Click a switch, or follow a suspect."</p>
      </hgroup>
      <Ledger tally={Tally(bench.findings.journal.entries)}/>
    </header>
    <main class="bench">
      <div class="table-side"><Playfield/></div>
      <h2>{bench.selected.label}</h2>
    </main>
    <tooltips.Tooltips/>
  </div>
}
