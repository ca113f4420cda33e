// What became of each pattern between the first log and its retest.
import fields
import extra/data_table { column }
import ../bench
import ../rules/causes { Cause }
import ../rules/clues { Charge }
import ../rules/cures { Lack, Share }
import ../rules/retests { Comparison, Outcome }
import ./warnings { FewLoneHits }

// `place` is the row's position among the comparisons.
data Row {
  place: Int,
  switch: Text,
  symptom: Text,
  first: Text,
  retest: Text,
  verdict: Text,
  lacking: Text,
}

Row is fields.Fields

table verdict_of(outcome: Outcome) -> Str {
  :still_there => "Still there"
  :new         => "New"
  :cured       => "Cured"
  :unproved(_) => "Unproved"
}

table tone_of(outcome: Outcome) -> Literal {
  :still_there or :new => "danger"
  :cured               => "success"
  :unproved(_)         => "warning"
}

fn more_chances(more: Int) -> Text { more.with_noun("more chance", "more chances") }

// Which chances count toward a cure. This is empty if they all do.
fn which_count(cause: Cause, retest: Share) -> Text {
  var limits = List<Text>()
  if cause.warm_from() is some(minute) { limits.push(" from minute {minute} on") }
  if retest.sightings > 0 { limits.push(" after its last sighting") }
  limits.join(" and")
}

table why_warm(cause: Cause) -> Str {
  :heat(_)       => ", as heat was blamed"
  :maybe_heat(_) => ", as heat may be the cause"
  else           => ""
}

fn describe(lack: Lack, retest: Share) -> Text {
  match lack {
    :still_seen(more) =>
      "It's still seen, and needs {more_chances(more)} with no sighting to get under 3%."
    :no_rarer(more) => "Its rate is no lower than the first log's, and it needs {more_chances(more)} with no sighting to get under that."
    :too_few_chances(more, cause) =>
      "It needs {more_chances(more)}{which_count(cause, retest)}{why_warm(cause)}."
    :no_hit => "The switch has no accepted hit in the retest."
    :narrow_window => "A timing window is narrower than it began."
    :slow_repeats =>
      "The switch has slow repeats in the retest, which may be bounces. Try a wider bounce window."
  }
}

fn symptom_of(charge: Charge) -> Text {
  charge.partner.map(it => "{charge.symptom.label} with {it.label}") else charge.symptom.label
}

fn share_text(share: Share) -> Text { "{share.sightings} of {share.chances}" }

fn row_for(place: Int, it: Comparison) -> Row {
  lacks = if it.outcome is :unproved(found) { found } else { [] }
  Row {
    place,
    switch: "{it.charge.switch.number} {it.charge.switch.label}",
    symptom: symptom_of(it.charge),
    first: share_text(it.first),
    retest: share_text(it.retest),
    verdict: verdict_of(it.outcome),
    lacking: lacks.map(lack => describe(lack, it.retest)).join(" "),
  }
}

pub view RetestTable(comparisons: [Comparison]) {
  live columns = [
    column("switch", "Switch"),
    column("symptom", "Symptom"),
    column("first", "First log", sortable: false),
    column("retest", "Retest", sortable: false),
    column("verdict", "Verdict"),
    column("lacking", "What's lacking", sortable: false),
  ]
  live rows = List.filled_by(comparisons.size, i => row_for(i, comparisons[i]))
  live table = data_table.table(@rows, row => "{row.switch}/{row.symptom}", @columns)

  <section class="panel comparison" aria-labelledby="comparison-title">
    <h2 id="comparison-title">"Did the repair work?"</h2>
    if bench.investigated_first is some(first) {
      <FewLoneHits name="the first log" journal={first.findings.journal}/>
    }
    if bench.investigated_retest is some(retest) {
      <FewLoneHits name="the retest" journal={retest.findings.journal}/>
    }
    if comparisons.is_empty() {
      <p class="muted">"Neither log shows a pattern."</p>
    } else {
      <data_table.Table table={@table} label="Comparison">
        view cell(row, field) {
          comparison = comparisons.get(row.place) else return
          match field {
            "switch" => <button class="link" on.click={bench.select(comparison.charge.switch)}>
              {row.switch}
            </button>
            "verdict" => <span class="badge {tone_of(comparison.outcome)}">{row.verdict}</span>
            else => "{@table.cell_text(row, field)}"
          }
        }
      </data_table.Table>
    }
    if @table.page_count > 1 { <data_table.Footer table={@table}/> }
  </section>
}
