// Every raw closure of the selected switch, with what was made of it.
import browser
import icons { Icon }
import extra/data_table { column }
import ../bench
import ../rules/figures { Focus }
import ../rules/log_rows { LogRow, log_as_csv, log_row }
import ../rules/sifting { Journal }
import ./wording { clock, lapse }

fn rows_in_focus(journal: Journal, focus: Focus) -> List<LogRow> {
  var rows = List<LogRow>()
  for i, entry in journal.played_and_pressed {
    if focus.has(entry.switch, entry.at) { rows.push(log_row(journal, i)) }
  }

  rows
}

fn download() {
  stem = bench.own_log.map(it => "{it.name.cut_last('.').0}") else "machine-{bench.machine}"
  Files.download(File([log_as_csv(bench.findings.journal)], "{stem}-closures.csv"))
}

pub view ClosureLog(focus: Focus) {
  live columns = [
    column("at", "Time"),
    column("previous", "Came after"),
    column("gap", "Gap"),
    column("balls", "Balls"),
    column("verdict", "Verdict", filter: true),
  ]
  live rows = rows_in_focus(bench.findings.journal, focus)
  live table = data_table.table(@rows, row => "{row.number}", @columns, default_sort: "at")

  <div class="row">
    <data_table.Filter table={@table} field="verdict"/>
    <button class="ghost end" on.click={download()}>
      <Icon name={icons.download}/>"Download the whole log as CSV"
    </button>
  </div>
  <data_table.Table
    class="log"
    table={@table}
    label="Closures"
    cards={false}
    empty="This switch didn't close in these minutes."
  >
    view cell(row, field) {
      match field {
        "at" => "{clock(row.at)}.{(row.at % 1000).zero_pad(3)}"
        "gap" => "{row.gap.map(lapse) else ""}"
        "verdict" => {
          entry = bench.findings.journal.played_and_pressed.get(row.number - 1) else return
          <span class="verdict is-{entry.verdict.name}">{row.verdict}</span>
        }
        else => "{@table.cell_text(row, field)}"
      }
    }
  </data_table.Table>
  <data_table.Footer class="paging" table={@table}/>
}
