// Every train, and what has become of it.
import extra/data_table { DataTable, column }
import ./badges { FlagBadge }
import ./desk
import ./train_report

pub view TrainsScreen() {
  live rows =
    train_report.rows(desk.recording, desk.all_passes, desk.result, desk.rule.overlap_seconds)
  live columns = [
    column("time", "Timed at"),
    column("name", "Train"),
    column("direction", "Direction", filter: true),
    column("status", "Status", filter: true),
    column("level", "Level (dB)"),
    column("overlaps", "Overlaps with", width: 300, cell_class: "wrap"),
  ]
  live table = data_table.table(@rows, row => "{row.position}", @columns, is_paged: false)

  <div class="report">
    <header>
      <hgroup>
        <h2>"Trains"</h2>
        <p>
          "Each supplies at most one pass. One with no peak may have run late, been too quiet, or been lost in another's."
        </p>
      </hgroup>
    </header>
    <DataTable table={@table} label="Trains">
      view cell(row, field) {
        if field == "status" and row.peak is some(peak) {
          <button
            class="link"
            aria-label="{row.name}: {row.status}"
            on.click={desk.show_peak(peak)}
          >
            {row.status}
          </button>
        } else if field == "overlaps" and row.overlaps != "" {
          <FlagBadge flag={:overlap}/> " {row.overlaps}"
        } else {
          "{@table.cell_text(row, field)}"
        }
      }
    </DataTable>
  </div>
}
