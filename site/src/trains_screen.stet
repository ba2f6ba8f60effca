// Every train, and what has become of it.
import icons { Icon }
import extra/data_table { DataTable, column }
import ./badges { FlagBadge }
import ./correction_dialogs { ShiftDialog }
import ./correction_table { CorrectionTable }
import ./desk
import ./train_report

pub view TrainsScreen() {
  var is_shifting = false

  live rows =
    train_report.rows(desk.recording, desk.all_passes, desk.result, desk.rule.overlap_seconds)
  live columns = [
    column("time", "Timed at"),
    column("listed", "Listed at"),
    column("name", "Train"),
    column("direction", "Direction", filter: true),
    column("status", "Status", filter: true),
    column("level", "Level (dB)"),
    column("overlaps", "Overlaps with", width: 300, cell_class: "wrap"),
  ]
  live table = data_table.table(@rows, row => "{row.position}", @columns, is_paged: false)

  <div class="report">
    <header>
      <hgroup>
        <h2>"Trains"</h2>
        <p>
          "Each supplies at most one pass. One with no peak may have run late, been too quiet, or been lost in another's."
        </p>
      </hgroup>
      <button on.click={@is_shifting = true}>
        <Icon name={icons.move_horizontal}/>"Shift trains"
      </button>
    </header>
    <h3>"Corrections"</h3>
    <CorrectionTable can_remove={true}/>
    <h3>"Timetable"</h3>
    <DataTable table={@table} label="Trains">
      view cell(row, field) {
        if field == "status" and row.peak is some(peak) {
          <button
            class="link"
            aria-label="{row.name}: {row.status}"
            on.click={desk.show_peak(peak)}
          >
            {row.status}
          </button>
        } else if field == "overlaps" and row.overlaps != "" {
          <FlagBadge flag={:overlap}/> " {row.overlaps}"
        } else {
          "{@table.cell_text(row, field)}"
        }
      }
    </DataTable>
    if @is_shifting { <ShiftDialog on.close={@is_shifting = false}/> }
  </div>
}
