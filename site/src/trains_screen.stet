// Every train, and what has become of it.
import icons { Icon }
import extra/data_table { DataTable, column }
import ./badges { FlagBadge }
import ./correction_dialogs { AdditionDialog, CancellationDialog, RealTimeDialog, ShiftDialog }
import ./correction_table { CorrectionTable }
import ./corrections { Corrected }
import ./desk
import ./train_report

type Form = shift | addition | real_time(Corrected) | cancellation(Corrected)

pub view TrainsScreen() {
  var form: Form? = none

  live rows =
    train_report.rows(desk.recording, desk.all_passes, desk.result, desk.rule.overlap_seconds)
  live columns = [
    column("time", "Timed at", width: 110),
    column("listed", "Listed at", width: 110),
    column("name", "Train", cell_class: "wrap"),
    column("direction", "Direction", filter: true, width: 110),
    column("status_label", "Status", filter: true),
    column("level", "Level (dB)", width: 120),
    column("overlaps", "Overlaps with", width: 260, cell_class: "wrap"),
    column("correct", "Correct", sortable: false, width: 100, has_data: false),
  ]
  live table = data_table.table(@rows, row => row.key(), @columns, is_paged: false)

  <div class="report">
    <header>
      <hgroup>
        <h2>"Trains"</h2>
        <p>
          "Each supplies at most one pass. One with no peak may have run late, been too quiet, or been lost in another's."
        </p>
      </hgroup>
      <button on.click={@form = :shift}>
        <Icon name={icons.move_horizontal}/>"Shift trains"
      </button>
      <button on.click={@form = :addition}><Icon name={icons.plus}/>"Add a train"</button>
    </header>
    <h3>"Corrections"</h3>
    <CorrectionTable can_remove={true}/>
    <h3>"Timetable"</h3>
    <DataTable table={@table} label="Trains">
      view cell(row, field) {
        if field == "status_label" and row.peak is some(peak) {
          <button
            class="link"
            aria-label="{row.name}: {row.status_label}"
            on.click={desk.show_peak(peak)}
          >
            {row.status_label}
          </button>
        } else if field == "overlaps" and row.overlaps != "" {
          <FlagBadge flag={:overlap}/> " {row.overlaps}"
        } else if field == "correct" {
          if row.place is :running(position) {
            <RowButton
              label="Give {row.name} its real time"
              on.click={@form = :real_time(desk.roster.running[position])}
            >
              <Icon name={icons.clock}/>
            </RowButton>
            <RowButton
              label="Cancel {row.name}"
              on.click={@form = :cancellation(desk.roster.running[position])}
            >
              <Icon name={icons.ban}/>
            </RowButton>
          }
        } else {
          "{@table.cell_text(row, field)}"
        }
      }
    </DataTable>
    match @form {
      none => {}
      some(:shift) => <ShiftDialog on.close={@form = none}/>
      some(:addition) => <AdditionDialog on.close={@form = none}/>
      some(:real_time(train)) => <RealTimeDialog chosen={train} on.close={@form = none}/>
      some(:cancellation(train)) => <CancellationDialog chosen={train} on.close={@form = none}/>
    }
  </div>
}

view RowButton(label: Str, children: view(), ...button) {
  <button class="ghost icon small" aria-label={label} data-tip={label} ...>children()</button>
}
