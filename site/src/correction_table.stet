// The corrections to the train times, in the order that they were made.
import icons { Icon }
import extra/data_table { Column, column }
import ./correction_dialogs { RemovalDialog }
import ./desk

pub view CorrectionTable(can_remove: Bool = false) {
  var removing: Size? = none
  live columns = [
    column("change", "Correction", sortable: false, cell_class: "wrap"),
    column("reason", "Reason", sortable: false, cell_class: "wrap"),
    Column { ..data_table.actions_column("Remove"), hidden: not can_remove },
  ]
  live table =
    data_table.table(desk.correction_rows, row => "{row.position}", @columns, is_paged: false)

  // After a change in another tab, the position may be another correction's.
  task forget_position {
    restart on desk.all_corrections

    @removing = none
  }

  if desk.correction_rows.is_empty() {
    <p class="muted">"No corrections have been made."</p>
    return
  }

  <data_table.Table table={@table} label="Corrections">
    view cell(row, field) {
      if field == "actions" {
        <button
          class="ghost icon small"
          aria-label="Remove: {row.change}"
          data-tip="Remove"
          on.click={@removing = row.position}
        >
          <Icon name={icons.trash_2}/>
        </button>
      } else {
        "{@table.cell_text(row, field)}"
      }
    }
  </data_table.Table>
  if @removing is some(position) and position < desk.all_corrections.size {
    <RemovalDialog position={position} on.close={@removing = none}/>
  }
}
