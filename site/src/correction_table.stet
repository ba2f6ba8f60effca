// The corrections to the train times, in the order that they were made.
import extra/data_table { column }
import ./desk

pub view CorrectionTable() {
  live columns = [
    column("change", "Correction", sortable: false, cell_class: "wrap"),
    column("reason", "Reason", sortable: false, cell_class: "wrap"),
  ]
  live table =
    data_table.table(desk.correction_rows, row => "{row.position}", @columns, is_paged: false)

  if desk.correction_rows.is_empty() {
    <p class="muted">"No corrections have been made."</p>
    return
  }

  <data_table.Table table={@table} label="Corrections"/>
}
