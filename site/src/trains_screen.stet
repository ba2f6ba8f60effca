// Every train, and what has become of it. A train that made no peak shows up only here.
import fields
import extra/data_table { DataTable, column }
import ./badges { FlagBadge }
import ./desk
import ./recording { Train }
import ./timetable
import ./units { Level, clock }

data Row {
  position: Int,
  time: Text,
  name: Text,
  direction: Text,
  status: Text,
  peak: Size?,
  level: Level?,
  overlaps: Text,
}

Row is fields.Fields

fn row_for(position: Size, train: Train) -> Row {
  // Its accepted pass says most about it, and a rejected peak least.
  peaks = desk.all_passes.filter(pass => pass.train == position)
  best = copy peaks.min_by(pass => (pass.verdict != :accepted, pass.verdict != :waiting))
  was_recorded = desk.recording.start <= train.at <= desk.recording.end
  unheard = if was_recorded { "No peak" } else { "Not recorded" }

  Row {
    position,
    time: clock(train.at),
    name: train.name,
    direction: train.direction?.label else "",
    status: if best is some(pass) { desk.result.standing(pass).label } else { unheard },
    peak: best?.peak,
    level: best?.level,
    overlaps: overlapping_with(position).map(other => desk.train_name(other)).join(", "),
  }
}

// Those that are timed close to it, and those that are flagged with it in a peak.
fn overlapping_with(train: Size) -> List<Size> {
  var others = timetable.close_to(desk.recording.trains, train, desk.rule.overlap_seconds)
  for pass in desk.all_passes {
    if not pass.overlapping.has(train) { continue }
    for other in pass.overlapping {
      if other != train and not others.has(other) { others.push(other) }
    }
  }

  others.sorted()
}

pub view TrainsScreen() {
  live trains = desk.recording.trains
  live rows = List.filled_by(@trains.size, i => row_for(i, @trains[i]))
  live columns = [
    column("time", "Timed at"),
    column("name", "Train"),
    column("direction", "Direction", filter: true),
    column("status", "Status", filter: true),
    column("level", "Level (dB)"),
    column("overlaps", "Overlaps with", width: 300, cell_class: "wrap"),
  ]
  live table = data_table.table(@rows, row => "{row.position}", @columns, is_paged: false)

  <div class="report">
    <header>
      <hgroup>
        <h2>"Trains"</h2>
        <p>
          "Each supplies at most one pass. One with no peak may have run late, been too quiet, or been lost in another's."
        </p>
      </hgroup>
    </header>
    <DataTable table={@table} label="Trains">
      view cell(row, field) {
        if field == "status" and row.peak is some(peak) {
          <button
            class="link"
            aria-label="{row.name}: {row.status}"
            on.click={desk.show_peak(peak)}
          >
            {row.status}
          </button>
        } else if field == "overlaps" and row.overlaps != "" {
          <FlagBadge flag={:overlap}/> " {row.overlaps}"
        } else {
          "{@table.cell_text(row, field)}"
        }
      }
    </DataTable>
  </div>
}
