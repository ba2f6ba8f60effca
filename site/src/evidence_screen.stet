// The result with all that it rests on, laid out to be read, printed or downloaded.
import browser
import icons { Icon }
import extra/data_table { Column, column }
import ./badges { StandingBadge }
import ./correction_table { CorrectionTable }
import ./desk
import ./evidence { Row, TrainRow }
import ./library
import ./result_panel { SiteLevel }
import ./train_report { Status }
import ./units { clock }
import ./wording

pub view EvidenceScreen() {
  live rows = evidence.rows(desk.recording, desk.current, desk.all_passes, desk.result)
  live unheard = evidence.trains_with_no_peak(desk.recording, desk.all_passes)

  fn download() {
    text = evidence.to_csv(
      library.survey.title(),
      desk.recording,
      desk.result,
      desk.rule,
      desk.correction_rows,
      @rows,
      @unheard,
    )
    Files.download(File([text], "{library.survey.title()} evidence.csv"))
  }

  <div class="report">
    <header>
      <hgroup>
        <h2>{library.survey.title()}</h2>
        <p>
          "Recorded from {clock(desk.recording.start)} to {clock(desk.recording.end)}, with {@rows.size.with_noun("peak", "peaks")}"
        </p>
      </hgroup>
      <button on.click={Window.print()}><Icon name={icons.printer}/>"Print"</button>
      <button class="primary" on.click={download()}>
        <Icon name={icons.download}/>"Download CSV"
      </button>
    </header>
    <div class="overview"><SiteLevel/><Working/></div>
    <h3>"Corrections to the train times"</h3>
    <CorrectionTable/>
    <h3>"Passes that count"</h3>
    <PeakTable
      label="Passes that count"
      empty="No valid pass has been accepted yet."
      rows={@rows.filter(row => row.standing == :counted)}
      extra={column("share", "Share of energy", width: 160)}
    />
    <h3>"Peaks that don't count"</h3>
    <PeakTable
      label="Peaks that don't count"
      empty="Every peak counts."
      rows={@rows.filter(row => row.standing != :counted)}
      extra={column("standing", "Standing", width: 160)}
    />
    <h3>"Trains with no peak"</h3>
    <TrainTable rows={@unheard}/>
  </div>
}

view Working() {
  live averaged = desk.result.averaged

  <div class="working">
    <p>
      <strong>"{wording.method(desk.rule)}."</strong>
      " {wording.conditions(desk.rule, desk.recording).join(". ")}."
    </p>
    if desk.result.finding.level() is some(level) {
      <p class="formula">
        "10 log" <sub>"10"</sub> "[("
        for i, pass in @averaged {
          if i > 0 { " + " }
          <span>
            "10" <sup>"{(pass.level.units / 100)}.{(pass.level.units % 100).zero_pad(2)}"</sup>
          </span>
        }
        ") / {@averaged.size}] = "
        <strong>"{wording.site_level(level, desk.rule)} dB"</strong> {wording.rounding(desk.rule)}
      </p>
    }
  </div>
}

view PeakTable(label: Str, empty: Str, rows: List<Row>, extra: Column) {
  live columns = [
    column("time", "Time", width: 90),
    column("train", "Train", width: 140, cell_class: "wrap"),
    column("direction", "Direction", width: 110),
    column("level", "Level (dB)", width: 110),
    column("background", "Background (dB)", width: 150),
    column("wind", "Wind (m/s)", width: 115),
    extra,
    column("notes", "Notes", sortable: false, cell_class: "wrap"),
  ]
  live table = data_table.table(rows, row => "{row.peak}", @columns, is_paged: false)

  if rows.is_empty() {
    <p class="muted">{empty}</p>
    return
  }

  <data_table.Table table={@table} label={label}>
    view cell(row, field) {
      match field {
        "time" => <button class="link" on.click={desk.show_peak(row.peak)}>{row.time}</button>
        "standing" => <StandingBadge standing={row.standing}/>
        "share" => <Share percent={row.share}/>
        else => "{@table.cell_text(row, field)}"
      }
    }
  </data_table.Table>
}

view TrainTable(rows: List<TrainRow>) {
  live columns = [
    column("time", "Timed at", width: 110),
    column("train", "Train", width: 200, cell_class: "wrap"),
    column("direction", "Direction", width: 110),
    column("standing", "Standing", sortable: false, width: 110, has_data: false),
    column("notes", "Notes", sortable: false, cell_class: "wrap"),
  ]
  live table = data_table.table(rows, row => "{row.position}", @columns, is_paged: false)

  if rows.is_empty() {
    <p class="muted">"Every train that's timed during the readings has a peak."</p>
    return
  }

  <data_table.Table table={@table} label="Trains with no peak">
    view cell(row, field) {
      if field == "standing" {
        "{Status.no_peak.label()}"
      } else {
        "{@table.cell_text(row, field)}"
      }
    }
  </data_table.Table>
}

view Share(percent: F64?) {
  if percent is some(share) {
    <strong class="share">"{share.to_fixed(1)}%"</strong>
  } else if not desk.result.averaged.is_empty() {
    <span class="muted">"Not averaged"</span>
  }
}
