// Makes a new survey from a file of readings and a file of train times.
import browser
import icons { Icon }
import unicode
import uploads
import widgets/dialog
import ./detection { Rise }
import ./library
import ./meter_log { MeterLog }
import ./problem { Problem }
import ./sample
import ./train_times { Entry }
import ./units { clock }

// What has come of choosing a file.
type Choice<T> = nothing | reading | bad(name: Text, message: Text) | good(name: Text, content: T)

const largest_file = 100_000_000

// Japanese meters and spreadsheets often write Shift JIS.
fn text_of(file: File) -> Text {
  if Files.size(file) > largest_file { fail Problem { message: "The file is over 100 MB." } }
  bytes = await Files.read_bytes(file) else fail Problem { message: "The file couldn't be read." }
  if bytes.utf8() is some(text) { text } else { TextDecoder("shift_jis").decode(bytes) }
}

pub view LoadDialog(on.close) {
  var readings: Choice<Frozen<MeterLog>> = :nothing
  var trains: Choice<List<Entry>> = :nothing
  var site = ""
  var rise: Rise? = detection.usual_rise
  var problem = ""

  live shared_names = names_to_warn_of(@readings, @trains)

  action choose_readings(file: File) {
    restart if running

    (@readings, @problem) = (:reading, "")
    @readings = Choice.good(
      Files.name(file),
      Frozen.of(meter_log.read(await text_of(file))),
    ) catch error {
      :bad(Files.name(file), error.message)
    }
  }

  action choose_trains(file: File) {
    restart if running

    (@trains, @problem) = (:reading, "")
    @trains = Choice.good(Files.name(file), train_times.read(await text_of(file))) catch error {
      :bad(Files.name(file), error.message)
    }
  }

  fn create() {
    :good(file_name, log) = copy @readings
      else fail Problem { message: "Choose a file of readings." }
    :good(_, entries) = @trains else fail Problem { message: "Choose a file of train times." }
    least_rise = @rise else fail Problem { message: "Say how far a peak has to rise." }
    recording =
      detection.make_recording(log.readings, train_times.place(entries, log), rise: least_rise)
    if recording.peaks.is_empty() {
      fail Problem { message: "No sound rises {least_rise} dB above the background." }
    }

    typed = unicode.trim(@site)
    name: Text = if typed.is_empty() { file_name.cut_last('.').0 } else { typed }
    if not await library.add(name, log.date, recording) {
      fail Problem { message: "This browser has no room for the survey, or doesn't allow storage." }
    }
  }

  <dialog.AlertDialog aria-label="Load a survey" class="load" on.close={on.close()}>
    <form
      on.submit={
        await create() catch error {
          @problem = error.message
          return
        }
        await on.close()
      }
    >
      <h2>"Load a survey"</h2>
      <p class="muted">
        "Two CSV files, with the columns' names in the first row. They never leave this browser."
      </p>
      <div class="files">
        <FileSlot
          title="Readings"
          example={"time,level,wind\n09:14:02.0,71.4,2.1"}
          on.file={choose_readings(value)}
          on.sample={Files.download(File([sample.readings_file()], "sample-readings.csv"))}
        >
          <Status choice={@readings} hint="Levels in dB. Wind, in m/s, is optional.">
            view summary(log) { {describe(log)} }
          </Status>
        </FileSlot>
        <FileSlot
          title="Train times"
          example={"train,time,direction\nNozomi 15,09:14:00,down"}
          on.file={choose_trains(value)}
          on.sample={Files.download(File([sample.trains_file()], "sample-trains.csv"))}
        >
          <Status choice={@trains} hint="When each passes the site. Direction is optional.">
            view summary(entries) { "{entries.size.with_noun("train", "trains")}." }
          </Status>
        </FileSlot>
        <label>
          "Site" <input maxlength="80" placeholder="The readings' file name" value={edit @site}/>
        </label>
        <label>"A peak rises at least (dB)" <input inputmode="decimal" value={edit @rise}/></label>
      </div>
      if not @shared_names.is_empty() {
        <p class="alert warning" role="status">
          "Listed at more than one time: {@shared_names.join(", ")}. Each time is taken as another train, and can supply its own pass."
        </p>
      }
      if @problem != "" { <p class="alert danger" role="alert">{@problem}</p> }
      <footer>
        <button type="button" on.click={on.close()}>"Cancel"</button>
        <button class="primary" disabled={@readings is :reading or @trains is :reading}>
          "Find the peaks"
        </button>
      </footer>
    </form>
  </dialog.AlertDialog>
}

// The readings say which trains are the survey's, so a name that comes back on another day is no
// cause for a warning.
fn names_to_warn_of(readings: Choice<Frozen<MeterLog>>, trains: Choice<List<Entry>>) -> List<Text> {
  :good(_, log) = readings else return []
  :good(_, entries) = trains else return []

  // If the trains are refused, "Find the peaks" says why.
  placed = train_times.place(entries, log) catch _ { return [] }
  train_times.shared_names(placed)
}

fn describe(log: MeterLog) -> Text {
  wind = if log.readings.any(reading => reading.wind is not none) {
    "with wind"
  } else {
    "with no wind"
  }

  blanks = if log.blanks > 0 {
    " Left out {log.blanks.with_noun("row", "rows")} with no level."
  } else {
    ""
  }

  "{log.readings.size.with_commas()} readings from {clock(log.start())} to {clock(log.end())}, {wind}.{blanks}"
}

view FileSlot(title: Str, example: Str, on.file: File, on.sample, children: view()) {
  fn take_first(files: [File]) { on.file(files.first() else return) }

  <uploads.DropZone class="slot" role="group" aria-label={title} on.files={take_first(value)}>
    <h3>{title}</h3>
    <pre>{example}</pre>
    children()
    <div class="row">
      <uploads.FileButton
        aria-label="Choose {title.lower_ascii()}"
        accept=".csv,.tsv,.txt"
        multiple={false}
        on.files={take_first(value)}
      >
        <Icon name={icons.file_up}/>"Choose or drop"
      </uploads.FileButton>
      <button
        type="button"
        class="link"
        aria-label="Example of {title.lower_ascii()}"
        on.click={on.sample()}
      >
        "Example"
      </button>
    </div>
  </uploads.DropZone>
}

view Status<T: Copy + Owned>(choice: Choice<T>, hint: Str, summary: view(T)) {
  <p role="status" class.danger={choice is :bad(_, _)} class.success={choice is :good(_, _)}>
    match choice {
      :nothing => "{hint}"
      :reading => "Reading…"
      :bad(name, message) => { <strong>{name}</strong> " {message}" }
      :good(name, content) => { <strong>{name}</strong> " " summary(content) }
    }
  </p>
}
