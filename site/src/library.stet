// The surveys that this browser keeps, and which of them is open. A recording is large and never
// changes, so it's a file of its own, which is read only when its survey is opened.
import browser
import json { Json }
import page
import storage
import time
import widgets/toasts
import ./desk
import ./detection
import ./recording { Recording }
import ./review { Review }
import ./rule { Rule }
import ./sample

pub data Survey { site: Text, date: time.Date? = none, review: Review }

// A page that knows nothing of corrections would match a corrected survey's peaks to the wrong
// trains, and the version stops it from opening one.
Survey is Json {
  is_saved = true
  version = 2

  fn upgrade(take old: SurveyV1) -> Survey {
    Survey { site: old.site, date: old.date, review: old.review }
  }
}

data SurveyV1 { site: Text, date: time.Date? = none, review: Review }
SurveyV1 is Json

pub const sample_id = "sample"
const last_opened_key = "last-opened"

live saved = storage.records<Survey>("surveys", on.outside_change: follow_other_tab())

pub var open_id = ""
pub var open_recording = Frozen.of(Recording { start: 0, end: 0, peaks: [], trains: [] })
pub live is_ready = @open_id != ""

// The sample isn't saved until its review is changed.
pub live survey: Survey = match @saved.all.get(@open_id) {
  some(found) if found.review.fits_loaded(@open_recording) => found
  some(found) => Survey { ..found, review: Review(@open_recording, found.review.rule) }
  none => Survey { site: sample.site, review: Review(@open_recording, Rule {}) }
}

// Only damage to the storage, or another build's sample, can bring this about.
task report_misfit {
  run while @saved.all.get(@open_id) is some(found)
    and not found.review.fits_loaded(@open_recording)
  restart on @open_id

  toasts.show(
    "The saved review of {@survey.site} doesn't fit its readings, so a blank one is shown. Any change will replace it.",
    kind: :error,
    duration: 0s,
  )
}

// Each survey's id and title, with the sample last.
pub live titles: List<(Text, Text)> = {
  var found = List<(Text, Text)>()
  for id, each in @saved.all {
    if id != sample_id { found.push((id, each.title())) }
  }

  found.sorted_by(((_, title)) => title[..]) + [(sample_id, sample.site)]
}

pub fn Survey.title(self) -> Text {
  if @date is some(date) { "{@site}, {date}" } else { @site }
}

task reopen_last {
  run while not @saved.is_loading

  if not @saved.unreadable.is_empty() {
    toasts.show(
      "{@saved.unreadable.size.with_noun("saved survey", "saved surveys")} couldn't be read.",
      kind: :error,
    )
  }

  open(Storage.get(:local, last_opened_key) else sample_id)
}

pub action open(id: Text) {
  restart if running

  if id != sample_id and @saved.all.get(id)?.site is some(site) {
    if await read_recording(id) is some(found) { return show(id, found) }
    toasts.show(
      "The readings for {site} couldn't be read from this browser's storage.",
      kind: :error,
    )
    if @is_ready and @saved.all.has(@open_id) { return }
  }

  show(sample_id, detection.make_recording(sample.readings(), sample.trains()))
}

fn show(id: Str, take recording: Recording) {
  (@open_id, @open_recording) = (id, Frozen.of(recording))
  _ = Storage.set(:local, last_opened_key, id)
  desk.start_over()
}

fn file_key(id: Str) -> Text { "recordings/{id}" }

fn read_recording(id: Str) -> Recording? {
  :found(file) = await Storage.get_file(file_key(id)) else return none
  json.try_decode<Recording>(try await Files.read_text(file))
}

// Adds a survey under the rule of the one that's open, and opens it. Returns false if there's no
// room.
pub fn add(site: Text, date: time.Date?, take recording: Recording) -> Bool {
  id = page.uuid()
  if not await Storage.set_file(file_key(id), File([json.encode(recording)], "recording.json")) {
    return false
  }

  // To count passes in unmeasured wind is a choice that's made afresh for each survey.
  rule = Rule { ..@survey.review.rule, counts_unmeasured_wind: false }
  @saved.set(id, Survey { site, date, review: Review(recording, rule) })
  open.stop()
  show(id, recording)
  true
}

// A review that didn't fit would be shown as a blank one, so every caller has to prove that it
// does.
pub fn save_review(take review: Review) {
  proved require review.fits_loaded(@open_recording)

  @saved.set(@open_id, Survey { ..@survey, review })
}

// Removing the sample only clears its review.
pub action remove(id: Text) {
  queue if running

  @saved.remove(id)
  if id == @open_id { open(sample_id) }
  _ = await Storage.set_file(file_key(id), none)
}

fn follow_other_tab() {
  desk.notice_outside_change()
  if @is_ready and @open_id != sample_id and not @saved.all.has(@open_id) { open(sample_id) }
}
