// Everything about a peak that was flagged or changed by hand, so that someone else could check it.
import ./passes { Flag, Pass, is_cut_on_slope, kept }
import ./recording { Peak, Train, loudest }
import ./review { Rejection, Trim, untrimmed }
import ./timetable
import ./units { Level, Time, clock_with_tenths }
import ./wording

pub type Note =
  | rejected(Rejection)
  | flagged(Flag)
  | corrected(Train)
  | rematched(likely: Size?)
  | trimmed(from: Time, to: Time, untrimmed_level: Level)
  | cut_on_slope

// Whether a note is true of a pass.
spec fn applies(note: Note, pass: Pass, peak: Peak, trim: Trim, trains: [Train]) -> Bool {
  require trim.last < peak.readings.size

  is_trimmed = trim.first > 0 or trim.last < peak.readings.size - 1
  match note {
    :rejected(rejection) => pass.verdict == :rejected(rejection)
    :flagged(flag) => pass.flags().has(flag)
    :corrected(train) =>
      pass.train is some(own) and trains.get(own) == train and train.origin != :as_listed
    :rematched(likely) => likely == timetable.likely_train(trains, pass.at) and pass.train != likely
    :trimmed(from, to, level) => is_trimmed
      and from == peak.readings[trim.first].at
      and to == peak.readings[trim.last].at
      and level == loudest(peak.readings).level
    :cut_on_slope => is_cut_on_slope(peak, trim)
  }
}

pub fn on(pass: Pass, peak: Peak, trim: Trim, trains: [Train]) -> List<Note> {
  require trim.last < peak.readings.size

  // Nothing is left out, and nothing is made up.
  claim every note: Note { result.has(note) == applies(note, pass, peak, trim, trains) }

  var notes = List<Note>()
  if pass.verdict is :rejected(rejection) { notes.push(:rejected(rejection)) }
  notes.extend(pass.flags().map(flag => Note.flagged(flag)))

  if pass.train is some(own) and trains[own].origin != :as_listed {
    notes.push(:corrected(trains[own]))
  }

  likely = timetable.likely_train(trains, pass.at)
  if pass.train != likely { notes.push(:rematched(likely)) }

  if trim != untrimmed(peak) {
    inside = kept(peak, trim)
    notes.push(:trimmed(inside[0].at, inside[inside.size - 1].at, loudest(peak.readings).level))
  }

  if is_cut_on_slope(peak, trim) { notes.push(:cut_on_slope) }
  notes
}

pub fn in_words(notes: [Note], pass: Pass, trains: [Train]) -> Text {
  notes.map(note => note.sentence(pass, trains)).join(". ")
}

fn Note.sentence(self, pass: Pass, trains: [Train]) -> Text {
  match self {
    :rejected(rejection) if rejection.reason == :other => rejection.note
    :rejected(rejection) => rejection.reason.label
    :flagged(:overlap) => wording.overlap(trains, pass)
    :flagged(flag) => flag.label
    :corrected(train) => wording.origin(train)
    :rematched(none) => "Matched by hand"
    :rematched(likely) => "Rematched from {wording.train_name(trains, likely)}"
    :trimmed(from, to, level) =>
      "Trimmed to {clock_with_tenths(from)}–{clock_with_tenths(to)}, from {level} dB"
    :cut_on_slope => "Still rising at the cut"
  }
}
