import ./corrections { Addition, Change, Roster, Shift }
import ./fixtures { peak_from, recording_of, trains_at, uncorrected }
import ./outcome { conclude }
import ./passes { assess_all }
import ./recording { Direction, Peak, Recording, Train }
import ./review { Rejection, Trim }
import ./train_report
import ./units { minute, second }

fn file_for(loaded: Recording, review: Review) -> List<List<Text>> {
  recording = Roster(loaded, review.corrections).applied_to(loaded)
  passes = assess_all(recording, review)
  outcome = conclude(passes, review.rule)
  text = to_csv(
    "Fuji",
    recording,
    outcome,
    review.rule,
    correction_rows(loaded.trains, review.corrections),
    rows(recording, review, passes, outcome),
    trains_with_no_peak(recording, passes),
  )
  csv.rows(text.strip_prefix("\u{feff}") else panic("Excel needs the mark"), ',')
}

test "the file has every cell of a row of each standing, and every kind of note" {
  loaded = recording_of(
    [
      peak_from(100, [70.0], wind: none),
      peak_from(200, [60.0, 72.0, 80.0]),
      Peak { ..peak_from(300, [54.0], wind: 6.0), background: 44.5, has_gap: true },
      peak_from(400, [65.0]),
      peak_from(500, [75.0]),
      peak_from(600, [77.0]),
      peak_from(700, [66.0]),
      peak_from(900, [61.0]),
    ],
    [
      Train { name: "A", at: 100 * second, direction: :up },
      Train { name: "B", at: 200 * second, direction: :down },
      Train { name: "C", at: 300 * second },
      Train { name: "D", at: 400 * second },
      Train { name: "E", at: 500 * second },
      Train { name: "F", at: 600 * second },
      Train { name: "G", at: 604 * second },
    ],
  )

  var review =
    Review(loaded, Rule { passes_needed: 3, loudest_averaged: 2, counts_unmeasured_wind: true })
  review.trim(1, Trim { first: 0, last: 1 })
  for peak in 0..5 { review.accept(peak) }
  review.rematch(5, 6)
  review.reject(6, Rejection { reason: :other, note: "A siren" })
  review.rematch(7, 5)

  lines = file_for(loaded, review).map(cells => cells.join("|"))
  expect lines[..2] == ["Site|Fuji", "Result|Final, 71.1 dB, 1.1 dB over the 70.0 dB limit"]
  expect lines[3..] == [
    "Time|Train|Direction|Level (dB)|Background (dB)|Wind (m/s)|Standing|Share of energy (%)|Notes",
    "00:01:40|A|Up|70.0|45.0||Counted|38.7|No wind reading",
    "00:03:22|B|Down|72.0|45.0|2.0|Counted|61.3|Trimmed to 00:03:20.0–00:03:21.0, from 80.0 dB. Still rising at the cut",
    "00:05:00|C||54.0|44.5|6.0|Outside the rule||Windy. Faint. Gap",
    "00:06:40|D||65.0|45.0|2.0|Counted||",
    "00:08:20|E||75.0|45.0|2.0|In reserve||",
    "00:10:00|G||77.0|45.0|2.0|To review||F and G overlap. Rematched from F",
    "00:11:40|No train||66.0|45.0|2.0|Rejected||A siren",
    "00:15:00|F||61.0|45.0|2.0|To review||F and G overlap. Matched by hand",
  ]
}

test "the file lists each kind of correction, and notes the trains that were moved or added" {
  loaded = Recording {
    start: minute,
    end: 20 * minute,
    peaks: [peak_from(100, [70.0]), peak_from(300, [71.0]), peak_from(500, [72.0])],
    trains: [
      Train { name: "Early", at: 50 * second, direction: :down },
      Train { name: "A", at: 100 * second },
      Train { name: "B", at: 290 * second, direction: :up },
      Train { name: "C", at: 700 * second },
      Train { name: "D", at: 800 * second },
      Train { name: "Late", at: 1190 * second, direction: :up },
    ],
  }

  changes: List<Change> = [
    :shift(Shift { seconds: 15, direction: :up, from: 200 * second }),
    :shift(Shift { seconds: -1 }),
    :real_time(:listed(0), 1000 * second),
    :real_time(:listed(1), 100 * second),
    :add(Addition { number: 1, name: "X", at: 500 * second, direction: :down }),
    :add(Addition { number: 2, name: "Y", at: 900 * second }),
    :real_time(:added(2), 600 * second),
    :cancel(:listed(4)),
  ]

  var review = Review(loaded, Rule {})
  _ = review.correct(loaded, List.filled_by(changes.size, i => Correction {
    change: changes[i],
    reason: "Reason {i}",
  }))

  lines = file_for(loaded, review).map(cells => cells.join("|"))
  expect lines[2].starts_with("Rule|") and lines[11].starts_with("Time|")
  expect lines[3..11] == [
    "Correction|Shifted up trains 15 s later, if listed at or after 00:03:20|Reason 0",
    "Correction|Shifted all trains 1 s earlier|Reason 1",
    "Correction|Gave Early (listed at 00:00:50) the real time 00:16:40|Reason 2",
    "Correction|Gave A (listed at 00:01:40) the real time 00:01:40|Reason 3",
    "Correction|Added X (down) at 00:08:20|Reason 4",
    "Correction|Added Y at 00:15:00|Reason 5",
    "Correction|Gave Y (added at 00:15:00) the real time 00:10:00|Reason 6",
    "Correction|Cancelled D (listed at 00:13:20)|Reason 7",
  ]

  // Early has been moved into the readings, and Late out of them.
  expect lines[12..] == [
    "00:01:40|A||70.0|45.0|2.0|To review||",
    "00:05:00|B|Up|71.0|45.0|2.0|To review||Listed at 00:04:50, corrected to 00:05:04",
    "00:08:20|X|Down|72.0|45.0|2.0|To review||X was added, at 00:08:20",
    "00:10:00|Y|||||No peak||Y was added, at 00:10:00",
    "00:11:39|C|||||No peak||Listed at 00:11:40, corrected to 00:11:39",
    "00:16:40|Early|Down||||No peak||Listed at 00:00:50, corrected to 00:16:40",
  ]
}

test "no reason for a correction can shift a cell of the file, or run as a formula" (typed: Text) {
  reason = each("", "=", "\"", ",", "\n") + typed + "!"
  loaded = recording_of([], trains_at([100]))
  var review = Review(loaded, Rule {})
  _ = review.correct(loaded, [Correction { change: :cancel(:listed(0)), reason }])

  [_, _, _, cells, _] = file_for(loaded, review) else panic("there should be one correction")
  expect cells.map(csv.unescape_formula)
    == ["Correction", "Cancelled Train at 100 (listed at 00:01:40)", reason]
  expect not cells.any(cell => cell.starts_with("="))
}

test "no name or note can shift a cell of the file, or run as a formula" (typed: Text) {
  text = each("", "=", "\"", ",", "\n") + typed + "!"
  loaded = recording_of([peak_from(100, [70.0])], [Train { name: text, at: 100 * second }])
  var review = Review(loaded, Rule {})
  review.reject(0, Rejection { reason: :other, note: text })

  [_, _, _, _, cells] = file_for(loaded, review) else panic("there should be one row")
  expect cells.map(csv.unescape_formula)
    == ["00:01:40", text, "", "70.0", "45.0", "2.0", "Rejected", "", text]
  expect not cells.any(cell => cell.starts_with("="))
}

// A peak of three readings, of which any may have wind and any may be trimmed off.
data Sound { has_wind: (Bool, Bool, Bool), one_end: Reach, other_end: Reach }
type Reach = Size where it <= 2
type Sounds = List<Sound> where it.size <= 5

test "no pass counts in unmeasured wind unless the file says so" (
  sounds: Sounds,
  is_allowed: Bool,
) {
  var peaks = List<Peak>()
  for i, sound in sounds {
    var peak = peak_from(100 * (i + 1), [70.0, 70.0, 70.0])
    for j, has_wind in [sound.has_wind.0, sound.has_wind.1, sound.has_wind.2] {
      if not has_wind { peak.readings[j].wind = none }
    }

    peaks.push(peak)
  }

  loaded = recording_of(peaks, trains_at(peaks.map(peak => peak.at / second)))
  var review = Review(loaded, Rule { counts_unmeasured_wind: is_allowed })
  for i, sound in sounds {
    (first, last) = (min(sound.one_end, sound.other_end), max(sound.one_end, sound.other_end))
    review.trim(i, Trim { first, last })
    review.accept(i)
  }

  file = file_for(loaded, review)
  stated = file[2][1]
  was_recorded = sounds.any(sound => sound.has_wind != (false, false, false))
  expect stated.contains("Wind of at most") == was_recorded
  expect stated.contains("Wind wasn't recorded") == not was_recorded
  expect stated.contains("no wind reading are flagged, but count") == (was_recorded and is_allowed)
  expect stated.contains("no wind reading don't count") == (was_recorded and not is_allowed)
  for cells in file[4..] {
    is_unmeasured = was_recorded and cells[5] == ""
    expect cells[8].contains("No wind reading") == is_unmeasured
    expect (cells[6] == "Counted") == (is_allowed or not is_unmeasured)
  }
}

// The readings run from 00:10:00 to 00:20:00, and a train is listed up to five minutes outside
// that.
data Listing { at: HalfMinute, is_to_the_minute: Bool, direction: Direction? }
type HalfMinute = Int where 10 <= it <= 50
type Listings = List<Listing> where it.size <= 8

test "every train that passed during the readings is in the file, however its peaks are matched" (
  listings: Listings,
  matches: List<u8?>,
) {
  trains = List.filled_by(listings.size, i => Train {
    name: "Train {i}",
    at: listings[i].at * 30 * second,
    direction: listings[i].direction,
    is_to_the_minute: listings[i].is_to_the_minute,
  })

  peaks = [peak_from(660, [70.0]), peak_from(900, [70.0]), peak_from(1140, [70.0])]
  loaded = Recording { start: 10 * minute, end: 20 * minute, peaks, trains }
  var review = Review(loaded, Rule {})
  for i, choice in matches {
    review.rematch(i % 3, if choice is some(train) and train < trains.size { train } else { none })
  }

  review.reject(0, Rejection { reason: :road })
  file = file_for(loaded, review)
  for train in trains {
    earliest = if train.is_to_the_minute { 9 * minute + 1 } else { 10 * minute }
    if earliest <= train.at <= 20 * minute { expect file[4..].any(cells => cells[1] == train.name) }
  }

  // After the peaks come just those that the Trains screen calls "No peak".
  recording = uncorrected(loaded)
  passes = assess_all(recording, review)
  on_screen = train_report.rows(recording, passes, conclude(passes, review.rule), 10)
  unheard = on_screen.filter(row => row.status_label == "No peak").sorted_by(row => row.time[..])
  expect file[7..].map(cells => cells.join("|"))
    == unheard.map(row => "{row.time}|{row.name}|{row.direction}||||No peak||")
}
