import ./corrections { Addition, Change, Correction, Roster }
import ./fixtures { peak_from, recording_of, trains_at }
import ./outcome { conclude }
import ./passes { assess_all }
import ./recording { Recording }
import ./review { Rejection, Review }
import ./rule { Rule }

fn rows_for(loaded: Recording, review: Review) -> List<Row> {
  recording = Roster(loaded, review.corrections).applied_to(loaded)
  passes = assess_all(recording, review)
  rows(recording, passes, conclude(passes, review.rule), review.rule.overlap_seconds)
}

test "trains that are far apart are named if one peak holds them, beside those that are close" {
  loaded = recording_of([peak_from(100, List.filled(31, 70.0))], trains_at([100, 130, 138, 300]))
  expect rows_for(loaded, Review(loaded, Rule {})).map(row => row.overlaps)
    == ["Train at 130", "Train at 100, Train at 138", "Train at 130", ""]
}

test "a train shows its accepted pass, or else a waiting peak, or else a rejected one" {
  peaks = [peak_from(80, [61.0]), peak_from(100, [62.0]), peak_from(120, [63.0])]
  loaded = recording_of(peaks, trains_at([100]))
  var review = Review(loaded, Rule {})
  review.reject(0, Rejection { reason: :road })
  expect rows_for(loaded, review).map(row => (row.status_label, row.level)) == [("To review", 62.0)]
  review.accept(2)
  expect rows_for(loaded, review).map(row => (row.status_label, row.level)) == [("Counted", 63.0)]
}

test "cancelled trains take their places by time, and every row has a key of its own" {
  loaded = recording_of([peak_from(100, [70.0])], trains_at([100, 200, 90_000]))
  changes: List<Change> = [
    :add(Addition { number: 1, name: "X", at: 100 * second }),
    :add(Addition { number: 2, name: "Y", at: 150 * second }),
    :cancel(:listed(0)),
    :cancel(:added(2)),
  ]

  var review = Review(loaded, Rule {})
  _ = review.correct(loaded, changes.map(change => Correction { change, reason: "Checked" }))
  found = rows_for(loaded, review)
  expect found.map(row => (row.name, row.status)) == [
    ("X", :has_peak(:waiting)),
    ("Train at 100", :cancelled),
    ("Y", :cancelled),
    ("Train at 200", :no_peak),
    ("Train at 90000", :not_recorded),
  ]

  expect Set.of(found.map(row => row.key())).size == found.size
}
