import ./fixtures { peak_from, recording_of, trains_at, uncorrected }
import ./passes { assess_all }
import ./recording { Recording }
import ./review { Rejection, Review }

const loudest_two_of_three = Rule { passes_needed: 3, loudest_averaged: 2 }
const truck = Rejection { reason: :road }

// A peak and a train every 100 seconds.
fn recording_with(levels: [Level]) -> Recording {
  starts = List.filled_by(levels.size, i => 100 * (i + 1))
  recording_of(
    List.filled_by(levels.size, i => peak_from(starts[i], [levels[i]])),
    trains_at(starts),
  )
}

fn outcome_of(loaded: Recording, review: Review) -> Outcome {
  conclude(assess_all(uncorrected(loaded), review), review.rule)
}

fn peaks_of(passes: [Pass]) -> List<Size> { passes.map(pass => pass.peak) }

test "the level appears with the last pass that's needed, and rejecting one brings in the next" {
  // The second is too faint to be valid.
  loaded = recording_with([70.0, 50.0, 60.0, 80.0, 90.0, 95.0])
  var review = Review(loaded, loudest_two_of_three)
  for peak in 0..3 { review.accept(peak) }
  expect outcome_of(loaded, review).finding == :too_few

  // The order in which they're accepted doesn't matter.
  for peak in reverse 3..6 { review.accept(peak) }
  expect peaks_of(outcome_of(loaded, review).counted) == [0, 2, 3]
  expect outcome_of(loaded, review).finding == :final(77.4)

  review.reject(2, truck)
  expect peaks_of(outcome_of(loaded, review).counted) == [0, 3, 4]
  expect outcome_of(loaded, review).finding == :final(87.4)

  review.reject(3, truck)
  review.reject(4, truck)
  expect outcome_of(loaded, review).finding == :too_few
}

test "the level is provisional while an earlier peak is waiting, but not a later one" {
  loaded = recording_with([70.0, 70.0, 70.0, 70.0, 70.0])
  var review = Review(loaded, loudest_two_of_three)
  for peak in [0, 2, 3] { review.accept(peak) }
  expect outcome_of(loaded, review).finding == :provisional(70.0)
  expect peaks_of(outcome_of(loaded, review).skipped) == [1]
  review.reject(1, truck)
  expect outcome_of(loaded, review).finding == :final(70.0)
}

test "of two passes that are as loud, the earlier is averaged" {
  loaded = recording_with([70.0, 70.0, 75.0])
  var review = Review(loaded, loudest_two_of_three)
  for peak in 0..3 { review.accept(peak) }
  expect peaks_of(outcome_of(loaded, review).averaged) == [2, 0]
}

test "a recording with no peaks has no result" {
  loaded = recording_with([])
  expect outcome_of(loaded, Review(loaded, Rule {})).finding == :too_few
}

test "each peak has its standing" {
  loaded = recording_with([70.0, 50.0, 70.0, 70.0, 70.0])
  var review = Review(loaded, Rule { passes_needed: 1, loudest_averaged: 1 })
  for peak in 0..3 { review.accept(peak) }
  review.reject(3, truck)
  standings =
    assess_all(uncorrected(loaded), review).map(pass => outcome_of(loaded, review).standing(pass))
  expect standings == [:counted, :barred, :reserve, :rejected, :waiting]
}
