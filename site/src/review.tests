import ./fixtures { peak_from, recording_of, trains_at }

// The first two peaks are both near the first train, and the last is near none.
fn fresh() -> Review {
  peaks = [100, 120, 300, 900].map(start => peak_from(start, [60.0, 70.0, 60.0]))
  Review(recording_of(peaks, trains_at([101, 301])), Rule {})
}

fn verdicts(review: Review) -> List<Verdict> { review.decisions.map(it => it.verdict) }

expect fresh().decisions.map(it => it.train) == [0, 0, 1, none]

test "a train can't supply a second pass until its first is let go" {
  var review = fresh()
  review.accept(0)
  review.accept(0)
  expect review.accept(1) fails Refusal.train_taken
  review.reject(0, Rejection { reason: :road })
  review.accept(1)
  expect review.pass_of(0) == 1
}

test "a peak with no train can't be accepted" {
  var review = fresh()
  expect review.accept(3) fails Refusal.no_train
}

test "accepting one peak in place of another rejects that one" {
  var review = fresh()
  review.accept(0)
  review.accept_instead(1)
  expect verdicts(review)[..2] == [:rejected(Rejection { reason: :duplicate }), :accepted]
}

test "accepting instead leaves other trains' passes, and the train's undecided peaks" {
  var review = fresh()
  review.accept(2)
  review.accept_instead(1)
  expect verdicts(review) == [:waiting, :accepted, :accepted, :waiting]
  expect review.accept_instead(3) fails Refusal.no_train
}

test "rematching an accepted pass can't give a train two" {
  var review = fresh()
  review.accept(0)
  review.accept(2)
  review.rematch(2, 1)
  expect verdicts(review)[2] == :accepted
  review.rematch(2, 0)
  expect verdicts(review) == [:accepted, :waiting, :waiting, :waiting]
}

test "the next waiting peak is a later one, or else an earlier one" {
  var review = fresh()
  review.accept(2)
  expect review.next_waiting(1) == 3
  review.reject(3, Rejection { reason: :no_train })
  expect review.next_waiting(1) == 0
  review.accept(0)
  review.reject(1, Rejection { reason: :bird })
  expect review.next_waiting(1) is none
}

test "a review doesn't fit another recording" {
  peaks = [100, 120, 300, 900].map(start => peak_from(start, [60.0, 70.0, 60.0]))
  trains = trains_at([101, 301])
  expect fresh().fits_loaded(recording_of(peaks, trains))
  expect not fresh().fits_loaded(recording_of(peaks[..3], trains))
  expect not fresh().fits_loaded(recording_of(peaks, trains[..1]))
  expect not fresh().fits_loaded(recording_of(peaks[..3] + [peak_from(900, [70.0])], trains))
}
