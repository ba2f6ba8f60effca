import ./fixtures { peak_from, recording_of, trains_at, uncorrected }
import ./recording { Recording }
import ./review { Reason, Rejection, Trim, Verdict }
import ./rule { Rule }

const lenient = Rule { counts_overlaps: true, counts_unmeasured_wind: true }

// The positions of the peaks that the button accepts.
fn newly_accepted(take review: Review, loaded: Recording) -> List<Int> {
  before = copy review
  accept(edit review, uncorrected(loaded))
  List
    .filled_by(before.decisions.size, i => i)
    .filter(i => review.decisions[i] != before.decisions[i])
}

test "a peak with any flag is left, even if the rule would let it count" {
  var peaks = [
    peak_from(100, [70.0]),
    peak_from(300, [70.0], wind: 5.1),
    peak_from(500, [70.0], wind: none),
    peak_from(700, [54.9]),
    peak_from(900, [70.0]),
    peak_from(1100, [55.0], wind: 5.0),
  ]

  peaks[4].has_gap = true
  loaded = recording_of(peaks, trains_at([100, 104, 300, 500, 700, 900, 1100]))
  review = Review(loaded, each(Rule {}, lenient))
  expect assess_all(uncorrected(loaded), review).flat_map(pass => pass.flags()) == Flag.all
  expect newly_accepted(review, loaded) == [5]
}

test "peaks that have the same train are left, until just one of them is in question" {
  peaks = [80, 100, 120, 300].map(at => peak_from(at, [70.0]))
  loaded = recording_of(peaks, trains_at([100, 300]))
  var review = Review(loaded, Rule {})
  expect newly_accepted(review, loaded) == [3]
  review.reject(0, Rejection { reason: :road })
  expect newly_accepted(review, loaded) == [3]
  review.rematch(2, none)
  expect newly_accepted(review, loaded) == [1, 3]
}

test "a flagged peak holds back another with its train, until it's rejected as some other sound" {
  windy = each(0, 1)
  peaks = List.filled_by(2, i => {
    peak_from(100 + 20 * i, [70.0], wind: if i == windy { 9.0 } else { 2.0 })
  })

  loaded = recording_of(peaks, trains_at([100]))
  var review = Review(loaded, Rule {})
  expect newly_accepted(review, loaded) == []
  review.accept(windy)
  expect newly_accepted(review, loaded) == []

  reason = each(Reason.all)
  review.reject(windy, Rejection { reason, note: "Seen on the trace" })
  holds_back = reason.label is "Wind gust" | "Overlapping trains" | "Other"
  expect newly_accepted(review, loaded) == if holds_back { [] } else { [1 - windy] }
}

expect count([]) == 0

// The rest of this file compares the button with accepting by hand. There are few trains, so that
// peaks often share one.
type TrainPick = Size where it <= 3

data Sound { train: TrainPick?, verdict: Verdict, ends_in_a_gust: Bool, is_trimmed: Bool }
type Sounds = List<Sound> where it.size <= 8

test "the button does what accepting each uncontested, unflagged peak by hand does" (
  sounds: Sounds,
) {
  peaks = List.filled_by(sounds.size, i => {
    var peak = peak_from(100 * (i + 1), [70.0, 60.0])
    if sounds[i].ends_in_a_gust { peak.readings[1].wind = 9.0 }
    peak
  })

  loaded = recording_of(peaks, trains_at([2000, 3000, 4000, 5000]))
  var review = Review(loaded, Rule {})
  for i, sound in sounds {
    review.rematch(i, sound.train)
    if sound.is_trimmed { review.trim(i, Trim { first: 0, last: 0 }) }
    match sound.verdict {
      :waiting => {}
      :accepted => review.accept(i) catch _ { continue }
      :rejected(rejection) => review.reject(i, rejection)
    }
  }

  positions = List<Size>.filled_by(sounds.size, i => i)
  plain = positions.filter(i => {
    review.decisions[i].verdict == :waiting
      and (sounds[i].is_trimmed or not sounds[i].ends_in_a_gust)
  })

  in_question = positions.filter(i => match review.decisions[i].verdict {
    :waiting => true
    :accepted => false
    :rejected(rejection) => rejection.reason.label is "Wind gust" | "Overlapping trains" | "Other"
  })

  var by_hand = copy review, accepted = 0
  for i in plain {
    if in_question.count(other => sounds[other].train == sounds[i].train) > 1 { continue }
    by_hand.accept(i) catch _ { continue }
    accepted += 1
  }

  expect count(assess_all(uncorrected(loaded), review)) == accepted
  accept(edit review, uncorrected(loaded))
  expect review == by_hand
}
