// What's proved about the whole way from a recording and its review to the site's result.
import ./corrections { CorrectedRecording, Roster }
import ./evidence { Row }
import ./outcome { Outcome, conclude }
import ./passes { Pass, assess_all }
import ./recording { Recording, has_each_once, may_pass_at }
import ./review { Rejection, Review }
import ./train_report
import ./units { Time }
import ./wording

spec fn valid(passes: [Pass]) -> [Pass] { passes.filter(pass => pass.is_valid()) }

spec fn is_orderly(passes: [Pass]) -> Bool {
  every later in 0..passes.size {
    every earlier in 0..later {
      passes[earlier].at < passes[later].at and passes[earlier].train != passes[later].train
    }
  }
}

// The result never rests on a peak that wasn't accepted, or on one train twice, and the passes that
// count are in time order, with those in reserve after them.
pub proof fn evidence_is_sound(recording: CorrectedRecording, review: Review) {
  require review.fits(recording)
  claim if conclude(assess_all(recording, review), review.rule) returns found {
    is_orderly(found.counted + found.reserve) and every pass in found.counted {
      review.decisions[pass.peak].verdict == :accepted and pass.train is not none
    }
  }

  spec passes = assess_all(recording, review)
  passes_follow_the_review(recording, review)
  valid_passes_are_orderly(passes)
}

// Two accepted passes never have trains of the same name and time. `make_recording` claims what
// this requires of a recording.
pub proof fn no_train_is_accepted_twice(
  recording: CorrectedRecording,
  review: Review,
  a: Size,
  b: Size,
) {
  require review.fits(recording), has_each_once(recording.trains), a < b < review.decisions.size
  require review.decisions[a].verdict == :accepted, review.decisions[b].verdict == :accepted
  claim review.decisions[a].train is some(first)
    and review.decisions[b].train is some(second)
    and (recording.trains[first].name != recording.trains[second].name
      or recording.trains[first].at != recording.trains[second].at)
}

// The proofs in this file are about a recording and a review that fits it. These are what the page
// gives them, whatever the corrections, and with none the recording is just as it was loaded.
pub proof fn reviews_fit_the_corrected_trains(loaded: Recording, review: Review) {
  require review.fits_loaded(loaded)
  claim if Roster(loaded, review.corrections) returns roster {
    review.fits(roster.applied_to(loaded))
  }
}

pub proof fn no_corrections_change_nothing(loaded: Recording, review: Review) {
  require review.corrections.is_empty()
  claim if Roster(loaded, review.corrections) returns roster {
    review.fits_loaded(loaded) == review.fits(roster.applied_to(loaded))
  }

  claim if Roster(loaded, review.corrections) returns roster {
    recording = roster.applied_to(loaded)
    (recording.start, recording.end) == (loaded.start, loaded.end)
      and recording.peaks == loaded.peaks
      and recording.trains == loaded.trains
  }
}

// A pass never counts without a wind reading of its own unless the evidence says so: either that no
// peak has any wind, or that such passes count and this is one.
pub proof fn unmeasured_wind_is_never_silent(
  recording: CorrectedRecording,
  review: Review,
  found: Outcome,
) {
  require review.fits(recording)
  require found == conclude(assess_all(recording, review), review.rule)

  spec stated = wording.conditions(review.rule, recording)
  spec was_recorded = any peak in recording.peaks {
    any reading in peak.readings { reading.wind is not none }
  }

  claim every pass in found.counted {
    if pass.wind is none {
      if was_recorded {
        pass.flags().has(:no_wind)
          and stated.has("Passes with no wind reading are flagged, but count")
      } else {
        stated.has("Wind wasn't recorded at any peak")
      }
    }
  }
}

// Every screen gives a peak its standing by `Outcome.standing`, which agrees with the result.
pub proof fn standings_are_true(recording: CorrectedRecording, review: Review, found: Outcome) {
  require review.fits(recording)
  require found == conclude(assess_all(recording, review), review.rule)
  claim every i, pass in assess_all(recording, review) {
    verdict = review.decisions[i].verdict
    (found.standing(pass) == :counted) == found.counted.has(pass)
      and (found.standing(pass) == :reserve) == found.reserve.has(pass)
      and (found.standing(pass) == :barred) == (verdict == :accepted and not pass.is_valid())
      and (found.standing(pass) == :waiting) == (verdict == :waiting)
      and (found.standing(pass) == :rejected) == (verdict is :rejected(_))
      and found.is_averaged(pass) == found.averaged.has(pass)
  }

  evidence_is_sound(recording, review)
  spec passes = assess_all(recording, review)
  spec listed = found.counted + found.reserve
  prove every pass in listed { pass.peak < passes.size and passes[pass.peak] == pass }
}

// The rows that are handed over as counted are the passes that were counted, and those that have a
// share are the ones that were averaged.
pub proof fn rows_match_the_result(
  recording: CorrectedRecording,
  review: Review,
  found: Outcome,
  rows: List<Row>,
) {
  require review.fits(recording)

  spec passes = assess_all(recording, review)

  require found == conclude(passes, review.rule)
  require identical(rows, evidence.rows(recording, review, passes, found))

  claim rows.size == recording.peaks.size
  claim every i, row in rows {
    row.peak == i
      and row.level == passes[i].level
      and (row.standing == :counted) == found.counted.has(passes[i])
      and (row.share is not none) == found.averaged.has(passes[i])
  }

  // No pass that the level rests on is missing from the rows.
  claim every pass in found.counted { rows[pass.peak].standing == :counted }
  claim every pass in found.averaged {
    rows[pass.peak].share is not none and rows[pass.peak].level == pass.level
  }

  // A row never has a share in a level that it doesn't count toward, or that there isn't yet.
  claim every row in rows {
    if row.share is not none { row.standing == :counted and found.finding is not :too_few }
  }

  passes_follow_the_review(recording, review)
  standings_are_true(recording, review, found)
}

// A train that may have passed during the readings is named in a peak's row, or has its own.
pub proof fn every_train_is_named(
  recording: CorrectedRecording,
  review: Review,
  found: Outcome,
  train: Size,
  passed: Time,
) {
  require review.fits(recording), train < recording.trains.size
  require may_pass_at(recording.trains[train], passed), recording.start <= passed <= recording.end

  spec passes = assess_all(recording, review)
  spec name = recording.trains[train].name
  claim if evidence.rows(recording, review, passes, found) returns rows {
    (any i, row in rows { review.decisions[i].train == train and row.train == name })
      or any row in evidence.trains_with_no_peak(recording, passes) {
        row.position == train and row.train == name
      }
  }
}

// The trains that have their own rows are just those that the Trains screen calls "No peak".
pub proof fn no_peak_means_the_same(recording: CorrectedRecording, review: Review, found: Outcome) {
  require review.fits(recording)

  spec passes = assess_all(recording, review)
  claim if train_report.running_rows(
    recording, passes, found, review.rule.overlap_seconds,
  ) returns on_screen {
    every i, shown in on_screen {
      (shown.status_label == "No peak")
        == any row in evidence.trains_with_no_peak(recording, passes) { row.position == i }
    }
  }
}

// When a counted pass is rejected, the others stay, and the first in reserve joins them. If there's
// none in reserve, the result is withdrawn.
pub proof fn rejecting_brings_in_the_next(
  recording: CorrectedRecording,
  review: Review,
  changed: Review,
  peak: Size,
  rejection: Rejection,
) {
  require review.fits(recording), peak < review.decisions.size
  require changed == after_rejecting(review, peak, rejection)
  claim changed.fits(recording)
  claim if conclude(assess_all(recording, review), review.rule) returns before {
    if conclude(assess_all(recording, changed), changed.rule) returns after {
      every place, pass in before.counted {
        if pass.peak == peak {
          after.counted
              == before.counted[..place]
                + before.counted[place + 1..]
                + before.reserve[..min(1, before.reserve.size)]
            and (after.finding is :too_few) == before.reserve.is_empty()
        }
      }
    }
  }

  spec earlier = assess_all(recording, review)
  spec later = assess_all(recording, changed)

  // Rejecting one peak changes nothing about any other, so just that pass leaves the valid ones.
  prove every i in 0..earlier.size { i == peak or later[i] == earlier[i] }
  prove every place, pass in valid(earlier) {
    if pass.peak == peak {
      valid(later) == valid(earlier)[..place] + valid(earlier)[place + 1..]
    }
  } by {
    only_that_pass_leaves(earlier, later, peak, place)
  }
}

fn after_rejecting(take review: Review, peak: Size, rejection: Rejection) -> Review {
  require peak < review.decisions.size

  review.reject(peak, rejection)
  review
}

proof fn passes_follow_the_review(recording: CorrectedRecording, review: Review) {
  require review.fits(recording)
  claim every i, pass in assess_all(recording, review) {
    pass.peak == i
      and pass.at == recording.peaks[i].at
      and pass.train == review.decisions[i].train
      and pass.verdict == review.decisions[i].verdict
  }
}

proof fn valid_passes_are_orderly(passes: [Pass]) {
  require every later in 0..passes.size {
    every earlier in 0..later {
      passes[earlier].at < passes[later].at
        and if passes[earlier].is_valid() and passes[later].is_valid() {
          passes[earlier].train != passes[later].train
        }
    }
  }

  claim is_orderly(valid(passes))
}

proof fn only_that_pass_leaves(earlier: [Pass], later: [Pass], peak: Size, place: Size) {
  require peak < earlier.size, later.size == earlier.size, not later[peak].is_valid()
  require every i in 0..earlier.size {
    earlier[i].peak == i and (i == peak or later[i] == earlier[i])
  }

  require place < valid(earlier).size
  claim if valid(earlier)[place].peak == peak {
    valid(later) == valid(earlier)[..place] + valid(earlier)[place + 1..]
  }

  spec head = earlier[..peak]
  spec tail = earlier[peak + 1..]
  prove later == head + [later[peak]] + tail
  prove valid(earlier) == valid(head) + valid([earlier[peak]]) + valid(tail)
}
