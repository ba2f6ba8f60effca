// What the engineer has decided about each peak of a recording. A peak is known by its position.
import json { Json }
import ./corrections { CorrectedRecording, Correction, Roster, count_running }
import ./recording { Peak, Recording }
import ./rule { Rule }
import ./timetable

part carrying_over

pub table Reason | label: Str           | short: Str {
  road           | "Truck or traffic"   | "Truck"
  bird           | "Crow or bird"       | "Crow"
  gust           | "Wind gust"          | "Gust"
  overlap        | "Overlapping trains" | "Overlap"
  duplicate      | "Same train again"   | "Same train"
  no_train       | "No train"           | "No train"
  other          | "Other"              | "Other…"
}

// "Other" is no reason by itself.
pub data Rejection { reason: Reason, note: Text = "" } where reason != :other or not note.is_blank()

pub type Verdict = waiting | accepted | rejected(Rejection)

// The positions of the first and last readings that are kept, among a peak's own.
pub data Trim { first: Size, last: Size } where first <= last

// `train` is a position among the corrected trains that run.
pub data Decision { train: Size?, trim: Trim, verdict: Verdict = :waiting }

pub type Refusal = no_train | train_taken

pub type Review {
  pub readonly decisions: List<Decision>,
  pub rule: Rule,
  pub readonly corrections: List<Correction> = [],
}
  // An accepted pass has a train, and each train supplies at most one.
  claim every decision in @decisions { decision.verdict != :accepted or decision.train is not none }
  // allow(slow-guard): the inner loop runs once for each accepted pass, and a day has a few hundred.
  claim every a in 0..@decisions.size {
    if @decisions[a].verdict == :accepted {
      every b in 0..a {
        @decisions[b].verdict != :accepted or @decisions[b].train != @decisions[a].train
      }
    }
  }

pub Review is Json

pub fn untrimmed(peak: Peak) -> Trim { Trim { first: 0, last: peak.readings.size - 1 } }

// Every peak starts out waiting, with its likely train.
pub fn Review.new(loaded: Recording, take rule: Rule) -> Review {
  claim all_fit(result.decisions, loaded.peaks, loaded.trains.size)
  claim result.rule == rule and result.corrections.is_empty()
  claim every i, decision in result.decisions {
    decision.verdict == :waiting
      and decision.train == timetable.likely_train(loaded.trains, loaded.peaks[i].at)
      and decision.trim == Trim { first: 0, last: loaded.peaks[i].readings.size - 1 }
  }

  decisions = loaded.peaks.map(peak => Decision {
    train: timetable.likely_train(loaded.trains, peak.at),
    trim: untrimmed(peak),
  })

  Review { decisions, rule }
}

// Whether there's a decision for each peak, which names only readings and trains that exist.
spec fn all_fit(decisions: [Decision], peaks: [Peak], train_count: Size) -> Bool {
  decisions.size == peaks.size
    and every i in 0..decisions.size { decisions[i].fits(peaks[i], train_count) }
}

// Whether this could be a review of that recording.
pub fn Review.fits(self, recording: CorrectedRecording) -> Bool {
  claim result == all_fit(@decisions, recording.peaks, recording.trains.size)

  @decisions_fit(recording.peaks, recording.trains.size)
}

// The same, once the review's own corrections are applied, which have to be allowed. A review that
// was saved may have been tampered with.
pub fn Review.fits_loaded(self, loaded: Recording) -> Bool {
  claim result
    == (count_running(loaded, @corrections) is some(count)
      and all_fit(@decisions, loaded.peaks, count))

  count_running(loaded, @corrections) is some(count) and @decisions_fit(loaded.peaks, count)
}

fn Review.decisions_fit(self, peaks: [Peak], train_count: Size) -> Bool {
  claim result == all_fit(@decisions, peaks, train_count)

  if @decisions.size != peaks.size { return false }
  for i, decision in @decisions {
    if not decision.fits(peaks[i], train_count) { return false }
  }

  true
}

pub fn Decision.fits(self, peak: Peak, train_count: Size) -> Bool {
  claim result
    == (@trim.last < peak.readings.size and if @train is some(train) { train < train_count })

  @trim.last < peak.readings.size and not (@train is some(train) and train >= train_count)
}

// The accepted pass that a train supplies.
pub fn Review.pass_of(self, train: Size) -> Size? {
  @decisions.find_where(decision => decision.verdict == :accepted and decision.train == train)
}

// The other peak that already has this peak's train, and so stands in the way of accepting it.
pub fn Review.rival_of(self, peak: Size) -> Size? {
  require peak < @decisions.size

  holder = try @pass_of(try @decisions[peak].train)
  if holder == peak { none } else { holder }
}

spec fn changes_only(before: Review, after: Review, peak: Size, decision: Decision) -> Bool {
  after.rule == before.rule
    and identical(after.corrections, before.corrections)
    and after.decisions.size == before.decisions.size
    and every i in 0..before.decisions.size {
      after.decisions[i] == if i == peak { decision } else { before.decisions[i] }
    }
}

pub fn Review.accept(edit self, peak: Size) {
  require peak < @decisions.size
  spec before = old @decisions[peak]
  claim succeeds
    == (before.train is not none and every i, other in old @decisions {
      i == peak or other.verdict != :accepted or other.train != before.train
    })

  claim if fails { identical(self, old self) }
  claim if succeeds {
    changes_only(old self, self, peak, Decision { ..before, verdict: :accepted })
  }

  if @decisions[peak].train is none { fail Refusal.no_train }
  if @rival_of(peak) is not none { fail Refusal.train_taken }
  @decisions[peak].verdict = :accepted
}

// Accepts a peak in place of the one that its train has supplied, which is rejected.
pub fn Review.accept_instead(edit self, peak: Size) {
  require peak < @decisions.size
  spec train = old @decisions[peak].train
  claim succeeds == (train is not none)
  claim if fails { identical(self, old self) }
  claim identical(@corrections, old @corrections)
  claim @rule == old @rule and @decisions.size == old @decisions.size
  claim if succeeds {
    every i, before in old @decisions {
      @decisions[i]
        == if i == peak {
          Decision { ..before, verdict: :accepted }
        } else if before.verdict == :accepted and before.train == train {
          Decision { ..before, verdict: :rejected(Rejection { reason: :duplicate }) }
        } else {
          before
        }
    }
  }

  if @rival_of(peak) is some(rival) { @reject(rival, Rejection { reason: :duplicate }) }
  @accept(peak)
}

pub fn Review.reject(edit self, peak: Size, rejection: Rejection) {
  require peak < @decisions.size
  spec before = old @decisions[peak]
  claim changes_only(old self, self, peak, Decision { ..before, verdict: :rejected(rejection) })

  @decisions[peak].verdict = :rejected(rejection)
}

// A day's recording can have hundreds of peaks that are near no train.
pub fn Decision.is_stray(self) -> Bool { @verdict == :waiting and @train is none }

pub fn Review.reject_strays(edit self) {
  claim identical(@corrections, old @corrections)
  claim @rule == old @rule and @decisions.size == old @decisions.size
  claim every i, before in old @decisions {
    @decisions[i]
      == if before.verdict == :waiting and before.train is none {
        Decision { ..before, verdict: :rejected(Rejection { reason: :no_train }) }
      } else {
        before
      }
  }

  for edit decision in @decisions {
    if decision.is_stray() {
      decision.verdict = :rejected(Rejection { reason: :no_train })
    }
  }
}

pub fn Review.reopen(edit self, peak: Size) {
  require peak < @decisions.size
  claim changes_only(old self, self, peak, Decision { ..old @decisions[peak], verdict: :waiting })

  @decisions[peak].verdict = :waiting
}

// A verdict was given for one train, so a peak that gets another has to be decided again.
pub fn Review.rematch(edit self, peak: Size, train: Size?) {
  require peak < @decisions.size
  spec before = old @decisions[peak]
  claim if train == before.train {
    identical(self, old self)
  } else {
    changes_only(old self, self, peak, Decision { train, trim: before.trim, verdict: :waiting })
  }

  if train == @decisions[peak].train { return }
  @decisions[peak].verdict = :waiting
  @decisions[peak].train = train
}

pub fn Review.trim(edit self, peak: Size, trim: Trim) {
  require peak < @decisions.size
  claim changes_only(old self, self, peak, Decision { ..old @decisions[peak], trim })

  @decisions[peak].trim = trim
}

// The first peak after this one that's waiting, or else the first of all.
pub fn Review.next_waiting(self, after: Size) -> Size? {
  for i in after + 1..@decisions.size {
    if @decisions[i].verdict == :waiting { return i }
  }

  @decisions.find_where(decision => decision.verdict == :waiting)
}
