// Carries each peak's decision over a change to the corrections. It's a part of review.stet, since
// only that module may write a review's decisions.
part of review

// How many peaks a change to the corrections gives another train, and how many of those it reopens.
pub data Effect { rematched: Int, reopened: Int }

// Puts other corrections in place of the review's, and takes each peak along. Fails if they aren't
// allowed.
pub fn Review.correct(edit self, loaded: Recording, take corrections: List<Correction>) -> Effect {
  require @fits_loaded(loaded)
  claim if fails { identical(self, old self) }
  claim if succeeds {
    @corrections == corrections and @rule == old @rule and @fits_loaded(loaded)
  }

  claim if succeeds {
    every i, earlier in old @decisions {
      follows(
        earlier,
        @decisions[i],
        loaded.peaks[i],
        Roster(loaded, old @corrections),
        Roster(loaded, corrections),
      )
    }
  }

  // No peak becomes accepted, and none stays so for another train, or for one that's cancelled.
  claim if succeeds {
    every i, earlier in old @decisions {
      if @decisions[i].verdict == :accepted {
        earlier.verdict == :accepted
          and Roster(loaded, corrections).id_at(@decisions[i].train) is some(id)
          and Roster(loaded, old @corrections).id_at(earlier.train) == id
          and every it in corrections { it.change != :cancel(id) }
      }
    }
  }

  before = Roster(loaded, @corrections)
  after = Roster(loaded, corrections)
  (trains_before, trains_after) = (before.trains(), after.trains())
  decisions = List.filled_by(@decisions.size, i => {
    at = loaded.peaks[i].at
    was_likely = timetable.likely_train(trains_before, at)
    @decisions[i].carried(before, after, was_likely, timetable.likely_train(trains_after, at))
  })

  peaks = List<Size>.filled_by(decisions.size, i => i)
  effect = Effect {
    rematched: peaks.count(
      i => after.id_at(decisions[i].train) != before.id_at(@decisions[i].train)
    ),
    reopened: peaks.count(i => decisions[i].verdict != @decisions[i].verdict),
  }

  self = Review { ..self, decisions, corrections }
  effect
}

// Whether a peak's later decision is what README.md's rules for corrections make of its
// earlier one.
spec fn follows(
  earlier: Decision,
  later: Decision,
  peak: Peak,
  before: Roster,
  after: Roster,
) -> Bool {
  had = before.id_at(earlier.train)
  has = after.id_at(later.train)
  was_by_hand = earlier.train != timetable.likely_train(before.trains(), peak.at)
  can_keep = had is none or any it in after.running { it.id == had }
  is_in_doubt = earlier.verdict == :accepted
    or (earlier.verdict is :rejected(it)
      and (it.reason == :no_train or it.reason == :duplicate or it.reason == :overlap))

  (if was_by_hand and can_keep {
    has == had
  } else {
    later.train == timetable.likely_train(after.trains(), peak.at)
  })
    and later.verdict
      == (if has != had and is_in_doubt { Verdict.waiting } else { earlier.verdict })
    and later.trim == earlier.trim
}

// `was_likely` and `is_likely` are the peak's likely train, before and after.
fn Decision.carried(
  self,
  before: Roster,
  after: Roster,
  was_likely: Size?,
  is_likely: Size?,
) -> Decision {
  was = before.id_at(@train)
  train: Size? = if @train == was_likely {
    is_likely
  } else if was is some(id) {
    if after.position_of(id) is some(position) { position } else { is_likely }
  } else {
    none
  }

  reopens = after.id_at(train) != was and @verdict.rests_on_the_train()
  Decision { ..self, train, verdict: if reopens { :waiting } else { @verdict } }
}

// A crow is a crow whichever train is near.
fn Verdict.rests_on_the_train(self) -> Bool {
  match self {
    :waiting => false
    :accepted => true
    :rejected(rejection) => rejection.reason is :no_train | :duplicate | :overlap
  }
}
