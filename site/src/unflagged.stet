// Accepts the peaks that have nothing wrong with them, in one go.
import ./corrections { CorrectedRecording }
import ./passes { Flag, Pass, assess_all }
import ./review { Decision, Review }

spec fn is_plain(pass: Pass) -> Bool {
  pass.verdict == :waiting
    and pass.train is not none
    and every flag: Flag { not pass.has_flag(flag) }
}

// Whether the engineer has said that a peak isn't its train's own sound.
spec fn is_ruled_out(pass: Pass) -> Bool {
  pass.verdict is :rejected(it) and it.reason is :road | :bird | :duplicate | :no_train
}

// A train supplies one pass, and only their traces can tell which of two peaks is its own.
spec fn should_accept(all: [Pass], peak: Size) -> Bool {
  is_plain(all[peak]) and every i, other in all {
    i == peak or other.train != all[peak].train or is_ruled_out(other)
  }
}

// A peak that's rejected for a gust, an overlap or a reason of the engineer's own may still be the
// sound of its train, and any other peak with that train would then be something else.
fn may_be_its_train(pass: Pass) -> Bool {
  match pass.verdict {
    :waiting | :accepted => true
    :rejected(rejection) => rejection.reason is :gust | :overlap | :other
  }
}

// Says of each peak whether it would be accepted.
fn which_to_accept(all: [Pass]) -> List<Bool> {
  claim result.size == all.size
  claim every i in 0..all.size { result[i] == should_accept(all, i) }

  var candidates = Map<Size?, Int>()
  for done, pass in all {
    invariant every train: Size? {
      (candidates.get(train) else 0)
        == all[..done].count(it => it.train == train and may_be_its_train(it))
    }

    if may_be_its_train(pass) { candidates.get_or_insert(pass.train, 0) += 1 }
  }

  all.map(pass => {
    pass.verdict == :waiting
      and pass.train is not none
      and pass.flags().is_empty()
      and candidates.get(pass.train) == 1
  })
}

pub fn count(all: [Pass]) -> Size { which_to_accept(all).count(it => it) }

pub fn accept(edit review: Review, recording: CorrectedRecording) {
  require review.fits(recording)
  spec before = assess_all(recording, old review)
  claim succeeds
  claim identical(review.corrections, old review.corrections)
  claim review.rule == old review.rule and review.decisions.size == old review.decisions.size
  claim every i, earlier in old review.decisions {
    review.decisions[i]
      == if should_accept(before, i) { Decision { ..earlier, verdict: :accepted } } else { earlier }
  }

  // No match, trim or verdict that was given is changed, and no flagged peak is accepted.
  claim every i, earlier in old review.decisions {
    later = review.decisions[i]
    later.train == earlier.train
      and later.trim == earlier.trim
      and (later.verdict == earlier.verdict
        or (earlier.verdict == :waiting and before[i].flags().is_empty()))
  }

  // A peak is taken for its train's pass only if every other with that train has been ruled out. So
  // none of those is still to review.
  claim every i, earlier in old review.decisions {
    if review.decisions[i].verdict != earlier.verdict {
      every j, other in old review.decisions {
        j == i
          or other.train != earlier.train
          or (other.verdict is :rejected(it)
            and it.reason is :road | :bird | :duplicate | :no_train)
      }
    }
  }

  // The number that the button gives is the number that's accepted.
  claim review.decisions.count(it => it.verdict == :accepted)
    == (old review.decisions).count(it => it.verdict == :accepted) + count(before)
  claim review.decisions.count(it => it.verdict == :waiting)
    == (old review.decisions).count(it => it.verdict == :waiting) - count(before)

  for peak, is_chosen in which_to_accept(assess_all(recording, review)) {
    if is_chosen { review.accept(peak) }
  }
}
