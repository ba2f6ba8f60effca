// Picks the passes that count, and works out the site's level from them.
import ./energy
import ./passes { Pass }
import ./rule { Rule }
import ./units { Level }

pub type Finding =
  | too_few
  // There are enough valid passes, but a peak before the last of them is still waiting, and would
  // take a place if it were accepted.
  | provisional(Level)
  | final(Level)

pub fn Finding.level(self) -> Level? {
  claim (result is none) == (self == :too_few)
  claim if result is some(level) { self == :provisional(level) or self == :final(level) }

  match self {
    :too_few => none
    :provisional(level) | :final(level) => level
  }
}

pub data Outcome {
  // The first valid passes, up to the number that the rule needs.
  counted: List<Pass>,
  // The rest of the valid passes.
  reserve: List<Pass>,
  // The loudest of those that are counted, loudest first. It's empty until there are enough.
  averaged: List<Pass>,
  // The peaks that keep a provisional level from being final.
  skipped: List<Pass>,
  finding: Finding,
}

// The passes have to be in time order.
pub fn conclude(passes: [Pass], rule: Rule) -> Outcome {
  spec all_valid = passes.filter(pass => pass.is_valid())
  claim result.counted + result.reserve == all_valid
  claim result.counted.size == min(all_valid.size, rule.passes_needed)
  claim (result.finding is :too_few) == (all_valid.size < rule.passes_needed)
  claim if result.finding.level() is some(level) {
    result.averaged == loudest_first(result.counted)[..rule.loudest_averaged]
      and level
        == if rule.rounds_to_whole {
          energy.whole_mean(result.averaged.map(pass => pass.level))
        } else {
          energy.mean(result.averaged.map(pass => pass.level))
        }
  }

  // Nothing is averaged without a level, and no counted pass is passed over for a quieter one.
  claim result.averaged.size == if result.finding is :too_few { 0 } else { rule.loudest_averaged }
  claim every pass in result.averaged { result.counted.has(pass) }
  claim every pass in result.counted {
    result.averaged.has(pass) or every other in result.averaged { other.level >= pass.level }
  }

  claim result.skipped
    == if result.finding is :too_few {
      []
    } else {
      passes.filter(pass => {
        pass.verdict == :waiting and pass.at <= result.counted[rule.passes_needed - 1].at
      })
    }

  claim if result.finding is not :too_few {
    (result.finding is :final(_)) == every pass in passes {
      pass.verdict != :waiting or pass.at > result.counted[rule.passes_needed - 1].at
    }
  }

  valid = passes.filter(pass => pass.is_valid())
  if valid.size < rule.passes_needed {
    return Outcome { counted: valid, reserve: [], averaged: [], skipped: [], finding: :too_few }
  }

  counted = valid[..rule.passes_needed]
  averaged = loudest_first(counted)[..rule.loudest_averaged].list()
  levels = averaged.map(pass => pass.level)
  level = if rule.rounds_to_whole { energy.whole_mean(levels) } else { energy.mean(levels) }
  last = counted[rule.passes_needed - 1]
  skipped = passes.filter(pass => pass.verdict == :waiting and pass.at <= last.at)
  finding: Finding = if skipped.is_empty() { :final(level) } else { :provisional(level) }
  Outcome { counted, reserve: valid[rule.passes_needed..], averaged, skipped, finding }
}

// Of two that are as loud, the earlier comes first.
fn loudest_first(passes: [Pass]) -> List<Pass> {
  claim is_permutation(result, passes)
  claim every i in 1..result.size { result[i - 1].level >= result[i].level }

  passes.sorted_by(pass => -pass.level.units)
}

// What has become of a peak.
pub table Standing | label: Str {
  waiting          | "To review"
  counted          | "Counted"
  reserve          | "In reserve"
  barred           | "Outside the rule"
  rejected         | "Rejected"
}

pub fn Outcome.standing(self, pass: Pass) -> Standing {
  match pass.verdict {
    :waiting => :waiting
    :rejected(_) => :rejected
    :accepted if not pass.meets_rule => :barred
    :accepted if @counted.any(other => other.peak == pass.peak) => :counted
    :accepted => :reserve
  }
}

pub fn Outcome.is_averaged(self, pass: Pass) -> Bool {
  @averaged.any(other => other.peak == pass.peak)
}
