// The engineer's corrections to the train times, and the trains as they stand after them.
import ./problem { Problem }
import ./recording {
  Direction, Peak, Recording, Train, first_repeat, has_each_once, is_in_time_order,
}
import ./units { Time, clock, hour, second }

// A train's position changes as it's moved, so a correction names it by its position in the
// recording as that was loaded, or by the number of its addition.
pub type TrainId = listed(Size) | added(Size)

const most_seconds_shifted = 3600

// Later is positive. A longer shift would take any train past the limit, wherever it stood.
pub type Seconds = Int where -2 * most_seconds_shifted <= it <= 2 * most_seconds_shifted

pub data Shift { seconds: Seconds, direction: Direction? = none, from: Time? = none }
pub data Addition { number: Size, name: Text, at: Time, direction: Direction? = none }

pub type Change =
  | shift(Shift)
  | real_time(train: TrainId, at: Time)
  | add(Addition)
  | cancel(TrainId)

pub data Correction { change: Change, reason: Text } where not reason.is_blank()

// The one train that a change is about, unless it's a shift.
pub fn Change.train(self) -> TrainId? {
  match self {
    :shift(_) => none
    :real_time(train, _) | :cancel(train) => train
    :add(addition) => TrainId.added(addition.number)
  }
}

pub fn next_number(corrections: [Correction]) -> Size {
  (additions(corrections).map(addition => addition.number).max() else 0) + 1
}

pub fn additions(corrections: [Correction]) -> List<Addition> {
  corrections.filter_map(it => if it.change is :add(addition) { addition } else { none })
}

// A real time takes the place of the train's earlier one.
pub fn including(corrections: [Correction], correction: Correction) -> List<Correction> {
  corrections.filter(earlier => not correction.change.replaces(earlier.change)) + [correction]
}

pub fn Change.replaces(self, earlier: Change) -> Bool {
  self is :real_time(_, _) and earlier is :real_time(_, _) and @train() == earlier.train()
}

// An added train takes its real time and its cancellation with it.
pub fn without(corrections: [Correction], position: Size) -> List<Correction> {
  require position < corrections.size

  removed = corrections[position].change
  rest = corrections[..position] + corrections[position + 1..]
  rest.filter(other => removed is not :add(_) or other.change.train() != removed.train())
}

pub data Corrected { id: TrainId, train: Train }

// The trains of a recording after some corrections, in time order. A review knows a train by its
// position among those that run, so a cancelled one can't be matched or overlap anything.
pub type Roster { pub readonly running: List<Corrected>, pub readonly cancelled: List<Corrected> }
  claim has_each_id_once(@running)

spec fn has_each_id_once(trains: [Corrected]) -> Bool {
  every later in 0..trains.size {
    every earlier in 0..later { trains[earlier].id != trains[later].id }
  }
}

// Fails if the corrections, taken together, aren't allowed.
pub fn Roster.new(loaded: Recording, corrections: [Correction]) -> Roster {
  claim if corrections.is_empty() { succeeds and result.trains() == loaded.trains }

  // A train runs unless it's cancelled, and no listed train is lost.
  claim if succeeds {
    (every it in result.running { not is_cancelled(it.id, corrections) })
      and every it in result.cancelled { is_cancelled(it.id, corrections) }
  }

  claim if succeeds {
    every i in 0..loaded.trains.size {
      any it in result.running + result.cancelled {
        it.id == :listed(i) and is_retimed(it.train, loaded.trains[i], i, corrections)
      }
    }
  }

  claim if succeeds and not corrections.is_empty() {
    every i in 1..result.running.size {
      result.running[i - 1].train.at <= result.running[i].train.at
    }
  }

  claim if succeeds and has_each_once(loaded.trains) { has_each_once(result.trains()) }

  listed = List.filled_by(loaded.trains.size, i => {
    Corrected { id: :listed(i), train: retimed(loaded.trains[i], i, corrections) }
  })

  // A survey with no corrections always opens, with each train where its decisions expect it. An
  // older page may have saved two with one name and time, which the checks below would refuse.
  if corrections.is_empty() { return Roster { running: listed, cancelled: [] } }

  all = with_additions(listed, corrections)
  for correction in corrections { check(correction.change, loaded, all) }
  if first_repeat(trains_of(all)) is some(train) {
    fail Problem {
      message: "Two trains would be named {train.name} and timed at {clock(train.at)}.",
    }
  }

  in_time_order(all, corrections)
}

// It's none if the corrections aren't allowed.
pub fn count_running(loaded: Recording, corrections: [Correction]) -> Size? {
  // A roster would give the same answer, but would copy every train each time a review is checked.
  if corrections.is_empty() { return loaded.trains.size }
  roster = Roster(loaded, corrections) catch _ { return none }
  roster.running.size
}

fn with_additions(listed: [Corrected], corrections: [Correction]) -> List<Corrected> {
  proved require has_each_id_once(listed)
  claim if succeeds {
    has_each_id_once(result) and result.size >= listed.size and result[..listed.size] == listed
  }

  var all = listed.list()
  for addition in additions(corrections) {
    id = TrainId.added(addition.number)
    if all.any(other => other.id == id) { fail Problem { message: "A train is added twice." } }
    at = real_time_of(id, corrections) else addition.at
    train = Train { name: addition.name, at, direction: addition.direction, origin: :added }
    all.push(Corrected { id, train })
  }

  all
}

fn in_time_order(all: [Corrected], corrections: [Correction]) -> Roster {
  proved require has_each_id_once(all)
  claim every it in result.running { not is_cancelled(it.id, corrections) }
  claim every it in result.cancelled { is_cancelled(it.id, corrections) }
  claim every i in 1..result.running.size {
    result.running[i - 1].train.at <= result.running[i].train.at
  }

  claim every it in all { result.running.has(it) or result.cancelled.has(it) }
  claim if has_each_once(trains_of(all)) { has_each_once(result.trains()) }

  in_order = all.sorted_by(it => it.train.at)
  proof permutation_distinct(in_order, all, it => it.id)
  proof permutation_distinct(in_order, all, it => (it.train.name, it.train.at))
  Roster {
    running: in_order.filter(it => not is_cancelled(it.id, corrections)),
    cancelled: in_order.filter(it => is_cancelled(it.id, corrections)),
  }
}

// Whether a train is timed as the corrections say that a listed one should be.
spec fn is_retimed(train: Train, listed: Train, position: Size, corrections: [Correction]) -> Bool {
  total = corrections.sum(it => Int(it.change.seconds_for(listed)))
  train.name == listed.name
    and train.direction == listed.direction
    and (train.at == listed.at or train.origin == :moved(listed.at))
    and match real_time_of(:listed(position), corrections) {
      some(at) => train.at == at and not train.is_to_the_minute
      none => train.at == listed.at + 1000 * total
        and -3600 <= total <= 3600
        and train.is_to_the_minute == listed.is_to_the_minute
    }
}

fn check(change: Change, loaded: Recording, all: [Corrected]) {
  if change.train() is some(id) and not all.any(it => it.id == id) {
    fail Problem { message: "That train is no longer in the survey." }
  }

  at = match change {
    :real_time(_, given) => given
    :add(addition) => addition.at
    else => return
  }

  if at < loaded.start - hour or at > loaded.end + hour {
    fail Problem {
      message: "{clock(at)} is over an hour outside the readings, which run from {clock(loaded.start)} to {clock(loaded.end)}.",
    }
  }
}

fn is_cancelled(id: TrainId, corrections: [Correction]) -> Bool {
  corrections.any(it => it.change == :cancel(id))
}

fn real_time_of(id: TrainId, corrections: [Correction]) -> Time? {
  claim match result {
    some(at) => any it in corrections { it.change == :real_time(id, at) }
    none => every it in corrections { it.change is not :real_time(_, _) or it.change.train() != id }
  }

  for correction in reverse corrections {
    if correction.change is :real_time(train, at) and train == id { return at }
  }

  none
}

fn Change.seconds_for(self, listed: Train) -> Seconds {
  claim match self {
    :shift(it)
      if (it.direction is none or it.direction == listed.direction)
        and listed.at >= (it.from else 0) => result == it.seconds
    else => result == 0
  }

  :shift(shift) = self else return 0
  if shift.direction is not none and shift.direction != listed.direction { return 0 }
  if shift.from is some(from) and listed.at < from { return 0 }
  shift.seconds
}

// How many trains a shift would move. Those with a real time stay where they are.
pub fn count_moved(shift: Shift, listed: [Train], corrections: [Correction]) -> Int {
  List<Size>.filled_by(listed.size, i => i).count(i => {
    Change.shift(shift).seconds_for(listed[i]) != 0
      and real_time_of(:listed(i), corrections) is none
  })
}

fn retimed(listed: Train, position: Size, corrections: [Correction]) -> Train {
  claim if succeeds { is_retimed(result, listed, position, corrections) }
  claim if corrections.is_empty() { succeeds and result == listed }

  real_time = real_time_of(:listed(position), corrections)
  at = real_time else shifted(listed, corrections)
  Train {
    ..listed,
    at,
    is_to_the_minute: listed.is_to_the_minute and real_time is none,
    origin: if at == listed.at { listed.origin } else { :moved(listed.at) },
  }
}

fn shifted(listed: Train, corrections: [Correction]) -> Time {
  total = corrections.sum(it => Int(it.change.seconds_for(listed)))
  if total.abs() > most_seconds_shifted {
    fail Problem {
      message: "{listed.name}'s shifts would total {total.abs()} s, which is over an hour.",
    }
  }

  at = listed.at + total * second
  if at < 0 {
    fail Problem { message: "{listed.name} would move before the first day's midnight." }
  }

  Time.of(at)
    else fail Problem { message: "{listed.name} would move past the end of the second day." }
}

pub fn Roster.trains(self) -> List<Train> { trains_of(@running) }

fn trains_of(all: [Corrected]) -> List<Train> { all.map(it => it.train) }

pub fn Roster.position_of(self, id: TrainId) -> Size? { @running.find_where(it => it.id == id) }

pub fn Roster.id_at(self, position: Size?) -> TrainId? { @running[try position].id }

// A recording with the trains that run, at their corrected times. The passes, the result and the
// evidence all go by this, so they can't be worked out from the listed trains by mistake.
pub type CorrectedRecording {
  pub readonly start: Time,
  pub readonly end: Time,
  pub readonly peaks: List<Peak>,
  pub readonly trains: List<Train>,
  // These only have rows on the Trains screen.
  pub readonly cancelled: List<Train>,
}
  claim is_in_time_order(@peaks)

pub fn Roster.applied_to(self, loaded: Recording) -> CorrectedRecording {
  // No train is lost on its way to the screens, whether or not it runs.
  claim result.trains == trains_of(@running) and result.cancelled == trains_of(@cancelled)

  CorrectedRecording {
    start: loaded.start,
    end: loaded.end,
    peaks: loaded.peaks,
    trains: @trains(),
    cancelled: trains_of(@cancelled),
  }
}

// Whether any peak has a wind reading, even one that a review trims off.
pub fn CorrectedRecording.has_wind(self) -> Bool {
  @peaks.any(peak => peak.readings.any(reading => reading.wind is not none))
}
