// Compares corrections with a plain model, which is written from README.md's rules.
import ./corrections { Addition, Change, Shift, TrainId }
import ./fixtures { peak_from, recording_of }
import ./recording { Direction, Train, first_repeat }
import ./units { Time, second }

// Times are on a grid of 20 seconds, so that trains often tie, clash and change places.
type Slot = Int where 0 <= it <= 12
type Pick = Size where it <= 5

data Listing { slot: Slot, is_named_a: Bool, direction: Direction?, is_to_the_minute: Bool }
type Listings = List<Listing> where it.size <= 5

type Step =
  | shift(slots: Slot, is_earlier: Bool, is_long: Bool, direction: Direction?, from: Slot?)
  | real_time(train: Pick, at: Slot)
  | add(is_named_a: Bool, at: Slot)
  | cancel(train: Pick)
  | remove(correction: Pick)
  | accept(peak: Pick)
  | reject(peak: Pick, reason: Reason)
  | rematch(peak: Pick, train: Pick?)
  | trim(peak: Pick)

type Steps = List<Step> where it.size <= 30

fn time_at(slot: Slot) -> Time { (200 + 20 * slot) * second }

data ModelTrain { id: TrainId, name: Text, at: Int, is_rough: Bool, runs: Bool = true }

// It's none if the corrections have to be refused.
fn model_trains(listed: [Train], changes: [Change]) -> List<ModelTrain>? {
  var trains = List<ModelTrain>(), totals = List.filled(listed.size, 0)
  for change in changes {
    :shift(shift) = change else continue
    for i, train in listed {
      is_its_way = shift.direction is none or shift.direction == train.direction
      if is_its_way and train.at >= (shift.from else 0) { totals[i] += shift.seconds }
    }
  }

  for i, train in listed {
    at = train.at + totals[i] * 1000
    trains.push(ModelTrain {
      id: :listed(i),
      name: train.name,
      at,
      is_rough: train.is_to_the_minute,
    })
  }

  for change in changes {
    if change is :add(it) {
      trains.push(ModelTrain { id: :added(it.number), name: it.name, at: it.at, is_rough: false })
    }

    for i in 0..trains.size {
      if change == :cancel(trains[i].id) { trains[i].runs = false }
      if change is :real_time(id, at) and id == trains[i].id {
        (trains[i].at, trains[i].is_rough) = (at, false)
        if i < totals.size { totals[i] = 0 }
      }
    }
  }

  if totals.any(total => total.abs() > 3600) or trains.any(train => train.at < 0) { return none }
  if Set.of(trains.map(train => (train.name, train.at))).size < trains.size { return none }
  trains.filter(train => train.runs).sorted_by(train => train.at)
}

fn model_likely(trains: [ModelTrain], at: Time) -> TrainId? {
  for apart in 0..=60 {
    for train in trains {
      last = train.at + if train.is_rough { 59_999 } else { 0 }
      if train.at - apart * 1000 <= at <= last + apart * 1000 { return train.id }
    }
  }

  none
}

// Makes the change in the review and in the model, which have to agree.
fn compare_correcting(edit review: Review, loaded: Recording, proposed: List<Correction>) {
  before = copy review
  was = model_trains(loaded.trains, before.corrections.map(it => it.change)) else panic("allowed")
  expected = model_trains(loaded.trains, proposed.map(it => it.change))
  effect = review.correct(loaded, proposed) catch _ {
    expect expected is none and review == before
    return
  }

  now = expected else panic("this should have been refused")
  expect review.corrections == proposed and review.rule == before.rule
  expect Roster(loaded, proposed).running.map(it => {
    ModelTrain {
      id: it.id,
      name: it.train.name,
      at: it.train.at,
      is_rough: it.train.is_to_the_minute,
    }
  }) == now

  var rematched = 0, reopened = 0
  for i, earlier in before.decisions {
    had = earlier.train.map(train => was[train].id)
    is_by_hand = had != model_likely(was, loaded.peaks[i].at)
    is_gone = had is not none and not now.any(train => train.id == had)
    has = if is_by_hand and not is_gone { had } else { model_likely(now, loaded.peaks[i].at) }
    reopens = has != had
      and (earlier.verdict == :accepted
        or (earlier.verdict is :rejected(it)
          and ["No train", "Same train again", "Overlapping trains"].has(it.reason.label)))

    later = review.decisions[i]
    expect later.train.map(train => now[train].id) == has and later.trim == earlier.trim
    expect later.verdict == if reopens { :waiting } else { earlier.verdict }
    if has != had { rematched += 1 }
    if reopens { reopened += 1 }
  }

  expect effect == Effect { rematched, reopened }
}

fn take_step(edit review: Review, loaded: Recording, step: Step) {
  running = Roster(loaded, review.corrections).running
  change: Change = match step {
    :shift(slots, is_earlier, is_long, direction, from) => :shift(Shift {
      seconds: (if is_earlier { -20 } else { 20 }) * (slots + if is_long { 85 } else { 0 }),
      direction,
      from: from.map(slot => time_at(slot)),
    })
    :real_time(train, at) => :real_time((running.get(train) else return).id, time_at(at))
    :add(is_named_a, at) => :add(Addition {
      number: corrections.next_number(review.corrections),
      name: if is_named_a { "A" } else { "X" },
      at: time_at(at),
    })
    :cancel(train) => :cancel((running.get(train) else return).id)
    :remove(position) => {
      if position >= review.corrections.size { return }
      return compare_correcting(
        edit review,
        loaded,
        corrections.without(review.corrections, position),
      )
    }
    :accept(peak) => return review.accept_instead(peak) catch _ { return }
    :reject(peak, reason) => return review.reject(peak, Rejection { reason, note: "Heard" })
    :rematch(peak, train) => {
      if train is some(position) and position >= running.size { return }
      return review.rematch(peak, train)
    }
    :trim(peak) => return review.trim(peak, Trim { first: 1, last: 1 })
  }

  proposed = corrections.including(review.corrections, Correction { change, reason: "Checked" })
  compare_correcting(edit review, loaded, proposed)
}

test "corrections do to the trains and the peaks what a plain model does" (
  listings: Listings,
  steps: Steps,
) {
  trains = List.filled_by(listings.size, i => Train {
    name: if listings[i].is_named_a { "A" } else { "Train {i}" },
    at: time_at(listings[i].slot),
    direction: listings[i].direction,
    is_to_the_minute: listings[i].is_to_the_minute,
  })

  // Loading refuses such a file.
  if first_repeat(trains) is not none { return }
  peaks = [140, 210, 240, 300, 390, 500].map(top => peak_from(top - 1, [60.0, 70.0, 60.0]))
  loaded = recording_of(peaks, trains.sorted_by(train => train.at))
  var review = Review(loaded, Rule {})
  for peak in 0..peaks.size { take_step(edit review, loaded, :accept(peak)) }
  for step in steps {
    take_step(edit review, loaded, step)
    expect review.fits_loaded(loaded)
  }
}
