import ./units { day, minute }

// The readings run from 02:00 to 03:00.
fn loaded_with(trains: [Train]) -> Recording {
  Recording { start: 2 * hour, end: 3 * hour, peaks: [], trains }
}

fn loaded() -> Recording {
  loaded_with([
    Train { name: "A", at: 2 * hour, direction: :up },
    Train { name: "B", at: 2 * hour + minute, direction: :down, is_to_the_minute: true },
    Train { name: "C", at: 2 * hour + 2 * minute, direction: :up },
    Train { name: "A", at: 2 * hour + 3 * minute },
  ])
}

fn made(changes: [Change]) -> List<Correction> {
  var all = List<Correction>()
  for change in changes {
    all = including(all, Correction { change, reason: "Checked" })
  }

  all
}

fn listing(trains: [Corrected]) -> Text {
  trains.map(it => "{it.train.name} {clock(it.train.at)}").join(", ")
}

fn after(changes: [Change], recording: Recording = loaded()) -> Text {
  roster = Roster(recording, made(changes)) catch problem { return problem.message }
  listing(roster.running)
}

fn shift(seconds: Seconds, direction: Direction? = none, from: Time? = none) -> Change {
  :shift(Shift { seconds, direction, from })
}

fn add(number: Size, name: Str, at: Time) -> Change { :add(Addition { number, name, at }) }

test "shifts add up, and choose trains by their direction and their listed times" {
  expect after([shift(30), shift(-10)]) == "A 02:00:20, B 02:01:20, C 02:02:20, A 02:03:20"
  expect after([shift(70, direction: :up)]) == "B 02:01:00, A 02:01:10, A 02:03:00, C 02:03:10"
  expect after([shift(600), shift(5, from: 2 * hour + 2 * minute)])
    == "A 02:10:00, B 02:11:00, C 02:12:05, A 02:13:05"
  expect after([shift(5, direction: :up, from: 2 * hour + 1)])
    == "A 02:00:00, B 02:01:00, C 02:02:05, A 02:03:00"
}

test "a time to the minute stays so when it's shifted, but not when it's given its real time" {
  b = Train { ..loaded().trains[1], origin: :moved(2 * hour + minute) }
  expect Roster(loaded(), made([shift(-5)])).trains()[1] == Train { ..b, at: b.at - 5 * second }
  expect Roster(loaded(), made([:real_time(:listed(1), b.at + 1)])).trains()[1]
    == Train { ..b, at: b.at + 1, is_to_the_minute: false }
  expect Roster(loaded(), made([shift(-5), shift(5)])).trains() == loaded().trains
}

test "a real time replaces that train's earlier one, and no shift moves it or an added train" {
  changes: List<Change> = [
    shift(1),
    :real_time(:listed(0), 2 * hour + 10 * minute),
    :real_time(:listed(2), 2 * hour + 15 * minute),
    add(1, "X", 2 * hour),
    :real_time(:listed(0), 2 * hour + 20 * minute),
    shift(2),
  ]

  expect after(changes) == "X 02:00:00, B 02:01:03, A 02:03:03, C 02:15:00, A 02:20:00"
  expect made(changes).map(it => it.change) == changes[..1] + changes[2..]
}

test "a cancelled train doesn't run, and an added one takes its corrections when it's removed" {
  all = made([
    add(1, "X", 2 * hour),
    add(2, "Y", 2 * hour),
    :real_time(:added(1), 3 * hour),
    :cancel(:added(1)),
    :cancel(:listed(1)),
  ])

  roster = Roster(loaded(), all)
  expect listing(roster.running) == "A 02:00:00, Y 02:00:00, C 02:02:00, A 02:03:00"
  expect listing(roster.cancelled) == "B 02:01:00, X 03:00:00"
  expect without(all, 0) == [all[1], all[4]]
  expect without(all, 2) == all[..2] + all[3..]
  expect next_number(without(all, 0)) == 3
}

test "two trains can't have one name and time, even if one is cancelled" {
  change = each(
    add(1, "A", 2 * hour + 3 * minute),
    shift(180, direction: :up),
    :real_time(:listed(0), 2 * hour + 3 * minute),
  )

  expect after([:cancel(:listed(each(2, 3))), change])
    == "Two trains would be named A and timed at 02:03:00."
}

test "an older survey that has a train twice still opens, while it has no corrections" {
  twice = loaded_with(List.filled(2, Train { name: "A", at: 2 * hour }))
  expect after([], recording: twice) == "A 02:00:00, A 02:00:00" and count_running(twice, []) == 2
  expect after([shift(1)], recording: twice) == "Two trains would be named A and timed at 02:00:01."
}

test "a train's shifts can total an hour either way, and no more" {
  expect after([shift(3000), shift(600, direction: :down)]).ends_with("B 03:01:00")
  expect after([shift(3600), shift(-7200)]).starts_with("A 01:00:00")
  sign = each(-1, 1)
  too_far = [shift(sign * 3000), shift(sign * 601, direction: :down)]
  expect after(too_far) == "B's shifts would total 3601 s, which is over an hour."
  expect after([Change.real_time(:listed(1), 2 * hour)] + too_far).contains("B 02:00:00")
}

test "a train can't be shifted off the survey's two days" {
  early = loaded_with([Train { name: "A", at: minute }])
  expect after([shift(-60)], recording: early) == "A 00:00:00"
  expect after([shift(-61)], recording: early) == "A would move before the first day's midnight."
  late = loaded_with([Train { name: "A", at: 2 * day - minute }])
  expect after([shift(59)], recording: late) == "A 23:59:59"
  expect after([shift(60)], recording: late) == "A would move past the end of the second day."
}

test "a real time can be an hour outside the readings, and no more" {
  (at, is_allowed) = each((hour - 1, false), (hour, true), (4 * hour, true), (4 * hour + 1, false))
  expect after([each(add(1, "X", at), :real_time(:listed(0), at))])
      .ends_with("is over an hour outside the readings, which run from 02:00:00 to 03:00:00.")
    == not is_allowed
}

test "corrections that name no train, or number two alike, are refused" {
  expect after([each(Change.cancel(:listed(4)), :real_time(:added(1), 2 * hour))])
    == "That train is no longer in the survey."
  expect after([add(1, "X", 2 * hour), add(1, "Y", 2 * hour)]) == "A train is added twice."
}
