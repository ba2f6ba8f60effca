// Reads a file of the times at which trains pass the site.
import time
import ./meter_log { MeterLog }
import ./problem { Problem }
import ./recording { Direction, Train, first_repeat, has_each_once }
import ./sheet { Sheet }
import ./stamps { Stamp }
import ./units { Time, clock, day, hour, minute, on_nearer_day, time_outside }

pub data Entry { name: Text, stamp: Stamp, direction: Direction? }

// A train that's timed outside the recording is kept if it's this near, since it may have run late.
const longest_delay = hour

pub fn read(text: Str) -> List<Entry> {
  // No train's day is guessed in a file that gives others theirs.
  claim if succeeds {
    (every entry in result { entry.stamp.date is none })
      or every entry in result { entry.stamp.date is not none }
  }

  var rows = Sheet(text, required: [:train, :time], optional: [:date, :direction])
  var entries = List<Entry>()
  var first_undated: Problem? = none
  while rows.next() {
    invariant first_undated is not none or every entry in entries { entry.stamp.date is not none }

    name = rows.words(:train)
    if name.is_empty() { fail rows.problem("the train has no name.") }
    stamp = rows.stamp()
    if stamp.date is none and first_undated is none {
      first_undated =
        rows.problem("the train has no date, though others do. Give every row its date.")
    }

    entries.push(Entry { name, stamp, direction: direction_in(rows) })
  }

  if entries.is_empty() { fail Problem { message: "The file lists no trains." } }
  if first_undated is some(problem) and entries.any(entry => entry.stamp.date is not none) {
    fail problem
  }

  // A spreadsheet may write 9:01 as 09:01:00. Times that were measured wouldn't all end that way.
  if entries.all(entry => entry.stamp.after_midnight % minute == 0) {
    for edit entry in entries { entry.stamp.is_to_the_minute = true }
  }

  entries
}

fn direction_in(rows: Sheet) -> Direction? {
  match rows.words(:direction).lower_ascii() {
    "" => none
    "up" | "上り" => :up
    "down" | "下り" => :down
    else => fail rows.unreadable(rows.cell(:direction), "“up” or “down”")
  }
}

// Whether a stamp may stand for that time on the recording's clock.
spec fn may_mean(stamp: Stamp, at: Time, log: MeterLog) -> Bool {
  if log.date is some(first) and stamp.date is some(date) {
    return at == stamp.after_midnight + time.days_between(first, date) * day
  }

  at % day == stamp.after_midnight % day
}

spec fn stands_for(train: Train, entry: Entry, log: MeterLog) -> Bool {
  train.name == entry.name and may_mean(entry.stamp, train.at, log)
}

spec fn is_copied_from(train: Train, entry: Entry, log: MeterLog) -> Bool {
  stands_for(train, entry, log)
    and train.direction == entry.direction
    and train.is_to_the_minute == entry.stamp.is_to_the_minute
}

// Puts the trains that ran around the time of a recording on its clock.
pub fn place(entries: [Entry], log: MeterLog) -> List<Train> {
  // No train is listed twice, or it could supply two passes.
  claim if succeeds { has_each_once(result) }

  // Each row that's kept is a train of its own, or an overlap could be hidden.
  claim if succeeds {
    result.size == entries.count(entry => place_one(entry, log) is not none)
  }

  // No train within an hour of the recording is dropped or put on the wrong day, and none is made
  // up.
  claim if succeeds {
    every entry in entries {
      every at: Time {
        if may_mean(entry.stamp, at, log) and log.start() - hour <= at <= log.end() + hour {
          any train in result {
            stands_for(train, entry, log) and distance(train.at, log) <= distance(at, log)
          }
        }
      }
    }
  }

  claim if succeeds {
    every train in result {
      any entry in entries { is_copied_from(train, entry, log) }
    }
  }

  dates = Set.of(entries.filter_map(entry => entry.stamp.date))
  if log.date is none and dates.size > 1 {
    fail Problem {
      message: "The trains run on several dates, and the readings don't say which is theirs.",
    }
  }

  listed = entries.filter_map(entry => place_one(entry, log))
  if first_repeat(listed) is some(train) {
    fail Problem {
      message: "{train.name} is listed more than once at {clock(train.at)}. Delete one row, or give each its own name.",
    }
  }

  if not listed.any(train => train.may_pass_between(log.start(), log.end())) {
    date = if log.date is some(known) { " on {known}" } else { "" }
    fail Problem {
      message: "No train is timed during the readings, which run from {clock(log.start())}{date} to {clock(log.end())}.",
    }
  }

  listed
}

fn place_one(entry: Entry, log: MeterLog) -> Train? {
  claim if result is some(train) { is_copied_from(train, entry, log) }

  claim every at: Time {
    if may_mean(entry.stamp, at, log) and log.start() - hour <= at <= log.end() + hour {
      result is some(train) and distance(train.at, log) <= distance(at, log)
    }
  }

  at = try Time.of(time_of(entry.stamp, log))
  if distance(at, log) > longest_delay { return none }
  Train {
    name: entry.name,
    at,
    direction: entry.direction,
    is_to_the_minute: entry.stamp.is_to_the_minute,
  }
}

// The names that two or more trains have, each once.
pub fn shared_names(trains: [Train]) -> List<Text> {
  var counts = Map<Text, Int>()
  for train in trains { counts.get_or_insert(train.name, 0) += 1 }
  counts.keys().filter(name => counts[name] > 1)
}

fn time_of(stamp: Stamp, log: MeterLog) -> Int {
  at = stamp.after_midnight
  if log.date is some(first) and stamp.date is some(date) {
    return at + time.days_between(first, date) * day
  }

  on_nearer_day(at, log.start(), log.end())
}

fn distance(at: Int, log: MeterLog) -> Int {
  claim (result == 0) == (log.start() <= at <= log.end())

  time_outside(at, log.start(), log.end())
}
