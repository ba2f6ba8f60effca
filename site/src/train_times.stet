// Reads a file of the times at which trains pass the site.
import time
import ./meter_log { MeterLog }
import ./recording { Direction, Train }
import ./sheet { Problem, Sheet }
import ./stamps { Stamp }
import ./units { Time, clock, day, hour }

pub data Entry { name: Text, stamp: Stamp, direction: Direction? }

// A train that's timed outside the recording is kept if it's this near, since it may have run late.
const longest_delay = hour

pub fn read(text: Str) -> List<Entry> {
  var rows = Sheet(text, [:train, :time])
  var entries = List<Entry>()
  while rows.next() {
    if rows.cell(:train).is_empty() { fail rows.problem("the train has no name.") }
    entries.push(Entry {
      name: rows.cell(:train),
      stamp: rows.stamp(),
      direction: direction_in(rows),
    })
  }

  if entries.is_empty() { fail Problem { message: "The file lists no trains." } }
  entries
}

fn direction_in(rows: Sheet) -> Direction? {
  match rows.cell(:direction).lower_ascii() {
    "" => none
    "up" | "上り" => :up
    "down" | "下り" => :down
    else => fail rows.unreadable(rows.cell(:direction), "“up” or “down”")
  }
}

// Puts the trains that ran around the time of a recording on its clock. One that's listed twice is
// kept once, or it could supply two passes.
pub fn place(entries: [Entry], log: MeterLog) -> List<Train> {
  dates = Set.of(entries.filter_map(entry => entry.stamp.date))
  if log.date is none and dates.size > 1 {
    fail Problem {
      message: "The trains run on several dates, and the readings don't say which is theirs.",
    }
  }

  var trains = List<Train>()
  var seen = Set<(Text, Time)>()
  for entry in entries {
    at = Time.of(time_of(entry.stamp, log)) else continue
    if distance(at, log) > longest_delay or seen.has((entry.name, at)) { continue }
    seen.add((entry.name, at))
    trains.push(Train { name: entry.name, at, direction: entry.direction })
  }

  if not trains.any(train => distance(train.at, log) == 0) {
    date = if log.date is some(known) { " on {known}" } else { "" }
    fail Problem {
      message: "No train is timed during the readings, which run from {clock(log.start())}{date} to {clock(log.end())}.",
    }
  }

  trains
}

// A time with no date is on whichever of the recording's two days brings it nearer.
fn time_of(stamp: Stamp, log: MeterLog) -> Int {
  at = stamp.after_midnight
  if log.date is some(first) and stamp.date is some(date) {
    return at + time.days_between(first, date) * day
  }

  if distance(at + day, log) < distance(at, log) { at + day } else { at }
}

fn distance(at: Int, log: MeterLog) -> Int { max(max(log.start() - at, at - log.end()), 0) }
