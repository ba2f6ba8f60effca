// A made-up morning beside the line, with one of each kind of trouble that a real one has.
import random
import ./recording { Direction, Reading, Train, has_each_once }
import ./units { Decibels, MetersPerSecond, clock, clock_with_tenths, hour, minute, second }

pub const site = "Sample: Kakegawa, 25 m"

const start = 9 * hour
const step = 200
const reading_count = 90 * minute / step

// Times are in minutes and seconds after the start. `late` is in seconds.
data Service { name: Text, direction: Direction, at: (Int, Int), level: F64, late: Int = 0 }

const services: List<Service> = [
  Service { name: "Nozomi 213", direction: :down, at: (1, 12), level: 72.4, late: 1 },
  Service { name: "Hikari 634", direction: :up, at: (4, 20), level: 69.8 },
  Service { name: "Nozomi 15", direction: :down, at: (7, 5), level: 73.1, late: -1 },
  Service { name: "Kodama 704", direction: :up, at: (10, 30), level: 65.2, late: 2 },
  Service { name: "Nozomi 206", direction: :up, at: (13, 20), level: 70.9 },
  Service { name: "Nozomi 317", direction: :down, at: (13, 26), level: 73.0 },
  Service { name: "Nozomi 74", direction: :up, at: (16, 40), level: 70.3 },
  Service { name: "Hikari 503", direction: :down, at: (19, 15), level: 72.0, late: 3 },
  Service { name: "Nozomi 208", direction: :up, at: (22, 2), level: 69.5 },
  Service { name: "Kodama 709", direction: :down, at: (24, 50), level: 66.9 },
  Service { name: "Nozomi 17", direction: :down, at: (28, 0), level: 73.8, late: 95 },
  Service { name: "Nozomi 76", direction: :up, at: (32, 35), level: 70.6 },
  Service { name: "Nozomi 215", direction: :down, at: (35, 10), level: 72.7, late: -2 },
  Service { name: "Kodama 706", direction: :up, at: (38, 0), level: 52.2 },
  Service { name: "Nozomi 210", direction: :up, at: (40, 45), level: 71.1 },
  Service { name: "Nozomi 321", direction: :down, at: (43, 30), level: 74.2, late: 2 },
  Service { name: "Hikari 636", direction: :up, at: (46, 18), level: 69.1 },
  Service { name: "Nozomi 19", direction: :down, at: (49, 0), level: 72.9 },
  Service { name: "Nozomi 78", direction: :up, at: (51, 44), level: 70.0, late: 4 },
  Service { name: "Doctor Yellow", direction: :down, at: (54, 30), level: 71.6 },
  Service { name: "Nozomi 212", direction: :up, at: (57, 12), level: 70.8 },
  Service { name: "Nozomi 217", direction: :down, at: (60, 5), level: 73.4 },
  Service { name: "Kodama 708", direction: :up, at: (63, 20), level: 64.7, late: 1 },
  Service { name: "Hikari 635", direction: :down, at: (66, 0), level: 71.8 },
  Service { name: "Nozomi 2", direction: :up, at: (68, 48), level: 70.4, late: -1 },
  Service { name: "Nozomi 21", direction: :down, at: (71, 30), level: 74.9 },
  Service { name: "Nozomi 214", direction: :up, at: (74, 25), level: 69.9 },
  Service { name: "Kodama 711", direction: :down, at: (77, 10), level: 67.3, late: 2 },
  Service { name: "Nozomi 80", direction: :up, at: (80, 0), level: 71.2 },
  Service { name: "Nozomi 219", direction: :down, at: (82, 40), level: 72.6 },
  Service { name: "Hikari 638", direction: :up, at: (85, 30), level: 69.4 },
  Service { name: "Nozomi 23", direction: :down, at: (88, 5), level: 73.3, late: 1 },
]

// A sound stays near its loudest for `hold` seconds on each side, and then fades by `fade` dB a
// second.
table Source | hold: F64 | fade: F64 {
  train      | 2.2       | 4.2
  truck      | 0.0       | 1.7
  caw        | 0.0       | 60.0
  gust       | 1.0       | 2.4
}

data Intruder { source: Source, at: (Int, Int), level: F64 }

const intruders: List<Intruder> = [
  Intruder { source: :truck, at: (2, 50), level: 63.5 },
  Intruder { source: :caw, at: (7, 10), level: 78.6 },
  Intruder { source: :caw, at: (8, 55), level: 71.0 },
  Intruder { source: :truck, at: (16, 2), level: 66.0 },
  Intruder { source: :gust, at: (22, 4), level: 58.0 },
  Intruder { source: :gust, at: (26, 20), level: 59.5 },
  Intruder { source: :truck, at: (44, 55), level: 61.8 },
  Intruder { source: :caw, at: (58, 40), level: 74.4 },
  Intruder { source: :truck, at: (78, 35), level: 64.9 },
]

// The meter loses three seconds as Hikari 636 goes by.
const dropout = (46, 17)

fn time_of(at: (Int, Int)) -> Int { start + at.0 * minute + at.1 * second }

const timetable: List<Train> =
  services.map(it => Train { name: it.name, at: time_of(it.at), direction: it.direction })

const is_in_order: Bool = goes_forward(timetable)

fn goes_forward(listed: [Train]) -> Bool {
  claim result == every i in 1..listed.size { listed[i - 1].at < listed[i].at }

  for i in 1..listed.size {
    if listed[i - 1].at >= listed[i].at { return false }
  }

  true
}

pub fn trains() -> List<Train> {
  claim has_each_once(result)

  prove is_in_order
  timetable
}

pub fn readings() -> List<Reading> {
  var rng = random.new(1964)
  var found = List<Reading>()
  var flutter = 0.0, breeze = 0.0
  for i, energy in energies() {
    at = start + i * step
    flutter = 0.85 * flutter + 0.5 * (rng.float() - 0.5)
    breeze = 0.98 * breeze + 0.2 * (rng.float() - 0.5)
    if time_of(dropout) <= at < time_of(dropout) + 3 * second { continue }
    level = Decibels.units(tenths(10.0 * energy.log10() + flutter))
    found.push(Reading { at, level, wind: MetersPerSecond.units(tenths(wind_at(at) + breeze)) })
  }

  found
}

pub fn trains_file() -> Text {
  rows = trains().map(train => "{train.name},{clock(train.at)},{train.direction?.name else ""}\n")
  "train,time,direction\n{rows.join("")}"
}

pub fn readings_file() -> Text {
  rows = readings().map(it => "{clock_with_tenths(it.at)},{it.level},{it.wind?.text() else ""}\n")
  "time,level,wind\n{rows.join("")}"
}

fn tenths(value: F64) -> Int { (value * 10.0).round().to_int_clamped(0, 1000) }

fn seconds_between(from: Int, to: Int) -> F64 { F64(to - from) / F64(second) }

fn wind_at(at: Int) -> F64 {
  var speed = 2.2 + 0.6 * (seconds_between(start, at) / 410.0).sin()
  for intruder in intruders {
    if intruder.source != :gust { continue }
    away = seconds_between(time_of(intruder.at), at) / 4.0
    speed += 5.4 / (1.0 + away * away)
  }

  speed
}

// The sound energy at each reading, which is the background's and that of all that's going by.
fn energies() -> List<F64> {
  var total = List.filled_by(reading_count, i => 10.0.pow(4.5 + 0.12 * (F64(i) / 2300.0).sin()))
  for service in services {
    add_sound(edit total, :train, time_of(service.at) + service.late * second, service.level)
  }

  for intruder in intruders {
    calls = if intruder.source == :caw { 3 } else { 1 }
    for call in 0..calls {
      add_sound(
        edit total,
        intruder.source,
        time_of(intruder.at) + call * second,
        intruder.level - 1.5 * F64(call),
      )
    }
  }

  total
}

fn add_sound(edit total: List<F64>, source: Source, at: Int, level: F64) {
  middle = (at - start) / step
  reach = 25 * second / step
  for i in max(middle - reach, 0)..min(middle + reach, total.size) {
    away = seconds_between(at, start + i * step).abs()
    drop = source.fade * (max(away - source.hold, 0.0).hypot(0.8) - 0.8) + 0.03 * away * away
    total[i] += 10.0.pow((level - drop) / 10.0)
  }
}
