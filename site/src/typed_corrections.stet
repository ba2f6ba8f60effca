// Reads what's typed into the forms for corrections. Names and times are read as they are in a
// train file with no dates.
import ./corrections { Addition, Change, Correction, Seconds, Shift, TrainId }
import ./problem { Problem }
import ./recording { Direction, Recording }
import ./stamps { Stamp }
import ./units { Time, on_nearer_day }
import ./widths { at_usual_width }

pub type Way = later | earlier

// A blank `from` chooses trains whenever they're listed.
pub fn shift(amount: Str, way: Way, direction: Direction?, from: Str, loaded: Recording) -> Change {
  count = amount.trim().parse_digits(10) else 0
  if count == 0 {
    fail Problem { message: "Give a whole number of seconds, such as 90." }
  }

  seconds = Seconds.of(if way == :later { count } else { -count })
    else fail Problem { message: "A train's shifts can't total over an hour." }
  start: Time? = if from.is_blank() { none } else { on_the_clock(undated(from), loaded) }
  :shift(Shift { seconds, direction, from: start })
}

pub fn real_time(train: TrainId, time: Str, loaded: Recording) -> Change {
  :real_time(train, exact(time, loaded))
}

pub fn addition(
  typed_name: Str,
  time: Str,
  direction: Direction?,
  loaded: Recording,
  so_far: [Correction],
) -> Change {
  name = at_usual_width(typed_name)
  if name.is_empty() { fail Problem { message: "Give the train a name." } }
  number = corrections.next_number(so_far)
  :add(Addition { number, name, at: exact(time, loaded), direction })
}

fn exact(text: Str, loaded: Recording) -> Time {
  stamp = undated(text)
  if stamp.is_to_the_minute {
    fail Problem { message: "A real time needs its seconds, as in 09:14:02." }
  }

  on_the_clock(stamp, loaded)
}

fn undated(text: Str) -> Stamp {
  stamp = stamps.parse(text.trim()) else fail Problem { message: "Give a time such as 09:14:02." }
  if stamp.date is not none { fail Problem { message: "Give the time without its date." } }
  stamp
}

fn on_the_clock(stamp: Stamp, loaded: Recording) -> Time {
  on_nearer_day(stamp.after_midnight, loaded.start, loaded.end)
}
