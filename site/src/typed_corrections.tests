import ./units { day, hour, minute, second }

// The readings run from 23:00 to 01:00.
const night = Recording { start: 23 * hour, end: 25 * hour, peaks: [], trains: [] }

test "a shift is a whole number of seconds, either way" {
  expect shift(" 90 ", :later, none, " ", night) == :shift(Shift { seconds: 90 })
  expect shift("7200", :earlier, :up, "", night) == :shift(Shift { seconds: -7200, direction: :up })
  expect shift(each("", "0", "-5", "1.5", "a minute"), :later, none, "", night) fails Problem {
    message: "Give a whole number of seconds, such as 90.",
  }

  expect shift("7201", each(Way.all), none, "", night) fails Problem {
    message: "A train's shifts can't total over an hour.",
  }
}

test "a shift's time needs no seconds, has no date, and goes on the nearer day" {
  (text, from) = each(
    ("23:30", 23 * hour + 30 * minute),
    ("0:10:05", day + 10 * minute + 5 * second),
    ("24:10", day + 10 * minute),
    ("20:00", 20 * hour),
  )

  expect shift("1", :later, none, text, night) == :shift(Shift { seconds: 1, from })
  expect shift("1", :later, none, "2027-01-08 {text}", night) fails Problem {
    message: "Give the time without its date.",
  }

  expect shift("1", :later, none, "{text} PM", night) fails Problem {
    message: "Give a time such as 09:14:02.",
  }
}

test "a real time needs its seconds, and is exact even on the minute" {
  expect real_time(:listed(0), "0:10:00", night) == :real_time(:listed(0), day + 10 * minute)
  expect real_time(:listed(0), "23:10:00.5", night)
    == :real_time(:listed(0), 23 * hour + 10 * minute + 500)
  refusal = Problem { message: "A real time needs its seconds, as in 09:14:02." }
  expect real_time(:listed(0), "0:10", night) fails Problem { message: refusal.message }
  expect addition("X", "0:10", none, night, []) fails Problem { message: refusal.message }
}

test "an added train's name is read as in a file" {
  expect addition("\u{3000}のぞみ１号 ", "23:00:00", :up, night, [])
    == :add(Addition { number: 1, name: "のぞみ1号", at: 23 * hour, direction: :up })
  expect addition(each("", " \u{3000}"), "23:00:00", none, night, []) fails Problem {
    message: "Give the train a name.",
  }
}
