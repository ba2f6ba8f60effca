// Reads times as meters and timetables write them.
import time
import ./units { day, hour, minute, second }

// A timetable may write ten past one at night as 25:10, so `after_midnight` can be over a day.
pub data Stamp { date: time.Date?, after_midnight: Int, is_to_the_minute: Bool }
  where 0 <= after_midnight < 2 * day

// Reads 9:14, 09:14:02 or 09:14:02.5, which may follow a date such as 2026-11-12 or 2026/11/12. The
// time is the site's own, so the only zone that it may name is Japan's.
pub fn parse(text: Str) -> Stamp? {
  local = text.strip_suffix("+09:00") else text
  (first, rest) = local.cut(if local.has('T') { 'T' } else { ' ' })
  date: time.Date? = if rest is none { none } else { try parse_date(first) }
  clock = if rest is some(written) { written.trim() } else { first }
  is_to_the_minute = clock.bytes.count(byte => byte == ':') == 1
  Stamp { date, after_midnight: try parse_clock(clock), is_to_the_minute }
}

// Whether it's a date that can be read, alone or before a time.
pub fn has_date(text: Str) -> Bool {
  parse_date(text) is not none or parse(text)?.date is not none
}

fn parse_date(text: Str) -> time.Date? {
  [year, month, day_of_month] =
    text.split(if text.has('/') { '/' } else { '-' }).list() else return none
  if year.size != 4 { return none }
  time.Date.of(try year.parse_digits(10), try below(13, month), try below(32, day_of_month))
}

fn parse_clock(text: Str) -> Int? {
  (hours, some(rest)) = text.cut(':') else return none
  (minutes, seconds) = rest.cut(':')
  (whole, fraction) = (seconds else "0").cut('.')
  (try below(48, hours)) * hour
    + (try below(60, minutes)) * minute
    + (try below(60, whole)) * second
    + (try milliseconds(fraction else "0"))
}

fn below(limit: Int, digits: Str) -> Int? {
  number = try digits.parse_digits(10)
  if number < limit { number } else { none }
}

fn milliseconds(fraction: Str) -> Int? {
  if fraction.is_empty() or not fraction.bytes.all(byte => byte.is_digit()) { return none }
  fraction.pad_end(3, '0').first_bytes(3).parse_digits(10)
}

expect parse("9:14")?.after_midnight == 33_240_000
expect parse("09:14:02.5")?.after_midnight == 33_242_500
expect parse("25:10:00.012345")?.after_midnight == 90_600_012
expect parse("2026/1/2 9:14:00") == parse("2026-01-02T09:14:00+09:00")
expect parse("2026/1/2 9:14") == parse("2026-01-02T09:14+09:00")
expect parse("2026/1/2 9:14")?.after_midnight == parse("2026-01-02T09:14:00+09:00")?.after_midnight
expect parse("9:14")?.is_to_the_minute == true and parse("9:14:00")?.is_to_the_minute == false
expect parse("2026/1/2 9:14")?.date == time.Date.of(2026, 1, 2)

test "what isn't plainly a time is refused" {
  text = each(
    "",
    "914",
    "9:60",
    "48:00",
    "9:14:60",
    "9:14 PM",
    "14:02.5",
    "-1:00",
    "9:14:02.",
    "1/2/26 9:14",
    "2026-02-30 9:14",
    "2026-01-02T00:14:00Z",
  )
  expect parse(text) is none
}
