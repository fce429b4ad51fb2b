// The Date header's format.
import time
import ./field { Word }

const weekday_names: [Str; 7] = ["Mon", "Tue", "Wed", "Thu", "Fri", "Sat", "Sun"]

// 1 January 1900, which is the first day that RFC 5322 allows.
const min_millis = -2_208_988_800_000

// Writes the local time in a zone that's `offset` minutes east of UTC. Returns none if that isn't
// in the years 1900 to 9999.
pub fn date_words(now: Moment, offset: time.Offset) -> List<Word>? {
  millis = now.ms() + offset * 60_000
  if not (min_millis <= millis <= time.max_millis) { return none }

  local = Moment.from_ms(millis)
  day = time.date(local)
  clock = time.time_of_day(local)
  sign = if offset < 0 { "-" } else { "+" }
  [
    "{weekday_names[day.weekday() - 1]},",
    day.day.zero_pad(2),
    time.month_names[day.month - 1].first_bytes(3),
    "{day.year}",
    "{clock.hour.zero_pad(2)}:{clock.minute.zero_pad(2)}:{clock.second.zero_pad(2)}",
    "{sign}{(offset.abs() / 60).zero_pad(2)}{(offset.abs() % 60).zero_pad(2)}",
  ]
}
