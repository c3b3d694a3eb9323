// Processions keep Taiwan's time, wherever the server or a phone thinks that it is.
import time

const utc_offset = 8h  // all year round

pub fn date(at: Moment) -> time.Date { time.date(at + utc_offset) }

pub fn moment(day: time.Date, of_day: time.TimeOfDay) -> Moment { day.at(of_day) - utc_offset }

// Such as "09:05", or "00:05 on 2 March" if that isn't on `day`.
pub fn clock_text(at: Moment, day: time.Date) -> Text {
  (actual, of_day) = (date(at), time.time_of_day(at + utc_offset))
  clock = "{of_day.hour.zero_pad(2)}:{of_day.minute.zero_pad(2)}"
  if actual == day { return clock }
  year = if actual.year == day.year { "" } else { " {actual.year}" }
  "{clock} on {actual.day} {time.month_names[actual.month - 1]}{year}"
}

test "a time is Taiwan's, with no seconds, and has its date if that's another day" {
  (utc, text) = each(
    ("2027-12-30T16:00:00Z", "00:00"),
    ("2027-12-31T05:07:59.999Z", "13:07"),
    ("2027-12-31T15:59:59Z", "23:59"),
    ("2027-12-30T15:59:59Z", "23:59 on 30 December"),
    ("2027-12-31T16:05:00Z", "00:05 on 1 January 2028"),
  )

  at = time.parse(utc) else panic("not a time")
  expect clock_text(at, time.Date { year: 2027, month: 12, day: 31 }) == text
}
