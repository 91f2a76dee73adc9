// Times of day, which the rules count in minutes since midnight on the club's clock.
import time { Date, TimeOfDay }

pub const zone_name = "Europe/London"
pub const minutes_in_day = 24 * 60

// The clocks skip or repeat this hour, on the last Sunday of March and of October. The page has no
// table of time zones, so src/calendar.tests checks this against the server's.
pub const change_begins = 60
pub const change_ends = 120

pub fn clocks_change_on(date: Date) -> Bool {
  date.month is 3 | 10 and date.day >= 25 and date.weekday() == 7
}

pub fn minute_of(at: TimeOfDay) -> Int { at.hour * 60 + at.minute }

// Returns none for a minute that isn't in the day.
pub fn time_at(minute: Int) -> TimeOfDay? {
  if minute < 0 { none } else { TimeOfDay.of(minute / 60, minute % 60, 0) }
}

// A time after midnight starts again from 00:00.
pub fn clock_text(minute: Int) -> Text {
  "{(minute / 60 % 24).zero_pad(2)}:{(minute % 60).zero_pad(2)}"
}

pub fn span_text(from: Int, until: Int) -> Text { "{clock_text(from)}–{clock_text(until)}" }

pub fn duration_text(minutes: Int) -> Text {
  match (minutes / 60, minutes % 60) {
    (0, rest) => "{rest} min"
    (hours, 0) => "{hours} h"
    (hours, rest) => "{hours} h {rest} min"
  }
}

expect span_text(545, 1445) == "09:05–00:05"
expect [45, 120, 135].map(duration_text) == ["45 min", "2 h", "2 h 15 min"]
expect time_at(1439)?.minute == 59 and time_at(1440) is none and time_at(-1) is none
