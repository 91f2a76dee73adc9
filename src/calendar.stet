// The club's clock. A walk's day and times are local to the fells, wherever its leader is.
import time { Date, TimeOfDay }
import tzdata
import zone { LocalTime, Zone }
import ../share/clock { time_at, zone_name }

pub fn today(now: Moment) -> Date { local(now).0 }

pub fn local(now: Moment) -> (Date, TimeOfDay) {
  here = club_zone().to_local(now)
  (here.date, here.time)
}

// Whether the clocks show each of these minutes of the day just once, as a timetable assumes.
pub fn runs_evenly(date: Date, from: Int, until: Int) -> Bool {
  first = moment_at(date, from) else return false
  last = moment_at(date, until) else return false
  last - first == 1m * (until - from)
}

// Returns none for a minute that the clocks skip or repeat.
fn moment_at(date: Date, minute: Int) -> Moment? {
  found = club_zone().to_moment(LocalTime { date, time: try time_at(minute) })
  if found is :unique(moment) { moment } else { none }
}

fn club_zone() -> Zone {
  tzdata.load(zone_name) else panic("the club's time zone is in the database")
}

test "in summer, the club's day begins an hour before UTC's" {
  expect "{today(time.parse("2027-06-01T23:30:00Z") else never)}" == "2027-06-02"
  expect "{today(time.parse("2027-01-01T23:30:00Z") else never)}" == "2027-01-01"
}
