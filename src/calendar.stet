// The club's clock. A walk's day and times are local to the fells, wherever its leader is.
import time { Date, TimeOfDay }
import tzdata
import ../share/clock { zone_name }

pub fn today(now: Moment) -> Date { local(now).0 }

pub fn local(now: Moment) -> (Date, TimeOfDay) {
  zone = tzdata.load(zone_name) else panic("the club's time zone is in the database")
  here = zone.to_local(now)
  (here.date, here.time)
}

test "in summer, the club's day begins an hour before UTC's" {
  expect "{today(time.parse("2027-06-01T23:30:00Z") else never)}" == "2027-06-02"
  expect "{today(time.parse("2027-01-01T23:30:00Z") else never)}" == "2027-01-01"
}
