import test_tabs { BrowserTab, css }
import server/scenarios
import ../share/clock { clocks_change_on, minute_of }
import ../share/permission { Crossing, Terms, room_to_be_late }
import ../share/plan { Plan, at, larch_round, march, route_from }
import ./main { play }
import ./walks
import ./scenes/club { Club }
import ./scenes/land { hours }
import ./scenes/mailbox { letters_after }
import ./scenes/users { signed_in }

fn october_night() -> Date { Date.of(2027, 10, 31) else never }

// It takes 49 minutes from midnight, and is approved but not released.
fn night_walk(date: Date, until: Str = "02:30") -> Club {
  route = route_from(:aldby, [:water_meadows])
  club = Club().with_new_walk(Plan { ..larch_round(), date, start: at("00:00"), route })
  club.approve(:water_meadows, hours("00:00", until))
  club
}

// Opens the trailhead at this time on the walk's day, by the club's clock.
fn trailhead_at(club: Club, date: Date, time_of_day: Str) -> BrowserTab {
  scenarios.move_clock((moment_at(date, minute_of(at(time_of_day))) else never) - Clock.now())
  signed_in("lea").open_tab("/walks/{club.id}/trailhead")
}

test "the sheet's last start has the walk over before the clocks change" with scenarios {
  play(() => {
    (date, last) = each((march(28), "00:10"), (october_night(), "00:10"), (march(27), "01:41"))
    club = night_walk(date)
    expect letters_after(() => club.release())[0].sheet[..2] == [
      "00:00 Aldby Green, 12 walkers. Set off by {last}.",
      "00:00–00:49 Water Meadows (Low Garth Farm), to Skel Bridge. Be off by 02:30.",
    ]
  })
}

test "the trailhead counts the time to spare only until the clocks change"
    with scenarios, test_tabs {
  play(() => {
    date = each(march(28), october_night())
    club = night_walk(date)
    club.release()
    tab = trailhead_at(club, date, "00:10")
    expect tab.is_visible("Cleared for 00:00") and tab.has_text(css(".sign"), "up to 10 min late.")
    expect tab.texts(css(".gate-terms")) == ["Be off by 02:30, with 10 min to spare."]
    scenarios.wait(63s)
    expect tab.texts(css(".sign strong")) == ["Too late to set off"]
    expect tab.has_text(css(".sign"), "The last start that the permissions allowed was 00:10.")
  })
}

test "a late start that meets the change of clocks has no time to spare, and can't be committed to"
    with scenarios, test_tabs {
  play(() => {
    club = night_walk(each(march(28), october_night()))
    club.release()
    tab = club.lea.open_tab("/walks/{club.id}/trailhead")
    for _ in 0..2 { tab.click("5 minutes later") }
    expect tab.texts(css(".gate-terms")) == ["Be off by 02:30, with 0 min to spare."]
    expect tab.is_visible("Commit to 00:10")
    tab.click("+15 min")
    expect tab.texts(css(".gate-terms")) == ["Be off by 02:30."] and tab.count(css(".commit")) == 0
    expect tab.has_text(css(".trial"), "The clocks change during this walk.")
  })
}

test "starting now goes by what the clocks show, once they've changed" with scenarios, test_tabs {
  play(() => {
    date = each(march(28), october_night())
    club = night_walk(date, until: "05:00")
    tab = trailhead_at(club, date, "03:10")
    tab.click("Now")
    expect tab.texts(css(".gate-terms")) == ["Be off by 05:00, with 1 h 1 min to spare."]
    tab.click("Commit to 03:10")
    tab.click("Change the start")
    expect signed_in("lea").send(Server.walks.details(club.id)).plan.start == at("03:10")
  })
}

test "the page's rule for a change of clocks agrees with the time zone" {
  for days in 0..30 * 365 {
    date = march(1).plus_days(days) else never
    expect clocks_change_on(date) == not runs_evenly(date, 0, 23 * 60 + 59)
  }

  date = each(march(27), march(28), october_night())
  for start in 0..180 {
    wanted = Plan {
      ..larch_round(),
      date,
      start: time_at(start) else never,
      route: route_from(:aldby, [:water_meadows]),
    }

    expect wanted.meets_clock_change() == not runs_evenly(date, start, wanted.finish())
  }
}

type Year = Int where 2027 <= it <= 2400
type Early = Int where 0 <= it <= 130
type Spare = Int where 0 <= it <= 200

// This goes by the time zone's own data, and tries each minute.
test "on any night, the room to be late lasts just while the group would really be off in time" (
  year: Year,
  start: Early,
  spare: (Spare, Spare),
) {
  route = route_from(:skel_bridge, [:lambing_fields, :tramway])
  date = Date.of(year, each(3, 10), each(18..=31)) else never
  wanted = Plan { ..larch_round(), date, start: time_at(start) else never, pace: :brisk, route }
  if not runs_evenly(date, start, wanted.finish()) { return }  // The server refuses that plan.

  crossings = List.filled_by(2, i => {
    ask = wanted.asks()[i]
    until = ask.leaves + (if i == 0 { spare.0 } else { spare.1 })
    Crossing { ask, answer: :approved(Terms { date, from: 0, until, max_party: 15 }) }
  })

  var room = 0
  while room < min(spare.0, spare.1) and runs_evenly(date, start, wanted.finish() + room + 1) {
    room += 1
  }

  expect room_to_be_late(crossings) == room
}
