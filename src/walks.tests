import test_tabs { BrowserTab, css }
import server/scenarios
import ../share/plan { at, larch_round, march, round_at, round_on }
import ./main { play }
import ./requests { Approval }
import ./scenes/club { Club, costing, proposed }
import ./scenes/land { hours }
import ./scenes/rounds { cleared_club }
import ./scenes/users { landholder, new_member }

test "a walk's screen has its timetable, its figures and its route on the map"
    with scenarios, test_tabs {
  play(() => {
    (lea, _) = (new_member("lea"), landholder("Gil", [:low_garth]))
    var wanted = larch_round()
    wanted.route.legs[1].rest = 30
    tab = lea.open_tab("/walks/{proposed(lea, wanted: wanted)}")
    expect tab.is_visible("Saturday 13 March 2027 · 12 walkers · led by lea")
    expect tab.texts(css(".legs h3"))
      == ["Coffin Road", "Larch Ride", "Charcoal Track", "Garth Meadows"]
    expect tab.texts(css(".legs time"))
      == ["09:00–09:44", "09:44–10:11", "10:41–11:02", "11:02–11:26"]
    expect tab.is_visible("To Hanging Stone, over Low Garth Farm (Gil)")
    expect tab.is_visible("Then 30 min of rest at Three Larches.")
    expect tab.count(css(".legs p", showing: "Nobody answers for this holding")) == 2
    expect tab.texts(css(".figures dd")) == ["09:00–11:26", "2 h 26 min", "6.4 km", "200 m"]
    expect tab.count(css(".route-line")) == 4
    expect tab.texts(css("[data-stretch=charcoal_track].line-warning text")) == ["3"]
  })
}

test "a leader's walks are listed by day, and apart once their day is over"
    with scenarios, test_tabs {
  play(() => {
    lea = new_member("lea")
    tab = lea.open_tab("/walks")
    expect tab.has_text(css(".empty"), "You have no walks ahead.")
    _ = proposed(lea)
    _ = proposed(lea, wanted: round_on(2), title: "Tuesday stroll")
    tab.reload()
    expect tab.texts(css("[aria-label=Ahead] h3")) == ["Tuesday stroll", "Larch round"]
    expect tab.is_visible("Tuesday 2 March 2027 · 6.4 km from Aldby Green · 12 walkers")

    tab.close()
    scenarios.wait(48h)
    later = lea.open_tab("/walks")
    expect later.texts(css("[aria-label=Ahead] h3")) == ["Larch round"]
    expect later.texts(css(".tiles .badge")) == ["Awaiting landholders", "Day has passed"]
  })
}

test "a walk's row counts its permissions, and not offers or refusals" with scenarios, test_tabs {
  play(() => {
    club = Club()
    club.approve(:coffin_road, hours("08:00", "11:00"))
    club.approve(:larch_ride, hours("14:00", "16:00"))
    club.decline(:charcoal_track, "")
    tab = club.lea.open_tab("/walks")
    expect tab.is_visible("1 of 4 permitted") and tab.is_visible("Needs a change")
  })
}

// The stretches that have the warning beside them.
fn warned(tab: BrowserTab) -> List<Text> {
  warning = "This landholder can't sign in. The secretary can enable them, or name someone else."
  rows = tab.texts(css(".legs li", showing: warning))
  tab.texts(css(".legs h3")).filter(title => rows.any(row => row.contains(title)))
}

test "a walk's screen says when a landholder can't sign in, until they're enabled"
    with scenarios, test_tabs {
  play(() => {
    club = Club()
    tab = each(club.lea, club.sue).open_tab("/walks/{club.id}")
    expect warned(tab).is_empty()
    club.set_disabled("Bea", true)
    expect scenarios.becomes_true(15s, () => warned(tab) == ["Larch Ride", "Charcoal Track"])
    expect club.gil.send(Server.walks.locked_out(club.id)) fails e and e.kind is :not_found
    club.set_disabled("Bea", false)
    expect scenarios.becomes_true(15s, () => warned(tab).is_empty())
  })
}

test "a disabled landholder's answers stand, and only one that lapses gets the warning"
    with scenarios, test_tabs {
  play(() => {
    club = cleared_club()
    match each("approved", "offered", "declined") {
      "offered" => club.approve(:charcoal_track, hours("14:00", "16:00"))
      "declined" => club.decline(:charcoal_track, "Felling")
      else => {}
    }

    was = club.walk()
    club.set_disabled("Bea", true)
    tab = club.lea.open_tab("/walks/{club.id}")
    expect club.walk() == was and warned(tab).is_empty()
    if was.status is not :cleared { return }

    cost = costing([:larch_ride], reopens_release: true)
    club.start_late(20, cost)
    expect scenarios.becomes_true(15s, () => warned(tab) == ["Larch Ride"])
  })
}

// ## At the trailhead

test "the gates have their times, their hours and their notes" with scenarios, test_tabs {
  play(() => {
    club = cleared_club()
    tab = club.lea.open_tab("/walks/{club.id}")
    tab.click("At the trailhead")
    expect tab.is_visible("Cleared for 09:00")
      and tab.has_text(css(".sign"), "a start up to 19 min late.")
    expect tab.texts(css(".terminus")) == ["09:00 Aldby Green", "10:56 Aldby Green"]
    expect tab.texts(css(".gate.open time")) == ["09:00", "09:44", "10:11", "10:32"]
    expect tab.texts(css(".gate-terms")) == [
      "Be off by 11:00, with 1 h 16 min to spare.",
      "Be off by 10:30, with 19 min to spare.",
      "Be off by 12:00, with 1 h 28 min to spare.",
      "Be off by 11:30, with 34 min to spare.",
    ]
    expect tab.texts(css(".gate .note")) == ["The padlock is 4471.", "Lift the latch."]
  })
}

test "trying a late start shows what would lapse, and saves nothing" with scenarios, test_tabs {
  play(() => {
    club = cleared_club()
    tab = club.lea.open_tab("/walks/{club.id}/trailhead")
    tab.click("+15 min")
    expect tab.has_text(css(".trial"), "No permission would lapse. The secretary would have to")
    tab.click("5 minutes later")
    expect tab.texts(css(".gate-state")) == ["Approved", "Would lapse", "Approved", "Approved"]
    expect tab.is_visible("Off at 10:31, but it closes at 10:30.")
      and tab.is_visible("If you start at 09:20")
    tab.click("+60 min")
    expect tab.texts(css(".gate.shut h2")) == ["Larch Ride", "Garth Meadows"]
    expect tab.count(css(".swung")) == 2
    expect tab.texts(css(".gate time")) == ["10:00", "10:44", "11:11", "11:32"]
    tab.click("Keep 09:00")
    expect tab.count(css(".trial")) == 0 and club.walk().plan == larch_round()
  })
}

test "a start that has seconds isn't taken for a late start" with scenarios, test_tabs {
  play(() => {
    lea = new_member("lea")
    id = proposed(lea, wanted: round_at("09:00:30"))
    expect lea.open_tab("/walks/{id}/trailhead").count(css(".trial, .commit")) == 0
  })
}

test "a late start is committed to, and then cleared again" with scenarios, test_tabs {
  play(() => {
    club = cleared_club()
    scenarios.wait(12 * 24h + 25m)
    tab = club.lea.open_tab("/walks/{club.id}/trailhead")
    tab.click("Now")
    tab.click("Commit to 09:25")
    tab.set_network(each(:ok, :lost_reply(1)))
    tab.click("Change the start")
    scenarios.wait(20s)
    expect club.walk().plan.start == at("09:25") and club.permitted() == [true, false, true, true]
    expect tab.is_visible("Not cleared") and tab.count(css(".note")) == 0
    expect tab.texts(css("output")) == ["09:25"] and tab.count(css(".commit")) == 0
    expect tab.texts(css(".gate-state")) == ["Approved", "Asked again", "Approved", "Approved"]

    club.approve(:larch_ride, hours("09:00", "11:00"))
    club.release()
    expect scenarios.becomes_true(15s, () => tab.is_visible("Cleared for 09:25"))
  })
}

test "a late start isn't saved if its cost rose while the leader was being asked"
    with scenarios, test_tabs {
  play(() => {
    club = cleared_club()
    tab = club.lea.open_tab("/walks/{club.id}/trailhead")
    tab.click("+15 min")
    tab.click("Commit to 09:15")
    club.approve(:coffin_road, hours("09:00", "09:50"))
    scenarios.wait(10s)
    tab.click("Change the start")
    expect tab.has_text(css("body"), "Someone has just answered") and club.walk().status is :cleared
    expect tab.texts(css(".gate.shut h2")) == ["Coffin Road"]
  })
}

test "a walk isn't cleared at the trailhead before its release, or once it's canceled"
    with scenarios, test_tabs {
  play(() => {
    club = Club()
    club.approve_all()
    tab = club.lea.open_tab("/walks/{club.id}/trailhead")
    expect tab.is_visible("Not cleared") and tab.count(css(".note")) == 0
    club.cancel()
    expect scenarios.becomes_true(15s, () => tab.count(css(".gate-state", text: "Ended")) == 4)
    expect tab.count(css(".gate.open")) == 0 and not tab.is_visible("+15 min")
  })
}

test "the trailhead says not to set off unless the walk is cleared, and opens only approved gates"
    with scenarios, test_tabs {
  play(() => {
    club = Club()
    club.approve(:coffin_road, hours("08:00", "11:00", gate_note: "The padlock is 4471."))
    tab = club.lea.open_tab("/walks/{club.id}/trailhead")
    expect tab.has_text(css(".sign.stop"), "Awaiting landholders. Don't set off.")
    expect tab.texts(css(".gate.open h2")) == ["Coffin Road"]

    club.approve(:larch_ride, hours("14:00", "16:00"))
    club.decline(:charcoal_track, "Felling")
    tab.reload()
    expect tab.has_text(css(".sign.stop"), "Needs a change. Don't set off.")
    expect tab.texts(css(".gate-state"))
      == ["Approved", "Other terms offered", "Declined", "Waiting"]
    expect tab.texts(css(".gate.open h2")) == ["Coffin Road"] and tab.count(css(".swung")) == 1
    expect tab.count(css(".sign.go")) == 0 and not tab.screen().contains("4471")
  })
}

test "an open trailhead screen stops saying cleared when a landholder withdraws"
    with scenarios, test_tabs {
  play(() => {
    club = cleared_club()
    tab = club.lea.open_tab("/walks/{club.id}/trailhead")
    expect tab.is_visible("Cleared for 09:00")
    club.decline(:larch_ride, "Storm damage")
    expect scenarios.becomes_true(15s, () => tab.is_visible("Not cleared"))
    expect tab.texts(css(".gate.shut h2")) == ["Larch Ride"] and not tab.screen().contains("4471")
  })
}

test "a trailhead screen that has lost its signal stops saying cleared, and keeps the gate notes"
    with scenarios, test_tabs {
  play(() => {
    club = cleared_club()
    tab = club.lea.open_tab("/walks/{club.id}/trailhead")
    tab.set_network(:offline)
    club.decline(:larch_ride, "Storm damage")
    scenarios.wait(1m)
    expect tab.count(css(".sign.go")) == 0
    expect tab.has_text(css(".sign"), "It was cleared for 09:00, but that may have changed.")
    expect tab.texts(css(".gate .note")) == ["The padlock is 4471.", "Lift the latch."]

    tab.set_network(:ok)
    expect scenarios.becomes_true(15s, () => tab.is_visible("Not cleared"))
  })
}

test "a trailhead screen that's left open isn't cleared, and has no notes, once the day is over"
    with scenarios, test_tabs {
  play(() => {
    club = cleared_club()
    scenarios.wait(12 * 24h + 14h + 55m)
    tab = club.lea.open_tab("/walks/{club.id}/trailhead")
    expect tab.is_visible("Too late to set off") and tab.screen().contains("4471")
    scenarios.wait(10m)
    expect tab.has_text(css(".sign.stop"), "Day has passed. Don't set off.")
    expect not tab.screen().contains("4471")
  })
}

test "an open trailhead screen warns once it's too late to set off, and keeps the gates"
    with scenarios, test_tabs {
  play(() => {
    club = cleared_club()
    wait_until(12, "14:00:00")
    eve = club.lea.open_tab("/walks/{club.id}/trailhead")
    expect eve.is_visible("Cleared for 09:00")
    eve.close()

    wait_until(13, "09:19:00")
    tab = club.lea.open_tab("/walks/{club.id}/trailhead")
    wait_until(13, "09:19:58")
    expect tab.is_visible("Cleared for 09:00")
    wait_until(13, "09:20:03")
    expect_too_late(tab, "09:19")

    tab.hide()
    wait_until(13, "14:00:00")
    tab.show()
    scenarios.wait(5s)
    expect_too_late(tab, "09:19")
    expect tab.texts(css(".gate .note")) == ["The padlock is 4471.", "Lift the latch."]
    expect tab.count(css(".gate.open")) == 4 and club.walk().status is :cleared
  })
}

test "the sign is green just while setting off would keep every permission, summer or winter"
    with scenarios, test_tabs {
  set_time_limit(2m)
  play(() => {
    (day, hours_ahead) = each((13, 0), (29, 1))
    (tightest, spare) = (each(0..4), each(0, 70))
    (club, wanted) = (Club(), round_on(day))
    club.change(wanted)
    for i, leaves in ["09:44", "10:11", "10:32", "10:56"] {
      until = at(leaves).plus(1m * (if i == tightest { spare } else { spare + 1 }))
      club.approve(wanted.route.legs[i].stretch, Approval { ..hours("06:00", "20:00"), until })
    }

    club.release()
    last_start = march(day).start_of_day() + 1h * (9 - hours_ahead) + 1m * spare
    for since in [-20h, -8h, 0s, 58s, 60s, 59m, 13h] {
      scenarios.wait(last_start + since - Clock.now())
      tab = club.lea.open_tab("/walks/{club.id}/trailhead")
      if since < 1m {
        expect tab.texts(css(".sign.go strong")) == ["Cleared for 09:00"]
      } else {
        expect_too_late(tab, if spare == 0 { "09:00" } else { "10:10" })
      }

      tab.close()
    }
  })
}

test "having no signal, or no release, comes before being too late" with scenarios, test_tabs {
  play(() => {
    club = cleared_club()
    wait_until(13, "14:00:00")
    tab = club.lea.open_tab("/walks/{club.id}/trailhead")
    tab.set_network(:offline)
    scenarios.wait(1m)
    expect tab.texts(css(".sign strong")) == ["Can't check now"]
    club.take_back()
    tab.set_network(:ok)
    expect scenarios.becomes_true(15s, () => tab.texts(css(".sign strong")) == ["Not cleared"])
  })
}

// Waits until this time in UTC, on a day in March.
fn wait_until(day: Int, time_of_day: Str) {
  until = time.parse("{march(day)}T{time_of_day}Z") else never
  scenarios.wait(until - Clock.now())
}

fn expect_too_late(tab: BrowserTab, last_start: Str) {
  expect tab.texts(css(".sign strong")) == ["Too late to set off"]
  expect tab.has_text(css(".sign"), "The last start that the permissions allowed was {last_start}.")
  expect tab.count(css(".sign.go")) == 0
}

test "a leader who is told all that a late start costs can still back out"
    with scenarios, test_tabs {
  play(() => {
    club = cleared_club()
    tab = club.lea.open_tab("/walks/{club.id}/trailhead")
    tab.click("+60 min")
    tab.click("Commit to 10:00")
    expect tab.has_text(
      css("dialog"),
      "2 permissions would lapse, and have to be given again: Larch Ride and Garth Meadows.",
    )
    expect tab.has_text(css("dialog"), "The secretary would have to release the walk again")
    tab.click("Cancel")
    expect club.walk().plan == larch_round() and club.walk().status is :cleared
  })
}

test "in summer, starting now goes by the club's clock" with scenarios, test_tabs {
  play(() => {
    lea = new_member("lea")
    id = proposed(lea, wanted: round_on(29))
    scenarios.wait(28 * 24h)  // It's 09:00 in UTC, and the clocks have gone forward.
    tab = lea.open_tab("/walks/{id}/trailhead")
    tab.click("Now")
    expect tab.texts(css("output")) == ["10:00"]
  })
}

// ## Without a signal

test "no screen calls a walk cleared while it can't hear the server, whatever is dismissed"
    with scenarios, test_tabs {
  play(() => {
    club = cleared_club()
    (user, address) = each(
      (club.lea, "/walks"),
      (club.lea, "/walks/{club.id}"),
      (club.lea, "/walks/{club.id}/trailhead"),
      (club.sue, "/desk"),
    )

    tab = user.open_tab(address)
    expect says_cleared(tab)
    outage = each(Outage.all)
    match outage {
      :no_signal => tab.set_network(:offline)
      :phone_asleep => {
        tab.hide()
        tab.set_network(:offline)
        scenarios.wait(1h)
        tab.show()
      }
      :server_down => scenarios.kill()
    }

    scenarios.wait(45s)
    if tab.is_visible("Dismiss") { tab.click("Dismiss") }
    expect scenarios.consistently(1m, () => not says_cleared(tab))

    if outage is :server_down { scenarios.start([]) } else { tab.set_network(:ok) }
    expect scenarios.becomes_true(30s, () => says_cleared(tab))
  })
}

type Outage = no_signal | phone_asleep | server_down

// The desk's filter has the word too, which says nothing of a walk.
fn says_cleared(tab: BrowserTab) -> Bool {
  tab.texts(css("h2, strong, .badge")).any(text => text.starts_with("Cleared"))
}
