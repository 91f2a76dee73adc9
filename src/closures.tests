import tasks
import test_tabs { BrowserTab, css }
import server/scenarios { kill, start, wait }
import ../share/plan { Plan, by_water_meadows, larch_round, march, round_on }
import ./desk
import ./main { play }
import ./planning
import ./requests
import ./scenes/club { Club, all_standing, costing, gate_notes }
import ./scenes/land { close, closures_of, days, hours, lift_one, set_terms, with_terms }
import ./scenes/mailbox {
  asked_to_cross, mail_after, needs_a_change, ready_for_release, stretch_closed,
}
import ./scenes/rounds {
  cleared_all_day, cleared_by_terms, cleared_club, club_with_all_day_terms, club_with_terms,
}
import ./scenes/users { landholder, new_member }

test "a closure stops a cleared walk, and keeps every plan off those days" with scenarios {
  play(() => {
    club = cleared_by_terms()
    sent = mail_after(() => { expect close(club.bea, :larch_ride, days(10, 13)) == 1 })
    kill()
    start([])
    expect sent == ["lea: {stretch_closed}"]
      and club.answers() == "standing closed:Felling standing standing"
    expect club.walk().status is :blocked and gate_notes(club.walk()).is_empty()
    expect club.release() fails e and e.message == "There's no permission for Larch Ride yet."

    unanswerable = "You've closed this stretch on that day, so it can't be answered."
    expect club.approve(:larch_ride, hours("08:00", "12:00")) fails e and e.message == unanswerable
    expect club.decline(:larch_ride, "") fails e and e.message == unanswerable
    expect club.start_late(10) fails e
      and e.message == "Larch Ride is closed on Saturday 13 March 2027."
    for day in [10, 13] {
      expect club.with_new_walk(round_on(day)) fails e
        and e.message.starts_with("Larch Ride is closed on")
    }

    for day in [9, 14] {
      expect club.with_new_walk(round_on(day)).answers() == all_standing
    }

    club.change(larch_round(), title: "Larches")
    club.cancel()
    expect club.walk().title == "Larches" and club.walk().status is :canceled
  })
}

test "a request is asked afresh once no closure covers it" with scenarios {
  play(() => {
    (club, is_by_hand) = (cleared_by_terms(), each(false, true))
    if is_by_hand { club.approve(:larch_ride, hours("08:00", "12:00")) }
    _ = close(club.bea, :larch_ride, days(10, 13))
    expect mail_after(() => _ = close(club.bea, :larch_ride, days(13, 15, reason: " Hauling ")))
      == ["lea: {stretch_closed}"]
    expect club.answers() == "standing closed:Hauling standing standing"

    (index, left) = each((0, "Hauling"), (1, "Felling"))
    expect mail_after(() => lift_one(club.bea, :larch_ride, index: index)).is_empty()
    expect club.answers() == "standing closed:{left} standing standing"
    sent = mail_after(() => lift_one(club.bea, :larch_ride))
    if is_by_hand {
      expect club.answers() == "standing waiting standing standing" and sent.is_empty()
    } else {
      expect club.answers() == all_standing and club.walk().status is :ready
      expect sent == ["admin: {ready_for_release}"]
    }
  })
}

test "a leader hears of a closure on a walk that already needs a change, but not of its lifting"
    with scenarios {
  play(() => {
    club = cleared_all_day()
    expect mail_after(() => club.decline(:coffin_road, "Silage")) == ["lea: {needs_a_change}"]
    expect mail_after(() => _ = close(club.bea, :larch_ride, days(13, 13)))
      == ["lea: {stretch_closed}"]
    expect mail_after(() => lift_one(club.bea, :larch_ride)).is_empty()
    expect club.answers() == "declined standing standing standing"
    expect club.walk().status is :blocked
  })
}

test "a second closure that changes nothing on a walk is mailed too, if it covers its day"
    with scenarios {
  play(() => {
    club = cleared_all_day()
    _ = close(club.bea, :larch_ride, days(13, 13))
    was = club.walk()
    expect mail_after(() => _ = close(club.bea, :larch_ride, days(12, 13)))
      == ["lea: {stretch_closed}"]
    expect mail_after(() => _ = close(club.bea, :larch_ride, days(14, 14))).is_empty()
    expect club.walk() == was
  })
}

test "a leader who closes their own stretch isn't mailed, and lifting it tells just the secretary"
    with scenarios {
  play(() => {
    first = club_with_all_day_terms()
    club = Club { ..first, lea: first.bea }.with_new_walk()
    club.release()
    expect mail_after(() => _ = close(club.bea, :larch_ride, days(13, 13))).is_empty()
    expect club.walk().status is :blocked
    expect mail_after(() => lift_one(club.bea, :larch_ride)) == ["admin: {ready_for_release}"]
  })
}

test "only its landholder closes a stretch, or lifts a closure" with scenarios {
  play(() => {
    club = Club()
    _ = close(club.bea, :larch_ride, days(20, 20))
    lifting = Server.closures.lift(:larch_ride, closures_of(club.lea, :larch_ride)[0].id)
    for other in [club.lea, club.gil, club.sue] {
      expect other.send(Server.closures.walks_at_stake(:larch_ride, days(10, 13))) fails e
        and e.kind is :forbidden
      for call in [Server.closures.add(:larch_ride, days(10, 13), 1), lifting] {
        expect other.send(call) fails e and e.kind is :forbidden
      }
    }

    club.bea.send(lifting)
    expect club.bea.send(lifting) fails e and e.kind is :not_found
  })
}

test "a closure's last day can't be before its first, or past" with scenarios {
  play(() => {
    bea = landholder("Bea", [:birkrigg])
    expect bea.send(Server.closures.add(:larch_ride, days(13, 12), 0)) fails e
      and e.message == "The last day can't be before the first."
    expect bea.send(Server.closures.add(:larch_ride, days(-5, 0), 0)) fails e
      and e.message == "That day has already passed."
    _ = close(bea, :larch_ride, days(-5, 1, reason: each("", "é".repeat(300))))
  })
}

test "a stretch can have 20 closures that aren't over" with scenarios {
  play(() => {
    bea = landholder("Bea", [:birkrigg])
    for last in 1..=20 { _ = close(bea, :larch_ride, days(1, last)) }
    _ = close(bea, :charcoal_track, days(1, 1))
    another = Server.closures.add(:larch_ride, days(1, 30), 0)
    expect bea.send(another) fails e and e.message.contains("up to 20 closures")
    if each(true, false) { lift_one(bea, :larch_ride) } else { wait(15h) }
    expect closures_of(bea, :larch_ride).size == 19
    bea.send(another)
    expect bea.send(another) fails e and e.message.contains("up to 20 closures")
  })
}

test "a change of hands ends terms and closures, and disabling ends only terms" with scenarios {
  play(() => {
    club = cleared_by_terms()
    _ = close(club.bea, :bluebell_bank, days(32, 61))
    _ = close(club.gil, :beck_side, days(32, 61))
    _ = landholder("Ned", [:birkrigg])
    expect club.answers() == "standing waiting waiting standing"
    expect with_terms(club.lea) == [:garth_meadows, :coffin_road]
    expect closures_of(club.lea, :bluebell_bank).is_empty()

    club.set_disabled("Gil", true)
    expect club.answers() == "standing waiting waiting standing"
    expect club.with_new_walk().answers() == "waiting waiting waiting waiting"
    expect closures_of(club.lea, :beck_side).size == 1
  })
}

test "a new landholder's terms apply to what the old one had answered by hand, or closed"
    with scenarios {
  play(() => {
    club = cleared_club()
    if each(true, false) { _ = close(club.bea, :larch_ride, days(13, 13)) }
    club.give(:birkrigg, "Gil")
    set_terms(club.gil, :larch_ride, hours("08:00", "12:00"))
    expect club.answers() == "approved standing waiting approved"
  })
}

test "a closure takes any answer and its note, and neither returns" with scenarios {
  play(() => {
    club = Club()
    match each("waiting", "approved", "offered", "lapsed", "declined") {
      "waiting" => {}
      "approved" => club.approve(:larch_ride, hours("09:00", "12:00", gate_note: "4471"))
      "offered" => club.approve(:larch_ride, hours("14:00", "16:00", gate_note: "4471"))
      "declined" => club.decline(:larch_ride, "No")
      else => {
        club.approve(:larch_ride, hours("09:00", "12:00", gate_note: "4471"))
        club.change(Plan { ..round_on(13), party: 16 }, costing([:larch_ride]))
      }
    }

    stale = club.request(:larch_ride)
    expect mail_after(() => _ = close(club.bea, :larch_ride, days(13, 13)))
      == ["lea: {stretch_closed}"]
    expect club.answers() == "waiting closed:Felling waiting waiting"
    if each(true, false) {
      lift_one(club.bea, :larch_ride)
    } else {
      expect mail_after(() => club.change(round_on(14))) == ["bea: {asked_to_cross}"]
    }

    expect club.answers() == "waiting waiting waiting waiting"
    expect club.bea.send(Server.requests.one(club.id, :larch_ride)).gate_note.is_empty()
    expect club.bea.send(Server.requests.approve(stale, hours("08:00", "12:00"))) fails e
      and e.code == "changed_elsewhere"
  })
}

test "a closure counts and touches just the active walks that cross it on its days" with scenarios {
  play(() => {
    club = cleared_by_terms()
    (past, canceled, rerouted) =
      (club.with_new_walk(round_on(2)), club.with_new_walk(), club.with_new_walk())
    canceled.cancel()
    rerouted.change(by_water_meadows())
    spared = [past, canceled, rerouted, club.with_new_walk(round_on(14))]
    today = club.with_new_walk(round_on(3))
    wait(48h)

    were = spared.map(it => it.walk())
    expect club.bea.send(Server.closures.add(:larch_ride, days(1, 13), each(1, 3))) fails e
      and e.message.contains("Nothing was saved")
    sent = mail_after(() => { expect close(club.bea, :larch_ride, days(1, 13)) == 2 })
    expect sent.size == 2 and today.answers() == club.answers() and today.walk().status is :blocked
    lift_one(club.bea, :larch_ride)
    expect spared.map(it => it.walk()) == were
  })
}

test "a change can't move a walk onto a closure, and is told of each" with scenarios {
  play(() => {
    club = cleared_by_terms()
    _ = close(club.bea, :larch_ride, days(14, 14))
    _ = close(club.gil, :garth_meadows, days(14, 20))
    expect club.change(round_on(14), costing([], reopens_release: true)) fails e
      and e.message == "Larch Ride and Garth Meadows are closed on Sunday 14 March 2027."
    expect club.walk().status is :cleared
  })
}

test "a closure that races a release and a new walk leaves nobody permitted there" with scenarios {
  play(() => {
    club = club_with_terms().with_new_walk()
    releasing = Server.desk.release(club.version())
    proposing = Server.planning.propose(planning.Proposal { title: "Second", plan: larch_round() })
    closing = Server.closures.add(:larch_ride, days(13, 13), 1)
    simulate(only: [], () => {
      statuses = tasks.map_index(3, i => match i {
        0 => club.bea.post_call(closing).status()
        1 => club.lea.post_call(proposing).status()
        else => club.sue.post_call(releasing).status()
      })

      // The second walk either came first, and so changed the count, or was refused.
      expect statuses[..2] == [200, 400] or statuses[..2] == [400, 200]
      expect club.walk().status == if statuses[0] == 200 { :blocked } else { :cleared }
    })
  })
}

// ## Through the page

test "a landholder is told how many walks a closure would stop, and can back out"
    with scenarios, test_tabs {
  play(() => {
    club = cleared_by_terms()
    tab = club.bea.open_tab("/land/larch_ride")
    tab.type("First day", "2027-03-10")
    tab.type("Last day", "2027-03-09")
    tab.type(css("[name=reason]"), "Felling")
    tab.click("Close the stretch")
    expect tab.is_visible("The last day can't be before the first.")
    tab.type("Last day", "2027-03-13")
    tab.click("Close the stretch")
    expect tab.has_text(css("dialog"), "This would stop 1 walk")
    tab.click("Leave it open")
    expect club.walk().status is :cleared and closures_of(club.lea, :larch_ride).is_empty()

    tab.click("Close the stretch")
    tab.set_network(each(:ok, :lost_reply(1)))
    tab.click("Close it")
    wait(45s)
    expect tab.texts(css("[aria-label=Closures] h3")) == ["10 to 13 March 2027"]
    expect tab.value("First day") == ""
    leader = club.lea.open_tab("/walks/{club.id}")
    expect leader.texts(css(".legs .badge")) == ["Approved", "Closed", "Approved", "Approved"]
    expect leader.is_visible("“Felling”") and leader.count(css(".gate-note")) == 0
    expect leader.has_text(css(".verdict"), "A stretch is closed that day")

    tab.visit("/land/{club.id}/larch_ride")
    expect tab.texts(css(".verdict")) == ["Closed on that day, so it can't be answered: “Felling”"]
    expect tab.count(css("form")) == 0
    tab.click("Standing terms and closures for Larch Ride")
    tab.click("Lift the closure for 10 to 13 March 2027")
    expect tab.is_visible("It isn't closed on any day ahead.") and club.walk().status is :ready
  })
}

test "a closure that stops no walk is saved without a question" with scenarios, test_tabs {
  play(() => {
    club = Club()
    _ = close(club.bea, :larch_ride, days(30, 61, reason: "Nesting"))
    tab = club.bea.open_tab("/land/larch_ride")
    for field in ["First day", "Last day"] { tab.type(field, "2027-03-14") }
    tab.click("Close the stretch")
    expect tab.count(css("dialog")) == 0
    tab.click("My land")
    expect tab.texts(css(".closure"))
      == ["Closed 14 March 2027", "Closed 30 March 2027 to 30 April 2027: “Nesting”"]
  })
}

fn marked_closed(tab: BrowserTab) -> List<Stretch> {
  Stretch.all.filter(it => tab.count(css(".closed-line[data-stretch={it.name}]")) == 1)
}

test "a closed stretch is offered a detour, which adds none that's closed"
    with scenarios, test_tabs {
  play(() => {
    (club, tam) = (cleared_by_terms(), landholder("Tam", [:tarn_house]))
    _ = close(club.bea, :larch_ride, days(10, 13))
    is_new = each(false, true)
    tab = if is_new { club.open_planner() } else { club.lea.open_tab("/walks/{club.id}/change") }

    expect tab.texts(css(".legs .badge"))[1] == "Closed" and marked_closed(tab) == [:larch_ride]
    expect tab.texts(css(".obstacle")) == ["Closed 10 to 13 March 2027: “Felling”"]
    expect tab.texts(css(".detour")) == ["Go round by Peat Road and Tarn Gill (38 min longer)"]
    expect tab.has_text(css(".prospect"), "Larch Ride is closed on Saturday 13 March 2027.")

    _ = close(tam, :peat_road, days(13, 13))
    wait(15s)
    expect tab.texts(css(".map-key"))
      == ["Larch Ride and Peat Road are closed on Saturday 13 March 2027."]
    expect tab.has_text(css(".detour"), "Go round by Water Meadows, Drove Lane and Intake Wall")
    tab.click(css(".detour"))
    tab.click(if is_new { "Ask the landholders" } else { "Save the change" })
    expect tab.is_visible("Awaiting landholders")
  })
}

test "the planner's map marks what's closed on the chosen day, and on no other"
    with scenarios, test_tabs {
  play(() => {
    _ = close(landholder("Gil", [:low_garth]), :coffin_road, days(10, 13))
    tab = new_member("lea").open_tab("/plan")
    tab.type("Walkers", each("12", ""))
    for (day, is_closed) in [(9, false), (10, true), (13, true), (14, false)] {
      tab.type("Day", "{march(day)}")
      expect marked_closed(tab).size == if is_closed { 1 } else { 0 }
      expect tab.is_visible("Closed on this day") == is_closed
      expect tab.texts(css(".closure")) == ["Closed 10 to 13 March 2027: “Felling”"]
    }
  })
}

test "the trailhead shuts a closed gate, and offers no late start over it"
    with scenarios, test_tabs {
  play(() => {
    club = cleared_by_terms()
    tab = club.lea.open_tab("/walks/{club.id}/trailhead")
    _ = close(club.bea, :larch_ride, days(10, 13))
    wait(15s)
    expect tab.is_visible("Not cleared") and tab.count(css(".note")) == 0
    for _ in 0..2 { tab.click("5 minutes later") }
    expect tab.texts(css(".gate-state")) == ["Approved", "Closed", "Approved", "Approved"]
    expect tab.texts(css(".shut .gate-terms")) == ["Felling"]
    expect tab.has_text(css(".trial"), "Larch Ride is closed on Saturday 13 March 2027.")
    expect tab.count(css(".commit")) == 0
  })
}

test "a walk that's canceled over a closed stretch has ended, at every gate"
    with scenarios, test_tabs {
  play(() => {
    club = cleared_all_day()
    _ = close(club.bea, :larch_ride, days(13, 13))
    club.cancel()
    tab = club.lea.open_tab("/walks/{club.id}/trailhead")
    expect tab.is_visible("Not cleared")
    expect tab.texts(css(".gate-state")) == ["Ended", "Ended", "Ended", "Ended"]
    expect club.approve(:larch_ride, hours("06:00", "22:00")) fails e
      and e.message == "This walk has been canceled, so it needs no answer."
  })
}
