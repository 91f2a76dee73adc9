import test_tabs { TabStorageArea, css }
import server/scenarios { anonymous, wait }
import ../share/plan { Plan, at, by_water_meadows, larch_round, march, round_at }
import ./main { play }
import ./walks
import ./scenes/club { Club, costing, proposed }
import ./scenes/land { hours }
import ./scenes/rounds { cleared_club }
import ./scenes/users { signed_in }

test "a landholder is asked about their own stretches, and no others" with scenarios {
  play(() => {
    club = Club()
    asked = club.gil.send(Server.requests.inbox()).map(it => it.request.crossing.ask.stretch)
    expect asked == [:coffin_road, :garth_meadows]
    expect club.gil.send(Server.requests.one(club.id, :larch_ride)) fails e and e.kind is :not_found
    expect club.gil.send(Server.requests.one(club.id, :beck_side)) fails e and e.kind is :not_found
    expect club.lea.send(Server.requests.inbox()).is_empty()
  })
}

test "requests and walks are listed by their day, and then by their time" with scenarios {
  play(() => {
    club = Club()
    _ = proposed(club.lea, wanted: Plan { ..larch_round(), date: march(12), start: at("14:00") })
    _ = proposed(club.lea, wanted: round_at("08:00"))
    asks = club.gil.send(Server.requests.inbox()).map(it => it.request.crossing.ask)
    expect asks.map(ask => (ask.date.day, ask.enters))
      == [(12, 840), (12, 932), (13, 480), (13, 540), (13, 572), (13, 632)]
    plans = club.lea.send(Server.walks.mine()).map(it => it.plan)
    expect plans.map(it => (it.date.day, it.start.hour)) == [(12, 14), (13, 8), (13, 9)]
  })
}

test "nobody else can answer for a landholder" with scenarios {
  play(() => {
    club = Club()
    seen = club.request(:larch_ride)
    for other in [club.lea, club.gil, club.sue] {
      expect other.send(Server.requests.approve(seen, hours("08:00", "18:00"))) fails e
        and e.kind is :not_found
      expect other.send(Server.requests.decline(seen, "")) fails e and e.kind is :not_found
    }

    expect anonymous().send(Server.requests.decline(seen, "")) fails e and e.kind is :signed_out
  })
}

test "a walk is ready once every stretch is approved, until one is taken back" with scenarios {
  play(() => {
    club = Club()
    club.approve(:coffin_road, hours("09:00", "09:44", max_party: 12))
    expect club.walk().gates[0].crossing.is_permitted() and club.walk().status is :asking
    club.approve_all()
    expect club.walk().status is :ready
    club.decline(:larch_ride, "Felling")
    expect club.walk().status is :blocked
  })
}

test "terms that don't fit are only an offer, and backward hours are refused" with scenarios {
  play(() => {
    club = Club()
    club.approve(:coffin_road, hours("09:01", "12:00"))
    club.approve(:larch_ride, hours("08:00", "12:00", max_party: 11))
    expect club.walk().gates[..2].all(gate => gate.crossing.answer is :offered(_))
    expect club.approve(:coffin_road, hours("12:00", each("08:00", "12:00"))) fails e
      and e.message == "The hours have to end after they begin."
  })
}

test "an answer that arrives late can't undo a newer one" with scenarios {
  play(() => {
    club = Club()
    stale = club.request(:coffin_road)
    club.decline(:coffin_road, "Silage")
    expect club.gil.send(Server.requests.approve(stale, hours("08:00", "12:00"))) fails e
      and e.code == "changed_elsewhere"
  })
}

test "an old screen can't overwrite a newer gate note that has the same terms" with scenarios {
  play(() => {
    club = Club()
    club.approve(:coffin_road, hours("08:00", "11:00", gate_note: "1111"))
    stale = club.request(:coffin_road)
    club.approve(:coffin_road, hours("08:00", "11:00", gate_note: "2222"))
    late = Server.requests.approve(stale, hours("08:00", "11:00", gate_note: "1111"))
    expect club.gil.send(late) fails e and e.code == "changed_elsewhere"
    expect club.gil.send(Server.requests.one(club.id, :coffin_road)).gate_note == "2222"
  })
}

test "the longest gate note and the longest reason reach the leader whole" with scenarios {
  play(() => {
    (club, note, reason) = (cleared_club(), "é".repeat(496) + "4471", "é".repeat(300))
    club.approve(:coffin_road, hours("08:00", "11:00", gate_note: note))
    expect club.walk().gates[0].note == note
    club.decline(:coffin_road, reason)
    expect club.walk().gates[0].crossing.answer == :declined(reason)
  })
}

test "once the route leaves their land, a landholder is told so, and learns nothing more"
    with scenarios {
  play(() => {
    club = Club()
    club.approve(:larch_ride, hours("09:00", "10:30"))
    club.change(by_water_meadows())
    told = club.bea.send(Server.requests.inbox())
    expect told.map(it => it.outlook) == [:rerouted, :rerouted]

    club.change(Plan { ..by_water_meadows(), date: march(20) })
    club.approve(:water_meadows, hours("06:00", "20:00"))
    club.release()
    expect club.bea.send(Server.requests.inbox()) == told
    club.cancel()
    expect club.bea.send(Server.requests.inbox()) == told
  })
}

test "a request can't be answered after its day, and leaves the list a month later" with scenarios {
  play(() => {
    club = Club()
    wait(13 * 24h)
    expect club.approve(:coffin_road, hours("08:00", "12:00")) fails e
      and e.message == "The day of this walk has passed."
    expect club.gil.send(Server.requests.inbox()).all(it => it.outlook is :past)
    wait(29 * 24h)
    expect signed_in("Gil").send(Server.requests.inbox()).size == 2
    wait(24h)
    expect signed_in("Gil").send(Server.requests.inbox()).is_empty()
  })
}

// ## Through the page

test "a landholder approves with terms, which the leader sees at once" with scenarios, test_tabs {
  play(() => {
    club = Club()
    (tab, leader) = (club.bea.open_tab("/"), club.lea.open_tab("/walks/{club.id}"))
    expect tab.texts(css("[aria-label='Waiting for you'] h3"))
      == ["Larch Ride, 09:44–10:11", "Charcoal Track, 10:11–10:32"]
    tab.click("Larch Ride, 09:44–10:11")
    expect tab.is_visible("May 12 walkers cross Larch Ride?") and tab.count(css(".route-line")) == 1
    expect tab.is_visible("From Hanging Stone to Three Larches, over Birkrigg Wood.")
    expect ["From", "Until", "Largest party"].map(it => tab.value(it)) == ["09:00", "11:30", "12"]
    tab.type("Until", "11:00")
    tab.type("Largest party", "14")
    tab.type(css("[name=gate_note]"), "The padlock is 4471.")

    // The bar runs from 07:00 to 13:00.
    expect tab.attribute(css(".permitted"), "style") == "left: 33%; width: 33%;"
    expect tab.attribute(css(".group"), "style") == "left: 45%; width: 8%;"
    tab.click("Approve on these terms")
    expect tab.texts(css("[aria-label=Answered] .badge")) == ["Approved"]
    expect scenarios.becomes_true(
      15s,
      () => leader.is_visible("Permitted 09:00–11:00, up to 14 walkers."),
    )
    expect leader.texts(css(".legs .badge")) == ["Waiting", "Approved", "Waiting", "Waiting"]
    expect leader.has_text(css(".verdict"), "Permission for 1 of 4 stretches.")
    expect leader.texts(css(".line-success text")) == ["2"]

    tab.click("Larch Ride, 09:44–10:11")
    expect tab.value(css("[name=gate_note]")) == "The padlock is 4471."
      and tab.value("Until") == "11:00"
  })
}

test "a landholder is warned that terms don't fit, and can decline" with scenarios, test_tabs {
  play(() => {
    club = Club()
    tab = club.gil.open_tab("/land/{club.id}/coffin_road")
    tab.type("Largest party", "8")
    expect tab.has_text(css(".fit"), "12 walkers, but the limit is 8. So this goes to the leader")
    tab.type("From", "09:30")
    tab.click("Widen my terms to fit")
    expect ["From", "Until", "Largest party"].map(it => tab.value(it)) == ["09:00", "11:00", "12"]
    tab.click("No, not this time")
    tab.type(css("[name=reason]"), "The bull is out.")
    tab.click("Decline")

    leader = club.lea.open_tab("/walks/{club.id}")
    expect leader.is_visible("Needs a change") and leader.is_visible("“The bull is out.”")
  })
}

test "a landholder is reminded of what they said, and told why they're asked again"
    with scenarios, test_tabs {
  play(() => {
    club = Club()
    club.approve_all()
    tab = club.bea.open_tab("/land/{club.id}/larch_ride")
    expect tab.texts(css(".verdict"))
      == ["You've permitted 09:00–10:30, up to 20 walkers. The club hasn't confirmed the walk yet."]
    club.start_late(20, costing([:larch_ride]))
    tab.reload()
    expect tab.has_text(css(".verdict"), "the plan changed. Off at 10:31, but it closes at 10:30.")
  })
}

test "a landholder who is asked again starts from their own terms, and not from wider ones"
    with scenarios, test_tabs {
  play(() => {
    club = Club()
    club.approve_all()
    club.start_late(20, costing([:larch_ride]))
    tab = club.bea.open_tab("/land/{club.id}/larch_ride")
    expect ["From", "Until", "Largest party"].map(it => tab.value(it)) == ["09:00", "10:30", "20"]
  })
}

test "a gate note that's half typed isn't kept on the device" with scenarios, test_tabs {
  play(() => {
    club = Club()
    tab = club.gil.open_tab("/land/{club.id}/coffin_road")

    // A reason is kept, which shows that this would find the note.
    field = each("gate_note", "reason")
    if field == "reason" { tab.click("No, not this time") }
    tab.type(css("[name={field}]"), "The padlock is 4471.")
    wait(5s)
    tab.hide()
    var stored = ""
    for area in TabStorageArea.all {
      for key in tab.stored_keys(area) { stored.add(tab.stored(area, key) else "") }
    }

    expect stored.contains("The padlock") == (field == "reason")
  })
}
