import tasks
import test_tabs { TabStorageArea, css }
import server/scenarios { anonymous, kill, start }
import ../share/plan { Plan, by_water_meadows, larch_round, march, round_at, round_on, route_from }
import ../share/posting { posting_of }
import ./main { play }
import ./people
import ./postings
import ./requests
import ./scenes/club { Club, all_standing, costing, gate_notes }
import ./scenes/land { hours, own_terms, set_terms, with_terms }
import ./scenes/mailbox {
  asked_to_cross, look_again, mail_after, not_coming, now_cleared, ready_for_release,
  released_on_terms,
}
import ./scenes/rounds {
  cleared_all_day, cleared_by_terms, club_with_terms, set_farm_terms, set_wood_terms,
}
import ./scenes/users { id_of, landholder, new_member, signed_in }

test "a landholder sets, changes and removes terms, whose hours and party every member sees"
    with scenarios {
  play(() => {
    (lea, gil, note) = (new_member("lea"), landholder("Gil", [:low_garth]), "é".repeat(500))
    set_terms(gil, :coffin_road, hours("06:00", "20:00", max_party: 99))
    set_terms(gil, :coffin_road, hours("08:00", "12:00", gate_note: note))
    kill()
    start([])
    expect posting_of(lea.send(Server.postings.list()), :coffin_road).terms
      == StandingTerms { from: 480, until: 720, max_party: 15 }
    expect with_terms(lea) == [:coffin_road]
      and own_terms(gil, :coffin_road).value.gate_note == note
    expect anonymous().send(Server.postings.list()) fails e and e.kind is :signed_out

    gil.send(Server.standing.remove(own_terms(gil, :coffin_road)))
    expect with_terms(lea).is_empty() and own_terms(gil, :coffin_road).value.gate_note.is_empty()
  })
}

test "nobody else can read, set or remove a stretch's terms" with scenarios {
  play(() => {
    club = Club()
    set_wood_terms(club.bea)
    seen = own_terms(club.bea, :larch_ride)
    for other in [club.lea, club.gil, club.sue] {
      expect own_terms(other, :larch_ride) fails e and e.kind is :forbidden
      expect other.send(Server.standing.save(seen, hours("08:00", "18:00"))) fails e
        and e.kind is :forbidden
      expect other.send(Server.standing.remove(seen)) fails e and e.kind is :forbidden
    }
  })
}

test "backward hours are refused, and an old screen can't undo newer terms" with scenarios {
  play(() => {
    gil = landholder("Gil", [:low_garth])
    expect set_terms(gil, :coffin_road, hours("12:00", each("08:00", "12:00"))) fails e
      and e.message == "The hours have to end after they begin."
    set_farm_terms(gil)
    stale = own_terms(gil, :coffin_road)
    set_terms(gil, :coffin_road, hours("08:00", "12:00", gate_note: "The padlock is 9902."))
    for late in [
      Server.standing.save(stale, hours("08:00", "12:00")),
      Server.standing.remove(stale),
    ] {
      expect gil.send(late) fails e and e.code == "changed_elsewhere"
    }
  })
}

test "terms end for good when the land changes hands, or its holder is disabled" with scenarios {
  play(() => {
    club = Club()
    set_farm_terms(club.gil)
    set_wood_terms(club.bea)
    club.give(:birkrigg, "Bea")
    club.set_disabled("Bea", false)
    expect with_terms(club.lea).size == 4

    if each(true, false) {
      club.give(:birkrigg, each(none, some("Gil")))
      club.give(:birkrigg, "Bea")
    } else {
      for is_disabled in [true, false] { club.set_disabled("Bea", is_disabled) }
    }

    expect with_terms(club.lea) == [:garth_meadows, :coffin_road]
  })
}

test "terms that race their landholder's disabling never outlast it" with scenarios {
  play(() => {
    (gil, sue) = (landholder("Gil", [:low_garth]), signed_in("admin"))
    saving = Server.standing.save(own_terms(gil, :coffin_road), hours("08:00", "12:00"))
    disabling = Server.people.set_disabled(id_of(sue, "Gil"), true)
    simulate(only: [], () => {
      replies = tasks.map_index(2, i => if i == 0 {
        sue.post_call(disabling)
      } else {
        gil.post_call(saving)
      })

      expect replies[0].status() == 200 and replies[1].status() is 200 | 401
      expect with_terms(sue).is_empty()
    })
  })
}

// ## What terms do to a walk

test "terms approve a walk at once, and their landholders hear of each release" with scenarios {
  play(() => {
    var club = club_with_terms()
    expect mail_after(() => club = club.with_new_walk()) == ["admin: {ready_for_release}"]
    expect club.answers() == all_standing and club.walk().status is :ready
    for _ in 0..2 {
      expect gate_notes(club.walk()).is_empty()
      expect mail_after(() => club.release())
        == ["bea: {released_on_terms}", "gil: {released_on_terms}", "lea: {now_cleared}"]
      expect gate_notes(club.walk()) == ["The padlock is 4471."]
      expect mail_after(() => club.release()).is_empty()
      club.take_back()
    }

    larger = Plan { ..larch_round(), party: 13 }
    expect mail_after(() => club = club.with_new_walk(larger)) == ["bea: {asked_to_cross}"]
    expect club.answers() == "standing waiting waiting standing"
  })
}

test "an approval lapses outside the terms, and is given again inside them" with scenarios {
  play(() => {
    club = cleared_by_terms()
    cost = costing([:charcoal_track], reopens_release: true)
    expect mail_after(() => club.start_late(29, cost)) == ["bea: {asked_to_cross}"]
    expect club.answers() == "standing standing lapsed standing"
    club.change(larch_round())
    expect club.answers() == all_standing

    club.release()
    moving = club.changing(round_on(20), costing([], reopens_release: true))
    expect mail_after(() => _ = club.lea.send(moving)) == ["admin: {ready_for_release}"]
    expect club.answers() == all_standing and club.walk().status is :ready
    expect club.walk().gates
      .all(it => it.crossing.answer is :approved(terms) and terms.date == march(20))
  })
}

test "terms never apply to a stretch that was answered by hand" with scenarios {
  play(() => {
    club = club_with_terms().with_new_walk()
    club.decline(:larch_ride, "Felling")
    club.change(round_at("09:01"))
    expect club.answers() == "standing waiting standing standing"

    route =
      route_from(:aldby, [:coffin_road, :peat_road, :tarn_gill, :charcoal_track, :garth_meadows])
    club.change(Plan { ..round_at("09:01"), route }, costing([:charcoal_track]))
    club.change(round_at("09:01"))
    set_wood_terms(club.bea)
    expect club.answers() == "standing waiting standing standing"
    expect club.with_new_walk().answers() == "standing waiting standing standing"
    expect club.with_new_walk(round_on(20)).answers() == all_standing
  })
}

test "terms answer the requests that are already waiting, if they cover them" with scenarios {
  play(() => {
    club = Club()
    club.approve(:garth_meadows, hours("14:00", "16:00"))
    set_farm_terms(club.gil)
    expect club.answers() == "standing waiting waiting offered"
    set_wood_terms(club.bea, until: "10:11")
    expect club.answers() == "standing standing waiting offered"

    club.approve(:garth_meadows, hours("08:00", "16:00"))
    expect mail_after(() => set_wood_terms(club.bea)) == ["admin: {ready_for_release}"]
    club.release()
    expect gate_notes(club.walk()) == ["The padlock is 4471."]
  })
}

test "changing or removing terms leaves an approval as given, but for a new note" with scenarios {
  play(() => {
    club = cleared_by_terms()
    (given, afternoon) = (
      club.walk().gates[0].crossing.answer,
      hours("14:00", "16:00", gate_note: "The padlock is 9902."),
    )

    expect mail_after(() => set_terms(club.gil, :coffin_road, afternoon)) == ["lea: {look_again}"]
    was = club.walk()
    expect was.status is :cleared and was.gates[0].crossing.answer == given
    expect gate_notes(was) == ["The padlock is 9902."]
    expect club.with_new_walk().answers() == "waiting standing standing standing"

    // None of these has a note that's new to the walk.
    sent = mail_after(() => {
      set_terms(club.gil, :coffin_road, hours("15:00", "16:00", gate_note: " The padlock is 9902."))
      for again in [afternoon, hours("14:00", "16:00")] {
        club.gil.send(Server.standing.remove(own_terms(club.gil, :coffin_road)))
        expect club.walk() == was
        set_terms(club.gil, :coffin_road, again)
      }
    })

    expect sent.is_empty() and club.walk() == was
  })
}

test "an answer by hand replaces a standing approval, and keeps its own note" with scenarios {
  play(() => {
    club = cleared_by_terms()
    club.approve(:coffin_road, hours("08:00", "10:00", gate_note: "Knock first."))
    set_terms(club.gil, :coffin_road, hours("06:00", "20:00", gate_note: "The padlock is 9902."))
    expect club.answers() == "approved standing standing standing"
    expect gate_notes(club.walk()) == ["Knock first."]
    cost = costing([:coffin_road], reopens_release: true)
    club.change(round_at("09:17"), cost)
    expect club.answers() == "lapsed standing standing standing"
  })
}

test "a note by hand keeps the spaces around it, and a standing note doesn't" with scenarios {
  play(() => {
    (club, approval) = (cleared_all_day(), hours("06:00", "22:00", gate_note: " Lift the latch. "))
    club.approve(:coffin_road, approval)
    set_terms(club.bea, :larch_ride, approval)
    expect gate_notes(club.walk()) == [" Lift the latch. ", "Lift the latch."]
  })
}

test "a landholder is told when a group that their terms permitted stops coming" with scenarios {
  play(() => {
    club = cleared_by_terms()
    expect mail_after(() => club.cancel()) == ["bea: {not_coming}", "gil: {not_coming}"]
  })
}

test "terms and their notes leave canceled and past walks alone" with scenarios {
  play(() => {
    (club, wanted) = (club_with_terms(), Plan { ..larch_round(), date: march(2), party: 13 })
    ended = club.with_new_walk(wanted)
    if each(true, false) { ended.cancel() } else { scenarios.wait(48h) }

    was = ended.walk()
    set_terms(club.bea, :larch_ride, hours("06:00", "20:00"))
    set_terms(club.gil, :coffin_road, hours("06:00", "20:00", gate_note: "The padlock is 9902."))
    expect ended.walk() == was
    expect club.gil.send(Server.requests.one(ended.id, :coffin_road)).gate_note
      == "The padlock is 4471."
  })
}

// ## Through the page

test "a landholder sets, changes and removes terms under My land" with scenarios, test_tabs {
  play(() => {
    club = Club()
    (tab, fields) = (club.gil.open_tab("/land"), ["From", "Until", "Largest party"])
    expect tab.texts(css("[aria-label='Your stretches'] strong"))
      == ["Garth Meadows", "Coffin Road", "Beck Side", "Water Meadows"]
    tab.click("Change the terms or closures of Coffin Road")
    for i, typed in ["08:00", "07:00", "15"] { tab.type(fields[i], typed) }
    tab.type(css("[name=gate_note]"), "The padlock is 4471.")
    tab.click("Save the terms")
    expect tab.is_visible("The hours have to end after they begin.")
    for until in ["11:00", "12:00"] {
      tab.type("Until", until)
      tab.click("Save the terms")
      expect tab.has_text(css(".verdict"), "approved at once for 08:00–{until}, up to 15 walkers")
    }

    tab.click("My land")
    expect tab.is_visible("Standing terms: 08:00–12:00, up to 15 walkers")
    expect tab.texts(css("[aria-label=Answered] .by-terms")) == ["By standing terms"]
    tab.click("Change the terms or closures of Coffin Road")
    expect fields.map(it => tab.value(it)) == ["08:00", "12:00", "15"]
    expect tab.value(css("[name=gate_note]")) == "The padlock is 4471."
    tab.click("Remove the terms")
    expect tab.is_visible("There are none, so you're asked about every walk.")
    expect tab.value("From") == "" and tab.value(css("[name=gate_note]")) == ""
    expect club.bea.open_tab("/land/coffin_road").is_visible("You don't answer for Coffin Road.")
  })
}

test "a standing note can have 500 characters, counting the spaces around it"
    with scenarios, test_tabs {
  play(() => {
    (club, longest) = (cleared_all_day(), "é".repeat(500))
    tab = club.bea.open_tab("/land/larch_ride")
    tab.type(css("[name=gate_note]"), longest)
    tab.click("Save the terms")
    expect gate_notes(club.walk()) == [longest]
    tab.type(css("[name=gate_note]"), "{longest} ")
    tab.click("Save the terms")
    expect tab.is_visible("Keep the note to 500 characters.")
  })
}

test "a standing approval is marked as one, until its landholder answers by hand"
    with scenarios, test_tabs {
  play(() => {
    club = cleared_by_terms()
    leader = club.lea.open_tab("/walks/{club.id}")
    expect leader.count(css(".by-terms", text: "By standing terms")) == 4
    tab = club.gil.open_tab("/land/{club.id}/coffin_road")
    expect tab.texts(css(".verdict")) == [
      "By standing terms, you've permitted 08:00–12:00, up to 15 walkers. The walk is going ahead.",
    ]
    tab.click("Approve on these terms")
    leader.reload()
    expect leader.count(css(".by-terms")) == 3 and leader.is_visible("The padlock is 4471.")
  })
}

test "a standing note that's half typed isn't kept on the device" with scenarios, test_tabs {
  play(() => {
    tab = landholder("Gil", [:low_garth]).open_tab("/land/coffin_road")

    // A reason is kept, which shows that this would find the note.
    field = each("gate_note", "reason")
    tab.type(css("[name={field}]"), "The padlock is 4471.")
    scenarios.wait(5s)
    tab.hide()
    stored = TabStorageArea.all.flat_map(area => {
      tab.stored_keys(area).filter_map(key => tab.stored(area, key))
    })

    expect stored.any(it => it.contains("The padlock")) == (field == "reason")
  })
}

test "the planner shows what would be approved at once" with scenarios, test_tabs {
  play(() => {
    tab = club_with_terms().open_planner()
    expect tab.texts(css(".legs .badge")) == List.filled(4, Text("Approved at once"))
    expect tab.texts(css("[aria-label='Standing terms and closures'] small")) == [
      "Standing terms: 08:00–12:00, up to 15 walkers",
      "Standing terms: 08:00–12:00, up to 15 walkers",
      "Standing terms: 09:00–11:00, up to 12 walkers",
      "Standing terms: 09:00–11:00, up to 12 walkers",
    ]
    tab.type("Walkers", "13")
    expect tab.texts(css(".line-success text")) == ["1", "4"]
    expect tab.texts(css(".prospect"))
      == ["Coffin Road and Garth Meadows would be approved at once, by standing terms."]
    tab.type("Walkers", "12")
    tab.click("Ask the landholders")
    expect tab.is_visible("Awaiting release") and tab.count(css(".by-terms")) == 4
    expect not tab.screen().contains("4471")
  })
}

test "what would be approved at once isn't shown as lapsing" with scenarios, test_tabs {
  play(() => {
    club = cleared_by_terms()
    tab = club.lea.open_tab("/walks/{club.id}/change")
    tab.type("Start", "09:28")
    expect tab.texts(css(".legs .badge")) == List.filled(4, Text("Approval stands"))
    tab.type("Start", "09:29")
    expect tab.has_text(css(".cost"), "Permission would lapse for Charcoal Track, and")
    expect tab.texts(css(".legs time"))[2] == "10:40–11:01"

    tab.type("Start", "09:00")
    tab.type("Day", "2027-03-20")
    expect tab.texts(css(".legs .badge")) == List.filled(4, Text("Approved at once"))
    expect tab.count(css(".obstacle")) == 0
    expect tab.has_text(css(".cost"), "No permission would lapse. The secretary would have to")
    tab.click("Save the change")
    expect tab.is_visible("Awaiting release") and club.answers() == all_standing
  })
}

test "the planner knows of an answer by hand that has left the route" with scenarios, test_tabs {
  play(() => {
    club = club_with_terms().with_new_walk()
    club.decline(:larch_ride, "Felling")
    club.change(by_water_meadows())
    tab = club.lea.open_tab("/walks/{club.id}/change")
    tab.click("Remove Water Meadows")
    for stretch in larch_round().route.stretches() { tab.click("Add {stretch.title}") }
    expect tab.texts(css(".legs .badge"))
      == ["Approved at once", "To be answered", "Approved at once", "Approved at once"]
  })
}

test "a late start shows which gates would lapse, and which be approved at once"
    with scenarios, test_tabs {
  play(() => {
    club = cleared_by_terms()
    set_terms(club.bea, :larch_ride, hours("10:00", "14:00"))
    tab = club.lea.open_tab("/walks/{club.id}/trailhead")
    expect tab.count(css(".gate p", text: "By standing terms")) == 4
    tab.click("+60 min")
    expect tab.texts(css(".gate-state"))
      == ["Approved", "Would be approved at once", "Would lapse", "Approved"]
    expect tab.has_text(css(".trial"), "Permission would lapse for Charcoal Track, and")
    expect tab.has_text(css(".trial"), "Larch Ride would be approved at once")
    tab.click("Commit to 10:00")
    tab.click("Change the start")
    expect club.answers() == "standing standing lapsed standing"
  })
}
