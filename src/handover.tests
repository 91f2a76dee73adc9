import calls { Seen }
import tasks
import test_tabs { css }
import server/private_rows { Private }
import server/saved_state
import server/scenarios { becomes_true }
import ../share/permission { Crossing }
import ../share/plan { Plan, by_water_meadows, larch_round, march, round_at, round_on }
import ./holders
import ./main { play }
import ./requests
import ./roles { Role }
import ./state { GateNote }
import ./walk { approved_walk }
import ./walks
import ./scenes/club { Club, costing, gate_notes, proposed }
import ./scenes/land { hours }
import ./scenes/rounds { cleared_after_rerouting, cleared_club }
import ./scenes/users { id_of, invited, landholder }

test "a former landholder's approvals and notes end, and the release is reopened" with scenarios {
  play(() => {
    club = cleared_club()
    ned = landholder("Ned", [:birkrigg])
    expect club.answers() == "approved waiting waiting approved"
    expect club.walk().status is :asking and gate_notes(club.walk()).is_empty()

    for listed in ned.send(Server.requests.inbox()) {
      ned.send(Server.requests.approve(Seen.of(listed.request), hours("09:00", "12:00")))
    }

    expect club.walk().status is :ready
    club.release()
    expect gate_notes(club.walk()) == ["The padlock is 4471."]
  })
}

test "giving a holding to nobody, and then back, restores nothing, and spares a canceled walk"
    with scenarios {
  play(() => {
    club = cleared_club()
    canceled = club.with_new_walk()
    canceled.approve_all()
    canceled.cancel()
    (was, opening) = (canceled.walk(), Server.requests.one(canceled.id, :charcoal_track))

    club.give(:birkrigg, none)
    expect club.walk().status is :asking
    club.give(:birkrigg, "Bea")
    expect club.answers() == "approved waiting waiting approved"
    expect club.walk().status is :asking
    expect canceled.walk() == was and club.bea.send(opening).gate_note == "Lift the latch."
  })
}

test "a former landholder's offer can't become an approval" with scenarios {
  play(() => {
    club = Club()
    club.approve(:larch_ride, hours("10:00", "12:00"))
    club.give(:birkrigg, none)
    club.change(round_at("09:16"))
    Crossing { ask, answer, .. } = club.walk().gates[1].crossing
    expect (ask.enters, ask.leaves) == (600, 627) and answer is :waiting
  })
}

test "the old landholder loses the requests, even those that they answered" with scenarios {
  play(() => {
    club = cleared_club()
    seen = club.request(:coffin_road)
    _ = landholder("Ned", [:low_garth])
    expect club.gil.send(Server.requests.inbox()).is_empty()
    expect club.gil.send(Server.requests.one(club.id, :coffin_road)) fails e
      and e.kind is :not_found
    for answer in [
      Server.requests.approve(seen, hours("08:00", "12:00")),
      Server.requests.decline(seen, ""),
    ] {
      expect club.gil.send(answer) fails e and e.kind is :not_found
    }

    expect club.bea.send(Server.requests.inbox()).size == 2
  })
}

test "every kind of answer ends with its note, on the route or off it" with scenarios {
  play(() => {
    club = Club()
    club.approve(:larch_ride, hours("09:00", "10:30", gate_note: "Lift the latch."))
    offer = hours("14:00", "16:00", gate_note: "Lift the latch.")
    match each("approved", "offered", "lapsed", "declined", "waiting, with a note") {
      "approved" => {}
      "offered" => club.approve(:larch_ride, offer)
      "declined" => club.decline(:larch_ride, "Felling")
      "lapsed" => club.change(Plan { ..larch_round(), party: 16 }, costing([:larch_ride]))
      else => {
        club.approve(:larch_ride, offer)
        club.change(round_on(20))
      }
    }

    if each(false, true) {
      club.change(Plan { ..club.walk().plan, route: by_water_meadows().route })
    }

    stale = club.request(:larch_ride)
    club.give(:birkrigg, "Gil")
    club.give(:birkrigg, "Bea")
    listed = club.bea.send(Server.requests.one(club.id, :larch_ride))
    expect listed.request.crossing.answer is :waiting and listed.gate_note.is_empty()
    expect club.bea.send(Server.requests.approve(stale, offer)) fails _
  })
}

test "a walk that no longer crosses the holding stays cleared" with scenarios {
  play(() => {
    club = cleared_after_rerouting()
    club.give(:birkrigg, none)
    expect club.walk().status is :cleared and gate_notes(club.walk()) == ["The padlock is 4471."]
  })
}

test "answers end on a walk's own day, but not once that's over" with scenarios {
  play(() => {
    (club, is_over) = (cleared_club(), each(false, true))
    scenarios.wait(12 * 24h + (if is_over { 15h } else { 14h }))
    club.give(:birkrigg, none)
    expect club.answers()
      == if is_over {
        "approved approved approved approved"
      } else {
        "approved waiting waiting approved"
      }
  })
}

test "an answer that races a change of hands never outlasts it" with scenarios {
  play(() => {
    club = Club()
    club.decline(:garth_meadows, "Silage")  // So the walk is at stake, whichever comes first.
    handover = club.giving(:low_garth, "Bea")
    answer = Server.requests.approve(
      club.request(:coffin_road),
      hours("08:00", "11:00", gate_note: "4471"),
    )
    simulate(only: [], () => {
      replies = tasks.map_index(2, i => {
        if i == 0 { club.sue.post_call(handover) } else { club.gil.post_call(answer) }
      })

      listed = club.bea.send(Server.requests.one(club.id, :coffin_road))
      expect replies[0].status() == 200 and listed.gate_note.is_empty()
      expect listed.request.crossing.answer is :waiting
      expect replies[1].status() == if listed.request.crossing.revision == 3 { 200 } else { 404 }
    })
  })
}

test "a request that's open on the old landholder's screen goes from it" with scenarios, test_tabs {
  play(() => {
    club = cleared_club()
    tab = club.gil.open_tab("/land/{club.id}/coffin_road")
    expect tab.is_visible("May 12 walkers cross Coffin Road?")
    ned = landholder("Ned", [:low_garth])
    expect becomes_true(15s, () => tab.is_visible("There's no such request for your land."))
    expect ned.open_tab("/land/{club.id}/coffin_road").value(css("[name=gate_note]")) == ""
  })
}

// ## Warning the secretary

test "the secretary is told how many walks would lose answers, and can back out"
    with scenarios, test_tabs {
  play(() => {
    (club, (_, ned_id)) = (cleared_club(), invited("Ned"))
    (was, tab, choice) = (club.walk(), club.sue.open_tab("/holdings"), each(ned_id, ""))
    tab.type("Landholder of Birkrigg Wood", choice)
    tab.click("Save Birkrigg Wood")
    expect tab.has_text(css("dialog"), "1 walk would lose answers")
    tab.click("Leave it as it is")
    expect club.walk() == was and tab.value("Landholder of Birkrigg Wood") == id_of(club.sue, "Bea")

    tab.type("Landholder of Birkrigg Wood", choice)
    tab.click("Save Birkrigg Wood")
    tab.set_network(each(:ok, :lost_reply(1)))
    tab.click("End the answers")
    expect becomes_true(45s, () => tab.is_visible("Birkrigg Wood has been saved."))
    expect club.answers() == "approved waiting waiting approved"
  })
}

test "the secretary isn't asked if no answer would end" with scenarios, test_tabs {
  play(() => {
    club = Club()
    club.approve(:larch_ride, hours("09:00", "10:30"))
    tab = club.sue.open_tab("/holdings")
    tab.click("Save Birkrigg Wood")
    expect tab.count(css("dialog")) == 0
    tab.type("Landholder of Low Garth Farm", "")
    tab.click("Save Low Garth Farm")
    expect tab.count(css("dialog")) == 0 and club.walk().gates[0].holder is none
    expect club.answers() == "waiting approved waiting waiting"
  })
}

test "a walk is at stake once, if it's active and has an answer on that land" with scenarios {
  play(() => {
    club = cleared_after_rerouting()
    _ = proposed(club.lea)
    for day in [2, 13, 14] {
      other = club.with_new_walk(round_on(day))
      other.decline(:larch_ride, "Felling")
      if day == 14 { other.cancel() }
    }

    scenarios.wait(48h)
    lands: List<List<Holding>> = [
      [:birkrigg],
      [:low_garth],
      [:birkrigg, :low_garth],
      [:kiln_farm],
      [],
    ]
    expect lands.map(land => club.sue.send(Server.holders.walks_at_stake(land))) == [2, 1, 2, 0, 0]
  })
}

test "a change of hands is refused if more walks have answers than the secretary was told"
    with scenarios, test_tabs {
  play(() => {
    club = cleared_club()
    tab = club.sue.open_tab("/holdings")
    tab.type("Landholder of Birkrigg Wood", "")
    tab.click("Save Birkrigg Wood")
    club.with_new_walk().approve_all()
    tab.click("End the answers")
    expect tab.has_text(css("main"), "Nothing was saved") and club.walk().status is :cleared
    tab.click("Save Birkrigg Wood")
    expect tab.has_text(css("dialog"), "2 walks would lose answers")
  })
}

// ## What an older release left behind

// Gil approved Coffin Road and left a note. Low Garth Farm then went to Ned, which ended nothing.
fn inherited() -> State {
  var db = State {}
  db.holders.put("low_garth", "ned")
  db.walks.put("1", approved_walk().with_stage(:released))
  db.gate_notes.put(("1", "coffin_road"), Private<GateNote>.new("gil", "The padlock is 4471."))
  db
}

test "an inherited note reaches the leader, and not the new landholder, until they write another" {
  var db = inherited(), tx = saved_state.fake_tx("ned", march(1).start_of_day(), 0)
  (ned, written) = (backend.fake_user("ned"), each("", "It's 9902 now."))
  listed = requests.one(ned, db, tx.now, "1", :coffin_road)
  expect listed.request.crossing.is_permitted() and listed.gate_note.is_empty()

  approval = hours("08:00", "12:00", gate_note: written)
  requests.approve(ned, edit db, edit tx, Seen.of(listed.request), approval)
  expect gate_notes(walks.details(backend.fake_user("lea"), db, tx.now, "1"))
    == [if written == "" { "The padlock is 4471." } else { written }]
}

test "inherited answers and notes end when the holding next changes hands" {
  var db = inherited()
  var tx = saved_state.fake_tx("sue", march(1).start_of_day(), Role.secretary.rank())
  hand_over(edit db, edit tx, [:low_garth], none, 1)
  shown = walks.details(backend.fake_user("lea"), db, tx.now, "1")
  expect shown.gates.map(it => it.crossing.is_permitted()) == [false, true, true, false]
  expect shown.status is :asking and db.gate_notes.size() == 0
}
