import tasks
import test_tabs { css }
import server/scenarios { becomes_true, kill, start, wait }
import ../share/plan { Plan, larch_round, march }
import ./main { play }
import ./requests
import ./walks
import ./scenes/club { Club, cancel_walk, gate_notes, proposed }
import ./scenes/land { hours }
import ./scenes/rounds { cleared_club }
import ./scenes/users { invited }

test "gate notes reach the leader only while the walk is released, and never the secretary"
    with scenarios {
  play(() => {
    club = Club()
    club.approve_all()
    expect gate_notes(club.walk()).is_empty()
    club.release()
    kill()
    start([])
    expect club.walk().status is :cleared
    expect gate_notes(club.walk()) == ["The padlock is 4471.", "Lift the latch."]
    expect gate_notes(club.sue.send(Server.walks.details(club.id))).is_empty()
    club.take_back()
    expect club.walk().status is :ready and gate_notes(club.walk()).is_empty()
  })
}

test "only the secretary can release, and only when every stretch has permission" with scenarios {
  play(() => {
    club = Club()
    club.approve_all()
    for other in [club.lea, club.gil] {
      expect other.send(Server.desk.release(club.version())) fails e and e.kind is :forbidden
      expect other.send(Server.desk.take_back(club.version())) fails e and e.kind is :forbidden
      expect other.send(Server.desk.list()) fails e and e.kind is :forbidden
    }

    club.approve(:charcoal_track, hours("12:00", "14:00"))
    expect club.release() fails e and e.message == "There's no permission for Charcoal Track yet."
  })
}

test "a landholder who takes back a permission takes the release with it" with scenarios {
  play(() => {
    club = cleared_club()
    expect club.gil.send(Server.requests.inbox())[0].outlook is :going_ahead
    club.approve(:coffin_road, hours("08:00", "12:00", gate_note: "It's 9902 now."))
    expect gate_notes(club.walk())[0] == "It's 9902 now."
    club.decline(:larch_ride, "Storm damage")
    expect club.walk().status is :blocked and gate_notes(club.walk()).is_empty()
    club.approve(:larch_ride, hours("08:00", "12:00"))
    expect club.walk().status is :ready
  })
}

test "an old screen can't undo what another secretary has since decided" with scenarios {
  play(() => {
    (club, (sam, _)) = (Club(), invited("Sam", :secretary))
    club.approve_all()
    first_ready = club.version()
    sam.send(Server.desk.release(first_ready))
    first_cleared = club.version()
    sam.send(Server.desk.take_back(first_cleared))

    // The walk looks just as it did on the old screen, so only its revision tells them apart.
    expect club.sue.send(Server.desk.release(first_ready)) fails e and e.code == "changed_elsewhere"
    expect club.walk().status is :ready

    sam.send(Server.desk.release(club.version()))
    for stale in [Server.desk.take_back(first_cleared), Server.walks.cancel(first_cleared)] {
      expect club.sue.send(stale) fails e and e.code == "changed_elsewhere"
    }

    expect club.walk().status is :cleared
  })
}

test "a release is refused after a change that broke no terms, but not after a new name"
    with scenarios {
  play(() => {
    club = Club()
    club.approve_all()
    (stale, smaller) = (club.version(), Plan { ..larch_round(), party: 11 })
    club.change(smaller)
    expect club.sue.send(Server.desk.release(stale)) fails e and e.code == "changed_elsewhere"

    seen = club.version()
    club.change(smaller, title: "Larches")
    club.sue.send(Server.desk.release(seen))
    expect club.walk().status is :cleared
  })
}

test "a release that races a refusal never leaves the walk cleared" with scenarios {
  play(() => {
    club = Club()
    club.approve_all()
    (seen, request) = (club.version(), club.request(:larch_ride))
    simulate(only: [], () => {
      _ = tasks.map_index(2, i => {
        if i == 0 {
          club.sue.post_call(Server.desk.release(seen))
        } else {
          club.bea.post_call(Server.requests.decline(request, ""))
        }
      })
    })

    expect club.walk().status is :blocked
  })
}

test "a walk stops being cleared, and can't be released, once its day is over" with scenarios {
  play(() => {
    club = cleared_club()
    wait(12 * 24h + 14h)
    expect club.walk().status is :cleared
    wait(1h)
    expect club.walk().status is :past and gate_notes(club.walk()).is_empty()
    expect club.release() fails e and e.message == "The day of this walk has passed."
  })
}

test "a canceled walk has ended for everyone, and a landholder can't cancel one" with scenarios {
  play(() => {
    club = cleared_club()
    expect club.gil.send(Server.walks.cancel(club.version())) fails e and e.kind is :not_found
    cancel_walk(club.sue, club.id)
    expect gate_notes(club.walk()).is_empty()
    expect club.decline(:coffin_road, "") fails e and e.message.contains("has been canceled")
    expect club.release() fails e and e.message == "This walk has been canceled."
  })
}

// ## Through the page

test "the secretary finds a walk that's ready, and releases it" with scenarios, test_tabs {
  play(() => {
    club = Club()
    club.approve_all()
    _ = proposed(
      club.lea,
      wanted: Plan { ..larch_round(), date: march(20), party: 7 },
      title: "Encore",
    )
    (tab, leader) = (club.sue.open_tab("/"), club.lea.open_tab("/walks/{club.id}"))
    expect not leader.is_visible("Release the walk") and not leader.screen().contains("4471")
    expect tab.texts(css("[aria-label='Ready for release'] h3")) == ["Larch round"]
    expect tab.texts(css("tbody td")) == [
      "Encore", "Saturday 20 March 2027", "lea", "7", "0 of 4", "Awaiting landholders",
      "Larch round", "Saturday 13 March 2027", "lea", "12", "4 of 4", "Awaiting release",
    ]

    expect tab.has_text(css(".alert"), "Nobody answers for 4 holdings")
    tab.click(css("h3 a"))
    expect not tab.is_visible("Change the plan")
    tab.click("Release the walk")
    expect tab.is_visible("Cleared") and not tab.screen().contains("4471")
    expect becomes_true(15s, () => leader.is_visible("The padlock is 4471."))
  })
}

test "a release is stopped if the walk changed after the secretary saw it"
    with scenarios, test_tabs {
  play(() => {
    club = Club()
    club.approve_all()
    (stale, tab) = (club.version(), club.sue.open_tab("/walks/{club.id}"))
    tab.hide()
    club.approve(:larch_ride, hours("09:44", "10:11"))
    expect club.sue.send(Server.desk.release(stale)) fails e and e.code == "changed_elsewhere"
    tab.show()
    tab.click("Release the walk")
    expect tab.has_text(css("body"), "has changed since") and club.walk().status is :ready
    tab.click("Release the walk")
    expect club.walk().status is :cleared
  })
}

test "a leader cancels a walk, and its landholders can see that" with scenarios, test_tabs {
  play(() => {
    club = Club()
    tab = club.lea.open_tab("/walks/{club.id}")
    tab.click("Cancel walk")
    tab.click("Cancel the walk")
    expect tab.is_visible("Canceled") and not tab.is_visible("Cancel walk")
    holder = club.gil.open_tab("/land")
    expect holder.is_visible("Nothing is waiting for your answer.")
    expect holder.count(css(".outlook", text: "The walk has been canceled")) == 2
  })
}

test "the secretary takes a release back, and thinks better of canceling"
    with scenarios, test_tabs {
  play(() => {
    club = cleared_club()
    tab = club.sue.open_tab("/walks/{club.id}")
    tab.click("Take back the release")
    expect tab.is_visible("Awaiting release") and club.walk().status is :ready
    tab.click("Cancel walk")
    tab.click("Keep it")
    expect club.walk().status is :ready
  })
}

test "a walk that lacks a permission isn't offered for release" with scenarios, test_tabs {
  play(() => {
    club = Club()
    club.approve_all()
    club.decline(:larch_ride, "Felling")
    tab = club.sue.open_tab("/desk")
    expect tab.is_visible("Nothing is waiting for release.")
    tab.visit("/walks/{club.id}")
    expect tab.is_visible("Needs a change") and not tab.is_visible("Release the walk")
  })
}
