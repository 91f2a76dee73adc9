import server/scenarios { Checkpoint, checkpoint, last_as_reply, wait }
import ../share/plan { Plan, at, larch_round }
import ./desk { cleared_club, version }
import ./main { play }
import ./planning { changing, costing, proposed }
import ./requests { Club }
import ./walks

// Returns each mail that these steps cause, as its recipient and its first line.
fn mail_after(steps: fn()) -> List<Text> {
  wait(10s)
  since = checkpoint()
  steps()
  wait(10s)
  var sent = List<Text>()
  for name in ["admin", "bea", "gil", "lea"] {
    calls = since.outgoing_calls("MAIL {name}@example.com")
    for count in 1..=calls.size {
      body = last_as_reply(calls[..count]).body
      expect not body.contains("4471")
      sent.push("{name}: {body.lines()[0]}")
    }
  }

  sent
}

test "each person is mailed once, when it's their turn" with scenarios {
  play(() => {
    club = Club()
    expect mail_after(() => _ = proposed(club.lea)) == [
      "bea: The walking club asks to cross your land.",
      "gil: The walking club asks to cross your land.",
    ]
    expect mail_after(() => club.approve_all()) == ["admin: A walk is ready for release."]
    expect mail_after(() => club.sue.send(Server.desk.release(version(club))))
      == ["lea: Your walk on Saturday 13 March 2027: Cleared."]
    expect mail_after(() => club.decline(:larch_ride, "Felling"))
      == ["lea: Your walk on Saturday 13 March 2027: Needs a change."]
  })
}

test "a change is mailed only to the landholders whose approvals it reopens" with scenarios {
  play(() => {
    club = cleared_club()
    late = Plan { ..larch_round(), start: at("09:20") }
    change = changing(club, late, costing([:larch_ride], reopens_release: true))
    expect mail_after(() => _ = club.lea.send(change))
      == ["bea: The walking club asks to cross your land."]

    // Bea still has an approval, for Charcoal Track.
    expect mail_after(() => club.lea.send(Server.walks.cancel(version(club)))) == [
      "bea: A group that you permitted is no longer coming that way.",
      "gil: A group that you permitted is no longer coming that way.",
    ]
  })
}
