import tasks
import server/scenarios { TestClient, anonymous, kill, start }
import ../share/posting { posting_of }
import ./account { joined, signed_in }
import ./holders { give, landholder }
import ./main { play }
import ./people { id_of }
import ./postings
import ./requests { Club, hours }

pub fn own_terms(holder: TestClient, stretch: Stretch) -> Seen<OwnTerms> {
  Seen.of(holder.send(Server.standing.own(stretch)))
}

pub fn set_terms(holder: TestClient, stretch: Stretch, approval: Approval) {
  holder.send(Server.standing.save(own_terms(holder, stretch), approval))
}

// The ticket's terms for the larch round. Gil holds the farm, and Bea the wood.
fn set_farm_terms(gil: TestClient) {
  set_terms(gil, :coffin_road, hours("08:00", "12:00", gate_note: "The padlock is 4471."))
  set_terms(gil, :garth_meadows, hours("08:00", "12:00"))
}

fn set_wood_terms(bea: TestClient, until: Str = "11:00") {
  for stretch in [Stretch.larch_ride, :charcoal_track] {
    set_terms(bea, stretch, hours("09:00", until, max_party: 12))
  }
}

// The stretches that a member can see have standing terms.
pub fn with_terms(member: TestClient) -> List<Stretch> {
  member.send(Server.postings.list()).filter(it => it.terms is not none).map(it => it.stretch)
}

test "a landholder sets, changes and removes terms, whose hours and party every member sees"
    with scenarios {
  play(() => {
    (lea, gil, note) = (joined("lea"), landholder("Gil", [:low_garth]), "é".repeat(500))
    set_terms(gil, :coffin_road, hours("06:00", "20:00", max_party: 99))
    set_terms(gil, :coffin_road, hours("08:00", "12:00", gate_note: note))
    kill()
    start([])
    expect posting_of(lea.send(Server.postings.list()), :coffin_road).terms
      == StandingTerms { from: 480, until: 720, max_party: 15 }
    expect with_terms(lea) == [:coffin_road]
      and own_terms(gil, :coffin_road).value.gate_note == note
    expect anonymous().send(Server.postings.list()) fails e and e.kind is :signed_out

    gil.send(Server.standing.remove(own_terms(gil, :coffin_road)))
    expect with_terms(lea).is_empty() and own_terms(gil, :coffin_road).value.gate_note.is_empty()
  })
}

test "nobody else can read, set or remove a stretch's terms" with scenarios {
  play(() => {
    club = Club()
    set_wood_terms(club.bea)
    seen = own_terms(club.bea, :larch_ride)
    for other in [club.lea, club.gil, club.sue] {
      expect own_terms(other, :larch_ride) fails e and e.kind is :forbidden
      expect other.send(Server.standing.save(seen, hours("08:00", "18:00"))) fails e
        and e.kind is :forbidden
      expect other.send(Server.standing.remove(seen)) fails e and e.kind is :forbidden
    }
  })
}

test "backward hours are refused, and an old screen can't undo newer terms" with scenarios {
  play(() => {
    gil = landholder("Gil", [:low_garth])
    expect set_terms(gil, :coffin_road, hours("12:00", each("08:00", "12:00"))) fails e
      and e.message == "The hours have to end after they begin."
    set_farm_terms(gil)
    stale = own_terms(gil, :coffin_road)
    set_terms(gil, :coffin_road, hours("08:00", "12:00", gate_note: "The padlock is 9902."))
    for late in [
      Server.standing.save(stale, hours("08:00", "12:00")),
      Server.standing.remove(stale),
    ] {
      expect gil.send(late) fails e and e.code == "changed_elsewhere"
    }
  })
}

test "terms end for good when the land changes hands, or its holder is disabled" with scenarios {
  play(() => {
    club = Club()
    set_farm_terms(club.gil)
    set_wood_terms(club.bea)
    give(club, :birkrigg, "Bea")
    club.sue.send(Server.people.set_disabled(id_of(club.sue, "Bea"), false))
    expect with_terms(club.lea).size == 4

    if each(true, false) {
      give(club, :birkrigg, each(none, some("Gil")))
      give(club, :birkrigg, "Bea")
    } else {
      for is_disabled in [true, false] {
        club.sue.send(Server.people.set_disabled(id_of(club.sue, "Bea"), is_disabled))
      }
    }

    expect with_terms(club.lea) == [:garth_meadows, :coffin_road]
  })
}

test "terms that race their landholder's disabling never outlast it" with scenarios {
  play(() => {
    (gil, sue) = (landholder("Gil", [:low_garth]), signed_in("admin"))
    saving = Server.standing.save(own_terms(gil, :coffin_road), hours("08:00", "12:00"))
    disabling = Server.people.set_disabled(id_of(sue, "Gil"), true)
    simulate(only: [], () => {
      replies = tasks.map_index(2, i => if i == 0 {
        sue.post_call(disabling)
      } else {
        gil.post_call(saving)
      })

      expect replies[0].status() == 200 and replies[1].status() is 200 | 401
      expect with_terms(sue).is_empty()
    })
  })
}
