import tasks
import server/scenarios { kill, start, wait }
import ../share/plan { Plan, larch_round, route_from }
import ../share/terrain { Stretch }
import ./desk { version }
import ./holders { give }
import ./main { play }
import ./news { mail_after }
import ./planning { changing, costing }
import ./requests { Club }
import ./standing { another_round, club_with_terms, move_out, move_to, round_by_terms }
import ./walks
import ./scenes/land { hours, set_terms }
import ./scenes/users { invited, new_member }

const asked = "The walking club asks to cross your land."
const not_coming = "A group that you permitted is no longer coming that way."
const ready = "A walk is ready for release."

fn from_aldby(stretches: [Stretch]) -> Plan {
  Plan { ..larch_round(), route: route_from(:aldby, stretches) }
}

fn cancel(club: Club) { club.lea.send(Server.walks.cancel(version(club))) }

// Sends Gil and the secretary this many mails each, by a walk over Water Meadows that's then
// canceled.
pub fn use_mails(club: Club, count: Int) {
  set_terms(club.gil, :water_meadows, hours("06:00", "22:00"))
  fitting = from_aldby([:water_meadows])
  walk = another_round(club, wanted: fitting)
  for i in 0..count {
    if i > 0 { move_to(walk, fitting) }
    _ = club.lea.send(changing(walk, Plan { ..fitting, party: 16 }, costing([:water_meadows])))
  }

  cancel(walk)
}

test "case 5: taking stretches off one by one sends their landholder only 60 mails" with scenarios {
  set_time_limit(2m)
  longest = from_aldby([
    :garth_meadows, :beck_side, :water_meadows, :coffin_road, :peat_road, :west_ridge,
    :grouse_butts, :keepers_track, :miners_incline, :wether_trod, :bluebell_bank, :charcoal_track,
    :intake_wall, :drove_lane,
  ])

  shorter: List<Stretch> = [
    :garth_meadows, :bluebell_bank, :drove_lane, :water_meadows, :coffin_road, :peat_road,
    :west_ridge, :grouse_butts, :keepers_track,
  ]

  play(() => {
    club = club_with_terms()
    for stretch in Stretch.all.filter(it => it.holding is :low_garth) {
      set_terms(club.gil, stretch, hours("06:00", "22:00"))
    }

    sent = mail_after(
      () => for _ in 0..60 {
        walk = another_round(club, wanted: longest)
        for way in [shorter[..], shorter[..4], shorter[3..4]] { move_to(walk, from_aldby(way)) }
        cancel(walk)
      }
    )

    expect sent.count(it => it.starts_with("gil")) == 60
    expect mail_after(() => cancel(another_round(Club { ..club, lea: new_member("ann") })))
      .has("gil: {not_coming}")
  })
}

test "case 6: every move is saved, and each person gets 60 mails for them in a day" with scenarios {
  set_time_limit(2m)
  play(() => {
    var club = round_by_terms()
    cancel(club)
    wait(24h)
    is_late_start = each(false, true)
    sent = mail_after(() => {
      club = another_round(club)
      for _ in 0..100 {
        move_out(club, is_late_start: is_late_start)
        expect standing.answers(club) == "standing standing lapsed standing"
        move_to(club, larch_round())
        expect standing.answers(club) == standing.all_standing
      }
    })

    expect (
      sent.count(it => it == "admin: {ready}"),
      sent.count(it => it == "bea: {asked}"),
      sent.size,
    ) == (60, 60, 120)
    kill()
    start([])
    unmailed = mail_after(() => {
      move_out(club, is_late_start: is_late_start)
      move_to(club, larch_round())
    })

    expect unmailed.is_empty()
    expect mail_after(() => _ = another_round(club, wanted: from_aldby([:water_meadows])))
      == ["gil: {asked}"]
    expect mail_after(() => wait(24h)).is_empty()
    expect mail_after(() => move_out(club, is_late_start: is_late_start)) == ["bea: {asked}"]
  })
}

test "each person has their own limit, whichever of the leader's walks or acts mails them"
    with scenarios {
  play(() => {
    club = round_by_terms()
    use_mails(club, 60)
    var larger = copy club
    expect mail_after(() => larger =
        another_round(club, wanted: Plan { ..larch_round(), party: 16 }))
      == ["bea: {asked}"]
    expect larger.request(:coffin_road).value.crossing.is_open()
    expect mail_after(() => cancel(club)) == ["bea: {not_coming}"]
  })
}

test "what a leader does as a secretary or a landholder is still mailed" with scenarios {
  play(() => {
    (first, (sam, _)) = (club_with_terms(), invited("Sam", :secretary))
    give(first, :birkrigg, "Sam")
    club = another_round(Club { ..first, lea: sam, bea: sam, sue: sam })
    use_mails(club, 60)
    approving = mail_after(
      () => for stretch in [Stretch.larch_ride, :charcoal_track] {
        club.approve(stretch, hours("06:00", "22:00"))
      }
    )

    expect approving == ["admin: {ready}"]
    expect mail_after(() => standing.release(club))
      .has("gil: A walk that your standing terms approved has been released.")
    expect mail_after(() => sam.send(Server.desk.take_back(version(club))))
      == ["admin: Another secretary has taken back a walk's release."]

    // Canceling is a leader's act on their own walk, and a secretary's on anyone else's.
    expect mail_after(() => cancel(club)).is_empty()
    leas = another_round(first)
    expect mail_after(() => cancel(Club { ..leas, lea: sam })).has("gil: {not_coming}")
  })
}

test "of two changes that race for someone's last mail, both are saved and one is mailed"
    with scenarios {
  play(() => {
    first = round_by_terms()
    clubs = [first, another_round(first)]
    use_mails(first, 57)
    for club in clubs { move_out(club) }
    returns = clubs.map(club => changing(club, larch_round(), costing([])))
    simulate(only: [], () => {
      sent = mail_after(() => {
        replies = tasks.map_index(2, i => first.lea.post_call(returns[i]))
        expect replies.all(reply => reply.status() == 200)
      })

      expect sent == ["admin: {ready}"]
    })
  })
}
