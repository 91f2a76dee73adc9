import tasks
import server/scenarios { kill, move_clock, set_peer, start, wait }
import ../share/plan { Plan, by_water_meadows, from_aldby, larch_round, march, round_at }
import ../share/terrain { Stretch }
import ./main { play }
import ./scenes/club { Club, all_standing, club_with_no_walk, costing, gate_notes }
import ./scenes/land { hours, set_terms }
import ./scenes/limits { use_mails }
import ./scenes/mailbox {
  asked_to_cross, mail_after, not_coming, ready_for_release, released_on_terms, taken_back,
}
import ./scenes/rounds { approved_for_15, club_with_terms }
import ./scenes/users { invited, new_member }

test "taking stretches off one by one sends their landholder only 60 mails" with scenarios {
  set_time_limit(2m)
  longest = from_aldby([
    :garth_meadows, :beck_side, :water_meadows, :coffin_road, :peat_road, :west_ridge,
    :grouse_butts, :keepers_track, :miners_incline, :wether_trod, :bluebell_bank, :charcoal_track,
    :intake_wall, :drove_lane,
  ])

  shorter: List<Stretch> = [
    :garth_meadows, :bluebell_bank, :drove_lane, :water_meadows, :coffin_road, :peat_road,
    :west_ridge, :grouse_butts, :keepers_track,
  ]

  play(() => {
    club = club_with_terms()
    for stretch in Stretch.all.filter(it => it.holding is :low_garth) {
      set_terms(club.gil, stretch, hours("06:00", "22:00"))
    }

    sent = mail_after(
      () => for _ in 0..60 {
        walk = club.with_new_walk(longest)
        for way in [shorter[..], shorter[..4], shorter[3..4]] { walk.change(from_aldby(way)) }
        walk.cancel()
      }
    )

    expect sent.count(it => it.starts_with("gil")) == 60
    expect mail_after(() => Club { ..club, lea: new_member("ann") }.with_new_walk().cancel())
      .has("gil: {not_coming}")
  })
}

// Moves the start to 09:29, which lapses Charcoal Track.
fn move_out(club: Club, is_late_start: Bool = false) {
  cost = costing([:charcoal_track])
  if is_late_start { club.start_late(29, cost) } else { club.change(round_at("09:29"), cost) }
}

test "every move is saved, and each person gets 60 mails for them in a day" with scenarios {
  set_time_limit(2m)
  play(() => {
    var club = approved_for_15()
    club.cancel()
    wait(24h)
    is_late_start = each(false, true)
    sent = mail_after(() => {
      club = club.with_new_walk()
      for _ in 0..100 {
        move_out(club, is_late_start: is_late_start)
        expect club.answers() == "standing standing lapsed standing"
        club.change(larch_round())
        expect club.answers() == all_standing
      }
    })

    expect (
      sent.count(it => it == "admin: {ready_for_release}"),
      sent.count(it => it == "bea: {asked_to_cross}"),
      sent.size,
    ) == (60, 60, 120)
    kill()
    start([])
    unmailed = mail_after(() => {
      move_out(club, is_late_start: is_late_start)
      club.change(larch_round())
    })

    expect unmailed.is_empty()
    expect mail_after(() => _ = club.with_new_walk(by_water_meadows())) == ["gil: {asked_to_cross}"]
    expect mail_after(() => wait(24h)).is_empty()
    expect mail_after(() => move_out(club, is_late_start: is_late_start))
      == ["bea: {asked_to_cross}"]
  })
}

test "asks and mails count on the club's day of the act, even if the relay takes them the next"
    with scenarios {
  set_time_limit(2m)
  play(() => {
    midnight = march(31).start_of_day() - 1h  // The club is on summer time.
    move_clock(midnight - 20m - Clock.now())
    club = club_with_no_walk()
    wanted = Plan { ..by_water_meadows(), date: Date.of(2027, 4, 10) else never }
    set_peer("smtp", :down)
    for _ in 0..60 { club.with_new_walk(wanted).cancel() }
    wait(midnight - 1m - Clock.now())
    expect club.with_new_walk(wanted) fails e
      and e.message
        == "You've asked for a new walk or a new stretch 60 times today. Try again tomorrow."

    wait(6m)
    held_up = mail_after(() => {
      set_peer("smtp", :ok)
      wait(1h)
    })

    expect held_up == List.filled(60, "gil: {asked_to_cross}")
    expect mail_after(() => _ = club.with_new_walk(wanted)) == ["gil: {asked_to_cross}"]
  })
}

test "each person has their own limit, whichever of the leader's walks or acts mails them"
    with scenarios {
  play(() => {
    club = approved_for_15()
    use_mails(club, 60)
    var larger = copy club
    expect mail_after(() => larger = club.with_new_walk(Plan { ..larch_round(), party: 16 }))
      == ["bea: {asked_to_cross}"]
    expect larger.request(:coffin_road).value.crossing.awaits_answer()
    expect mail_after(() => club.cancel()) == ["bea: {not_coming}"]
  })
}

test "what a leader does as a secretary or a landholder is still mailed" with scenarios {
  play(() => {
    (first, (sam, _)) = (club_with_terms(), invited("Sam", :secretary))
    first.give(:birkrigg, "Sam")
    club = Club { ..first, lea: sam, bea: sam, sue: sam }.with_new_walk()
    use_mails(club, 60)
    approving = mail_after(
      () => for stretch in [Stretch.larch_ride, :charcoal_track] {
        club.approve(stretch, hours("06:00", "22:00"))
      }
    )

    expect approving == ["admin: {ready_for_release}"]
    expect mail_after(() => club.release()).has("gil: {released_on_terms}")
    expect mail_after(() => club.take_back()) == ["admin: {taken_back}"]

    // Canceling is a leader's act on their own walk, and a secretary's on anyone else's.
    expect mail_after(() => club.cancel()).is_empty()
    leas = first.with_new_walk()
    expect mail_after(() => Club { ..leas, lea: sam }.cancel()).has("gil: {not_coming}")
  })
}

test "a change that isn't mailed still brings its standing note, and its release is mailed"
    with scenarios {
  play(() => {
    club = club_with_terms().with_new_walk(Plan { ..larch_round(), party: 16 })
    use_mails(club, 60)
    expect mail_after(() => club.change(larch_round())).is_empty()
    expect mail_after(() => club.release()).size == 3
    expect gate_notes(club.walk()) == ["The padlock is 4471."]
  })
}

test "of two changes that race for someone's last mail, both are saved and one is mailed"
    with scenarios {
  play(() => {
    first = approved_for_15()
    clubs = [first, first.with_new_walk()]
    use_mails(first, 57)
    for club in clubs { move_out(club) }
    returns = clubs.map(club => club.changing(larch_round()))
    simulate(only: [], () => {
      sent = mail_after(() => {
        replies = tasks.map_index(2, i => first.lea.post_call(returns[i]))
        expect replies.all(reply => reply.status() == 200)
      })

      expect sent == ["admin: {ready_for_release}"]
    })
  })
}
