import server/saved_state
import server/scenarios { Checkpoint, checkpoint, kill, last_as_reply, set_peer, start, wait }
import ../share/plan { Plan, larch_round, march, route_from }
import ../share/terrain { Stretch }
import ./desk
import ./main { play }
import ./people
import ./requests
import ./walk { approved_walk }
import ./scenes/club { Club, costing }
import ./scenes/land { close, closures_of, days, hours, lift_one, set_terms }
import ./scenes/mailbox {
  Letter, changed_hands, letters_after, needs_a_change, now_cleared, released_on_terms, your_walk,
}
import ./scenes/rounds { cleared_after_rerouting, cleared_all_day }
import ./scenes/users { id_of, signed_in }

// The last mail that these steps bring the leader.
fn last_letter(steps: fn()) -> Letter {
  letters_after(steps).last_where(it => it.to == "lea") else panic("the leader wasn't mailed")
}

test "a mail that the relay is slow to take doesn't come after newer news" with scenarios {
  play(() => {
    (club, is_declined) = (Club(), each(true, false))
    for stretch in larch_round().route.stretches() {
      club.approve(stretch, hours("06:00", "22:00"))
    }

    last = last_letter(() => {
      since = checkpoint()
      set_peer("smtp", :slow(15s))
      club.release()
      wait(4s)
      set_peer("smtp", :ok)
      if is_declined {
        club.decline(:larch_ride, "Felling")
      } else {
        club.approve(:larch_ride, hours("06:00", "10:15"))
      }

      // The fake relay lists a mail as soon as it's offered, so another by now would overtake it.
      wait(10s)
      expect since.outgoing_calls("MAIL lea").size == 1
      wait(5m)
    })

    if is_declined {
      expect last.subject == needs_a_change and last.sheet.is_empty()
    } else {
      expect last.sheet[0] == "09:00 Aldby Green, 12 walkers. Set off by 09:04."
    }
  })
}

test "a mail that an outage held up doesn't come after newer news" with scenarios {
  play(() => {
    club = cleared_all_day()
    last = last_letter(() => {
      set_peer("smtp", :down)
      _ = close(club.bea, :larch_ride, days(13, 13))
      wait(40m)
      lift_one(club.bea, :larch_ride)
      set_peer("smtp", :ok)
      club.release()
      wait(1h)
    })

    expect last.subject == now_cleared
    expect last.sheet[0] == "09:00 Aldby Green, 12 walkers. Set off by 20:04."
  })
}

test "the mail for a change of hands has the sheet, if the walk stays cleared" with scenarios {
  play(() => {
    club = cleared_after_rerouting()
    last = last_letter(() => club.give(:birkrigg, "Gil"))
    expect last.subject == changed_hands
    expect last.sheet.first() == "09:00 Aldby Green, 12 walkers. Set off by 19:11."
  })
}

test "a leader who holds land on the route gets both mails of a release, and their sheet last"
    with scenarios {
  play(() => {
    club = busy_club(true)
    for _ in 0..10 {
      since = checkpoint()
      club.release()
      wait(10s)
      expect since.outgoing_calls("MAIL lea").map(it => it.header("subject"))
        == [released_on_terms, now_cleared]
      happen(club, :take_back)
      wait(10s)
    }
  })
}

test "a late mail isn't dropped for news of another walk, or for a clock that was set back"
    with scenarios {
  play(() => {
    first = cleared_all_day()
    second = first.with_new_walk()
    sent = letters_after(() => {
      set_peer("smtp", :down)
      first.decline(:larch_ride, "Felling")
      wait(40m)
      set_peer("smtp", :ok)
      second.release()
      wait(1h)
      scenarios.move_clock(-2h)
      second.decline(:larch_ride, "Felling")
    })

    expect sent.filter(it => it.to == "lea").map(it => it.subject)
      == [now_cleared, needs_a_change, needs_a_change]
  })
}

test "mail that an older release queued is ordered by its time, before any of this one's" {
  var db = State {}, tx = saved_state.fake_tx("", march(1).start_of_day(), 0)
  db.walks.put("1", approved_walk())
  older = Notice { recipient: "lea", topic: :closed, walk_id: "1" }
  turns = [(older, 1m), (older, 2m), (Notice { ..older, revision: 5 }, 0s)].map(
    ((notice, after)) => turn_of(db, notice, tx.now + after) else never
  )
  sent = each(0..3)
  record_turn(edit db, edit tx, older, turns[sent])
  for i, turn in turns { expect is_overtaken(db, "1", turn) == (i < sent) }
}

// ## Whatever the relay does

type Event =
  | release
  | take_back
  | decline
  | approve(is_tight: Bool)
  | close
  | lift
  | hand_over(is_on_route: Bool)
  | shrink_party
  | crash

type Relay = ok | slow | down
data Step { event: Event, relay: Relay, is_long: Bool }
type Steps = List<Step> where 4 <= it.size <= 10

// A mail without its link.
data Told { subject: Text, sheet: List<Text> = [] }

// The round is ready for release, and has left Peat Road, which had been approved. A leader who has
// other roles is a secretary and holds the farm, and so gets those mails about their walk too.
fn busy_club(has_other_roles: Bool) -> Club {
  first = Club()
  first.give(:tarn_house, "Bea")
  if has_other_roles {
    first.sue.send(Server.people.set_role(id_of(first.sue, "lea"), :secretary))
    first.give(:low_garth, "lea")
  }

  club = if has_other_roles {
    Club { ..first, lea: signed_in("lea"), gil: signed_in("lea") }
  } else {
    first
  }

  route =
    route_from(:aldby, [:coffin_road, :peat_road, :tarn_gill, :charcoal_track, :garth_meadows])
  club.change(Plan { ..larch_round(), route })
  club.approve(:peat_road, hours("06:00", "22:00"))
  club.change(larch_round())
  for stretch in larch_round().route.stretches() {
    set_terms(club.holder(stretch), stretch, hours("06:00", "22:00"))
  }

  wait(10s)
  club
}

// The server may refuse any of these.
fn happen(club: Club, event: Event) {
  match event {
    :release => _ = club.sue.post_call(Server.desk.release(club.version()))
    :take_back => club.take_back()
    :decline => _ = club.bea.post_call(Server.requests.decline(club.request(:larch_ride), ""))
    :approve(is_tight) => for stretch in [Stretch.larch_ride, :charcoal_track] {
      terms = hours("06:00", if is_tight { "10:45" } else { "22:00" })
      _ = club.bea.post_call(Server.requests.approve(club.request(stretch), terms))
    }
    :close => _ = close(club.bea, :larch_ride, days(13, 13))
    :lift => for _ in closures_of(club.bea, :larch_ride) { lift_one(club.bea, :larch_ride) }
    :hand_over(is_on_route) => for to in [none, some("Bea")] {
      club.give(if is_on_route { :birkrigg } else { :tarn_house }, to)
    }
    :shrink_party => {
      shown = club.walk()
      smaller = Plan { ..shown.plan, party: shown.plan.party - 1 }
      cost = costing([], reopens_release: shown.status is :cleared)
      _ = club.lea.post_call(club.changing(smaller, cost))
    }
    :crash => {
      kill()
      start([])
    }
  }
}

fn last_told(since: Checkpoint) -> Told? {
  call = try since.outgoing_calls("MAIL lea").last()
  lines = last_as_reply([call]).body.lines().filter(line => not line.is_empty())
  Told { subject: call.header("subject"), sheet: lines[1..lines.size - 1].map(it => Text(it)) }
}

// Plays the steps with a sound relay, and returns what the leader's last mail may be. It's the last
// that they get, or that one as it would be written after a later change that mails them nothing.
fn fair_endings(steps: [Step], has_other_roles: Bool) -> List<Told> {
  var fair = List<Told>(), names_status = false
  play(() => {
    club = busy_club(has_other_roles)
    for event in [Event.release] + steps.map(it => it.event) {
      since = checkpoint()
      happen(club, event)
      wait(10s)
      status = club.walk().status
      status_line = "{your_walk} {status.title}"
      if last_told(since) is some(told) {
        expect told.sheet.is_empty() == (status is not :cleared)
        (fair, names_status) = ([told], told.subject == status_line)
      } else if status is not :cleared {
        fair.push(Told { subject: if names_status { status_line } else { fair[0].subject } })
      }
    }
  })

  fair
}

test "however the relay delays mail, a leader's last one about a walk is the latest news" (
  steps: Steps,
  has_other_roles: Bool,
) with scenarios {
  set_time_limit(5m)
  fair = fair_endings(steps, has_other_roles)
  play(() => {
    club = busy_club(has_other_roles)
    since = checkpoint()
    club.release()
    wait(10s)
    for Step { event, relay, is_long } in steps {
      earlier = since.outgoing_calls("MAIL lea").size
      set_peer(
        "smtp",
        match relay {
          :ok => :ok
          :slow => :slow(15s)
          :down => :down
        },
        optional: true,
      )

      happen(club, event)
      wait(if is_long { 5m } else { 4s })

      // Two that the relay had at once could arrive in either order.
      offered = since.outgoing_calls("MAIL lea")[earlier..]
      if relay is :slow and event is not :crash {
        for i in 1..offered.size { expect offered[i].at - offered[i - 1].at >= 15_000 }
      }
    }

    set_peer("smtp", :ok, optional: true)
    wait(30m)
    expect fair.has(last_told(since) else never)
  })
}
