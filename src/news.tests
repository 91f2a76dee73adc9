import calls { Edit, Seen }
import test_tabs { css }
import server/scenarios { TestClient, checkpoint, set_peer, wait }
import ../share/permission { Cost, Situation }
import ../share/plan { Leg, Plan, at, larch_round, march, round_at, route_from }
import ../share/status { Status }
import ../share/terrain { Stretch }
import ./desk
import ./main { play }
import ./people
import ./planning { Proposal }
import ./postings
import ./requests
import ./walks
import ./scenes/club { Club, cancel_walk, costing, proposed }
import ./scenes/land { hours }
import ./scenes/mailbox {
  asked_to_cross, awaiting_release, changed_hands, letters_after, look_again, mail_after,
  needs_a_change, not_coming, now_canceled, now_cleared, ready_for_release, taken_back,
}
import ./scenes/rounds { cleared_after_rerouting, cleared_by_terms, cleared_club }
import ./scenes/users { invited, signed_in }

test "each person is mailed once, when it's their turn" with scenarios {
  play(() => {
    club = Club()
    expect mail_after(() => _ = proposed(club.lea))
      == ["bea: {asked_to_cross}", "gil: {asked_to_cross}"]
    expect mail_after(() => club.approve_all()) == ["admin: {ready_for_release}"]
    expect mail_after(() => club.release()) == ["lea: {now_cleared}"]
    expect mail_after(() => club.decline(:larch_ride, "Felling")) == ["lea: {needs_a_change}"]
  })
}

test "a change is mailed only to the landholders whose approvals it reopens" with scenarios {
  play(() => {
    club = cleared_club()
    late = round_at("09:20")
    change = club.changing(late, costing([:larch_ride], reopens_release: true))
    expect mail_after(() => _ = club.lea.send(change)) == ["bea: {asked_to_cross}"]

    // Bea still has an approval, for Charcoal Track.
    expect mail_after(() => club.cancel()) == ["bea: {not_coming}", "gil: {not_coming}"]
  })
}

test "a landholder is told when a stretch leaves the route, if they had permitted it"
    with scenarios {
  play(() => {
    (club, has_permitted) = (Club(), each(true, false))
    if has_permitted { club.approve(:larch_ride, hours("06:00", "20:00")) }
    route =
      route_from(:aldby, [:coffin_road, :peat_road, :tarn_gill, :charcoal_track, :garth_meadows])
    cost = costing([])
    sent = mail_after(() => club.change(Plan { ..larch_round(), route }, cost))
    if has_permitted { expect sent == ["bea: {not_coming}"] } else { expect sent.is_empty() }
  })
}

test "a landholder is asked about a stretch that's added, or one that they'd declined"
    with scenarios {
  play(() => {
    club = Club()
    club.decline(:larch_ride, "Felling")
    later = round_at("14:00")
    expect mail_after(() => club.change(later)) == ["bea: {asked_to_cross}"]
    var longer = copy later
    longer.route.legs.push(Leg { stretch: :water_meadows })
    expect mail_after(() => club.change(longer)) == ["gil: {asked_to_cross}"]
  })
}

test "a new landholder is told that requests are waiting" with scenarios {
  play(() => {
    club = Club()
    expect mail_after(() => club.give(:low_garth, "Bea")) == ["bea: {asked_to_cross}"]
  })
}

test "a change of hands mails its new landholder once, and a leader for each walk that loses answers"
    with scenarios {
  play(() => {
    (club, has_more) = (cleared_club(), each(false, true))
    if has_more {
      _ = proposed(club.lea)  // This one has no answer to lose.
      club.with_new_walk().decline(:larch_ride, "Felling")
      canceled = club.with_new_walk()
      canceled.approve_all()
      canceled.cancel()
    }

    letters = letters_after(() => club.give(:birkrigg, "Gil"))
    expect letters.all(it => it.sheet.is_empty())
    sent = letters.map(it => "{it.to}: {it.subject}")
    expect sent[0] == "gil: {asked_to_cross}"
    expect sent[1..] == List.filled(if has_more { 2 } else { 1 }, "lea: {changed_hands}")
  })
}

test "a leader is told of answers that end off the route, where no request waits" with scenarios {
  play(() => {
    club = cleared_after_rerouting()
    expect mail_after(() => club.give(:birkrigg, "Gil")) == ["lea: {changed_hands}"]
  })
}

test "naming the same landholder again changes nothing, and mails nobody" with scenarios {
  play(() => {
    club = cleared_club()
    was = club.walk()
    expect mail_after(() => club.give(:birkrigg, "Bea")).is_empty() and club.walk() == was
  })
}

test "a leader is told when the secretary takes back the release" with scenarios {
  play(() => {
    club = cleared_club()
    expect mail_after(() => club.take_back()) == ["lea: {awaiting_release}"]
  })
}

test "the other secretaries are told that a release was taken back" with scenarios {
  play(() => {
    (club, _) = (cleared_club(), invited("Sam", :secretary))
    expect mail_after(() => club.take_back()) == ["lea: {awaiting_release}", "sam: {taken_back}"]
  })
}

test "a leader is told when a walk that wasn't cleared is blocked, or canceled" with scenarios {
  play(() => {
    club = Club()
    expect mail_after(() => club.approve(:coffin_road, hours("14:00", "16:00")))
      == ["lea: {needs_a_change}"]
    expect mail_after(() => club.decline(:larch_ride, "Felling")).is_empty()
    expect mail_after(() => cancel_walk(club.sue, club.id)) == ["lea: {now_canceled}"]
  })
}

test "every secretary who can sign in is told when a change needs a new release" with scenarios {
  play(() => {
    (club, _, is_disabled) = (cleared_club(), invited("Sam", :secretary), each(false, true))
    if is_disabled { club.set_disabled("Sam", true) }
    smaller = Plan { ..larch_round(), party: 5 }
    change = club.changing(smaller, costing([], reopens_release: true))
    told: List<Text> = if is_disabled { ["admin"] } else { ["admin", "sam"] }
    expect mail_after(() => _ = club.lea.send(change))
      == told.map(name => "{name}: {ready_for_release}")
  })
}

test "a mail that's held up doesn't call a walk cleared once it isn't" with scenarios {
  play(() => {
    club = Club()
    club.approve_all()
    sent = mail_after(() => {
      set_peer("smtp", :down)
      club.release()
      wait(10s)
      club.decline(:larch_ride, "Felling")
      wait(10s)
      set_peer("smtp", :ok)
      wait(10m)
    })

    expect not sent.is_empty()
    expect sent.all(mail => mail == "lea: {needs_a_change}")
  })
}

test "no gate note goes into a mail or the log, even from an answer that's refused" with scenarios {
  play(() => {
    (since, club) = (checkpoint(), cleared_club())
    expect club.approve(
      :coffin_road,
      hours("12:00", "08:00", gate_note: "The padlock is 4471."),
    ) fails e and e.kind is :invalid
    wait(20s)
    expect since.places_reached("The padlock is").is_empty()
    expect since.places_reached("13 March 2027") == [:mail("lea@example.com")]
  })
}

// ## New terms for a walk that stays cleared

test "a leader is told once of new hours, a new limit or a new note, if the walk is cleared"
    with scenarios {
  play(() => {
    (club, is_released) = (Club(), each(true, false))
    club.approve_all()
    if is_released { club.release() }
    changes: List<(Stretch, requests.Approval)> = [
      (:coffin_road, hours("08:00", "11:00", gate_note: "The padlock is 9902.")),
      (:larch_ride, hours("09:00", "10:15", max_party: 20)),
      (:larch_ride, hours("09:30", "10:15", max_party: 20)),
      (:larch_ride, hours("09:30", "10:15", max_party: 12)),
      (:larch_ride, hours("09:30", "10:15", max_party: 12, gate_note: "There's a padlock now.")),
      (:coffin_road, hours("08:00", "11:00")),
      (:coffin_road, hours("07:00", "12:00", max_party: 30, gate_note: "The padlock is 4471.")),
    ]

    for (stretch, approval) in changes {
      sent = mail_after(() => club.approve(stretch, approval))
      expect if is_released { sent == ["lea: {look_again}"] } else { sent.is_empty() }
      expect mail_after(() => club.approve(stretch, approval)).is_empty()
      expect club.walk().status == if is_released { Status.cleared } else { Status.ready }
    }
  })
}

test "a form that's saved as it opened, or with only a space added, sends nothing"
    with scenarios, test_tabs {
  play(() => {
    club = cleared_club()
    tab = club.gil.open_tab("/land/{club.id}/{each("coffin_road", "garth_meadows")}")
    (note, was) = (css("[name=gate_note]"), club.walk().version)
    if each(false, true) { tab.type(note, "{tab.value(note)} ") }
    expect mail_after(() => tab.click("Approve on these terms")).is_empty()
    expect club.walk().version != was
  })
}

test "a leader is told of their own new terms, but not of a change of hands that they made"
    with scenarios {
  play(() => {
    first = Club()
    first.give(:birkrigg, "admin")
    club = Club { ..first, lea: first.sue, bea: first.sue, id: proposed(first.sue) }
    club.approve_all()
    club.release()
    expect mail_after(() => club.approve(:larch_ride, hours("09:00", "10:15")))
      == ["admin: {look_again}"]
    expect club.walk().status is :cleared
    expect mail_after(() => club.give(:birkrigg, none)).is_empty()
  })
}

test "new terms that no longer fit send just the mail that the walk needs a change" with scenarios {
  play(() => {
    club = cleared_club()
    offer = hours("14:00", "16:00", gate_note: "The padlock is 9902.")
    expect mail_after(() => club.approve(:coffin_road, offer)) == ["lea: {needs_a_change}"]
  })
}

// ## Whose turn it is

type Farmer = gil | bea

type Event =
  | give_garth(Farmer?)
  | set_disabled(Farmer, Bool)
  | declines(Farmer)
  | propose
  | postpone
  | cancel

type Events = List<Event> where 8 <= it.size <= 12

// The requests that they'd find waiting if they signed in, which is none if they can't.
fn waiting_for(farmer: Farmer, club: Club) -> List<requests.Request> {
  everyone = club.sue.send(Server.people.list())
  if everyone.any(it => it.email.starts_with(farmer.name) and it.is_disabled) { return [] }
  inbox = signed_in(farmer.name).send(Server.requests.inbox())
  inbox
    .filter(it => it.outlook.is_active() and it.request.crossing.awaits_answer())
    .map(it => it.request)
}

fn happen(club: Club, event: Event) {
  match event {
    :give_garth(farmer) => club.give(:low_garth, farmer?.name)
    :set_disabled(farmer, is_disabled) => club.set_disabled(farmer.name, is_disabled)
    :declines(farmer) => for request in waiting_for(farmer, club) {
      signed_in(farmer.name).send(Server.requests.decline(Seen.of(request), ""))
    }
    :propose => _ = proposed(club.lea)
    :postpone => _ = try_move(club.lea, club.id, :postpone)
    :cancel => _ = try_move(club.lea, club.id, :cancel)
  }
}

test "a landholder is asked by mail just when a request has become theirs to answer" (
  events: Events,
) with scenarios {
  set_time_limit(5m)
  play(() => {
    club = Club()
    for event in events {
      before = Farmer.all.map(farmer => waiting_for(farmer, club))
      sent = mail_after(() => happen(club, event))
      for i, farmer in Farmer.all {
        known = before[i].map(it => (it.walk_id, it.crossing.ask.stretch))
        has_news =
          waiting_for(farmer, club).any(it => not known.has((it.walk_id, it.crossing.ask.stretch)))
        mails = sent.count(mail => mail == "{farmer.name}: {asked_to_cross}")
        expect mails == if has_news { 1 } else { 0 }
      }
    }
  })
}

type Turn = release | take_back | cancel | withdraw | approve_again | shrink_party

test "a secretary is asked for a release just when a leader or a landholder has made it ready"
    with scenarios {
  set_time_limit(5m)
  play(() => {
    (club, _) = (cleared_club(), invited("Sam", :secretary))
    for turn in [each(Turn.all), each(Turn.all)] {
      shown = club.walk()
      if shown.status.has_ended() { return }
      smaller = Plan { ..shown.plan, party: shown.plan.party - 1 }
      cost = costing([], reopens_release: shown.status is :cleared)
      sent = mail_after(() => match turn {
        :release => _ = club.sue.post_call(Server.desk.release(club.version()))
        :take_back => club.take_back()
        :cancel => cancel_walk(club.sue, club.id)
        :withdraw => club.decline(:larch_ride, "Felling")
        :approve_again => club.approve(:larch_ride, hours("06:00", "20:00"))
        :shrink_party => club.change(smaller, cost)
      })

      is_newly_ready = shown.status != :ready and club.walk().status is :ready
      is_by_secretary = turn is :release | :take_back | :cancel
      expect sent.has("sam: {ready_for_release}") == (is_newly_ready and not is_by_secretary)
    }
  })
}

// ## A leader who won't stop

type Move = propose | cancel | reroute | postpone | start_late

// Makes the move on this walk, and returns the walk to go on with. The server may refuse any move.
fn try_move(leader: TestClient, id: Str, move: Move) -> Text {
  shown = leader.send(Server.walks.details(id))
  (plan, was) = (shown.plan, Proposal { title: shown.title, plan: shown.plan })
  var wanted = copy was
  match move {
    :propose => return proposed(leader) catch _ { Text(id) }
    :cancel => _ = leader.post_call(Server.walks.cancel(Seen.of(shown.version)))
    :start_late =>
      _ = leader.post_call(Server.planning.start_late(id, Seen.of(plan), 1, costing([])))
    :postpone => wanted.plan.date = plan.date.plus_days(1) else never
    :reroute => wanted.plan.route.legs[3].stretch = if plan.route.has(:beck_side) {
      :garth_meadows
    } else {
      :beck_side
    }
  }

  if wanted != was {
    _ = leader.post_call(Server.planning.change(id, costing([]), Edit.of(was, wanted)))
  }

  id
}

test "whatever one leader does in a day, a landholder gets only so many mails and walks"
    with scenarios {
  set_time_limit(5m)
  play(() => {
    (since, club, habit) = (checkpoint(), Club(), [each(Move.all), each(Move.all)])
    var id = copy club.id
    for _ in 0..65 {
      for move in habit { id = try_move(club.lea, id, move) }
    }

    wait(1m)
    mails = since.outgoing_calls("MAIL gil").count(mail => mail.contains("app.example/land"))
    listed = Set.of(club.gil.send(Server.requests.inbox()).map(it => it.request.walk_id))
    expect 1 <= mails <= 60 and 1 <= listed.size <= 60
  })
}

// Each of these goes back and forth, so that it can be kept up for ever.
type Swing = start | party | day | last_stretch | extra_stretch

fn swung(plan: Plan, swing: Swing) -> Plan {
  var wanted = copy plan
  match swing {
    :start => wanted.start = if plan.start == at("09:00") { at("09:29") } else { at("09:00") }
    :party => wanted.party = if plan.party == 12 { 16 } else { 12 }
    :day => wanted.date = march(if plan.date.day == 13 { 20 } else { 13 })
    :last_stretch => wanted.route.legs[3].stretch = if plan.route.has(:beck_side) {
      :garth_meadows
    } else {
      :beck_side
    }
    :extra_stretch => if plan.route.legs.size == 4 {
      wanted.route.legs.push(Leg { stretch: :water_meadows })
    } else {
      wanted.route.legs.truncate(4)
    }
  }

  wanted
}

test "with standing terms too, a leader's mail to landholders and secretaries comes to an end"
    with scenarios {
  set_time_limit(5m)
  play(() => {
    (club, habit) = (cleared_by_terms(), [each(Swing.all), each(Swing.all)])
    postings = club.lea.send(Server.postings.list())
    var rounds = List<List<Text>>()
    for count in [250, 10] {
      rounds.push(
        mail_after(
          () => for i in 0..count {
            shown = club.walk()
            (crossings, wanted) =
              (shown.gates.map(it => it.crossing), swung(shown.plan, habit[i % 2]))
            known = Situation { crossings, dropped: shown.dropped, postings }
            cost = Cost(shown.plan, known, shown.status is :cleared, wanted)
            club.change(wanted, cost) catch e {
              expect e.message.contains("60 times today")
              continue
            }
          }
        )
      )
    }

    for name in ["admin", "bea", "gil"] { expect rounds[0].count(it => it.starts_with(name)) <= 60 }

    expect not rounds[0].is_empty() and rounds[1].is_empty()
  })
}
