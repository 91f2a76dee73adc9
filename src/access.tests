import calls { Edit, Seen }
import server/access_test { Customer }
import server/scenarios { TestClient, anonymous }
import server/two_worlds
import ../share/holdings { Holding }
import ../share/permission { Crossing }
import ../share/plan { Plan, Route, at, larch_round, route_from }
import ../share/terrain { Stretch }
import ./closures
import ./desk
import ./holders
import ./main { play }
import ./people
import ./planning { Proposal }
import ./requests { Request }
import ./standing { OwnTerms }
import ./walks
import ./scenes/club { Club, cancel_walk, costing, proposed, version_of }
import ./scenes/land { close, closures_of, days, hours, lift_one, own_terms, set_terms }
import ./scenes/rounds { cleared_by_terms, cleared_club }
import ./scenes/users { invited, landholder, new_member, signed_in }

// This finds each export by itself, and fails if a user can see or change what's another's, or use
// what's only for the secretary.
test "each route keeps users apart" with scenarios {
  set_time_limit(5m)
  access_test.run(play, set_up_users, [
    :shared("/_calls/account/join"),
    :shared("/_calls/reset/*"),
    // Anyone's walk may ask to cross a user's land. The tests below say what that mustn't reveal.
    :shared_reply("/_calls/requests/inbox"),
    // Every member can see closures, and standing hours and parties. That a neighbor can't see a
    // refusal there is tested below.
    :shared_reply("/_calls/postings/list"),
  ])
}

// The test above can only try the stretches that its users hold, and it can't repeat a request
// about one of those as the other user. So these scenes try every stretch.
test "each stretch's request opens for its landholder, and for nobody else" with scenarios {
  play(() => {
    (holders, lea, sue) = (every_landholder(), new_member("lea"), signed_in("admin"))
    for stretch in Stretch.all {
      id = proposed(lea, wanted: tour_over(stretch))
      opening = Server.requests.one(id, stretch)
      for i, user in holders + [lea, sue] {
        if i == Int(stretch.holding) {
          expect user.send(opening).request.crossing.ask.stretch == stretch
        } else {
          expect user.send(opening) fails e and e.kind is :not_found
        }
      }

      cancel_walk(lea, id)
    }
  })
}

test "each stretch takes terms and closures from its landholder, and from nobody else"
    with scenarios {
  play(() => {
    (holders, others) = (every_landholder(), [new_member("lea"), signed_in("admin")])
    for stretch in Stretch.all {
      holder = holders[Int(stretch.holding)]
      set_terms(holder, stretch, hours("08:00", "12:00", gate_note: "4471"))
      _ = close(holder, stretch, days(10, 13))
      (seen, closure) = (own_terms(holder, stretch), closures_of(holder, stretch)[0])
      for i, user in holders + others {
        statuses = [
          user.post_call(Server.standing.own(stretch)).status(),
          user.post_call(Server.closures.walks_at_stake(stretch, days(1, 2))).status(),
          user.post_call(Server.closures.add(stretch, days(1, 2), 0)).status(),
          user.post_call(Server.closures.lift(stretch, closure.id)).status(),
          user.post_call(Server.standing.save(seen, hours("08:00", "12:00", gate_note: "4471")))
            .status(),
          user.post_call(Server.standing.remove(seen)).status(),
        ]

        expect statuses.all(status => status == if i == Int(stretch.holding) { 200 } else { 403 })
      }
    }
  })
}

test "whichever approval a change would reopen, only the leader can make it" with scenarios {
  play(() => {
    (holders, lea, sue) = (every_landholder(), new_member("lea"), signed_in("admin"))
    is_late_start = each(false, true)
    for stretch in Stretch.all {
      (tour, holder) = (tour_over(stretch), holders[Int(stretch.holding)])
      id = proposed(lea, wanted: tour)
      approve(holder, id, stretch, hours("06:00", "15:00"))
      was = Proposal { title: "Larch round", plan: tour }
      later = Proposal { ..was, plan: Plan { ..tour, start: at("15:00") } }
      statuses = [holder, sue, anonymous(), lea].map(user => if is_late_start {
        user.post_call(Server.planning.start_late(id, Seen.of(tour), 6 * 60, costing([stretch])))
          .status()
      } else {
        user.post_call(Server.planning.change(id, costing([stretch]), Edit.of(was, later))).status()
      })

      expect statuses == [404, 403, 401, 200]
      cancel_walk(lea, id)
    }
  })
}

// In the order of `Holding.all`.
fn every_landholder() -> List<TestClient> { Holding.all.map(it => landholder(it.name, [it])) }

// Between them, these start from every trailhead and use every stretch.
fn tour_over(stretch: Stretch) -> Plan {
  routes = [
    route_from(:aldby, [:coffin_road, :peat_road, :tarn_gill, :charcoal_track, :beck_side]),
    route_from(:skel_bridge, [
      :water_meadows, :garth_meadows, :bluebell_bank, :intake_wall, :larch_ride, :coffin_road,
    ]),
    route_from(:skel_bridge, [:lambing_fields, :limestone_stair, :wether_trod, :drove_lane]),
    route_from(:quarry_foot, [
      :keepers_track, :grouse_butts, :west_ridge, :peat_road, :coffin_road,
    ]),
    route_from(:quarry_foot, [
      :miners_incline, :raven_edge, :shepherds_rake, :drove_lane, :lambing_fields, :tramway,
    ]),
  ]

  Plan {
    ..larch_round(),
    route: routes.first_where(it => it.has(stretch)) else panic("no tour uses it"),
  }
}

// Each of these plays a scene twice, changing only a secret, and fails if any route then sends an
// outsider something different.
test "only a secretary can tell what a member's email address is" with scenarios {
  set_time_limit(5m)
  two_worlds.run(play, worlds => {
    (admin, bo) = (signed_in("admin"), landholder("bo", [:birkrigg]))
    _ = worlds.secretly_either(
      owner: admin,
      outsiders: [bo, anonymous()],
      () => admin.post_call(Server.people.invite("Ann", "ann@example.com", :member)),
      () => admin.post_call(Server.people.invite("Ann", "amy@example.com", :member)),
    )

    id = plan_and_change("bo", bo)
    answer_everything("bo", bo)
    release = Server.desk.release(version_of(bo, id))
    expect bo.post_call(release).status() == 403 and anonymous().post_call(release).status() == 401
  })
}

test "until the release, nobody but its writer can tell what a gate note says" with scenarios {
  set_time_limit(5m)
  two_worlds.run(
    play,
    worlds => {
      club = Club()
      club.approve_all()
      seen = club.request(:coffin_road)
      _ = worlds.secretly_either(
        owner: club.gil,
        outsiders: [club.lea, club.bea, club.sue],
        () => club.gil.post_call(
          Server.requests.approve(seen, hours("08:00", "11:00", gate_note: "1111"))
        ),
        () => club.gil.post_call(
          Server.requests.approve(seen, hours("08:00", "11:00", gate_note: "2222"))
        ),
      )

      try_to_change(club, [club.lea, club.bea, club.sue])
    },
    except: ["POST /_calls/desk/release"],
  )
}

test "after the release, only its writer and the leader can tell what a note says" with scenarios {
  set_time_limit(5m)
  keep_released_note_secret(changes_hands: false)
}

test "after the release, a new landholder can't tell what the old one's note says" with scenarios {
  set_time_limit(5m)
  keep_released_note_secret(changes_hands: true)
}

fn keep_released_note_secret(changes_hands: Bool) {
  two_worlds.run(play, worlds => {
    club = cleared_club()
    (seen, ned) = (club.request(:coffin_road), landholder("Ned", []))
    _ = worlds.secretly_either(
      owner: club.lea,
      outsiders: [ned, club.bea, club.sue],
      () => club.gil.post_call(
        Server.requests.approve(seen, hours("08:00", "11:00", gate_note: "1111"))
      ),
      () => club.gil.post_call(
        Server.requests.approve(seen, hours("08:00", "11:00", gate_note: "2222"))
      ),
    )

    if changes_hands {
      _ = club.walk()  // The leader reads the note while it lasts.
      club.give(:low_garth, "Ned")
      _ = ned.send(Server.requests.one(club.id, :coffin_road))
    }

    try_to_change(club, [ned, club.bea, club.sue])
  })
}

// Gil secretly gives Coffin Road one of two standing notes.
fn set_secret_note(edit worlds: two_worlds.Worlds, club: Club, outsiders: [TestClient]) {
  seen = own_terms(club.gil, :coffin_road)
  _ = worlds.secretly_either(
    owner: club.gil,
    outsiders: outsiders,
    () => club.gil.post_call(
      Server.standing.save(seen, hours("08:00", "12:00", gate_note: "1111"))
    ),
    () => club.gil.post_call(
      Server.standing.save(seen, hours("08:00", "12:00", gate_note: "2222"))
    ),
  )
}

test "until a release, nobody but its writer can tell what a standing note says" with scenarios {
  set_time_limit(5m)
  two_worlds.run(
    play,
    worlds => {
      club = Club()
      set_secret_note(edit worlds, club, [club.lea, club.bea, club.sue])
      _ = club.with_new_walk()
      try_to_change(club, [club.lea, club.bea, club.sue])
    },
    except: ["POST /_calls/desk/release"],
  )
}

test "a standing note doesn't reach the leader of a released walk that was approved by hand"
    with scenarios {
  set_time_limit(5m)
  two_worlds.run(play, worlds => {
    club = cleared_club()
    set_secret_note(edit worlds, club, [club.lea, club.bea, club.sue])
    _ = club.walk()
    try_to_change(club, [club.lea, club.bea, club.sue])
  })
}

test "after a release, a standing note reaches no neighbor, secretary or new landholder"
    with scenarios {
  set_time_limit(5m)
  two_worlds.run(play, worlds => {
    (club, ned) = (cleared_by_terms(), landholder("Ned", []))
    set_secret_note(edit worlds, club, [ned, club.bea, club.sue])
    _ = own_terms(club.gil, :coffin_road)  // Its writer reads the note while it lasts.
    _ = club.sue.send(Server.walks.details(club.id))
    club.give(:low_garth, "Ned")
    _ = (own_terms(ned, :coffin_road), ned.send(Server.requests.one(club.id, :coffin_road)))
    try_to_change(club, [ned, club.bea, club.sue])
  })
}

// Shows two_worlds how to make these calls, which only work for the leader or a landholder.
fn try_to_change(club: Club, outsiders: [TestClient]) {
  for outsider in outsiders {
    cost = costing([], reopens_release: club.walk().status is :cleared)
    _ = outsider.post_call(club.changing(Plan { ..larch_round(), party: 5 }, cost))
    _ = outsider.post_call(club.starting_late(5, cost))
    _ = outsider.post_call(Server.requests.one(club.id, :coffin_road))
    unset = Seen.of(OwnTerms { stretch: :bluebell_bank, terms: none, gate_note: "" })
    _ = outsider.post_call(Server.standing.save(unset, hours("08:00", "12:00")))
    outdated =
      Seen.of(Request { walk_id: club.id, crossing: Crossing { ask: larch_round().asks()[0] } })
    _ = outsider.post_call(Server.requests.approve(outdated, hours("08:00", "12:00")))
    _ = outsider.post_call(Server.requests.decline(outdated, ""))
  }
}

test "someone who has given up a holding can't tell how their successor answers" with scenarios {
  set_time_limit(5m)
  two_worlds.run(play, worlds => {
    club = cleared_club()
    ned = landholder("Ned", [:low_garth])
    seen = Seen.of(ned.send(Server.requests.one(club.id, :coffin_road)).request)
    _ = worlds.secretly(
      owner: ned,
      outsiders: [club.gil],
      () => ned.post_call(Server.requests.decline(seen, "Silage")),
    )

    _ = club.gil.post_call(Server.requests.one(club.id, :coffin_road))
    _ = club.gil.post_call(Server.requests.decline(seen, ""))
    try_to_change(club, [club.gil])
  })
}

test "a landholder can't tell what a walk is called, or where else it goes" with scenarios {
  set_time_limit(5m)
  two_worlds.run(play, worlds => {
    (lea, bea) = (new_member("lea"), landholder("Bea", [:birkrigg]))
    shared = [Stretch.coffin_road, :larch_ride]
    by_the_lane = Plan {
      ..larch_round(),
      route: route_from(:aldby, shared + [:intake_wall, :drove_lane]),
    }

    by_the_tarn = Plan {
      ..larch_round(),
      route: route_from(:aldby, shared + [:tarn_gill, :west_ridge, :raven_edge, :miners_incline]),
    }

    _ = worlds.secretly_either(
      owner: lea,
      outsiders: [bea, anonymous()],
      () => lea.post_call(Server.planning.propose(Proposal { title: "Lane", plan: by_the_lane })),
      () => lea.post_call(Server.planning.propose(Proposal { title: "Tarn", plan: by_the_tarn })),
    )

    _ = plan_and_change("Bea", bea)
    answer_everything("Bea", bea)
  })
}

test "a landholder can't tell whether a neighbor has approved or declined" with scenarios {
  set_time_limit(5m)
  two_worlds.run(play, worlds => {
    club = Club()
    seen = club.request(:coffin_road)
    _ = worlds.secretly_either(
      owner: club.gil,
      outsiders: [club.bea],
      () => club.gil.post_call(Server.requests.approve(seen, hours("08:00", "11:00"))),
      () => club.gil.post_call(Server.requests.decline(seen, "Silage")),
    )

    try_to_change(club, [club.bea])
  })
}

// This is called for each of two users, on one server. Each holds some land, and leads walks that
// keep off the other's.
fn set_up_users(name: Str) -> Customer {
  (holding, out) = if name == access_test.names[0] {
    (Holding.low_garth, route_from(:aldby, [:garth_meadows, :beck_side]))
  } else {
    (Holding.kiln_farm, route_from(:skel_bridge, [:lambing_fields, :tramway]))
  }

  ((user, user_id), signed_out, admin) =
    (invited(name), new_member("old-{name}"), signed_in("admin"))
  expect signed_out.post("/_calls/sign_out", "").status() == 204
  (leaver, leaver_id) = invited("left-{name}", :secretary)
  _ = admin.send(Server.holders.assign(holding, 0, Edit.of(none, some(user_id))))

  use_every_export(name, user, admin, Plan { ..larch_round(), route: out })
  back = Route { trailhead: out.end(), legs: out.legs.reversed() }
  lapse_everything(name, user, Plan { ..larch_round(), route: back, pace: :brisk })
  moor = route_from(:quarry_foot, [:keepers_track, :grouse_butts, :raven_edge, :miners_incline])
  _ = plan_and_change(name, user, Plan { ..larch_round(), route: moor })

  post_everything(name, user, out.legs[0].stretch)

  Customer {
    people: [user],
    staff: [copy admin],  // They may see every user's data.
    staff_only: ["/_calls/people/* /_calls/holders/* /_calls/desk/*"],
    refused: [(signed_out, "/_calls/account/me")],
    leavers: [(leaver, admin.new_call(Server.people.set_disabled(leaver_id, true)))],
  }
}

// Has both kinds of change reopen every approval of a walk over the user's own land.
fn lapse_everything(name: Str, user: TestClient, wanted: Plan) {
  proposal = Proposal { title: "{name}'s way back", plan: wanted }
  id = user.send(Server.planning.propose(proposal))
  stretches = wanted.route.legs.map(leg => leg.stretch)
  larger = Proposal { ..proposal, plan: Plan { ..wanted, party: 16 } }
  for stretch in stretches { approve(user, id, stretch, hours("06:00", "15:00")) }
  _ = user.send(Server.planning.change(id, costing(stretches), Edit.of(proposal, larger)))
  for stretch in stretches {
    approve(user, id, stretch, hours("06:00", "15:00", max_party: 16))
  }

  user.send(Server.planning.start_late(id, Seen.of(larger.plan), 6 * 60, costing(stretches)))
}

fn approve(holder: TestClient, id: Str, stretch: Stretch, approval: requests.Approval) {
  seen = Seen.of(holder.send(Server.requests.one(id, stretch)).request)
  holder.send(Server.requests.approve(seen, approval))
}

// The test learns from these calls how to use the exports that take what someone has seen.
fn use_every_export(name: Str, user: TestClient, secretary: TestClient, wanted: Plan) {
  id = plan_and_change(name, user, wanted)
  answer_everything(name, user)
  secretary.send(Server.desk.release(version_of(user, id)))
  secretary.send(Server.desk.take_back(version_of(user, id)))
  secretary.send(Server.desk.release(version_of(user, id)))
  cancel_walk(user, plan_and_change(name, user, wanted))
}

fn post_everything(name: Str, holder: TestClient, stretch: Stretch) {
  terms = hours("18:00", "20:00", gate_note: "{name}'s standing padlock")
  set_terms(holder, stretch, terms)
  holder.send(Server.standing.remove(own_terms(holder, stretch)))
  set_terms(holder, stretch, terms)
  for day in [25, 26] {
    _ = close(holder, stretch, days(day, day, reason: "{name}'s lambs"))
  }

  lift_one(holder, stretch)
}

fn plan_and_change(name: Str, user: TestClient, wanted: Plan = larch_round()) -> Text {
  proposal = Proposal { title: "{name}'s walk", plan: wanted }
  id = user.send(Server.planning.propose(proposal))
  smaller = Proposal { ..proposal, plan: Plan { ..wanted, party: 9 } }
  _ = user.send(Server.planning.change(id, costing([]), Edit.of(proposal, smaller)))
  user.send(Server.planning.start_late(id, Seen.of(smaller.plan), 10, costing([])))
  id
}

fn answer_everything(name: Str, holder: TestClient) {
  for listed in holder.send(Server.requests.inbox()) {
    holder.send(Server.requests.decline(Seen.of(listed.request), "{name}'s reason"))
  }

  for listed in holder.send(Server.requests.inbox()) {
    approval = hours("06:00", "20:00", gate_note: "{name}'s padlock")
    holder.send(Server.requests.approve(Seen.of(listed.request), approval))
  }
}
