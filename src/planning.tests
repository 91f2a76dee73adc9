import tasks
import test_tabs { css }
import time
import server/scenarios { anonymous, kill, start }
import ../share/detour
import ../share/holdings { Holding }
import ../share/plan {
  at, by_water_meadows, from_aldby, larch_round, march, round_at, round_on, route_from,
}
import ../share/terrain { Place, Stretch }
import ../share/wording { stretches_text }
import ./main { play }
import ./requests
import ./walks
import ./scenes/club { Club, cancel_walk, costing, gate_notes, proposed }
import ./scenes/land { close, days, hours, set_terms }
import ./scenes/limits { use_asks }
import ./scenes/mailbox { asked_to_cross, mail_after, not_coming }
import ./scenes/rounds { approved_for_15, cleared_club, club_with_terms }
import ./scenes/users { landholder, new_member, signed_in }

test "a new walk asks for each stretch, and names whoever answers for it" with scenarios {
  play(() => {
    (lea, _) = (new_member("lea"), landholder("Gil", [:low_garth]))
    shown = lea.send(Server.walks.details(proposed(lea)))
    expect shown.status is :asking and shown.gates.all(gate => gate.crossing.answer is :waiting)
    expect shown.gates.map(gate => gate.crossing.ask.enters) == [540, 584, 611, 632]
    expect shown.gates.map(gate => gate.holder else "nobody") == ["Gil", "nobody", "nobody", "Gil"]
  })
}

test "only its leader and the secretary can open a walk" with scenarios {
  play(() => {
    (lea, gil) = (new_member("lea"), landholder("Gil", [:low_garth]))
    opening = Server.walks.details(proposed(lea))
    expect not signed_in("admin").send(opening).is_mine
    expect gil.send(opening) fails e and e.kind is :not_found
    expect anonymous().send(opening) fails e and e.kind is :signed_out
    expect gil.send(Server.walks.mine()).is_empty()
  })
}

test "a plan that can't be walked is refused, with the reason" with scenarios {
  play(() => {
    lea = new_member("lea")
    broken = Plan { ..larch_round(), route: route_from(:aldby, [:garth_meadows, :tramway]) }
    expect proposed(lea, wanted: broken) fails e
      and e.message == "Old Tramway doesn't start from Mill Ford."
    yesterday = Plan { ..larch_round(), date: march(1).plus_days(-1) else never }
    expect proposed(lea, wanted: yesterday) fails e and e.message == "That day has already passed."
    at_dawn = Plan { ..larch_round(), date: march(1), start: at("06:00") }
    expect proposed(lea, wanted: at_dawn) fails e
      and e.message == "That start time has already passed."
    _ = proposed(lea, wanted: Plan { ..at_dawn, start: at("10:00") })
  })
}

test "a walk on the calendar's last day, with an odd name, can be cleared like any other"
    with scenarios, test_tabs {
  play(() => {
    club = Club()
    date = time.Date.of(9999, 12, 31) else never
    title = each(" Larches\t", "\u{a0}Larches", "\u{b}x\u{c}", "é".repeat(80))
    club.change(Plan { ..larch_round(), date }, title: title)
    club.approve_all()
    club.release()
    expect club.walk().title == title.trim() and gate_notes(club.walk()).size == 2
    expect club.lea.open_tab("/walks/{club.id}/trailhead").is_visible("Cleared for 09:00")
    expect club.gil.open_tab("/land").count(css(".tiles li")) == 2
  })
}

test "a route can only start at a trailhead, and a very long one is refused" with scenarios {
  play(() => {
    lea = new_member("lea")
    for place in Place.all.filter(it => not it.is_trailhead) {
      stretch = Stretch.all.first_where(it => it.touches(place)) else never
      expect proposed(lea, wanted: Plan {
        ..larch_round(),
        route: route_from(place, [stretch]),
      }) fails e and e.message == "The route has to start at a trailhead."
    }

    endless = route_from(:aldby, List.filled(1000, Stretch.water_meadows))
    expect proposed(lea, wanted: Plan { ..larch_round(), route: endless }) fails e
      and e.message == "The route uses Water Meadows twice."
  })
}

test "in summer, a start has passed by the club's clock, and not by UTC's" with scenarios {
  play(() => {
    lea = new_member("lea")
    scenarios.wait(28 * 24h)  // The clocks have gone forward, so it's just after 10:00.
    today = Plan { ..larch_round(), date: march(29), start: at("09:55") }
    expect proposed(lea, wanted: today) fails e
      and e.message == "That start time has already passed."
    _ = proposed(lea, wanted: Plan { ..today, start: at("10:05") })
  })
}

test "a walk can't be out while the clocks change" with scenarios {
  play(() => {
    // It would be asked for Larch Ride from 01:14, when the clocks there would say 02:14.
    by_night = Plan { ..larch_round(), date: march(28), start: at("00:30") }
    expect proposed(new_member("lea"), wanted: by_night) fails e
      and e.message == "The clocks change during this walk. Finish before that, or start after it."
  })
}

test "however it's asked for, a time is accepted just if the walk keeps clear of a change of clocks"
    with scenarios {
  set_time_limit(2m)
  play(() => {
    lea = new_member("lea")
    (month, day, is_change_day) = each((3, 27, false), (3, 28, true), (10, 31, true))
    date = time.Date.of(2027, month, day) else never

    // This takes 49 minutes. The clocks skip or repeat the hour from 01:00.
    first = Plan {
      ..larch_round(),
      date,
      start: at("00:00"),
      route: route_from(:aldby, [:water_meadows]),
    }

    way = each("propose", "change", "start_late")
    for minute in [10, 11, 30, 59, 60, 65, 119, 120, 180] {
      was = Proposal { title: "Night walk", plan: first }
      wanted = Proposal { ..was, plan: Plan { ..first, start: first.start.plus(1m * minute) } }
      id = lea.send(Server.planning.propose(was))
      reply = match way {
        "propose" => lea.post_call(Server.planning.propose(wanted))
        "change" => lea.post_call(Server.planning.change(id, costing([]), Edit.of(was, wanted)))
        else => lea.post_call(Server.planning.start_late(id, Seen.of(first), minute, costing([])))
      }

      is_clear = not is_change_day or minute + 49 < 60 or minute >= 120
      expect reply.status() == if is_clear { 200 } else { 400 }
    }
  })
}

test "a walk is asked for once, even if it's sent again after a crash" with scenarios {
  play(() => {
    lea = new_member("lea")
    same_call = lea.with_header("idempotency-key", "k1")
    id = proposed(same_call)
    kill()
    start([])
    expect proposed(same_call) == id and lea.send(Server.walks.mine()).size == 1
  })
}

// ## A leader's limits

test "a leader can only have so many walks ahead" with scenarios {
  play(() => {
    lea = new_member("lea")
    _ = proposed(lea, wanted: round_on(2))
    for _ in 0..18 { _ = proposed(lea) }
    last = proposed(lea)
    expect proposed(lea) fails e and e.message.contains("up to 20 walks ahead")
    _ = proposed(new_member("ann"))

    // A walk stops counting once it's canceled, or its day is over.
    if each(true, false) { cancel_walk(lea, last) } else { scenarios.wait(48h) }

    _ = proposed(lea)
    expect proposed(lea) fails e and e.message.contains("up to 20 walks ahead")
  })
}

test "canceling walks doesn't let a leader ask for them without end" with scenarios {
  play(() => {
    lea = new_member("lea")
    for _ in 0..60 { cancel_walk(lea, proposed(lea)) }

    expect proposed(lea) fails e and e.message.contains("60 times today")
    _ = proposed(new_member("ann"))

    kill()
    start([])
    scenarios.wait(14h)
    expect proposed(lea) fails e and e.message.contains("60 times today")
    scenarios.wait(1h)
    _ = proposed(lea)
  })
}

test "a leader can plan a season and reroute it twice, and then still change its times"
    with scenarios {
  play(() => {
    club = Club()
    by_beck_side = from_aldby([:coffin_road, :larch_ride, :charcoal_track, :beck_side])
    for id in [club.id] + List.filled_by(19, _ => proposed(club.lea)) {
      for wanted in [by_beck_side, larch_round()] { Club { ..club, id }.change(wanted) }
    }

    expect club.change(by_beck_side) fails e and e.message.contains("60 times today")
    club.start_late(15)
    club.change(round_on(20))
  })
}

// Finds how many asks are left, by using them.
fn asks_left(club: Club) -> Int {
  for used in 0..=60 {
    use_asks(club, 1) catch e {
      expect e.message.contains("60 times today")
      return used
    }
  }

  panic("the asks have no end")
}

test "a change uses one ask if it adds a stretch, or else none" with scenarios {
  set_time_limit(2m)
  round = larch_round()
  longer = route_from(:aldby, round.route.stretches() + [:water_meadows])
  changes: List<(Plan, List<Stretch>, Int)> = [
    (round, [], 0),
    (round_at("09:28"), [], 0),
    (Plan { ..round, party: 16 }, round.route.stretches(), 0),
    (Plan { ..round, date: march(20) }, [], 0),
    (Plan { ..round_at("09:29"), date: march(20), route: longer }, [:charcoal_track], 1),
  ]

  play(() => {
    (club, (wanted, lapsing, asks)) = (approved_for_15(), changes[each(0..changes.size)])
    club.change(wanted, costing(lapsing), title: "Renamed")
    expect asks_left(club) == 59 - asks
  })
}

test "once the asks are used, a change is still mailed, and a new stretch refused" with scenarios {
  play(() => {
    longer = Plan {
      ..larch_round(),
      route: route_from(:aldby, larch_round().route.stretches() + [:water_meadows]),
    }

    club = club_with_terms()
    set_terms(club.gil, :water_meadows, hours("08:00", "14:00"))
    walk = club.with_new_walk(longer)
    walk.approve(:coffin_road, hours("08:00", "10:00"))
    use_asks(walk, 59)
    expect mail_after(() => walk.change(larch_round())) == ["gil: {not_coming}"]
    expect walk.change(longer) fails e and e.message.contains("60 times today")

    // The first start lapses only the approval by hand. The second lapses a standing one too.
    (start, lapsing) =
      each(("09:17", costing([:coffin_road])), ("09:29", costing([:coffin_road, :charcoal_track])))

    sent = mail_after(() => walk.change(round_at(start), lapsing))
    expect sent.has("gil: {asked_to_cross}")
      and sent.has("bea: {asked_to_cross}") == (start == "09:29")
    expect sent.size == lapsing.lapsing.size
    expect walk.request(:coffin_road).value.crossing.awaits_answer()
  })
}

// ## Changes

test "a change reopens the release, and exactly the approvals that it breaks" with scenarios {
  play(() => {
    club = cleared_club()
    (wanted, lapsing, expected): (Plan, List<Stretch>, List<Bool>) = each(
      (round_at("09:19"), [], [true, true, true, true]),
      (round_at("09:20"), [:larch_ride], [true, false, true, true]),
      (round_at("08:45"), [:charcoal_track], [true, true, false, true]),
      (
        Plan { ..larch_round(), party: 16 },
        [:coffin_road, :charcoal_track, :garth_meadows],
        [false, true, false, false],
      ),
    )

    club.change(wanted, costing(lapsing, reopens_release: true))
    expect club.permitted() == expected
    expect club.walk().status != :cleared and gate_notes(club.walk()).is_empty()
  })
}

test "a new name reopens nothing, and a new day reopens everything" with scenarios {
  play(() => {
    club = cleared_club()
    club.change(larch_round(), title: "Larches")
    expect club.walk().status is :cleared and club.walk().title == "Larches"
    all = larch_round().route.legs.map(leg => leg.stretch)
    club.change(round_on(20), costing(all, reopens_release: true))
    expect club.permitted() == [false, false, false, false]
  })
}

test "an answer is refused if its own stretch's request has changed, and only then" with scenarios {
  play(() => {
    club = Club()
    (first, third, last) =
      (club.request(:coffin_road), club.request(:charcoal_track), club.request(:garth_meadows))
    var wanted = larch_round()
    wanted.route.legs[1].rest = 30
    wanted.route.legs[3].stretch = :beck_side
    club.change(wanted)

    all_day = hours("06:00", "20:00")
    club.gil.send(Server.requests.approve(first, all_day))
    expect club.bea.send(Server.requests.approve(third, all_day)) fails e
      and e.code == "changed_elsewhere"
    expect club.bea.send(Server.requests.decline(third, "")) fails e
      and e.code == "changed_elsewhere"
    expect club.gil.send(Server.requests.approve(last, all_day)) fails e
      and e.message == "The route no longer crosses this stretch, so it needs no answer."

    // The old requests stay outdated, even once the plan is as it was.
    club.change(larch_round())
    expect club.bea.send(Server.requests.approve(third, all_day)) fails e
      and e.code == "changed_elsewhere"
    expect club.gil.send(Server.requests.approve(last, all_day)) fails e
      and e.code == "changed_elsewhere"
  })
}

test "a change is refused if it would cost more than the leader was shown" with scenarios {
  play(() => {
    club = Club()
    club.approve_all()
    late = club.starting_late(15)
    if each(true, false) {
      club.approve(:coffin_road, hours("09:00", "09:50"))
    } else {
      club.release()
    }

    expect club.lea.send(late) fails e and e.message.contains("Someone has just answered")
    expect club.walk().plan == larch_round()
  })
}

test "a late start isn't applied twice, or past midnight" with scenarios {
  play(() => {
    club = Club()
    seen = Seen.of(larch_round())
    expect club.lea.send(Server.planning.start_late(club.id, seen, 14 * 60, costing([]))) fails e
      and e.message == "The walk has to be over before midnight."
    expect club.lea.send(Server.planning.start_late(club.id, seen, 15 * 60, costing([]))) fails e
      and e.message == "That start would be after midnight."
    late = Server.planning.start_late(club.id, seen, 30, costing([]))
    club.lea.send(late)
    expect club.lea.send(late) fails e and e.code == "changed_elsewhere"
    expect club.walk().plan.start == at("09:30")
  })
}

test "on its day, a walk can still be changed once its start has passed" with scenarios {
  play(() => {
    club = cleared_club()
    scenarios.wait(12 * 24h + 30m)
    smaller = Plan { ..larch_round(), party: 11 }
    club.change(smaller, costing([], reopens_release: true))
    expect club.walk().plan == smaller and club.walk().status is :ready

    // The group set off at 09:10, and it's 09:30 by now.
    later = Plan { ..smaller, start: at("09:10") }
    club.change(later)
    expect club.walk().plan == later
    expect club.change(Plan { ..later, date: march(12) }) fails e
      and e.message == "That day has already passed."
  })
}

test "a change from an old screen can't undo a newer one" with scenarios {
  play(() => {
    club = Club()
    stale = club.changing(Plan { ..larch_round(), party: 5 })
    club.start_late(15)
    expect club.lea.send(stale) fails e and e.code == "changed_elsewhere"
    expect club.walk().plan == round_at("09:15")
  })
}

test "only the leader changes a walk, and only while it's active" with scenarios {
  play(() => {
    club = Club()
    change = club.changing(Plan { ..larch_round(), party: 5 })
    late = club.starting_late(15)
    expect club.sue.send(change) fails e and e.message == "Only its leader can change a walk."
    expect club.sue.send(late) fails e and e.kind is :forbidden
    expect club.gil.send(change) fails e and e.kind is :not_found
    this_morning = Plan { ..larch_round(), date: march(1), start: at("07:00") }
    expect club.change(this_morning) fails e and e.message == "That start time has already passed."
    club.cancel()
    expect club.lea.send(change) fails e and e.message == "This walk has been canceled."
    expect club.lea.send(late) fails e and e.message == "This walk has been canceled."
  })
}

test "of an approval and a change that race, just one is saved" with scenarios {
  play(() => {
    club = Club()
    approval = Server.requests.approve(club.request(:coffin_road), hours("09:00", "10:00"))
    change = club.changing(round_at("14:00"))
    simulate(only: [], () => {
      replies = tasks.map_index(2, i => if i == 0 {
        club.gil.post_call(approval)
      } else {
        club.lea.post_call(change)
      })

      expect replies.count(reply => reply.status() < 300) == 1
      expect club.permitted()[0] == (club.walk().plan == larch_round())
    })
  })
}

// ## Through the page

test "a leader strings stretches together, sees the times, and asks" with scenarios, test_tabs {
  play(() => {
    lea = new_member("lea")
    tab = lea.open_tab("/walks")
    tab.click("Plan a walk")
    expect tab.value("Day") == "2027-03-13"
    tab.type("Name of the walk", "Kiln round")
    tab.type("Start from", "skel_bridge")
    tab.click("Add Drove Lane")
    expect tab.texts(css(".ways-on small")) == [
      "2.0 km, downhill · Birkrigg Wood",
      "1.6 km, 10 m up · High Intake",
      "2.2 km, 360 m up · High Intake",
      "1.8 km, 170 m up · High Intake",
    ]
    tab.click(css(".way-on[data-stretch=wether_trod] circle"))
    tab.click("Add Limestone Stair")
    tab.click("Add Lambing Fields")
    tab.type("Rest after Wether Trod", "30")
    tab.type("Start", "10:00")

    // Drove Lane is 2 km and 180 m up, and Wether Trod is 1.8 km and 170 m up.
    expect tab.texts(css(".legs time"))
      == ["10:00–10:48", "10:48–11:32", "12:02–12:35", "12:35–12:59"]
    expect tab.texts(css(".figures dd")) == ["10:00–12:59", "2 h 59 min", "7.6 km", "350 m"]
    tab.type("Pace", "brisk")
    tab.click("Ask the landholders")
    expect tab.is_visible("Awaiting landholders")
    expect tab.texts(css(".legs time"))[2] == "11:51–12:18"
  })
}

test "an unfinished route is explained, and survives a reload" with scenarios, test_tabs {
  play(() => {
    tab = new_member("lea").open_tab("/plan")
    tab.type("Name of the walk", "Stroll")
    for stretch in ["Garth Meadows", "Charcoal Track", "Tarn Gill"] { tab.click("Add {stretch}") }
    tab.click("Cut here, at Charcoal Track")
    tab.click("Ask the landholders")
    expect tab.is_visible("The route stops at Mill Ford. Carry on to a trailhead.")
    tab.reload()
    expect tab.texts(css(".legs h3")) == ["Garth Meadows"]
  })
}

test "a walk is asked for once, whatever the network does" with scenarios, test_tabs {
  play(() => {
    lea = new_member("lea")
    tab = lea.open_tab("/plan")
    tab.type("Name of the walk", "Stroll")
    for stretch in ["Garth Meadows", "Beck Side"] { tab.click("Add {stretch}") }
    tab.set_network(each(:lost_request(1), :lost_reply(1)))
    tab.click("Ask the landholders")
    scenarios.wait(45s)
    expect lea.send(Server.walks.mine()).size == 1 and tab.is_visible("Awaiting landholders")
  })
}

test "a leader takes a detour, having seen which approvals it would cost"
    with scenarios, test_tabs {
  play(() => {
    club = Club()
    club.approve_all()
    club.decline(:larch_ride, "Felling")
    tab = club.lea.open_tab("/walks/{club.id}")
    tab.click("Change the plan")
    tab.click("Go round by Peat Road and Tarn Gill (38 min longer)")
    expect tab.texts(css(".legs .badge"))
      == ["Approval stands", "To be answered", "To be answered", "Approval stands", "Would lapse"]
    expect tab.texts(css(".obstacle")) == ["Off at 11:34, but it closes at 11:30."]
    expect tab.texts(css(".line-danger text")) == ["5"]
    expect tab.texts(css(".cost"))
      == ["Permission would lapse for Garth Meadows, and have to be given again."]
    tab.click("Save the change")
    expect tab.texts(css(".legs .badge"))
      == ["Approved", "Waiting", "Waiting", "Approved", "Asked again"]

    expect club.gil.open_tab("/land").texts(css("[aria-label='Waiting for you'] h3"))
      == ["Garth Meadows, 11:10–11:34"]
    expect club.bea.open_tab("/land").is_visible("The route no longer comes this way")
  })
}

test "a change that isn't saved yet survives a reload or Back, until its leader gives it up"
    with scenarios, test_tabs {
  play(() => {
    club = Club()
    club.decline(:larch_ride, "Felling")
    tab = club.lea.open_tab("/walks/{club.id}/change")
    tab.click("Go round by Peat Road and Tarn Gill (38 min longer)")
    tab.type("Walkers", "8")
    if each(true, false) {
      tab.reload()
    } else {
      tab.click("My walks")
      tab.back()
    }

    expect tab.texts(css(".legs h3"))[1] == "Peat Road" and tab.value("Walkers") == "8"
    is_saved = each(true, false)
    tab.click(if is_saved { "Save the change" } else { "Leave it as it was" })
    expect club.walk().plan.route.has(:peat_road) == is_saved
    tab.click("Change the plan")
    expect tab.value("Walkers") == (if is_saved { "8" } else { "12" })
      and tab.count(css(".cost")) == 0
  })
}

test "a detour doesn't go back by a stretch that was declined" with scenarios, test_tabs {
  play(() => {
    club = Club()
    to_the_bridge = Plan {
      ..larch_round(),
      route: route_from(:aldby, [:garth_meadows, :beck_side]),
    }

    club.change(to_the_bridge)
    for stretch in [Stretch.garth_meadows, :beck_side] { club.decline(stretch, "Silage") }
    tab = club.lea.open_tab("/walks/{club.id}/change")
    tab.click("Go round by Coffin Road, Larch Ride and Charcoal Track (1 h 5 min longer)")

    // Garth Meadows is off the route now, and by it and Water Meadows would be 3 minutes quicker.
    expect tab.texts(css(".detour")) == ["Go round by Bluebell Bank and Drove Lane (46 min longer)"]
  })
}

test "a second detour doesn't go back by the stretch that the first one avoided"
    with scenarios, test_tabs {
  play(() => {
    (club, tam) = (Club(), landholder("Tam", [:tarn_house]))
    club.decline(:larch_ride, "Felling")
    tab = club.lea.open_tab("/walks/{club.id}/change")
    tab.click("Go round by Peat Road and Tarn Gill (38 min longer)")
    tab.click("Save the change")
    seen = Seen.of(tam.send(Server.requests.one(club.id, :peat_road)).request)
    tam.send(Server.requests.decline(seen, "Gathering"))
    tab.visit("/walks/{club.id}/change")
    expect tab.texts(css(".detour")).map(it => Text(it.cut('(').0))
      == ["Go round by Water Meadows, Drove Lane, Shepherd's Rake and West Ridge "]
  })
}

test "a leader fits the plan to an offer, which makes it an approval" with scenarios, test_tabs {
  play(() => {
    club = Club()
    club.approve_all()
    club.approve(:larch_ride, hours("09:00", "12:00", max_party: 8))
    tab = club.lea.open_tab("/walks/{club.id}")
    expect tab.is_visible(
      "Would permit 09:00–12:00, up to 8 walkers. 12 walkers, but the limit is 8."
    )
    tab.click("Change the plan")
    tab.type("Walkers", "8")
    expect tab.texts(css(".legs .badge"))[1] == "Fits the offer"
    tab.click("Save the change")
    expect tab.is_visible("Awaiting release")
  })
}

test "a landholder whose form was open during a change is stopped, and shown the new request"
    with scenarios, test_tabs {
  play(() => {
    club = Club()
    tab = club.gil.open_tab("/land/{club.id}/coffin_road")
    club.change(round_on(20))
    scenarios.wait(each(0s, 20s))
    tab.click("Approve on these terms")
    expect tab.has_text(css("body"), "changed since") and not club.permitted()[0]
    expect tab.has_text(css("hgroup"), "Saturday 20 March 2027")
    tab.click("Approve on these terms")
    expect club.permitted()[0]
  })
}

// ## Refusals that have left the route

type Sequel = nothing | later_start | other_day | other_day_and_back | asked_afresh | new_landholder

test "the detours on offer are the best that avoid every refusal for that day"
    with scenarios, test_tabs {
  set_time_limit(2m)
  play(() => {
    (first, tam) = (Club(), landholder("Tam", Holding.all))
    (club, round, index) = (Club { ..first, gil: tam, bea: tam }, larch_round(), each(0..4))
    (refused, sequel) = (round.route.legs[index].stretch, each(Sequel.all))
    club.decline(refused, "")
    route =
      detour.around(round.route, index, :steady)?.route else route_from(:aldby, [:water_meadows])
    diverted = Plan { ..round, route }
    later_plans: List<Plan> = match sequel {
      :nothing | :new_landholder => []
      :later_start => [Plan { ..diverted, start: at("10:00") }]
      :other_day => [Plan { ..diverted, date: march(14) }]
      :other_day_and_back => [Plan { ..diverted, date: march(14) }, diverted]
      :asked_afresh => [round, diverted]
    }

    for wanted in [diverted] + later_plans { club.change(wanted) }

    if sequel is :new_landholder {
      for name in ["Bea", "Tam"] { club.give(refused.holding, name) }
    }

    on_route = route.legs.map(leg => leg.stretch)
    for stretch in on_route { club.decline(stretch, "") }
    tab = club.lea.open_tab("/walks/{club.id}/change")
    for day in [13, 14] {
      tab.type("Day", "{march(day)}")
      stands = day == 13 and sequel is not :asked_afresh | :new_landholder
      barred = if stands { on_route + [refused] } else { on_route }
      ways = List.filled_by(on_route.size, i => detour.around(route, i, :steady, barred: barred))
      expect tab.texts(css(".detour")).map(it => Text(it.cut('(').0))
        == ways.filter_map(way => way.map(it => "Go round by {stretches_text(it.via)} "))
    }
  })
}

test "a stretch that was declined can be added again by hand, which asks afresh"
    with scenarios, test_tabs {
  play(() => {
    club = Club()
    club.decline(:garth_meadows, "Silage")
    club.change(by_water_meadows())
    tab = club.lea.open_tab("/walks/{club.id}/change")
    for stretch in ["Beck Side", "Garth Meadows"] { tab.click("Add {stretch}") }
    expect tab.texts(css(".legs .badge"))[2] == "To be answered"
    tab.click("Save the change")
    expect tab.texts(css(".legs .badge")) == ["Waiting", "Waiting", "Waiting"]
  })
}

// ## Detours and rests

test "a detour's figure is the change in the finish, and it says what rest would go"
    with scenarios, test_tabs {
  play(() => {
    (lea, rae) = (new_member("lea"), landholder("Rae", [:ravenscar]))
    var route =
      route_from(:quarry_foot, [:miners_incline, :raven_edge, :grouse_butts, :keepers_track])
    (rest, finish, effect) = each(
      (60, "13:39", "20 min shorter, with 1 h less rest"),
      (30, "13:09", "10 min longer, with 30 min less rest"),
    )

    route.legs[2].rest = rest
    id = proposed(lea, wanted: Plan { ..larch_round(), start: at("09:30"), route })
    _ = close(rae, :keepers_track, days(13, 13))
    tab = lea.open_tab("/walks/{id}/change")
    expect tab.texts(css(".figures dd"))[0] == "09:30–{finish}"
    tab.click("Go round by Shepherd's Rake, Drove Lane, Lambing Fields and Old Tramway ({effect})")
    expect tab.texts(css(".figures dd"))[0] == "09:30–13:19"
  })
}

test "a detour that keeps the rest doesn't mention it" with scenarios, test_tabs {
  play(() => {
    var club = Club(), wanted = larch_round()
    wanted.route.legs[1].rest = 15
    club.id = proposed(club.lea, wanted: wanted)
    club.decline(:larch_ride, "Felling")
    tab = club.lea.open_tab("/walks/{club.id}/change")
    tab.click("Go round by Peat Road and Tarn Gill (38 min longer)")
    expect tab.value("Rest after Tarn Gill") == "15"
    expect tab.texts(css(".figures dd"))[0] == "09:00–11:49"
  })
}
