import test_tabs { css }
import server/scenarios { TestClient, anonymous, kill, start }
import ../share/plan { at, larch_round, march, route_from }
import ./account { joined, signed_in }
import ./holders { landholder }
import ./main { play }
import ./walks

// Asks for a walk, and returns its id.
pub fn proposed(
  leader: TestClient,
  wanted: Plan = larch_round(),
  title: Str = "Larch round",
) -> Text {
  leader.send(Server.planning.propose(Proposal { title, plan: wanted }))
}

test "a new walk asks for each stretch, and names whoever answers for it" with scenarios {
  play(() => {
    (lea, _) = (joined("lea"), landholder("Gil", [:low_garth]))
    shown = lea.send(Server.walks.details(proposed(lea)))
    expect shown.status is :asking and shown.gates.all(gate => gate.crossing.answer is :waiting)
    expect shown.gates.map(gate => gate.crossing.ask.enters) == [540, 584, 611, 632]
    expect shown.gates.map(gate => gate.holder else "nobody") == ["Gil", "nobody", "nobody", "Gil"]
  })
}

test "only its leader and the secretary can open a walk" with scenarios {
  play(() => {
    (lea, gil) = (joined("lea"), landholder("Gil", [:low_garth]))
    opening = Server.walks.details(proposed(lea))
    expect not signed_in("admin").send(opening).is_mine
    expect gil.send(opening) fails e and e.kind is :not_found
    expect anonymous().send(opening) fails e and e.kind is :signed_out
    expect gil.send(Server.walks.mine()).is_empty()
  })
}

test "a plan that can't be walked is refused, with the reason" with scenarios {
  play(() => {
    lea = joined("lea")
    broken = Plan { ..larch_round(), route: route_from(:aldby, [:garth_meadows, :tramway]) }
    expect proposed(lea, wanted: broken) fails e
      and e.message == "Old Tramway doesn't start from Mill Ford."
    yesterday = Plan { ..larch_round(), date: march(1).plus_days(-1) else never }
    expect proposed(lea, wanted: yesterday) fails e and e.message == "That day has already passed."
    at_dawn = Plan { ..larch_round(), date: march(1), start: at("06:00") }
    expect proposed(lea, wanted: at_dawn) fails e
      and e.message == "That start time has already passed."
    _ = proposed(lea, wanted: Plan { ..at_dawn, start: at("10:00") })
  })
}

test "a leader can only have so many walks ahead" with scenarios {
  play(() => {
    lea = joined("lea")
    for _ in 0..20 { _ = proposed(lea) }
    expect proposed(lea) fails e and e.message.contains("up to 20 walks ahead")
  })
}

test "a walk is asked for once, even if it's sent again after a crash" with scenarios {
  play(() => {
    lea = joined("lea")
    same_call = lea.with_header("idempotency-key", "k1")
    id = proposed(same_call)
    kill()
    start([])
    expect proposed(same_call) == id and lea.send(Server.walks.mine()).size == 1
  })
}

// ## Through the page

test "a leader strings stretches together, sees the times, and asks" with scenarios, test_tabs {
  play(() => {
    lea = joined("lea")
    tab = lea.open_tab("/walks")
    tab.click("Plan a walk")
    expect tab.value("Day") == "2027-03-13"
    tab.type("Name of the walk", "Kiln round")
    tab.type("Start from", "skel_bridge")
    tab.click("Add Drove Lane")
    tab.click(css(".way-on[data-stretch=wether_trod] circle"))
    tab.click("Add Limestone Stair")
    tab.click("Add Lambing Fields")
    tab.type("Rest after Wether Trod", "30")
    tab.type("Start", "10:00")

    // Drove Lane is 2 km and 180 m up, and Wether Trod is 1.8 km and 170 m up.
    expect tab.texts(css(".legs time"))
      == ["10:00–10:48", "10:48–11:32", "12:02–12:35", "12:35–12:59"]
    expect tab.texts(css(".figures dd")) == ["10:00–12:59", "2 h 59 min", "7.6 km", "350 m"]
    tab.click("Ask the landholders")
    expect tab.is_visible("Awaiting landholders")
    expect tab.texts(css(".legs time"))[2] == "12:02–12:35"
  })
}

test "an unfinished route is explained, and survives a reload" with scenarios, test_tabs {
  play(() => {
    tab = joined("lea").open_tab("/plan")
    tab.type("Name of the walk", "Stroll")
    for stretch in ["Garth Meadows", "Charcoal Track", "Tarn Gill"] { tab.click("Add {stretch}") }
    tab.click("Remove from Charcoal Track on")
    tab.click("Ask the landholders")
    expect tab.is_visible("The route stops at Mill Ford. Carry on to a trailhead.")
    tab.reload()
    expect tab.texts(css(".legs h3")) == ["Garth Meadows"]
  })
}

test "a walk is asked for once, whatever the network does" with scenarios, test_tabs {
  play(() => {
    lea = joined("lea")
    tab = lea.open_tab("/plan")
    tab.type("Name of the walk", "Stroll")
    for stretch in ["Garth Meadows", "Beck Side"] { tab.click("Add {stretch}") }
    tab.set_network(each(:lost_request(1), :lost_reply(1)))
    tab.click("Ask the landholders")
    scenarios.wait(45s)
    expect lea.send(Server.walks.mine()).size == 1 and tab.is_visible("Awaiting landholders")
  })
}
