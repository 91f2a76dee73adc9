import server/scenarios { TestClient, anonymous, kill, start }
import ../share/plan { at, larch_round, march, route_from }
import ./account { joined, signed_in }
import ./holders { landholder }
import ./main { play }
import ./walks

// Asks for a walk, and returns its id.
pub fn proposed(
  leader: TestClient,
  wanted: Plan = larch_round(),
  title: Str = "Larch round",
) -> Text {
  leader.send(Server.planning.propose(Proposal { title, plan: wanted }))
}

test "a new walk asks for each stretch, and names whoever answers for it" with scenarios {
  play(() => {
    (lea, _) = (joined("lea"), landholder("Gil", [:low_garth]))
    shown = lea.send(Server.walks.details(proposed(lea)))
    expect shown.status is :asking and shown.gates.all(gate => gate.crossing.answer is :waiting)
    expect shown.gates.map(gate => gate.crossing.ask.enters) == [540, 584, 611, 632]
    expect shown.gates.map(gate => gate.holder else "nobody") == ["Gil", "nobody", "nobody", "Gil"]
  })
}

test "only its leader and the secretary can open a walk" with scenarios {
  play(() => {
    (lea, gil) = (joined("lea"), landholder("Gil", [:low_garth]))
    opening = Server.walks.details(proposed(lea))
    expect not signed_in("admin").send(opening).is_mine
    expect gil.send(opening) fails e and e.kind is :not_found
    expect anonymous().send(opening) fails e and e.kind is :signed_out
    expect gil.send(Server.walks.mine()).is_empty()
  })
}

test "a plan that can't be walked is refused, with the reason" with scenarios {
  play(() => {
    lea = joined("lea")
    broken = Plan { ..larch_round(), route: route_from(:aldby, [:garth_meadows, :tramway]) }
    expect proposed(lea, wanted: broken) fails e
      and e.message == "Old Tramway doesn't start from Mill Ford."
    yesterday = Plan { ..larch_round(), date: march(1).plus_days(-1) else never }
    expect proposed(lea, wanted: yesterday) fails e and e.message == "That day has already passed."
    at_dawn = Plan { ..larch_round(), date: march(1), start: at("06:00") }
    expect proposed(lea, wanted: at_dawn) fails e
      and e.message == "That start time has already passed."
    _ = proposed(lea, wanted: Plan { ..at_dawn, start: at("10:00") })
  })
}

test "a leader can only have so many walks ahead" with scenarios {
  play(() => {
    lea = joined("lea")
    for _ in 0..20 { _ = proposed(lea) }
    expect proposed(lea) fails e and e.message.contains("up to 20 walks ahead")
  })
}

test "a walk is asked for once, even if it's sent again after a crash" with scenarios {
  play(() => {
    lea = joined("lea")
    same_call = lea.with_header("idempotency-key", "k1")
    id = proposed(same_call)
    kill()
    start([])
    expect proposed(same_call) == id and lea.send(Server.walks.mine()).size == 1
  })
}
