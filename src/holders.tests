import test_tabs { css }
import server/scenarios { TestClient }
import ./account { signed_in }
import ./main { play }
import ./people { id_of, invited }

// Invites someone, and makes them the landholder of these holdings.
pub fn landholder(name: Str, holdings: [Holding]) -> TestClient {
  ((holder, id), secretary) = (invited(name), signed_in("admin"))
  for tenure in secretary.send(Server.holders.list()) {
    if not holdings.has(tenure.holding) { continue }
    _ = secretary.send(Server.holders.assign(tenure.holding, Edit.of(tenure.holder_id, some(id))))
  }

  holder
}

test "the secretary names a landholder, and later nobody" with scenarios, test_tabs {
  play(() => {
    ((gil, gil_id), tab) = (invited("Gil"), signed_in("admin").open_tab("/holdings"))
    expect tab.count(css(".badge", text: "Nobody can answer")) == 6
    tab.type("Landholder of Low Garth Farm", gil_id)
    tab.click("Save Low Garth Farm")
    expect tab.count(css(".badge", text: "Nobody can answer")) == 5
    expect gil.send(Server.account.me()).holdings == [:low_garth]

    tab.type("Landholder of Low Garth Farm", "")
    tab.click("Save Low Garth Farm")
    expect gil.send(Server.account.me()).holdings.is_empty()
  })
}

test "a member can't take a holding, and it can't go to someone with no account" with scenarios {
  play(() => {
    (ann, ann_id) = invited("Ann")
    taking = Server.holders.assign(:birkrigg, Edit.of(none, some(ann_id)))
    expect ann.send(taking) fails e and e.kind is :forbidden
    giving = Server.holders.assign(:birkrigg, Edit.of(none, some("nobody")))
    expect signed_in("admin").send(giving) fails e
      and e.message == "That person no longer has an account."
  })
}

test "withdrawing an invitation frees that person's land" with scenarios {
  play(() => {
    secretary = signed_in("admin")
    secretary.send(Server.people.invite("Gil", "gil@example.com", :member))
    id = id_of(secretary, "Gil")
    _ = secretary.send(Server.holders.assign(:low_garth, Edit.of(none, some(id))))
    secretary.send(Server.people.withdraw(id))
    expect secretary.send(Server.holders.list()).all(tenure => tenure.holder_id is none)
  })
}
