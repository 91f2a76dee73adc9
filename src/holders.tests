import tasks
import test_tabs { css }
import server/scenarios
import ./account
import ./main { play }
import ./people
import ./scenes/users { id_of, invited, landholder, signed_in }

test "the secretary names a landholder, and later nobody" with scenarios, test_tabs {
  play(() => {
    ((gil, gil_id), tab) = (invited("Gil"), signed_in("admin").open_tab("/holdings"))
    expect tab.count(css(".badge", text: "Nobody can answer")) == 6
    tab.type("Landholder of Low Garth Farm", gil_id)
    tab.click("Save Low Garth Farm")
    expect tab.count(css(".badge", text: "Nobody can answer")) == 5
    expect gil.send(Server.account.me()).holdings == [:low_garth]

    tab.type("Landholder of Low Garth Farm", "")
    tab.click("Save Low Garth Farm")
    expect gil.send(Server.account.me()).holdings.is_empty()
  })
}

test "a member can't take a holding, and it can't go to someone with no account" with scenarios {
  play(() => {
    (ann, ann_id) = invited("Ann")
    taking = Server.holders.assign(:birkrigg, 0, Edit.of(none, some(ann_id)))
    expect ann.send(taking) fails e and e.kind is :forbidden
    giving = Server.holders.assign(:birkrigg, 0, Edit.of(none, some("nobody")))
    expect signed_in("admin").send(giving) fails e
      and e.message == "That person no longer has an account."
  })
}

test "withdrawing an invitation frees that person's land" with scenarios, test_tabs {
  play(() => {
    secretary = signed_in("admin")
    secretary.send(Server.people.invite("Gil", "gil@example.com", :member))
    id = id_of(secretary, "Gil")
    _ = secretary.send(Server.holders.assign(:low_garth, 0, Edit.of(none, some(id))))
    secretary.open_tab("/people").click("Delete gil@example.com")
    expect secretary.send(Server.holders.list()).all(tenure => tenure.holder_id is none)
  })
}

test "an old screen can't undo another secretary's choice of landholder" with scenarios {
  play(() => {
    (gil, (_, ann_id)) = (landholder("Gil", [:low_garth]), invited("Ann"))
    stale = Server.holders.assign(:low_garth, 0, Edit.of(none, some(ann_id)))
    expect signed_in("admin").send(stale) fails e and e.code == "changed_elsewhere"
    expect gil.send(Server.account.me()).holdings == [:low_garth]
  })
}
