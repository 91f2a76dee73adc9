import test_tabs { open_tab }
import server/scenarios { anonymous, checkpoint }
import ./main { play }
import ./people
import ./walks
import ./scenes/club { proposed }
import ./scenes/users { invited, mailed_code, new_member, sign_in_by_form, signed_in }

test "signing in takes the right password, which its owner can change" with scenarios, test_tabs {
  play(() => {
    (_, tab) = (new_member("ann"), open_tab("/"))
    sign_in_by_form(tab, "ann", "a-wrong-one")
    expect tab.is_visible("Those details don't match an account.")
    sign_in_by_form(tab, "ann", "a-password")
    tab.visit("/account")
    tab.type("Current password", "a-password")
    tab.type("New password", "another-password")
    tab.click("Change password")
    expect tab.is_visible("Your password has been changed.")
  })
}

test "a visitor can't join, and is told to ask for an invitation" with scenarios, test_tabs {
  play(() => {
    (tab, since) = (open_tab("/"), checkpoint())
    expect tab.is_visible("No account? Ask the walks secretary for an invitation.")
    expect not tab.is_visible("Create an account")

    code = each(none, some(""), some("123456"))
    reply = anonymous().post_call(Server.account.join("ann", "ann@example.com", "a-password", code))
    expect reply.status() == 403 and reply.contains("You need an invitation to join.")
    expect anonymous().send(Server.account.sign_in("ann@example.com", "a-password")) fails _
    scenarios.wait(1m)
    expect since.outgoing_calls("MAIL").is_empty()
    expect signed_in("admin").send(Server.people.list()).map(it => it.email)
      == ["admin@example.com"]

    (ann, _) = invited("ann")
    expect since.outgoing_calls("MAIL").size == 1
    expect ann.send(Server.walks.details(proposed(ann))).is_mine
  })
}
