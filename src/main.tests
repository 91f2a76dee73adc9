// Scenes run the real main on a simulated network, disk and clock.
import test_tabs { css, open_tab }
import server/scenarios
import ./scenes/users { id_of, mailed_code, new_member, sign_in_by_form, signed_in }

// Starts the server and runs a scene. "admin" is the first secretary.
pub fn play(scene: fn()) {
  settings: [Str] = [
    "ADMIN_EMAIL=admin@example.com",
    "ADMIN_PASSWORD=a-password",
    "SMTP={scenarios.mail_relay_address("smtp")}",
    "MAIL_FROM=app@example.com",
    "SITE_URL=https://app.example",
  ]

  scenarios.run(main, settings: settings, scene)
}

test "the steps in README.md lead to a cleared walk" with scenarios, test_tabs {
  play(() => {
    (sue, since) = (open_tab("/"), scenarios.checkpoint())
    sign_in_by_form(sue, "admin", "a-password")
    sue.click("People")
    sue.type("Their name", "Gil")
    sue.type("Their email", "gil@example.com")
    sue.click("Invite")

    gil = open_tab("/reset#{mailed_code("gil", since)}", browser: "private")
    gil.type("Password", "mind-the-bull")
    for button in ["Set password", "Sign in with it"] { gil.click(button) }
    sign_in_by_form(gil, "gil", "mind-the-bull")

    sue.click("Holdings")
    sue.type("Landholder of Low Garth Farm", id_of(signed_in("admin"), "Gil"))
    for button in ["Save Low Garth Farm", "My walks", "Plan a walk"] { sue.click(button) }
    sue.type("Name of the walk", "Riverside")
    for button in ["Add Water Meadows", "Ask the landholders"] { sue.click(button) }

    scenarios.wait(15s)
    for button in ["My land", "Water Meadows, 09:30–10:19", "Approve on these terms"] {
      gil.click(button)
    }

    sue.click("Release desk")
    sue.click(css("h3 a", text: "Riverside"))
    for button in ["Release the walk", "At the trailhead"] { sue.click(button) }
    expect sue.is_visible("Cleared for 09:30")
  })
}
