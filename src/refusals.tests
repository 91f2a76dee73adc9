import test_tabs { css }
import server/scenarios { kill, start }
import ../share/plan { Plan, larch_round, march }
import ./account { joined }
import ./desk { version }
import ./holders { landholder }
import ./main { play }
import ./news { mail_after }
import ./requests { Club, hours }
import ./standing {
  all_standing, another_round, answers, approved_all_day, planning_round, release, set_terms,
}
import ./walks

// Larch Ride was declined for 13 March, and Lea has canceled that walk.
fn refused_club() -> Club {
  club = approved_all_day()
  club.decline(:larch_ride, "Felling all day")
  club.lea.send(Server.walks.cancel(version(club)))
  kill()
  start([])
  club
}

const one_waiting = "standing waiting standing standing"

test "case 3: a leader who asks again after a refusal is answered by hand"
    with scenarios, test_tabs {
  play(() => {
    var club = refused_club()
    tab = planning_round(club.lea)
    expect tab.texts(css(".prospect")) == [
      "Coffin Road, Charcoal Track and Garth Meadows would be approved at once, by standing terms.",
    ]
    expect tab.texts(css(".legs .badge")) == List.filled(3, Text("Approved at once"))
    tab.close()

    expect mail_after(() => club = another_round(club))
      == ["bea: The walking club asks to cross your land."]
    expect answers(club) == one_waiting
    expect release(club) fails e and e.message == "There's no permission for Larch Ride yet."
    set_terms(club.bea, :larch_ride, hours("06:00", "22:00"))
    expect answers(club) == one_waiting
    club.approve(:larch_ride, hours("06:00", "22:00"))
    expect club.walk().status is :ready
    expect answers(another_round(club)) == one_waiting
    expect answers(another_round(Club { ..club, lea: joined("ann") })) == all_standing
  })
}

test "case 4: a walk that moves to the refused day lapses, until the land changes hands"
    with scenarios, test_tabs {
  play(() => {
    club = another_round(refused_club(), wanted: Plan { ..larch_round(), date: march(20) })
    expect answers(club) == all_standing
    tab = club.lea.open_tab("/walks/{club.id}/change")
    tab.type("Day", "2027-03-13")
    expect tab.texts(css(".cost"))
      == ["Permission would lapse for Larch Ride, and have to be given again."]
    tab.click("Save the change")
    expect answers(club) == "standing lapsed standing standing"

    ned = landholder("Ned", [:birkrigg])
    set_terms(ned, :larch_ride, hours("06:00", "22:00"))
    set_terms(ned, :charcoal_track, hours("06:00", "22:00"))
    expect answers(club) == all_standing
  })
}
