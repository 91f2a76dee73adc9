import test_tabs { css }
import server/scenarios
import ../share/plan { larch_round, march }
import ./account { joined }
import ./holders { landholder }
import ./main { play }
import ./planning { proposed }

test "a walk's screen has its timetable, its figures and its route on the map"
    with scenarios, test_tabs {
  play(() => {
    (lea, _) = (joined("lea"), landholder("Gil", [:low_garth]))
    var wanted = larch_round()
    wanted.route.legs[1].rest = 30
    tab = lea.open_tab("/walks/{proposed(lea, wanted: wanted)}")
    expect tab.is_visible("Saturday 13 March 2027 · 12 walkers · led by lea")
    expect tab.texts(css(".legs h3"))
      == ["Coffin Road", "Larch Ride", "Charcoal Track", "Garth Meadows"]
    expect tab.texts(css(".legs time"))
      == ["09:00–09:44", "09:44–10:11", "10:41–11:02", "11:02–11:26"]
    expect tab.is_visible("To Hanging Stone, over Low Garth Farm (Gil)")
    expect tab.is_visible("Then 30 min of rest at Three Larches.")
    expect tab.count(css(".legs p", showing: "Nobody answers for this holding")) == 2
    expect tab.texts(css(".figures dd")) == ["09:00–11:26", "2 h 26 min", "6.4 km", "200 m"]
    expect tab.count(css(".route-line")) == 4
    expect tab.texts(css("[data-stretch=charcoal_track].line-warning text")) == ["3"]
  })
}

test "a leader's walks are listed by day, and apart once their day is over"
    with scenarios, test_tabs {
  play(() => {
    lea = joined("lea")
    tab = lea.open_tab("/walks")
    expect tab.has_text(css(".empty"), "You have no walks ahead.")
    _ = proposed(lea)
    _ = proposed(lea, wanted: Plan { ..larch_round(), date: march(2) }, title: "Tuesday stroll")
    tab.reload()
    expect tab.texts(css("[aria-label=Ahead] h3")) == ["Tuesday stroll", "Larch round"]
    expect tab.is_visible("Tuesday 2 March 2027 · 6.4 km from Aldby Green · 12 walkers")

    tab.close()
    scenarios.wait(48h)
    later = lea.open_tab("/walks")
    expect later.texts(css("[aria-label=Ahead] h3")) == ["Larch round"]
    expect later.texts(css(".tiles .badge")) == ["Awaiting landholders", "Day has passed"]
  })
}
