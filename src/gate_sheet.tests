import server/scenarios { checkpoint, last_as_reply, set_peer, wait }
import ../share/plan { Plan, at, larch_round, route_from }
import ./main { play }
import ./requests
import ./scenes/club { Club, costing }
import ./scenes/land { hours, set_terms }
import ./scenes/mailbox {
  Letter, awaiting_release, letters_after, look_again, mail_after, now_cleared, ready_for_release,
  released_on_terms, taken_back,
}
import ./scenes/users { invited }

// The hours of `Club.approve_all`, with no gate notes.
fn approve_by_hand(club: Club, except: Stretch? = none) {
  given: List<(Stretch, requests.Approval)> = [
    (:coffin_road, hours("08:00", "11:00")),
    (:larch_ride, hours("09:00", "10:30")),
    (:charcoal_track, hours("10:00", "12:00")),
    (:garth_meadows, hours("09:00", "11:30")),
  ]

  for (stretch, approval) in given {
    if except != stretch { club.approve(stretch, approval) }
  }
}

fn ready_club() -> Club {
  club = Club()
  approve_by_hand(club)
  club
}

fn released_club() -> Club {
  club = ready_club()
  club.release()
  club
}

const first_sheet: List<Text> = [
  "09:00 Aldby Green, 12 walkers. Set off by 09:19.",
  "09:00–09:44 Coffin Road (Low Garth Farm), to Hanging Stone. Be off by 11:00.",
  "09:44–10:11 Larch Ride (Birkrigg Wood), to Three Larches. Be off by 10:30.",
  "10:11–10:32 Charcoal Track (Birkrigg Wood), to Mill Ford. Be off by 12:00.",
  "10:32–10:56 Garth Meadows (Low Garth Farm), to Aldby Green. Be off by 11:30.",
  "10:56 Aldby Green.",
  "This may have changed since it was sent. Check the trailhead screen when you have a signal.",
]

// The same, once Larch Ride's hours run until 11:00.
fn roomier_sheet() -> List<Text> {
  var sheet = copy first_sheet
  sheet[0] = "09:00 Aldby Green, 12 walkers. Set off by 09:34."
  sheet[2] = "09:44–10:11 Larch Ride (Birkrigg Wood), to Three Larches. Be off by 11:00."
  sheet
}

test "the mail that says Cleared has a sheet, between its first line and its link" with scenarios {
  play(() => {
    (since, club) = (checkpoint(), ready_club())
    expect letters_after(() => club.release())
      == [Letter { to: "lea", subject: now_cleared, sheet: first_sheet }]
    expect last_as_reply(since.outgoing_calls("MAIL lea")).body.trim().lines().join("\n")
      == "{now_cleared}.\n\n{first_sheet.join("\n")}\n\nhttps://app.example/walks/{club.id}"
  })
}

test "after a late start, there's no sheet until the walk is released again" with scenarios {
  play(() => {
    (club, cost) = (released_club(), costing([], reopens_release: true))
    expect letters_after(() => club.start_late(15, cost))
      == [Letter { to: "admin", subject: ready_for_release, sheet: [] }]
    sheet: List<Text> = [
      "09:15 Aldby Green, 12 walkers. Set off by 09:19.",
      "09:15–09:59 Coffin Road (Low Garth Farm), to Hanging Stone. Be off by 11:00.",
      "09:59–10:26 Larch Ride (Birkrigg Wood), to Three Larches. Be off by 10:30.",
      "10:26–10:47 Charcoal Track (Birkrigg Wood), to Mill Ford. Be off by 12:00.",
      "10:47–11:11 Garth Meadows (Low Garth Farm), to Aldby Green. Be off by 11:30.",
      "11:11 Aldby Green.",
      warning,
    ]

    expect letters_after(() => club.release())
      == [Letter { to: "lea", subject: now_cleared, sheet }]
  })
}

test "new hours bring a fresh sheet, and taking the release back brings none" with scenarios {
  play(() => {
    club = released_club()
    expect letters_after(() => club.approve(:larch_ride, hours("09:00", "11:00")))
      == [Letter { to: "lea", subject: look_again, sheet: roomier_sheet() }]
    expect letters_after(() => club.take_back())
      == [Letter { to: "lea", subject: awaiting_release, sheet: [] }]
  })
}

test "standing terms and a rest are under their gates, and a landholder gets no sheet"
    with scenarios {
  play(() => {
    var club = Club(), wanted = larch_round()
    wanted.route.legs[1].rest = 15
    set_terms(club.gil, :coffin_road, hours("08:00", "12:00"))
    club = club.with_new_walk(wanted)
    approve_by_hand(club, except: :coffin_road)
    sheet: List<Text> = [
      "09:00 Aldby Green, 12 walkers. Set off by 09:19.",
      "09:00–09:44 Coffin Road (Low Garth Farm), to Hanging Stone. Be off by 12:00.",
      "By standing terms",
      "09:44–10:11 Larch Ride (Birkrigg Wood), to Three Larches. Be off by 10:30.",
      "Then rest 15 min",
      "10:26–10:47 Charcoal Track (Birkrigg Wood), to Mill Ford. Be off by 12:00.",
      "10:47–11:11 Garth Meadows (Low Garth Farm), to Aldby Green. Be off by 11:30.",
      "11:11 Aldby Green.",
      warning,
    ]

    expect letters_after(() => club.release()) == [
      Letter { to: "gil", subject: released_on_terms, sheet: [] },
      Letter { to: "lea", subject: now_cleared, sheet },
    ]
  })
}

test "a secretary who releases their own walk gets its sheet, and no other secretary does"
    with scenarios {
  play(() => {
    (first, (sam, _)) = (Club(), invited("Sam", :secretary))
    club = Club { ..first, lea: sam, sue: sam }.with_new_walk()
    approve_by_hand(club)
    expect letters_after(() => club.release())
      == [Letter { to: "sam", subject: now_cleared, sheet: first_sheet }]
    expect mail_after(() => club.take_back()) == ["admin: {taken_back}"]
  })
}

test "a leader who changes the terms on their own land gets a fresh sheet, while it stays cleared"
    with scenarios {
  play(() => {
    first = Club()
    club = Club { ..first, lea: first.bea }.with_new_walk()
    approve_by_hand(club)
    club.release()
    expect letters_after(() => club.approve(:larch_ride, hours("09:00", "11:00")))
      == [Letter { to: "bea", subject: look_again, sheet: roomier_sheet() }]
    expect mail_after(() => club.decline(:larch_ride, "Felling")).is_empty()
  })
}

test "a sheet says which gates have a note, by hand or standing, but never what it is"
    with scenarios {
  play(() => {
    (since, club) = (checkpoint(), Club())
    set_terms(club.gil, :coffin_road, hours("08:00", "11:00", gate_note: "The padlock is 4471."))
    approve_by_hand(club, except: :coffin_road)
    club.approve(:larch_ride, hours("09:00", "10:30", gate_note: "The padlock is 9902."))
    club.approve(:charcoal_track, hours("10:00", "12:00", gate_note: " \n"))
    var sheet = copy first_sheet
    sheet.insert(3, "Has a gate note. Read it on the trailhead screen while you have a signal.")
    sheet.insert(2, note_pointer)
    sheet.insert(2, "By standing terms")
    expect letters_after(() => club.release()).last()
      == Letter { to: "lea", subject: now_cleared, sheet }

    _ = sheet.remove(3)
    expect letters_after(() => set_terms(club.gil, :coffin_road, hours("08:00", "11:00")))
      == [Letter { to: "lea", subject: look_again, sheet }]
    expect since.places_reached("The padlock is").is_empty()
  })
}

test "a sheet follows a walk to another trailhead, with no room to be late and no rest at the end"
    with scenarios {
  play(() => {
    var route = route_from(:skel_bridge, [:beck_side, :garth_meadows])
    route.legs[0].rest = 90
    route.legs[1].rest = 30
    wanted = Plan { ..larch_round(), start: at("21:33:40"), party: 1, route }
    club = Club().with_new_walk(wanted)
    for stretch in route.stretches() { club.approve(stretch, hours("21:00", "23:59")) }
    expect letters_after(() => club.release())[0].sheet == [
      "21:33 Skel Bridge, 1 walker. Set off by 21:33.",
      "21:33–22:05 Beck Side (Low Garth Farm), to Mill Ford. Be off by 23:59.",
      "Then rest 1 h 30 min",
      "23:35–23:59 Garth Meadows (Low Garth Farm), to Aldby Green. Be off by 23:59.",
      "23:59 Aldby Green.",
      warning,
    ]
  })
}

test "a mail that's held up has the sheet as it is by then, and none if the walk isn't cleared"
    with scenarios {
  play(() => {
    (club, is_taken_back) = (ready_club(), each(false, true))
    sent = letters_after(() => {
      set_peer("smtp", :down)
      club.release()
      wait(10s)
      club.approve(:larch_ride, hours("09:00", "11:00"))
      wait(10s)
      if is_taken_back { club.take_back() }
      wait(10s)
      set_peer("smtp", :ok)
      wait(10m)
    })

    // One that's been overtaken may be dropped.
    expect 1 <= sent.size <= (if is_taken_back { 3 } else { 2 })
    expect sent[sent.size - 1].subject == if is_taken_back { awaiting_release } else { look_again }
    expect sent.all(it => it.sheet == if is_taken_back { [] } else { roomier_sheet() })
  })
}
