import test_tabs { css }
import server/saved_state
import server/scenarios { kill, set_peer, start, wait }
import ../share/holdings { Holding }
import ../share/permission { Cost, Crossing, Situation, crossing_of }
import ../share/plan { Plan, larch_round, march, round_on, route_from }
import ../share/terrain { Stretch }
import ./main { play }
import ./postings
import ./walk { Walk }
import ./scenes/club { Club, all_standing }
import ./scenes/land { close, days, hours, lift_one, set_terms }
import ./scenes/mailbox { asked_to_cross, mail_after, needs_a_change }
import ./scenes/rounds { approved_all_day, cleared_all_day }
import ./scenes/users { landholder, new_member, signed_in }

// Larch Ride was declined for 13 March, and Lea has canceled that walk.
fn refused_club() -> Club {
  club = approved_all_day()
  club.decline(:larch_ride, "Felling all day")
  club.cancel()
  kill()
  start([])
  club
}

const one_waiting = "standing waiting standing standing"

test "a leader who asks again after a refusal is answered by hand" with scenarios, test_tabs {
  play(() => {
    var club = refused_club()
    tab = club.open_planner()
    expect tab.texts(css(".prospect")) == [
      "Coffin Road, Charcoal Track and Garth Meadows would be approved at once, by standing terms.",
    ]
    expect tab.texts(css(".legs .badge")) == List.filled(3, Text("Approved at once"))
    expect tab.texts(css(".legs p.warning"))
      == ["You were declined here for this day, so its landholder is asked by hand."]
    tab.type("Day", "2027-03-14")
    expect tab.count(css(".legs .badge")) == 4 and tab.count(css(".legs p.warning")) == 0
    tab.close()

    expect mail_after(() => club = club.with_new_walk()) == ["bea: {asked_to_cross}"]
    expect club.answers() == one_waiting
    expect club.release() fails e and e.message == "There's no permission for Larch Ride yet."
    set_terms(club.bea, :larch_ride, hours("06:00", "22:00"))
    expect club.answers() == one_waiting
    club.approve(:larch_ride, hours("06:00", "22:00"))
    expect club.walk().status is :ready
    expect club.with_new_walk().answers() == one_waiting
    expect Club { ..club, lea: new_member("ann") }.with_new_walk().answers() == all_standing
  })
}

test "a walk that moves to the refused day lapses, until the land changes hands"
    with scenarios, test_tabs {
  play(() => {
    club = refused_club().with_new_walk(round_on(20))
    expect club.answers() == all_standing
    tab = club.lea.open_tab("/walks/{club.id}/change")
    tab.type("Day", "2027-03-13")
    expect tab.texts(css(".cost"))
      == ["Permission would lapse for Larch Ride, and have to be given again."]
    tab.click("Save the change")
    expect club.answers() == "standing lapsed standing standing"

    ned = landholder("Ned", [:birkrigg])
    set_terms(ned, :larch_ride, hours("06:00", "22:00"))
    set_terms(ned, :charcoal_track, hours("06:00", "22:00"))
    expect club.answers() == all_standing
  })
}

test "a refusal, and its mail that's held up, outlast a restart" with scenarios {
  play(() => {
    club = cleared_all_day()
    sent = mail_after(() => {
      set_peer("smtp", :down)
      club.decline(:larch_ride, "Felling")
      wait(10s)
      kill()
      set_peer("smtp", :ok)
      start([])
      wait(10m)
    })

    expect sent == ["lea: {needs_a_change}"]
    club.cancel()
    expect club.with_new_walk().answers() == one_waiting
  })
}

test "a restart doesn't bring back a refusal that a change of hands ended" with scenarios {
  play(() => {
    club = refused_club()
    for to in [none, some("Bea")] { club.give(:birkrigg, to) }
    kill()
    start([])
    for stretch in [Stretch.larch_ride, :charcoal_track] {
      set_terms(club.bea, stretch, hours("06:00", "22:00"))
    }

    expect club.with_new_walk().answers() == all_standing
  })
}

test "a refusal that an older release saved counts, on the route or off it, canceled or not" {
  asked = Walk("lea", "Larch round", larch_round())
  declined = asked.with_answer(asked.crossings[1].answered(:declined("Felling")))
  elsewhere = Plan { ..larch_round(), date: march(20), route: route_from(:aldby, [:water_meadows]) }
  var before = State {}, tx = saved_state.fake_tx("", march(1).start_of_day(), 0)
  before.walks.put(
    "1",
    each(declined, declined.with_plan(elsewhere), declined.with_stage(:canceled)),
  )
  var db = copy before
  record_older(edit db)
  saved_state.run_rules(before, db, edit tx)
  expect tx.broken_rule is none and db.refusals.size() == 1
  expect db.posting_for("lea", :larch_ride).declined_days == [march(13)]
}

// ## Whatever the leaders try

// Each wish is for 13 or 14 March. Narrow terms don't admit a large party.
data Wish { is_sunday: Bool, is_large: Bool, is_by_the_tarn: Bool }
type Slot = first | second | anns

type Action =
  | ask_again(Slot, Wish)  // Cancels that walk, and asks for another.
  | change(Slot, Wish)
  | decline(Slot)
  | approve(Slot)
  | set_terms(is_wide: Bool)
  | close_and_lift
  | seldom(Seldom)

type Seldom = hand_over(Holding) | suspend_bea | crash
type Actions = List<Action> where 15 <= it.size <= 30

fn Wish.plan(self) -> Plan {
  way: List<Stretch> = if @is_by_the_tarn { [:peat_road, :tarn_gill] } else { [:larch_ride] }
  Plan {
    ..larch_round(),
    date: march(if @is_sunday { 14 } else { 13 }),
    party: if @is_large { 16 } else { 12 },
    route: route_from(:aldby, [Stretch.coffin_road] + way + [:charcoal_track, :garth_meadows]),
  }
}

// Lea leads two walks and Ann one. The rest is what has been said of Larch Ride.
data Season {
  walks: List<Club>,
  max_party: Int? = 15,
  declined: Set<(Bool, Int)> = Set(),  // whether it was to Ann, and the day
  answered: Set<Text> = Set(),         // the walks' ids
}

fn ride_of(club: Club) -> Crossing? {
  crossing_of(club.walk().gates.map(it => it.crossing), :larch_ride)
}

// What the leader's planner knows, about this walk or a new one.
fn situation_of(club: Club, is_new: Bool) -> Situation {
  (shown, postings) = (club.walk(), club.lea.send(Server.postings.list()))
  if is_new { return Situation { postings } }
  Situation { crossings: shown.gates.map(it => it.crossing), dropped: shown.dropped, postings }
}

fn expect_as_promised(club: Club, known: Situation) {
  expect club.walk().gates.map(it => it.crossing.answer)
    == club.walk().plan.asks().map(ask => known.crossing_for(ask).answer)
}

fn Season.act(edit self, action: Action) {
  club = copy @walks[0]
  match action {
    :ask_again(slot, wish) => {
      was = copy @walks[Int(slot)]
      was.cancel()
      known = situation_of(was, true)
      @walks[Int(slot)] = was.with_new_walk(wish.plan())
      expect_as_promised(@walks[Int(slot)], known)
    }
    :change(slot, wish) => {
      walk = @walks[Int(slot)]
      known = situation_of(walk, false)
      cost = Cost(walk.walk().plan, known, false, wish.plan())
      walk.change(wish.plan(), cost)
      expect_as_promised(walk, known)
    }
    :decline(slot) | :approve(slot) => {
      walk = copy @walks[Int(slot)]
      ride = ride_of(walk) else return
      @answered.add(walk.id)
      if action is :approve(_) { return walk.approve(:larch_ride, hours("06:00", "22:00")) }
      walk.decline(:larch_ride, "Felling")
      @declined.add((slot is :anns, ride.ask.date.day))
    }
    :set_terms(is_wide) => {
      max_party = if is_wide { 20 } else { 15 }
      set_terms(club.bea, :larch_ride, hours("06:00", "22:00", max_party: max_party))
      @max_party = max_party
    }
    :close_and_lift => {
      _ = close(club.bea, :larch_ride, days(13, 14))
      lift_one(club.bea, :larch_ride)
    }
    :seldom(:hand_over(holding)) => {
      for to in [none, some("Bea")] { club.give(holding, to) }
      if holding is :birkrigg { self = Season { walks: @walks, max_party: none } }
    }
    :seldom(:suspend_bea) => {
      for is_disabled in [true, false] { club.set_disabled("Bea", is_disabled) }

      bea = signed_in("Bea")
      for edit walk in @walks { walk.bea = bea }
      @max_party = none
    }
    :seldom(:crash) => {
      kill()
      start([])
    }
  }
}

test "standing terms approve a stretch just if it wasn't declined for that leader and day" (
  actions: Actions,
) with scenarios {
  set_time_limit(5m)
  play(() => {
    first = approved_all_day()
    var season = Season {
      walks: [
        first,
        first.with_new_walk(),
        Club { ..first, lea: new_member("ann") }.with_new_walk(),
      ],
    }

    for action in actions {
      before = Map.of(season.walks, walk => (copy walk.id, ride_of(walk)?.answer))
      season.act(action)
      is_ended = action is :close_and_lift | :seldom(:hand_over(:birkrigg))
      for slot in Slot.all {
        walk = season.walks[Int(slot)]
        ride = ride_of(walk) else continue
        if season.answered.has(walk.id) {
          expect not ride.is_by_standing_terms()
        } else if before.get(walk.id) is some(some(:approved(terms)))
            and terms.covers(ride.ask)
            and not is_ended {
          expect ride.answer == :approved(terms)
        } else {
          is_declined = season.declined.has((slot is :anns, ride.ask.date.day))
          expect ride.is_permitted()
            == (ride.ask.party <= (season.max_party else 0) and not is_declined)
        }
      }
    }
  })
}
