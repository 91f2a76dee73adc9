// Clubs whose larch round has got some way, for a scene to start from.
import server/scenarios { TestClient }
import ../../share/plan { by_water_meadows, larch_round }
import ../../share/terrain { Stretch }
import ./club { Club, club_with_no_walk }
import ./land { hours, set_terms }

// ## Approved by hand

pub fn cleared_club() -> Club {
  club = Club()
  club.approve_all()
  club.release()
  club
}

// Bea approved her stretches, which have since left the route. It's now Water Meadows alone.
pub fn cleared_after_rerouting() -> Club {
  club = Club()
  club.approve_all()
  club.change(by_water_meadows())
  club.approve(:water_meadows, hours("06:00", "20:00", gate_note: "The padlock is 4471."))
  club.release()
  club
}

// ## Approved by standing terms for the morning
// A start of 09:29 is the first that keeps the group on Charcoal Track after 11:00.

pub fn set_farm_terms(gil: TestClient) {
  set_terms(gil, :coffin_road, hours("08:00", "12:00", gate_note: "The padlock is 4471."))
  set_terms(gil, :garth_meadows, hours("08:00", "12:00"))
}

pub fn set_wood_terms(bea: TestClient, until: Str = "11:00", max_party: Int = 12) {
  for stretch in [Stretch.larch_ride, :charcoal_track] {
    set_terms(bea, stretch, hours("09:00", until, max_party: max_party))
  }
}

// Everyone has set their terms, and there's no walk yet.
pub fn club_with_terms() -> Club {
  club = club_with_no_walk()
  set_farm_terms(club.gil)
  set_wood_terms(club.bea)
  club
}

pub fn cleared_by_terms() -> Club {
  club = club_with_terms().with_new_walk()
  club.release()
  club
}

// The wood's terms are for up to 15 too, so a party of 16 lapses every stretch.
pub fn approved_for_15() -> Club {
  club = club_with_terms()
  set_wood_terms(club.bea, max_party: 15)
  club.with_new_walk()
}

// ## Approved by standing terms of 06:00–22:00, for up to 15

pub fn club_with_all_day_terms() -> Club {
  club = club_with_terms()
  for stretch in larch_round().route.stretches() {
    set_terms(club.holder(stretch), stretch, hours("06:00", "22:00"))
  }

  club
}

pub fn approved_all_day() -> Club { club_with_all_day_terms().with_new_walk() }

pub fn cleared_all_day() -> Club {
  club = approved_all_day()
  club.release()
  club
}
