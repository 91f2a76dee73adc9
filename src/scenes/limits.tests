// Runs a leader up to their daily limits.
import ../../share/plan { Plan, by_water_meadows, larch_round, route_from }
import ./club { Club, costing }
import ./land { hours, set_terms }

// Uses this many of the leader's asks, on walks that mail nobody.
pub fn use_asks(club: Club, count: Int) {
  unheld = Plan { ..larch_round(), route: route_from(:skel_bridge, [:lambing_fields, :tramway]) }
  for _ in 0..count { club.with_new_walk(unheld).cancel() }
}

// Sends Gil and the secretary this many mails each, by a walk over Water Meadows that's then
// canceled.
pub fn use_mails(club: Club, count: Int) {
  set_terms(club.gil, :water_meadows, hours("06:00", "22:00"))
  fitting = by_water_meadows()
  walk = club.with_new_walk(fitting)
  for i in 0..count {
    if i > 0 { walk.change(fitting) }
    walk.change(Plan { ..fitting, party: 16 }, costing([:water_meadows]))
  }

  walk.cancel()
}
