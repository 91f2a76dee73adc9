// The trail network of the Skelder Fells, which are invented. Stretches of trail join places, and
// each stretch lies on one holding. The places are on public ground, so a group may rest at one.
import ./holdings { Holding }

// `altitude` is in meters. `x` and `y` are on a map that's 1,000 wide and 700 high.
pub table Place | title: Str       | altitude: Int | x: Int | y: Int | is_trailhead: Bool {
  aldby         | "Aldby Green"    | 140           | 110    | 590    | true
  skel_bridge   | "Skel Bridge"    | 150           | 520    | 630    | true
  quarry_foot   | "Quarry Foot"    | 210           | 910    | 470    | true
  mill_ford     | "Mill Ford"      | 170           | 300    | 500    | false
  hanging_stone | "Hanging Stone"  | 310           | 120    | 350    | false
  three_larches | "Three Larches"  | 340           | 330    | 310    | false
  black_tarn    | "Black Tarn"     | 480           | 230    | 140    | false
  great_skel    | "Great Skel"     | 690           | 510    | 110    | false
  drovers_cross | "Drovers' Cross" | 330           | 540    | 380    | false
  old_kiln      | "Old Kiln"       | 220           | 720    | 550    | false
  raven_nick    | "Raven Nick"     | 500           | 740    | 270    | false
  shooting_hut  | "Shooting Hut"   | 460           | 860    | 130    | false
}

// A stretch can be walked either way between its ends, `a` and `b`.
pub table Stretch | title: Str        | holding: Holding | a: Place       | b: Place       | meters: Int {
  garth_meadows   | "Garth Meadows"   | :low_garth       | :aldby         | :mill_ford     | 1600
  coffin_road     | "Coffin Road"     | :low_garth       | :aldby         | :hanging_stone | 1800
  beck_side       | "Beck Side"       | :low_garth       | :mill_ford     | :skel_bridge   | 2000
  water_meadows   | "Water Meadows"   | :low_garth       | :aldby         | :skel_bridge   | 3200
  charcoal_track  | "Charcoal Track"  | :birkrigg        | :mill_ford     | :three_larches | 1400
  larch_ride      | "Larch Ride"      | :birkrigg        | :hanging_stone | :three_larches | 1600
  bluebell_bank   | "Bluebell Bank"   | :birkrigg        | :mill_ford     | :drovers_cross | 2000
  peat_road       | "Peat Road"       | :tarn_house      | :hanging_stone | :black_tarn    | 1800
  tarn_gill       | "Tarn Gill"       | :tarn_house      | :three_larches | :black_tarn    | 1400
  west_ridge      | "West Ridge"      | :tarn_house      | :black_tarn    | :great_skel    | 2200
  intake_wall     | "Intake Wall"     | :high_intake     | :three_larches | :drovers_cross | 1600
  shepherds_rake  | "Shepherd's Rake" | :high_intake     | :drovers_cross | :great_skel    | 2200
  wether_trod     | "Wether Trod"     | :high_intake     | :drovers_cross | :raven_nick    | 1800
  raven_edge      | "Raven Edge"      | :ravenscar       | :great_skel    | :raven_nick    | 2200
  grouse_butts    | "Grouse Butts"    | :ravenscar       | :great_skel    | :shooting_hut  | 2600
  keepers_track   | "Keeper's Track"  | :ravenscar       | :shooting_hut  | :quarry_foot   | 2600
  miners_incline  | "Miners' Incline" | :ravenscar       | :raven_nick    | :quarry_foot   | 2000
  drove_lane      | "Drove Lane"      | :kiln_farm       | :skel_bridge   | :drovers_cross | 2000
  lambing_fields  | "Lambing Fields"  | :kiln_farm       | :skel_bridge   | :old_kiln      | 1600
  tramway         | "Old Tramway"     | :kiln_farm       | :old_kiln      | :quarry_foot   | 1600
  limestone_stair | "Limestone Stair" | :kiln_farm       | :old_kiln      | :raven_nick    | 2200
}

pub table Pace | title: Str       | minutes_per_km: Int {
  gentle       | "Gentle, 3 km/h" | 20
  steady       | "Steady, 4 km/h" | 15
  brisk        | "Brisk, 5 km/h"  | 12
}

pub fn Stretch.touches(self, place: Place) -> Bool { place == @a or place == @b }

pub fn Stretch.other_end(self, from: Place) -> Place {
  if from == @a { @b } else { @a }
}

// The meters gained by walking it from this end.
pub fn Stretch.climb(self, from: Place) -> Int { max(0, @other_end(from).altitude - from.altitude) }

// Naismith's rule: the time on the flat, and a minute more for each ten meters of climb.
pub fn Stretch.minutes(self, from: Place, pace: Pace) -> Int {
  claim 0 < result < 180

  (@meters * pace.minutes_per_km).ceil_div(1000) + @climb(from).ceil_div(10)
}

claim every stretch: Stretch { stretch.a != stretch.b }

expect Stretch.west_ridge.minutes(:black_tarn, :steady) == 33 + 21
expect Stretch.west_ridge.minutes(:great_skel, :steady) == 33
expect Stretch.west_ridge.minutes(:great_skel, :brisk) == 27  // 26.4 is rounded up.

test "no place is a dead end, and a round from a trailhead has a spare way home" {
  place = each(Place.all)
  expect Stretch.all.count(stretch => stretch.touches(place))
    >= if place.is_trailhead { 3 } else { 2 }
}
