// The farms and estates of the Skelder Fells. Every stretch of trail lies on one of them.
pub table Holding | title: Str         | land: Str {
  low_garth       | "Low Garth Farm"   | "Dairy pasture along the beck"
  birkrigg        | "Birkrigg Wood"    | "Working larch and oak woodland"
  tarn_house      | "Tarn House"       | "Open sheep fell around Black Tarn"
  high_intake     | "High Intake"      | "Walled grazing, with suckler cattle"
  ravenscar       | "Ravenscar Estate" | "Grouse moor and old mine workings"
  kiln_farm       | "Kiln Farm"        | "Lambing fields and limestone scar"
}
