fn plot(zone_id: Text?, variety_ids: [Text]) -> Plot {
  Plot { zone_id, variety_ids: Set.of(variety_ids) }
}

test "many fields in one zone don't protect a variety, and one more zone does" {
  var plots = List.filled(12, plot("puna", ["huayro"]))
  expect standing_of(plots, "huayro") is :one_zone and fatal_zone(plots, "huayro") == "puna"
  plots.push(plot("valley", ["peruanita"]))
  expect standing_of(plots, "huayro") is :one_zone
  plots.push(plot("valley", ["huayro"]))
  expect standing_of(plots, "huayro") is :protected and fatal_zone(plots, "huayro") is none
}

test "a field that has no zone protects nothing" {
  expect standing_of([plot(none, ["huayro"]), plot(none, ["huayro"])], "huayro") is :unplaced
  plots = [plot(none, ["huayro"]), plot("puna", ["huayro"])]
  expect standing_of(plots, "huayro") is :one_zone and fatal_zone(plots, "huayro") == "puna"
}

expect standing_of([], "huayro") is :unplanted
