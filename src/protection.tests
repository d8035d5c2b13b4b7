fn plot(zone_id: Text?, variety_ids: [Text]) -> Plot {
  Plot { zone_id, variety_ids: Set.of(variety_ids) }
}

test "many fields in one zone don't protect a variety, and one more zone does" {
  var plots = List.filled(12, plot("puna", ["huayro"]))
  expect standing_of(plots, "huayro") is :one_zone and fatal_zone(plots, "huayro") == "puna"
  plots.push(plot("valley", ["peruanita"]))
  expect standing_of(plots, "huayro") is :one_zone
  plots.push(plot("valley", ["huayro"]))
  expect standing_of(plots, "huayro") is :protected and fatal_zone(plots, "huayro") is none
}

test "a field that has no zone protects nothing" {
  expect standing_of([plot(none, ["huayro"]), plot(none, ["huayro"])], "huayro") is :unplaced
  plots = [plot(none, ["huayro"]), plot("puna", ["huayro"])]
  expect standing_of(plots, "huayro") is :one_zone and fatal_zone(plots, "huayro") == "puna"
}

expect standing_of([], "huayro") is :unplanted

type Small = Int where 0 <= it < 3

test "a spread gives the standings that the plots do, with and without each of them" (
  drawn: List<(Small?, List<Small>)>,
) {
  plots = drawn.map(((zone, ids)) => plot(zone.map(it => "{it}"), ids.map(it => "{it}")))
  found = spreads(plots)
  for id in ["0", "1", "2"] {
    spread = found.get(id) else Spread {}
    expect spread.standing() == standing_of(plots, id)
    for i, own in plots {
      if not own.variety_ids.has(id) { continue }
      expect spread.standing_without(own.zone_id) == standing_of(plots[..i] + plots[i + 1..], id)
    }
  }
}
