// When a variety is protected, and what a failed zone would take. These are pure functions.
import ../share/standing { Standing }

// What a field has planned this season, and where. It has no zone until a coordinator places it.
pub data Plot { zone_id: Text?, variety_ids: Set<Text> }

// The zones that a variety is planned in, each listed once.
pub fn zones_of(plots: [Plot], variety_id: Str) -> List<Text> {
  claim every zone in result { grows_in(plots, variety_id, zone) }
  claim every plot in plots {
    if plot.variety_ids.has(variety_id) and plot.zone_id is some(zone) { result.has(zone) }
  }

  claim every i in 0..result.size {
    every j in 0..i { result[i] != result[j] }
  }

  var zones = List<Text>()
  for plot in plots {
    if plot.variety_ids.has(variety_id) and plot.zone_id is some(zone) and not zones.has(zone) {
      zones.push(zone)
    }
  }

  zones
}

pub spec fn grows_in(plots: [Plot], variety_id: Str, zone: Str) -> Bool {
  any plot in plots { plot.variety_ids.has(variety_id) and plot.zone_id == zone }
}

pub fn standing_of(plots: [Plot], variety_id: Str) -> Standing {
  // A variety is protected exactly when it's planned in two different zones.
  claim (result is :protected) == any a in plots {
    any b in plots {
      a.variety_ids.has(variety_id)
        and b.variety_ids.has(variety_id)
        and a.zone_id is not none
        and b.zone_id is not none
        and a.zone_id != b.zone_id
    }
  }

  claim (result is :unplanted) == every plot in plots { not plot.variety_ids.has(variety_id) }

  // It's unplaced exactly when it's planned, but only in fields that have no zone.
  claim (result is :unplaced)
    == (any plot in plots { plot.variety_ids.has(variety_id) }
      and every zone: Text { not grows_in(plots, variety_id, zone) })

  // It's in one zone exactly when some zone's failure would take it.
  claim (result is :one_zone) == any zone: Text {
    grows_in(plots, variety_id, zone) and not survives(plots, variety_id, zone)
  }

  match zones_of(plots, variety_id).size {
    0 if plots.any(plot => plot.variety_ids.has(variety_id)) => :unplaced
    0 => :unplanted
    1 => :one_zone
    else => :protected
  }
}

// The zone whose failure would take a variety, if there's one. A field that has no zone doesn't
// save it, since that field may lie in the same zone.
pub fn fatal_zone(plots: [Plot], variety_id: Str) -> Text? {
  claim every zone: Text {
    (result == zone)
      == (grows_in(plots, variety_id, zone) and not survives(plots, variety_id, zone))
  }

  [only] = zones_of(plots, variety_id) else return none
  only
}

spec fn survives(plots: [Plot], variety_id: Str, failed_zone: Str) -> Bool {
  any plot in plots {
    plot.variety_ids.has(variety_id) and plot.zone_id is some(zone) and zone != failed_zone
  }
}

// The harm to rule out is that people are told a variety is safe, and then lose it to one frost.
pub proof fn no_one_zone_takes_a_protected_variety(
  plots: [Plot],
  variety_id: Str,
  failed_zone: Str,
) {
  claim if standing_of(plots, variety_id) is :protected { survives(plots, variety_id, failed_zone) }
}

// ## Many standings at once

// How many fields have one variety, in all and in each zone. `standing_of` reads every plot for
// each answer, which is too slow for each planting of a family that has hundreds of fields.
pub data Spread { field_count: Int = 0, by_zone: Map<Text, Int> = Map() }

// This is by variety id, and leaves out those that are in no plot.
pub fn spreads(plots: [Plot]) -> Map<Text, Spread> {
  var found = Map<Text, Spread>()
  for plot in plots {
    for variety_id in plot.variety_ids {
      edit spread = found.get_or_insert(variety_id, Spread {})
      spread.field_count += 1
      if plot.zone_id is some(zone) { spread.by_zone.get_or_insert(zone, 0) += 1 }
    }
  }

  found
}

pub fn Spread.standing(self) -> Standing { standing_in(@by_zone.size, @field_count) }

// How the variety would stand if one of its fields in this zone, or in none, didn't have it.
pub fn Spread.standing_without(self, zone_id: Text?) -> Standing {
  is_last_in_zone = zone_id is some(zone) and @by_zone.get(zone) == 1
  standing_in(@by_zone.size - if is_last_in_zone { 1 } else { 0 }, @field_count - 1)
}

table standing_in(zone_count: Int, field_count: Int) -> Standing {
  0 | 0 => :unplanted
  0 | _ => :unplaced
  1 | _ => :one_zone
  _ | _ => :protected
}
