// What the community would lose if each zone failed.
import server/backend { User }
import ../share/potato { Variety }
import ../share/zone { Zone }
import ./access
import ./land
import ./protection
import ./state { State }
import ./varieties
import ./zones

// `surviving_count` is how many of the zone's varieties are in another zone too.
pub data ZoneRisk { zone: Zone, field_count: Int, lost: List<Variety>, surviving_count: Int }

// Visitors share the first screen, and get none.
export query by_zone(user: User?, db: State) -> List<ZoneRisk>? by anyone {
  viewer = try access.as_member(user)
  plots = land.plots(access.lands(db, viewer).filter(it => it.is_current))
  var lost_by_zone = Map<Text, List<Variety>>()
  for variety in varieties.all(db) {
    zone_id = protection.fatal_zone(plots, variety.id) else continue
    lost_by_zone.get_or_insert(zone_id, []).push(variety)
  }

  zones.all(db, viewer).map(zone => risk_of(zone, plots, lost_by_zone.get(zone.id) else []))
}

fn risk_of(zone: Zone, plots: [protection.Plot], lost: [Variety]) -> ZoneRisk {
  inside = plots.filter(plot => plot.zone_id == zone.id)
  var grown = Set<Text>()
  for plot in inside {
    for variety_id in plot.variety_ids { _ = grown.add(variety_id) }
  }

  ZoneRisk { zone, field_count: inside.size, lost, surviving_count: grown.size - lost.size }
}
