// What the community would lose if each zone failed.
import server/backend { User }
import ../share/potato { Variety }
import ../share/zone { Zone }
import ./access
import ./facts
import ./land
import ./protection
import ./roles { Role }
import ./state { State }
import ./varieties
import ./zones

// `surviving_count` is how many of the zone's varieties are in another zone too.
pub data ZoneRisk { zone: Zone, field_count: Int, lost: List<Variety>, surviving_count: Int }

// Visitors share the first screen, and get none.
export query by_zone(user: User?, db: State) -> List<ZoneRisk>? by anyone {
  claim succeeds
    and (result is not none) == (user is some(caller) and caller.role >= Role.family.rank())
  claim if succeeds and result is some(risks) {
    every id: Text {
      db.zones.row(id) is none or any risk in risks { risk.zone.id == id }
    }
  }

  claim if succeeds and result is some(risks) {
    every risk in risks { is_what_it_takes(db, risk.zone.id, risk.lost) }
  }

  viewer = try access.as_member(user)
  lands = access.lands(db, viewer).filter(it => it.is_current)
  plots = land.plots(lands)
  lost = lost_by_zone(db, lands, plots)
  zones.all(db, viewer).map(zone => risk_of(zone, plots, lost.get(zone.id) else []))
}

spec fn is_what_it_takes(db: State, zone_id: Str, lost: [Variety]) -> Bool {
  every id: Text {
    (any it in lost { it.id == id })
      == (db.varieties.row(id) is not none and facts.is_only_in(db, id, zone_id))
  }
}

fn lost_by_zone(
  db: State,
  lands: [land.Land],
  plots: [protection.Plot],
) -> Map<Text, List<Variety>> {
  proved require land.are_the_communitys(lands, db) and land.are_plots_of(plots, lands)
  claim every zone_id: Text { is_what_it_takes(db, zone_id, result.get(zone_id) else []) }

  var lost = Map<Text, List<Variety>>()
  catalog = varieties.all(db)
  for at, variety in catalog {
    invariant every zone_id: Text {
      every id: Text {
        (any it in (lost.get(zone_id) else []) { it.id == id })
          == ((any it in catalog[..at] { it.id == id }) and facts.is_only_in(db, id, zone_id))
      }
    }

    proof land.plots_match_the_rows(plots, lands, db, variety.id)
    zone_id = protection.fatal_zone(plots, variety.id) else continue
    lost.get_or_insert(zone_id, []).push(variety)
  }

  lost
}

fn risk_of(zone: Zone, plots: [protection.Plot], lost: [Variety]) -> ZoneRisk {
  claim result.zone == zone and result.lost == lost

  inside = plots.filter(plot => plot.zone_id == zone.id)
  var grown = Set<Text>()
  for plot in inside {
    for variety_id in plot.variety_ids { _ = grown.add(variety_id) }
  }

  ZoneRisk { zone, field_count: inside.size, lost, surviving_count: grown.size - lost.size }
}
