// Who keeps one variety, who harvested it, and where else it could go.
import server/backend { User }
import ../share/zone { Zone }
import ./access
import ./harvests
import ./land { plots }
import ./openings { Family, FreeSeed, OpenField }
import ./protection
import ./state { State }
import ./zones

pub data Keeping { key field_id: Text, field_name: Text, family: Family, zone: Zone?, count: Int }

// `open_fields` has only those in zones that don't have the variety, with the family's own first.
pub data Keepers {
  keepings: List<Keeping>,
  harvesters: List<Family>,
  seeds: List<FreeSeed>,
  open_fields: List<OpenField>,
}

// Visitors share a variety's screen, and get none.
export query of_variety(user: User?, db: State, variety_id: Text) -> Keepers? by anyone {
  viewer = try access.as_member(user)
  lands = access.lands(db, viewer).filter(it => it.is_current)
  keepings = lands.filter_map(it => some(Keeping {
    count: try it.field.plantings.get(variety_id),
    field_id: it.id,
    field_name: it.field.name,
    family: openings.family_of(db, viewer, it.family_id),
    zone: zones.with_id(db, viewer, it.zone_id),
  }))

  zone_ids = protection.zones_of(plots(lands), variety_id)
  elsewhere = openings.open_fields(db, viewer, lands).filter(it => not zone_ids.has(it.zone.id))
  Keepers {
    keepings,
    harvesters: harvests.harvesters(db, viewer, Set.of([copy variety_id])).get(variety_id) else [],
    seeds: openings.free_seed(db, viewer).filter(seed => seed.variety_id == variety_id),
    open_fields: elsewhere.sorted_by(field => (not field.family.is_ours, -field.room)),
  }
}
