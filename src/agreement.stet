// How the tables have to agree with one another. `State.invariants` asks these after every change.
import ./state { State }

pub fn placements(before: State, after: State) -> Bool {
  State { fields, zones, placements: placed, .. } = after
  placed.all_changes(before.placements, (field_id, _, zone_id) => {
    zone_id is not some(id) or (fields.has(field_id) and zones.has(id))
  })
    and fields.all_changes(before.fields, (id, _, _) => fields.has(id) or not placed.has(id))
    and zones.all_changes(
      before.zones,
      (id, _, _) => zones.has(id) or placed.count_by(it => it.zone, id) == 0,
    )
}
