// What each family's fields held when the latest season closed.
import server/private_rows { Private }
import ./access { Member }
import ./land { Land }
import ./openings { Family }
import ./rows { Harvest }
import ./state { State }

// Replaces every harvest. Only closing a season may do this.
pub fn gather(edit db: State, lands: [Land]) {
  db.harvests.clear()
  for land in lands {
    if not land.is_current { continue }
    harvest = Harvest {
      field_name: land.field.name,
      plantings: land.field.plantings,
      lost: land.field.lost,
    }

    db.harvests.put(land.id, Private(land.family_id, harvest))
  }
}

// The families that harvested each of these varieties, by its id. Those that have left don't count.
pub fn harvesters(db: State, viewer: Member, variety_ids: Set<Text>) -> Map<Text, List<Family>> {
  var found = Map<Text, List<Family>>()
  for it in access.harvests(db, viewer) {
    for variety_id, _ in it.harvest.plantings {
      if not variety_ids.has(variety_id) { continue }
      edit families = found.get_or_insert(variety_id, [])
      if families.any(family => family.id == it.family_id) { continue }
      families.push(openings.family_of(db, viewer, it.family_id))
    }
  }

  found
}
