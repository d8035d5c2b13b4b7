// What each family's fields held when the latest season closed.
import server/private_rows { Private }
import ./access { Member }
import ./facts
import ./land { Land, are_the_communitys }
import ./openings { Family }
import ./rows { Harvest }
import ./state { State }

// Replaces every harvest. Only closing a season may do this.
pub fn gather(edit db: State, lands: [Land]) {
  proved require are_the_communitys(lands, db)
  claim every id: Text {
    if facts.counts(db, id) { is_copied(db, id) } else { db.harvests.row(id) is none }
  }

  db.harvests.clear()
  for done, land in lands {
    invariant every id: Text {
      if any it in lands[..done] { it.id == id and it.is_current } {
        is_copied(db, id)
      } else {
        db.harvests.row(id) is none
      }
    }

    if not land.is_current { continue }
    harvest = Harvest {
      field_name: land.field.name,
      plantings: land.field.plantings,
      lost: land.field.lost,
    }

    db.harvests.put(land.id, Private(land.family_id, harvest))
  }
}

spec fn is_copied(db: State, field_id: Str) -> Bool {
  field = facts.field(db, field_id) else return false
  harvest = facts.harvest(db, field_id) else return false
  db.harvests.row(field_id)?.owner == db.fields.row(field_id)?.owner
    and harvest.field_name == field.name
    and identical(harvest.plantings, field.plantings)
    and identical(harvest.lost, field.lost)
}

// The families that harvested each of these varieties, by its id. Those that have left don't count.
pub fn harvesters(db: State, viewer: Member, variety_ids: Set<Text>) -> Map<Text, List<Family>> {
  var found = Map<Text, List<Family>>()
  for it in access.harvests(db, viewer) {
    for variety_id, _ in it.harvest.plantings {
      if not variety_ids.has(variety_id) { continue }
      edit families = found.get_or_insert(variety_id, [])
      if families.any(family => family.id == it.family_id) { continue }
      families.push(openings.family_of(db, viewer, it.family_id))
    }
  }

  found
}
