// The zones, and which one each field is in. That's kept apart from the field itself, so that a
// coordinator can group fields without being able to change them.
import calls { Edit, Seen }
import server/backend { Staff, Tx, User }
import ../share/spelling { name_key }
import ../share/zone { Zone, ZoneDetails }
import ./access { Member }
import ./account
import ./naming
import ./rows { SavedZone }
import ./state { State }

// The highest comes first.
pub fn all(db: State, _viewer: Member) -> List<Zone> {
  claim every id: Text {
    db.zones.row(id) is none or any zone in result { zone.id == id }
  }

  zones = db.zones.all().to_list().map(((id, saved)) => Zone { id, details: saved.details })
  zones.sorted_by(zone => -zone.details.altitude)
}

pub fn with_id(db: State, _viewer: Member, id: Text?) -> Zone? {
  claim result?.id
    == if id is some(wanted) and db.zones.row(wanted) is not none { id } else { none }

  zone_id = try id
  Zone { id: zone_id, details: (try db.zones.get(zone_id)).details }
}

fn details_of(db: State, id: Str) -> ZoneDetails {
  db.zones.get(id)?.details else fail calls.not_found("That zone has been removed.")
}

pub data Placement { field_id: Text, zone_id: Text? }

pub data ListedField {
  placement: Placement,
  name: Text,
  location: Text,
  family: Text,
  variety_count: Int,
}

pub data Grouping { zones: List<Zone>, fields: List<ListedField> }

export query grouping(user: User, db: State) -> Grouping {
  viewer = access.coordinator(user)
  fields = access.lands(db, viewer).map(land => ListedField {
    placement: Placement { field_id: land.id, zone_id: land.zone_id },
    name: land.field.name,
    location: land.field.location,
    family: account.name_of(db, land.family_id),
    variety_count: land.variety_ids().size,
  })

  Grouping { zones: all(db, viewer), fields }
}

export mutation add(_: Staff, edit db: State, edit tx: Tx, details: ZoneDetails) -> Text {
  id = tx.new_id()
  naming.check_visible(details.name)
  check_name_is_free(db, id, details.name)
  db.zones.insert(id, SavedZone { details })
  id
}

export mutation change(
  _: Staff,
  edit db: State,
  id: Text,
  edited: Edit<ZoneDetails>,
) -> ZoneDetails {
  saved = details_of(db, id)
  details = edited.over(saved)
  naming.check_visible(details.name, saved: saved.name)
  check_name_is_free(db, id, details.name)
  db.zones.put(id, SavedZone { details })
  details
}

export mutation remove(_: Staff, edit db: State, seen: Seen<Zone>) {
  id = seen.value.id
  seen.check_unchanged(Zone { id, details: details_of(db, id) })
  for field_id in db.placements.all_with_key(it => it.zone, id).keys() {
    db.placements.remove(field_id)
  }

  db.zones.remove(id)
}

// Moves all of these fields, or none if another coordinator has moved one of them meanwhile.
export mutation place(_: Staff, edit db: State, seen: List<Placement>, zone_id: Text?) {
  if zone_id is some(id) { _ = details_of(db, id) }
  for placement in seen {
    if not db.fields.has(placement.field_id)
        or db.placements.get(placement.field_id) != placement.zone_id {
      fail calls.invalid(
        "Someone has just moved or removed one of those fields. Choose them again."
      )
    }

    match zone_id {
      some(id) => db.placements.put(placement.field_id, id)
      none => db.placements.remove(placement.field_id)
    }
  }
}

// One zone under two entries would make its varieties look protected.
fn check_name_is_free(db: State, id: Str, name: Str) {
  if db.zones.all_with_key(it => it.name, name_key(name)).keys().any(other => other != id) {
    fail calls.invalid("There's already a zone with that name.")
  }
}
