// A family's own fields, and what it plans to plant in them.
import calls { Edit, Seen }
import unicode
import extra/text_order
import server/backend { Tx, User }
import server/private_rows { Private }
import ../share/potato { Count, Name, Variety }
import ./access { Member }
import ./rows { Field }
import ./state { State }
import ./varieties

pub data FieldDetails { name: Name, capacity: Count }
pub data Planting { variety: Variety, count: Count }
pub data OwnField { key id: Text, details: FieldDetails, plantings: List<Planting>, room: Int }

fn FieldDetails.new(field: Field) -> FieldDetails {
  FieldDetails { name: field.name, capacity: field.capacity }
}

fn shown(db: State, id: Str, field: Field) -> OwnField {
  var plantings = field.plantings.map((variety_id, count) => Planting {
    variety: varieties.find(db, variety_id),
    count,
  })

  text_order.sort_by(edit plantings, planting => planting.variety.name)
  OwnField { id, details: FieldDetails(field), plantings, room: room_in(field) }
}

fn room_in(field: Field) -> Int { field.capacity - field.planted() }

export query fields(user: User, db: State) -> List<OwnField> {
  access.own_fields(db, access.member(user)).map((id, field) => shown(db, id, field))
}

export mutation add_field(user: User, edit db: State, edit tx: Tx, details: FieldDetails) -> Text {
  family = access.member(user)
  id = tx.new_id()
  check_name_is_free(db, family, id, details.name)
  db.fields.insert(id, Private(family.id, Field { name: details.name, capacity: details.capacity }))
  id
}

export mutation change_field(
  user: User,
  edit db: State,
  id: Text,
  change: Edit<FieldDetails>,
) -> FieldDetails {
  family = access.member(user)
  field = access.own_field(db, family, id)
  FieldDetails { name, capacity } = change.over(FieldDetails(field))
  check_name_is_free(db, family, id, name)
  needed = field.capacity - room_in(field)
  if capacity < needed {
    fail calls.invalid(`This field's plan already needs room for {count}.`)
      .with_value("count", "{needed}")
  }

  db.fields.put(id, Private(family.id, Field { ..field, name, capacity }))
  FieldDetails { name, capacity }
}

export mutation remove_field(user: User, edit db: State, seen: Seen<OwnField>) {
  id = seen.value.id
  field = access.own_field(db, access.member(user), id)
  seen.check_unchanged(shown(db, id, field))
  db.fields.remove(id)
}

fn check_name_is_free(db: State, family: Member, id: Str, name: Str) {
  is_taken = access.own_fields(db, family).any((other_id, other) => {
    other_id != id and unicode.name_key(other.name) == unicode.name_key(name)
  })

  if is_taken {
    fail calls.invalid("You already have a field with that name.")
  }
}

// ## Plantings

export mutation plant(user: User, edit db: State, id: Text, variety_id: Text, count: Count) {
  family = access.member(user)
  field = access.own_field(db, family, id)
  _ = varieties.find(db, variety_id)
  if field.plantings.has(variety_id) {
    fail calls.invalid("That variety is already in this field. Change its number instead.")
  }

  set_count(edit db, family, id, variety_id, count)
}

export mutation change_count(
  user: User,
  edit db: State,
  id: Text,
  variety_id: Text,
  change: Edit<Count>,
) -> Count {
  family = access.member(user)
  count = change.over(planted_count(access.own_field(db, family, id), variety_id))
  set_count(edit db, family, id, variety_id, count)
  count
}

export mutation unplant(user: User, edit db: State, id: Text, seen: Seen<Planting>) {
  family = access.member(user)
  var field = access.own_field(db, family, id)
  variety_id = seen.value.variety.id
  count = planted_count(field, variety_id)
  seen.check_unchanged(Planting { variety: varieties.find(db, variety_id), count })
  _ = field.plantings.swap_remove(variety_id)
  db.fields.put(id, Private(family.id, field))
}

fn planted_count(field: Field, variety_id: Str) -> Count {
  field.plantings.get(variety_id)
    else fail calls.not_found("That variety is no longer in this field.")
}

fn set_count(edit db: State, family: Member, id: Str, variety_id: Str, count: Count) {
  var field = access.own_field(db, family, id)
  check_room(field, count - (field.plantings.get(variety_id) else 0))
  field.plantings[variety_id] = count
  db.fields.put(id, Private(family.id, field))
}

fn check_room(field: Field, wanted: Int) {
  room = room_in(field)
  if wanted > room {
    fail calls.invalid(`That field only has room for {count} more.`).with_value("count", "{room}")
  }
}
