// A family's own fields, and what it plans to plant in them.
import calls { Edit, Seen }
import extra/text_order
import server/backend { Tx, User }
import server/private_rows { Private }
import ../share/potato { Count, Name, Notes, Variety, VarietyCount }
import ../share/spelling { name_key }
import ../share/standing { Standing }
import ../share/zone { Zone }
import ./access { Member }
import ./facts
import ./land { Land }
import ./naming
import ./protection { Spread }
import ./rows { Field }
import ./seasons
import ./standings
import ./state { State }
import ./varieties
import ./zones

pub data FieldDetails { name: Name, location: Notes = "", capacity: Count }

// `standing_without` is how the variety would stand if this field didn't have it.
pub data Planting { variety: Variety, count: Count, standing: Standing, standing_without: Standing }

// `season` is the one that `plantings` is for, and `lost` has only this season's losses.
pub data OwnField {
  key id: Text,
  details: FieldDetails,
  zone: Zone?,
  season: Int,
  plantings: List<Planting>,
  lost: List<Variety>,
  coming: Int,
  room: Int,
  is_current: Bool,
}

fn FieldDetails.new(field: Field) -> FieldDetails {
  FieldDetails { name: field.name, location: field.location, capacity: field.capacity }
}

fn shown(db: State, family: Member, spreads: Map<Text, Spread>, land: Land) -> OwnField {
  plantings = plantings_in(db, spreads, land)
  zone = zones.with_id(db, family, land.zone_id)
  OwnField {
    id: land.id,
    details: FieldDetails(land.field),
    zone,
    season: land.field.season,
    plantings,
    lost: varieties.find_all(db, land.lost_ids()),
    coming: land.coming,
    room: land.room(),
    is_current: land.is_current,
  }
}

fn plantings_in(db: State, spreads: Map<Text, Spread>, own: Land) -> List<Planting> {
  var plantings = own.field.plantings.map((variety_id, count) => {
    spread = spreads.get(variety_id) else Spread {}
    standing = spread.standing()
    Planting {
      variety: varieties.find(db, variety_id),
      count,
      standing,
      standing_without: if own.is_current {
        spread.standing_without(own.zone_id)
      } else {
        standing
      },
    }
  })

  text_order.sort_by(edit plantings, planting => planting.variety.name)
  plantings
}

export query fields(user: User, db: State) -> List<OwnField> {
  family = access.member(user)
  spreads = standings.spreads(db, family)
  access.own_lands(db, family).map(land => shown(db, family, spreads, land))
}

export mutation add_field(user: User, edit db: State, edit tx: Tx, details: FieldDetails) -> Text {
  family = access.member(user)
  FieldDetails { name, location, capacity } = details
  id = tx.new_id()
  naming.check_visible(name)
  check_name_is_free(db, family, id, name)
  db.fields.insert(id, Private(family.id, Field { name, location, capacity, season: db.season() }))
  id
}

export mutation change_field(
  user: User,
  edit db: State,
  id: Text,
  change: Edit<FieldDetails>,
) -> FieldDetails {
  family = access.member(user)
  land = access.own_land(db, family, id)
  FieldDetails { name, location, capacity } = change.over(FieldDetails(land.field))
  naming.check_visible(name, saved: land.field.name)
  check_name_is_free(db, family, id, name)
  needed = land.field.capacity - land.room()
  if capacity < needed {
    fail calls.invalid(`This field's plan already needs room for {count}.`)
      .with_value("count", "{needed}")
  }

  db.fields.put(id, Private(family.id, Field { ..land.field, name, location, capacity }))
  FieldDetails { name, location, capacity }
}

export mutation remove_field(user: User, edit db: State, seen: Seen<OwnField>) {
  family = access.member(user)
  land = access.own_land(db, family, seen.value.id)
  seen.check_unchanged(shown(db, family, standings.spreads(db, family), land))
  if land.coming > 0 {
    fail calls.invalid("Seed is on its way to this field. Cancel those requests first.")
  }

  db.fields.remove(land.id)
  db.placements.remove(land.id)
}

// Brings a field into the new season, with the same plantings or with none. If the family was asked
// about the old plan first, `asked_about` is that plan's season.
export mutation replan(
  user: User,
  edit db: State,
  id: Text,
  keeps_plantings: Bool,
  asked_about: Int? = none,
) {
  land = access.own_land(db, access.member(user), id)
  if land.is_current {
    fail calls.invalid("This field has already been planned for this season.")
  }

  if asked_about is some(season) and season != land.field.season {
    fail calls.invalid(seasons.too_late)
  }

  planned = land.in_this_season(db, keeps_plantings)
  db.fields.put(id, Private(planned.family_id, planned.field))
}

fn check_name_is_free(db: State, family: Member, id: Str, name: Str) {
  is_taken = access.own_lands(db, family).any(other => {
    other.id != id and name_key(other.field.name) == name_key(name)
  })

  if is_taken {
    fail calls.invalid("You already have a field with that name.")
  }
}

// ## Plantings

export mutation plant(user: User, edit db: State, id: Text, variety_id: Text, count: Count) {
  land = access.own_land(db, access.member(user), id)
  _ = varieties.find(db, variety_id)
  start_planting(edit db, land, variety_id, count)
}

// Without this refusal, two of a family's phones could each add the same planting.
pub fn start_planting(edit db: State, land: Land, variety_id: Str, count: Count) {
  if land.field.plantings.has(variety_id) {
    fail calls.invalid("That variety is already in this field. Change its number instead.")
  }

  add_to_plan(edit db, land, variety_id, count)
}

export mutation change_count(
  user: User,
  edit db: State,
  id: Text,
  variety_id: Text,
  change: Edit<Count>,
) -> Count {
  land = access.own_land(db, access.member(user), id)
  planned = planted_count(land, variety_id)
  count = change.over(planned)
  add_to_plan(edit db, land, variety_id, count - planned)
  count
}

// `seen` has the variety's standing, so two families can't each drop it, trusting the other.
export mutation unplant(user: User, edit db: State, id: Text, seen: Seen<Planting>) {
  family = access.member(user)
  var land = access.own_land(db, family, id)
  check_current(land)
  variety_id = seen.value.variety.id
  plantings = plantings_in(db, standings.spreads(db, family), land)
  seen.check_unchanged(plantings.first_where(it => it.variety.id == variety_id) else return)
  _ = land.field.plantings.swap_remove(variety_id)
  db.fields.put(id, Private(land.family_id, land.field))
}

// The page sends the plantings that it showed, so nothing that's planted meanwhile is lost unseen.
export mutation report_loss(
  user: User,
  edit db: State,
  id: Text,
  season: Seen<Int>,
  dead: List<VarietyCount>,
) {
  // Just these leave the plan, and are listed as lost.
  claim if succeeds {
    every it: Text {
      was_lost = facts.field(old db, id)?.lost.has(it) == true
      is_dead = any one in dead { one.variety_id == it }
      facts.planted(db, id, it) == (if is_dead { 0 } else { facts.planted(old db, id, it) })
        and facts.field(db, id)?.lost.has(it) == (was_lost or is_dead)
    }
  }

  // Each had just the number that the family was shown.
  claim if succeeds {
    every it in dead { facts.planted(old db, id, it.variety_id) == it.count }
  }

  claim identical(db.offers, old db.offers) and identical(db.handovers, old db.handovers)

  land = access.own_land(db, access.member(user), id)
  seasons.check_still_open(db, season)
  check_current(land)
  var plantings = copy land.field.plantings, lost = copy land.field.lost
  for done, VarietyCount { variety_id, count } in dead {
    invariant plantings.values().sum() <= land.field.planted()
    invariant every it in dead[..done] { land.field.plantings.get(it.variety_id) == it.count }
    invariant every it: Text {
      is_dead = any one in dead[..done] { one.variety_id == it }
      lost.has(it) == (is_dead or land.field.lost.has(it))
        and plantings.get(it) == if is_dead { none } else { land.field.plantings.get(it) }
    }

    if planted_count(land, variety_id) != count {
      fail calls.invalid("This field has changed, so no loss was reported. Please look again.")
    }

    _ = plantings.swap_remove(variety_id)
    _ = lost.add(variety_id)
  }

  db.fields.put(id, Private(land.family_id, Field { ..land.field, plantings, lost }))
}

fn planted_count(land: Land, variety_id: Str) -> Count {
  land.field.plantings.get(variety_id)
    else fail calls.not_found("That variety is no longer in this field.")
}

// `extra` is below zero if the family is planting fewer than it had planned.
pub fn add_to_plan(edit db: State, land: Land, variety_id: Str, extra: Int) {
  claim identical(db.offers, old db.offers)
  claim if succeeds {
    every id: Text {
      added = if id == variety_id { extra } else { 0 }
      facts.planted(db, land.id, id) == (land.field.plantings.get(id) else 0) + added
    }
  }

  check_room(land, extra)
  var field = copy land.field
  _ = field.lost.swap_remove(variety_id)
  field.plantings[variety_id] = (field.plantings.get(variety_id) else 0) + extra

  // The proof that a field is never overfilled needs this step.
  prove field.planted() == land.field.planted() + extra
  db.fields.put(land.id, Private(land.family_id, field))
}

fn check_current(land: Land) {
  if not land.is_current {
    fail calls.invalid("Plan this field for the new season first.")
  }
}

pub fn check_room(land: Land, wanted: Int) {
  check_current(land)
  room = land.room()
  if wanted > room {
    fail calls.invalid(`That field only has room for {count} more.`).with_value("count", "{room}")
  }
}
