// What the community has to work with: seed that's still free, and fields that still have room.
import ../share/zone { Zone }
import ./access { Member }
import ./account
import ./facts
import ./land { Land, are_the_communitys }
import ./state { State }
import ./stocks
import ./zones

pub data Family { id: Text, name: Text, is_ours: Bool }
pub data FreeSeed { key offer_id: Text, variety_id: Text, family: Family, count: Size }

pub data OpenField {
  key id: Text,
  name: Text,
  family: Family,
  zone: Zone,
  room: Size,
  has_loss: Bool,
}

// One of a family's own fields, which it may ask for seed for.
pub data Destination { key id: Text, name: Text, zone: Zone?, room: Int }

pub fn family_of(db: State, viewer: Member, id: Str) -> Family {
  Family { id, name: account.name_of(db, id), is_ours: id == viewer.id }
}

pub fn free_seed(db: State, viewer: Member) -> List<FreeSeed> {
  claim succeeds and is_all_free_seed(result, db)

  free = stocks.on_offer(db, viewer).filter(stock => stock.free > 0)
  free.map(stock => FreeSeed {
    offer_id: stock.offer_id,
    variety_id: stock.variety_id,
    family: family_of(db, viewer, stock.family_id),
    count: stock.free,
  })
}

// A field that has no zone can't protect anything, and one that hasn't been planned for this season
// may be resting, so both are left out.
pub fn open_fields(db: State, viewer: Member, lands: [Land]) -> List<OpenField> {
  claim if are_the_communitys(lands, db) { are_all_open_fields(result, db) }

  var found = List<OpenField>()
  for done, land in lands {
    invariant if are_the_communitys(lands, db) { have_the_room_of(found, lands[..done], db) }

    zone = zones.with_id(db, viewer, land.zone_id) else continue
    if not land.is_current or land.room() <= 0 { continue }
    family = family_of(db, viewer, land.family_id)
    found.push(OpenField {
      id: land.id,
      name: land.field.name,
      family,
      zone,
      room: land.room(),
      has_loss: not land.field.lost.is_empty(),
    })
  }

  found
}

// ## What the claims mean

// Each of these lists has everything that's free, once, with just the amount that's free.
pub spec fn is_all_free_seed(seeds: [FreeSeed], db: State) -> Bool {
  (every seed in seeds { seed.is_as_saved(db) })
    and (every id: Text {
      if facts.free_seed(db, id) > 0 {
        any it in seeds { it.offer_id == id }
      }
    })
    and seeds.all_distinct(it => it.offer_id)
}

pub spec fn are_all_open_fields(fields: [OpenField], db: State) -> Bool {
  (every field in fields { field.is_as_saved(db) })
    and (every id: Text {
      if facts.free_room(db, id) > 0 and facts.has_zone(db, id) {
        any it in fields { it.id == id }
      }
    })
    and fields.all_distinct(it => it.id)
}

spec fn have_the_room_of(fields: [OpenField], lands: [Land], db: State) -> Bool {
  (every field in fields {
    field.is_as_saved(db) and any land in lands { land.id == field.id }
  })
    and (every land in lands {
      if facts.free_room(db, land.id) > 0 and facts.has_zone(db, land.id) {
        any it in fields { it.id == land.id }
      }
    })
    and fields.all_distinct(it => it.id)
}

pub spec fn FreeSeed.is_as_saved(self, db: State) -> Bool {
  0 < @count == facts.free_seed(db, @offer_id)
    and facts.offer(db, @offer_id)?.variety_id == @variety_id
    and db.offers.row(@offer_id)?.owner == @family.id
}

pub spec fn OpenField.is_as_saved(self, db: State) -> Bool {
  0 < @room == facts.free_room(db, @id)
    and @has_loss == facts.has_a_loss(db, @id)
    and db.placements.row(@id) == @zone.id
    and db.zones.row(@zone.id) is not none
    and db.fields.row(@id)?.owner == @family.id
}
