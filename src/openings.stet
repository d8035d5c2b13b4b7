// What the community has to work with: seed that's still free, and fields that still have room.
import ../share/zone { Zone }
import ./access { Member }
import ./account
import ./land { Land }
import ./state { State }
import ./zones

pub data Family { id: Text, name: Text, is_ours: Bool }
pub data FreeSeed { key offer_id: Text, variety_id: Text, family: Family, count: Size }
pub data OpenField { key id: Text, name: Text, family: Family, zone: Zone, room: Size }

pub fn family_of(db: State, viewer: Member, id: Str) -> Family {
  Family { id, name: account.name_of(db, id), is_ours: id == viewer.id }
}

pub fn free_seed(db: State, viewer: Member) -> List<FreeSeed> {
  stocks = access.stocks(db, viewer).filter(stock => stock.free > 0)
  stocks.map(stock => FreeSeed {
    offer_id: stock.offer_id,
    variety_id: stock.variety_id,
    family: family_of(db, viewer, stock.family_id),
    count: stock.free,
  })
}

// A field that has no zone can't protect anything, and one that hasn't been planned for this season
// may be resting, so both are left out.
pub fn open_fields(db: State, viewer: Member, lands: [Land]) -> List<OpenField> {
  var found = List<OpenField>()
  for land in lands {
    zone = zones.with_id(db, viewer, land.zone_id) else continue
    if not land.is_current or land.room() <= 0 { continue }
    family = family_of(db, viewer, land.family_id)
    found.push(OpenField { id: land.id, name: land.field.name, family, zone, room: land.room() })
  }

  found
}
