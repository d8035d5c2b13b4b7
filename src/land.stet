// A field together with what the other tables say about it.
import ./facts
import ./protection { Plot }
import ./rows { Field }
import ./state { State }

pub data Land {
  id: Text,
  family_id: Text,
  field: Field,
  zone_id: Text?,
  coming: Size,      // How many seed potatoes are on their way to it.
  is_current: Bool,  // Whether its plan is for this season.
}

pub fn Land.new(db: State, id: Str, family_id: Str, take field: Field) -> Land {
  is_current = field.season == db.season()
  Land {
    id,
    family_id,
    field,
    zone_id: db.placements.get(id),
    coming: db.coming_to(id),
    is_current,
  }
}

pub fn Land.room(self) -> Int { @field.capacity - @field.planted() - @coming }

// Brings an earlier season's plan into this one, with the same plantings or with none, and with no
// losses. A plan that's already this season's stays as it is.
pub fn Land.in_this_season(take self, db: State, keeps_plantings: Bool) -> Land {
  if @is_current { return self }
  var field = Field { ..@field, season: db.season(), lost: Set() }
  if not keeps_plantings { field.plantings.clear() }
  Land { ..self, field, is_current: true }
}

// The varieties that it has this season.
pub fn Land.variety_ids(self) -> List<Text> {
  if @is_current { @field.plantings.keys() } else { [] }
}

// The varieties that it has lost this season.
pub fn Land.lost_ids(self) -> Set<Text> {
  if @is_current { @field.lost } else { Set() }
}

pub fn plots(lands: [Land]) -> List<Plot> {
  claim are_plots_of(result, lands)

  lands.map(land => Plot { zone_id: land.zone_id, variety_ids: Set.of(land.variety_ids()) })
}

// ## What the claims mean

pub spec fn Land.is_as_saved(self, db: State) -> Bool {
  db.fields.row(@id)?.owner == @family_id
    and identical(facts.field(db, @id), some(@field))
    and @zone_id == db.placements.row(@id)
    and @coming == (db.room_held.row(@id) else 0)
    and @is_current == (@field.season == db.seasons.size())
}

// Whether these have each field that counts, once, and none of a family that has left.
pub spec fn are_the_communitys(lands: [Land], db: State) -> Bool {
  (every land in lands {
    land.is_as_saved(db) and db.departed.row(land.family_id) is none
  })
    and (every id: Text {
      if facts.counts(db, id) {
        any land in lands { land.id == id }
      }
    })
    and lands.all_distinct(it => it.id)
}

pub spec fn are_plots_of(found: [Plot], lands: [Land]) -> Bool {
  found.size == lands.size and every i in 0..lands.size {
    found[i].zone_id == lands[i].zone_id and every id: Text {
      found[i].variety_ids.has(id) == (lands[i].is_current and lands[i].field.plantings.has(id))
    }
  }
}

// This carries what protection.stet proves about plots over to the saved rows.
pub proof fn plots_match_the_rows(found: [Plot], lands: [Land], db: State, variety_id: Str) {
  require are_the_communitys(lands, db), are_plots_of(found, lands)
  claim (any plot in found { plot.variety_ids.has(variety_id) }) == facts.is_planned(db, variety_id)
  claim every zone_id: Text {
    protection.grows_in(found, variety_id, zone_id) == facts.is_in_zone(db, variety_id, zone_id)
  }

  claim if protection.standing_of(found, variety_id) returns standing {
    standing == facts.standing_of(db, variety_id)
  }
}
