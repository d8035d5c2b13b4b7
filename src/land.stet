// A field together with what the other tables say about it.
import ./protection { Plot }
import ./rows { Field }
import ./state { State }

pub data Land {
  id: Text,
  family_id: Text,
  field: Field,
  zone_id: Text?,
  coming: Size,      // How many seed potatoes are on their way to it.
  is_current: Bool,  // Whether its plan is for this season.
}

pub fn Land.new(db: State, id: Str, family_id: Str, take field: Field) -> Land {
  is_current = field.season == db.season()
  Land {
    id,
    family_id,
    field,
    zone_id: db.placements.get(id),
    coming: db.coming_to(id),
    is_current,
  }
}

pub fn Land.room(self) -> Int { @field.capacity - @field.planted() - @coming }

// The varieties that it has this season.
pub fn Land.variety_ids(self) -> List<Text> {
  if @is_current { @field.plantings.keys() } else { [] }
}

pub fn plots(lands: [Land]) -> List<Plot> {
  lands.map(land => Plot { zone_id: land.zone_id, variety_ids: Set.of(land.variety_ids()) })
}
