// A field together with what the other tables say about it.
import ./protection { Plot }
import ./rows { Field }
import ./state { State }

// `coming` is how many seed potatoes are on their way to it.
pub data Land { id: Text, family_id: Text, field: Field, zone_id: Text?, coming: Size }

pub fn Land.new(db: State, id: Str, family_id: Str, take field: Field) -> Land {
  Land { id, family_id, field, zone_id: db.placements.get(id), coming: db.coming_to(id) }
}

pub fn Land.room(self) -> Int { @field.capacity - @field.planted() - @coming }

pub fn plots(lands: [Land]) -> List<Plot> {
  lands.map(land => Plot {
    zone_id: land.zone_id,
    variety_ids: Set.of(land.field.plantings.keys()),
  })
}
