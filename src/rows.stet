// The rows that the server saves, and their indexes. state.stet has the tables.
import server/private_rows { Private }
import server/store
import ../share/potato { Count, Description, Name, Notes }
import ../share/spelling { name_key }
import ../share/stage { Stage }
import ../share/standing { Standing, Tally }
import ../share/zone { ZoneDetails }

pub data CatalogEntry { description: Description }
pub data CatalogIndexes { name: store.Index<Text> }

// A rule keeps these names apart, and the zones' too. With a unique index, the server wouldn't
// start on rows that were saved when `name_key` told more names apart.
pub CatalogIndexes is store.Indexes<Text, CatalogEntry> {
  fn add_keys(edit self, _id: Text, entry: CatalogEntry) {
    @name.add(name_key(entry.description.name))
  }
}

// A field's family is the owner of its Private row. `plantings` is by variety id, and `lost` has
// the ids of the varieties that were in that plan until they died.
pub data Field {
  name: Name,
  location: Notes = "",
  capacity: Count,
  season: Int = 0,  // The number of the season that `plantings` and `lost` are for.
  plantings: Map<Text, Count> = Map(),
  lost: Set<Text> = Set(),
} where plantings.values().sum() <= capacity and lost.all(id => not plantings.has(id))

pub fn Field.planted(self) -> Int { @plantings.values().sum() }

// What one field held when the latest season closed. Its family is the owner of its Private row.
pub data Harvest { field_name: Name, plantings: Map<Text, Count>, lost: Set<Text> }

// An offer's family is the owner of its Private row too. `season` is the number of the season that
// it was last offered in, or 0 if that was before offers lapsed.
pub data Offer { variety_id: Text, spare: Count, season: Int = 0 }

// The owner of a handover's Private row is the family that asked.
pub data Handover {
  variety_id: Text,
  offer_id: Text,
  giver_id: Text,
  field_id: Text,
  count: Count,
  stage: Stage,
  changed_at: Moment,
}

pub fn Handover.seed_held(self) -> Int {
  if @stage is :asked { @count } else { 0 }
}

pub fn Handover.room_held(self) -> Int {
  if @stage.is_open() { @count } else { 0 }
}

pub data FieldIndexes { family: store.Index<Text> }

pub FieldIndexes is store.Indexes<Text, Private<Field>> {
  fn add_keys(edit self, _id: Text, stored: Private<Field>) { @family.add(stored.owner) }
}

pub data HarvestIndexes { family: store.Index<Text> }

pub HarvestIndexes is store.Indexes<Text, Private<Harvest>> {
  fn add_keys(edit self, _field_id: Text, stored: Private<Harvest>) { @family.add(stored.owner) }
}

pub data OfferIndexes { family: store.Index<Text> }

pub OfferIndexes is store.Indexes<Text, Private<Offer>> {
  fn add_keys(edit self, _id: Text, stored: Private<Offer>) { @family.add(stored.owner) }
}

pub data SavedZone { details: ZoneDetails }
pub data ZoneIndexes { name: store.Index<Text> }

pub ZoneIndexes is store.Indexes<Text, SavedZone> {
  fn add_keys(edit self, _id: Text, saved: SavedZone) { @name.add(name_key(saved.details.name)) }
}

pub data PlacementIndexes { zone: store.Index<Text> }

pub PlacementIndexes is store.Indexes<Text, Text> {
  fn add_keys(edit self, _field_id: Text, zone_id: Text) { @zone.add(zone_id) }
}

// `standings` is by variety id. It's empty for a season that closed before those were kept.
pub data ClosedSeason { name: Name, tally: Tally, standings: Map<Text, Standing> = Map() }
