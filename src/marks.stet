// Which of the varieties that are in no field were lost, and which were forgotten.
import server/backend { User }
import ../share/standing { Mark, Standing }
import ./access { Member }
import ./facts
import ./state { State }

// The ids of the varieties that a field has lost this season, and of those in a harvest.
pub data Traces { lost: Set<Text> = Set(), harvested: Set<Text> = Set() }

pub fn traces(db: State, viewer: Member) -> Traces {
  claim every id: Text { result.lost.has(id) == facts.is_lost(db, id) }
  claim every id: Text { result.harvested.has(id) == facts.is_harvested(db, id) }

  var found = Traces {}
  for land in access.lands(db, viewer) { found.lost.add_all(land.lost_ids()) }
  for it in access.harvests(db, viewer) { found.harvested.extend(it.harvest.plantings.keys()) }
  found
}

// A visitor gets none, and so sees no mark.
pub fn traces_shown(db: State, user: User?) -> Traces {
  traces(db, access.as_member(user) else return Traces {})
}

pub fn Traces.mark(self, variety_id: Str, standing: Standing?) -> Mark? {
  if standing is not some(:unplanted) { return none }
  if @lost.has(variety_id) { return :lost }
  if @harvested.has(variety_id) { :not_replanted } else { none }
}
