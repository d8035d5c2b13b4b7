// Which of the varieties that are in no field were lost, and which were forgotten.
import server/backend { User }
import ../share/standing { Mark, Standing }
import ./access { Gathered, Member }
import ./facts
import ./land { Land }
import ./state { State }

// The ids of the varieties that a field has lost this season, and of those in a harvest.
pub data Traces { lost: Set<Text> = Set(), harvested: Set<Text> = Set() }

pub fn traces(db: State, viewer: Member) -> Traces {
  claim every id: Text { result.lost.has(id) == facts.is_lost(db, id) }
  claim every id: Text { result.harvested.has(id) == facts.is_harvested(db, id) }

  Traces {
    lost: lost_in(access.lands(db, viewer)),
    harvested: harvested_in(access.harvests(db, viewer)),
  }
}

fn lost_in(lands: [Land]) -> Set<Text> {
  claim every id: Text {
    result.has(id) == any it in lands { it.is_current and it.field.lost.has(id) }
  }

  var ids = Set<Text>()
  for done, land in lands {
    invariant every id: Text {
      ids.has(id) == any it in lands[..done] { it.is_current and it.field.lost.has(id) }
    }

    ids.add_all(land.lost_ids())
  }

  ids
}

fn harvested_in(harvests: [Gathered]) -> Set<Text> {
  claim every id: Text {
    result.has(id) == any it in harvests { it.harvest.plantings.has(id) }
  }

  var ids = Set<Text>()
  for done, gathered in harvests {
    invariant every id: Text {
      ids.has(id) == any it in harvests[..done] { it.harvest.plantings.has(id) }
    }

    ids.extend(gathered.harvest.plantings.keys())
  }

  ids
}

// A visitor gets none, and so sees no mark.
pub fn traces_shown(db: State, user: User?) -> Traces {
  traces(db, access.as_member(user) else return Traces {})
}

pub fn Traces.mark(self, variety_id: Str, standing: Standing?) -> Mark? {
  if standing is not some(:unplanted) { return none }
  if @lost.has(variety_id) { return :lost }
  if @harvested.has(variety_id) { :not_replanted } else { none }
}
