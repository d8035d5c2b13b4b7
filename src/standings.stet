// How the varieties stand across the whole community, by the rule in protection.stet.
import server/backend { User }
import ../share/standing { Standing }
import ./access { Member }
import ./facts
import ./land
import ./protection { Spread }
import ./state { State }

// How each of these varieties stands now.
pub fn current(db: State, viewer: Member, variety_ids: [Text]) -> List<Standing> {
  claim result == variety_ids.map(id => facts.standing_of(db, id))

  all = access.lands(db, viewer)
  plots = land.plots(all)
  prove every id in variety_ids {
    if protection.standing_of(plots, id) returns found { found == facts.standing_of(db, id) }
  } by {
    land.plots_match_the_rows(plots, all, db, id)
  }

  variety_ids.map(id => protection.standing_of(plots, id))
}

// A visitor gets the latest closed season's. If they could watch the standings change, they could
// read off the varieties of whoever had just planned a field.
pub fn shown(db: State, user: User?, variety_ids: [Text]) -> List<Standing?> {
  claim result == variety_ids.map(id => facts.standing_shown(db, user, id))

  if access.as_member(user) is some(viewer) {
    return current(db, viewer, variety_ids).map(it => some(it))
  }

  latest = db.seasons.get(db.season() - 1)
  variety_ids.map(id => latest?.standings.get(id))
}

// This reads every field in the community, so call it once for all of a family's.
pub fn spreads(db: State, viewer: Member) -> Map<Text, Spread> {
  protection.spreads(land.plots(access.lands(db, viewer)))
}
