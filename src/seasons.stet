// Closing a season, which saves the harvests and what visitors see, and the totals of those that
// have closed.
import calls { Seen }
import server/backend { Staff, User }
import ../share/potato { Name }
import ../share/standing { Standing, Tally }
import ./access
import ./facts
import ./harvests
import ./naming
import ./rows { ClosedSeason }
import ./standings
import ./state { State }

pub data PastSeason { key number: Int, name: Text, tally: Tally }

// The oldest comes first, and the size of the list is the current season's number.
export query past(_user: User?, db: State) -> List<PastSeason> by anyone {
  db.seasons.all()
    .map(row => PastSeason { number: row.key(), name: row.value().name, tally: row.value().tally })
}

// This changes no field or offer. Each has its season's number, and so simply stops being current.
export mutation close(staff: Staff, edit db: State, number: Seen<Int>, name: Name) {
  claim if succeeds {
    any id: Text { facts.is_planned(old db, id) or facts.is_lost(old db, id) }
  }

  claim if succeeds {
    db.seasons.row(old db.seasons.size()) is some(closed) and is_tally_of(old db, closed.tally)
  }

  claim if succeeds {
    db.seasons.row(old db.seasons.size()) is some(closed) and are_standings_of(old db, closed)
  }

  // Every offer lapses, and stays as it was. A rule keeps any from being for a later season.
  claim identical(db.offers, old db.offers)
  claim if succeeds {
    every id: Text {
      if facts.offer(db, id) is some(it) and it.season <= old db.seasons.size() {
        not facts.is_on_offer(db, id)
      }
    }
  }

  number.check_unchanged(db.season(), message: "That season has already been closed.")
  naming.check_visible(name)
  ids = db.varieties.all().keys()
  coordinator = access.staff_member(staff)
  found = standings.current(db, coordinator, ids)
  lands = access.lands(db, coordinator)
  if found.all(it => it is :unplanted) and lands.all(it => it.lost_ids().is_empty()) {
    fail calls.invalid("Nothing is planned for this season yet, so it can't be closed.")
  }

  var by_id = Map<Text, Standing>()
  for i, id in ids { by_id[id] = found[i] }
  harvests.gather(edit db, lands)
  db.seasons.insert(db.season(), ClosedSeason {
    name,
    tally: standing.tally(found),
    standings: by_id,
  })

  db.offers_since = db.season()
}

// The refusal for a form or a question that has outlasted the season that it was about.
pub const too_late = "That season has closed, so nothing was changed."

pub fn check_still_open(db: State, season: Seen<Int>) {
  season.check_unchanged(db.season(), message: too_late)
}

spec fn are_standings_of(db: State, closed: ClosedSeason) -> Bool {
  every id: Text {
    closed.standings.get(id)
      == if db.varieties.row(id) is none { none } else { some(facts.standing_of(db, id)) }
  }
}

spec fn is_tally_of(db: State, tally: Tally) -> Bool {
  standings = db.varieties.entries().map(((id, _)) => facts.standing_of(db, id))
  tally.protected == standings.count(it => it is :protected)
    and tally.at_risk == standings.count(it => it is :one_zone | :unplaced)
    and tally.unplanted == standings.count(it => it is :unplanted)
}
