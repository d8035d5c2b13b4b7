// How much of each offer is still free.
import calls
import ../share/potato { Count }
import ./access { Member }
import ./facts
import ./state { State }

// An offer as any family sees it. `free` leaves out the seed that's been asked for.
pub data Stock { offer_id: Text, family_id: Text, variety_id: Text, free: Int, has_lapsed: Bool }

pub spec fn Stock.is_as_saved(self, db: State) -> Bool {
  db.offers.row(@offer_id)?.owner == @family_id
    and facts.offer(db, @offer_id)?.variety_id == @variety_id
    and @free == facts.spare(db, @offer_id) - (db.seed_held.row(@offer_id) else 0)
    and @has_lapsed == not facts.is_on_offer(db, @offer_id)
}

pub fn of_offer(db: State, viewer: Member, offer_id: Str) -> Stock {
  claim succeeds == (db.offers.row(offer_id) is not none)
  claim if succeeds { result.offer_id == offer_id and result.is_as_saved(db) }

  stored = db.offers.get(offer_id) else fail calls.not_found("That seed is no longer on offer.")
  offer = viewer.open(stored)
  Stock {
    offer_id,
    family_id: stored.owner,
    variety_id: offer.variety_id,
    free: offer.spare - db.asked_of(offer_id),
    has_lapsed: db.has_lapsed(offer),
  }
}

// This leaves out the offers that have lapsed, and those of families that have left.
pub fn on_offer(db: State, viewer: Member) -> List<Stock> {
  claim succeeds
  claim if succeeds {
    (every it in result {
      it.is_as_saved(db) and db.departed.row(it.family_id) is none and not it.has_lapsed
    })
      and (every id: Text {
        if facts.free_seed(db, id) > 0 {
          any it in result { it.offer_id == id }
        }
      })
      and result.all_distinct(it => it.offer_id)
  }

  found = db.offers.all().keys().map(id => of_offer(db, viewer, id))
  prove found.all_distinct(it => it.offer_id)

  found.filter(it => not db.departed.has(it.family_id) and not it.has_lapsed)
}

pub fn check_free(stock: Stock, wanted: Count) {
  if wanted > stock.free {
    fail calls.invalid(`That offer has only {count} left.`).with_value("count", "{stock.free}")
  }
}
