// The spare seed potatoes that a family says it has.
import calls { Edit, Seen }
import extra/text_order
import server/backend { Tx, User }
import server/private_rows { Private }
import ../share/potato { Count, Variety }
import ./access { Member }
import ./facts
import ./rows { Offer }
import ./state { State }
import ./stocks
import ./varieties

pub data OwnOffer { key id: Text, variety: Variety, spare: Count, asked: Int }

fn shown(db: State, id: Str, saved: Offer) -> OwnOffer {
  OwnOffer {
    id,
    variety: varieties.find(db, saved.variety_id),
    spare: saved.spare,
    asked: db.asked_of(id),
  }
}

export query offers(user: User, db: State) -> List<OwnOffer> {
  var current = access.own_offers(db, access.member(user))
    .filter((_, saved) => not db.has_lapsed(saved))
    .map((id, saved) => shown(db, id, saved))
  text_order.sort_by(edit current, it => it.variety.name)
  current
}

// An offer as it was made in one season. Offering it again makes it another season's.
pub data Offering { id: Text, season: Int }
pub data LapsedOffer { offer: OwnOffer, offering: Offering }

export query offered_before(user: User, db: State) -> List<LapsedOffer> {
  var lapsed = access.own_offers(db, access.member(user))
    .filter((_, saved) => db.has_lapsed(saved))
    .map((id, saved) => LapsedOffer {
      offer: shown(db, id, saved),
      offering: Offering { id, season: saved.season },
    })

  text_order.sort_by(edit lapsed, it => it.offer.variety.name)
  lapsed
}

export mutation offer(
  user: User,
  edit db: State,
  edit tx: Tx,
  variety_id: Text,
  spare: Count,
) -> Text {
  claim if succeeds { offers_just(old db, db, result, user.id, spare) }
  claim if succeeds { facts.offer(db, result)?.variety_id == variety_id }

  family = access.member(user)
  _ = varieties.find(db, variety_id)
  for id, saved in access.own_offers(db, family) {
    if saved.variety_id != variety_id { continue }
    renew(edit db, family, id, spare)
    return id
  }

  id = tx.new_id()
  db.offers.insert(id, Private(family.id, Offer { variety_id, spare, season: db.season() }))
  id
}

export mutation offer_again(user: User, edit db: State, id: Text, change: Edit<Count>) -> Count {
  claim if succeeds { offers_just(old db, db, id, user.id, result) }

  family = access.member(user)
  spare = change.over(access.own_offer(db, family, id).spare)
  renew(edit db, family, id, spare)
  spare
}

// A lapsed offer keeps its id, since requests from before it lapsed may still be waiting.
fn renew(edit db: State, family: Member, id: Str, spare: Count) {
  saved = access.own_offer(db, family, id)
  if not db.has_lapsed(saved) {
    fail calls.invalid("You already offer that variety. Change its number instead.")
  }

  check_covers_requests(db, id, spare)
  db.offers.put(id, Private(family.id, Offer { ..saved, spare, season: db.season() }))
}

export mutation change_spare(user: User, edit db: State, id: Text, change: Edit<Count>) -> Count {
  claim if succeeds { facts.renews_nothing(old db, db) }

  family = access.member(user)
  saved = current_offer(db, family, id)
  spare = change.over(saved.spare)
  check_covers_requests(db, id, spare)
  db.offers.put(id, Private(family.id, Offer { ..saved, spare }))
  spare
}

export mutation withdraw(user: User, edit db: State, seen: Seen<OwnOffer>) {
  claim if succeeds { facts.renews_nothing(old db, db) }

  id = seen.value.id
  seen.check_unchanged(shown(db, id, access.own_offer(db, access.member(user), id)))
  check_covers_requests(db, id, 0)
  db.offers.remove(id)
}

// This leaves any that has been offered again since it was shown, even if it has lapsed once more,
// and any whose seed a request is still waiting for.
export mutation clear_lapsed(user: User, edit db: State, agreed: List<Offering>) {
  claim if succeeds { has_cleared(old db, db, agreed) }

  // No seed that's on offer is lost.
  claim if succeeds {
    every id: Text { facts.free_seed(db, id) == facts.free_seed(old db, id) }
  }

  family = access.member(user)
  for done, Offering { id, season } in agreed {
    invariant has_cleared(old db, db, agreed[..done])
    invariant every other: Text {
      identical(db.offers.row(other), (old db).offers.row(other))
        or (old db).offers.row(other)?.owner == user.id
    }

    if not db.offers.has(id) { continue }
    saved = access.own_offer(db, family, id)
    if saved.season == season and db.has_lapsed(saved) and db.asked_of(id) == 0 {
      db.offers.remove(id)
    }
  }
}

// One of the family's own offers. It's refused if it has lapsed.
pub fn current_offer(db: State, family: Member, id: Str) -> Offer {
  saved = access.own_offer(db, family, id)
  if db.has_lapsed(saved) { fail calls.not_found("That seed is no longer on offer.") }
  saved
}

fn check_covers_requests(db: State, id: Str, spare: Int) {
  asked = db.asked_of(id)
  if spare < asked {
    fail calls.invalid(`You've been asked for {count} of these. Answer those requests first.`)
      .with_value("count", "{asked}")
  }
}

// An offer ends when its last seed potato has gone.
pub fn use_up(edit db: State, family: Member, id: Str, count: Count) {
  claim if succeeds { facts.spare(db, id) == facts.spare(old db, id) - count }

  saved = access.own_offer(db, family, id)
  stocks.check_free(stocks.of_offer(db, family, id), count)
  match Count.of(saved.spare - count) {
    some(spare) => db.offers.put(id, Private(family.id, Offer { ..saved, spare }))
    none => db.offers.remove(id)
  }
}

// ## What the claims mean

// This offer is now the family's for this season, and no other has changed.
spec fn offers_just(before: State, after: State, id: Str, family_id: Str, spare: Int) -> Bool {
  after.offers.row(id)?.owner == family_id
    and facts.offer(after, id)?.season == after.seasons.size()
    and facts.spare(after, id) == spare
    and after.offers.differs_only_at(before.offers, id)
}

spec fn has_cleared(before: State, after: State, agreed: [Offering]) -> Bool {
  every id: Text {
    is_agreed = any it in agreed { it.id == id and facts.offer(before, id)?.season == it.season }
    if is_agreed and not facts.is_on_offer(before, id) and (before.seed_held.row(id) else 0) == 0 {
      after.offers.row(id) is none
    } else {
      identical(after.offers.row(id), before.offers.row(id))
    }
  }
}
