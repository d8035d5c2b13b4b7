// Proves that no query tells a visitor who keeps a variety, or where. Nothing calls this code.
//
// Each function asks the same thing of two communities, `a` and `b`, which may differ in every row
// that it doesn't say is the same. Add each new query here, unless it takes `Staff`.
import server/backend { User }
import ./account
import ./farm
import ./inbox
import ./keepers
import ./replanting
import ./risk
import ./roles { Role }
import ./seasons
import ./seed
import ./seed_back
import ./state { State }
import ./suggestions
import ./varieties
import ./zones

pub fn the_catalog_tells_a_visitor_only_closed_seasons(
  a: State,
  b: State,
  user: User?,
  id: Text,
) -> ProofOnly<Bool> fails nothing {
  claim result

  if user is some(caller) and caller.role >= Role.family.rank() { return proof_only(true) }
  listed = agree(a, b, db => varieties.list(user, db))
  one = agree(a, b, db => varieties.one(user, db, id))
  proof_only(
    if identical(a.varieties, b.varieties) and identical(a.seasons, b.seasons) { listed and one }
  )
}

pub fn past_seasons_tell_only_their_totals(a: State, b: State, user: User?) -> ProofOnly<Bool>
    fails nothing {
  claim result

  is_same = agree(a, b, db => seasons.past(user, db))
  proof_only(if identical(a.seasons, b.seasons) { is_same })
}

pub fn an_account_tells_only_its_own_name(a: State, b: State, user: User) -> ProofOnly<Bool>
    fails nothing {
  claim result

  if a.names.get(user.id) != b.names.get(user.id) { return proof_only(true) }
  signed_out = agree(a, b, db => account.me(none, db))
  me = agree(a, b, db => account.me(user, db))
  name = agree(a, b, db => account.my_name(user, db))
  proof_only(signed_out and me and name)
}

pub fn shared_screens_tell_a_visitor_nothing(
  a: State,
  b: State,
  user: User?,
  id: Text,
) -> ProofOnly<Bool> fails nothing {
  claim result

  if user is some(caller) and caller.role >= Role.family.rank() { return proof_only(true) }
  risks = agree(a, b, db => risk.by_zone(user, db))
  kept = agree(a, b, db => keepers.of_variety(user, db, id))
  waiting = agree(a, b, db => inbox.waiting_count(user, db))
  proof_only(risks and kept and waiting)
}

pub fn families_screens_tell_a_visitor_nothing(a: State, b: State, user: User) -> ProofOnly<Bool>
    fails nothing {
  claim result

  if user.role >= Role.family.rank() { return proof_only(true) }
  fields = agree(a, b, db => farm.fields(user, db))
  harvest = agree(a, b, db => replanting.harvest(user, db))
  offers = agree(a, b, db => seed.offers(user, db))
  lapsed = agree(a, b, db => seed.offered_before(user, db))
  missed = agree(a, b, db => seed_back.list(user, db))
  requests = agree(a, b, db => inbox.requests(user, db))
  advice = agree(a, b, db => suggestions.advice(user, db))
  grouping = agree(a, b, db => zones.grouping(user, db))
  proof_only(
    fields and harvest and offers and lapsed and missed and requests and advice and grouping
  )
}

inline fn agree<T, E>(a: State, b: State, ask: fn(State) -> T fails E) -> ProofOnly<Bool> {
  (from_a, from_b) = (outcome(() => ask(a)), outcome(() => ask(b)))
  proof_only(identical(from_a, from_b))
}

// A refusal could give a keeper away too, so it's compared like any other reply.
type Outcome<T, E> = replied(T) | refused(E)

inline fn outcome<T, E>(ask: fn() -> T fails E) -> Outcome<T, E> {
  :replied(ask() catch refusal { return :refused(refusal) })
}
