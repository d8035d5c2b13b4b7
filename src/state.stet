// What the server saves, and the rules that every change has to follow. Rows are held in memory,
// and each change is synced to a log on disk before the reply is sent.
import server/members
import server/private_rows { Private }
import server/saved_state
import server/store
import ./agreement
import ./carry_over
import ./may_change
import ./roles { Role }
import ./rows {
  CatalogEntry, CatalogIndexes, ClosedSeason, Field, FieldIndexes, Handover, Harvest,
  HarvestIndexes, Offer, OfferIndexes, PlacementIndexes, SavedZone, ZoneIndexes,
}
import ./seed_flow

pub type UserName = Text
  where not it.is_blank() and it.char_count() <= 100, "Enter a name of up to 100 characters."

// Every row that says who keeps a variety is private, and access.stet says who may look inside.
pub type State {
  pub names: store.Table<Text, UserName> = store.Table(),  // by account id

  // The accounts that were disabled or made visitors, and when. Their fields and seed don't count.
  pub departed: store.Table<Text, Moment> = store.Table(),

  pub varieties: store.Table<Text, CatalogEntry, store.InMemory, CatalogIndexes> = store.Table(),
  pub fields: store.Table<Text, Private<Field>, store.InMemory, FieldIndexes> = store.Table(),
  pub offers: store.Table<Text, Private<Offer>, store.InMemory, OfferIndexes> = store.Table(),
  pub zones: store.Table<Text, SavedZone, store.InMemory, ZoneIndexes> = store.Table(),

  // The id of each field's zone, by the field's id.
  pub placements: store.Table<Text, Text, store.InMemory, PlacementIndexes> = store.Table(),

  // The open handovers hold some of each offer and of each field's room, and these add that up.
  pub handovers: store.Table<Text, Private<Handover>> = store.Table(),
  pub seed_held: store.Table<Text, Size> = store.Table(),  // by offer id
  pub room_held: store.Table<Text, Size> = store.Table(),  // by field id

  pub seasons: store.Table<Int, ClosedSeason> = store.Table(),  // by number, from 0

  // The latest closed season's, by the id of the field, which may have been removed since.
  pub harvests: store.Table<Text, Private<Harvest>, store.InMemory, HarvestIndexes> = store.Table(),

  // Offers from before this season have lapsed. It's the open season's number, except in data from
  // before offers lapsed, where it's 0 until the next close.
  pub offers_since: Int = 0,
}

pub State is store.Tables

pub fn State.season(self) -> Int { @seasons.size() }
pub fn State.has_lapsed(self, offer: Offer) -> Bool { offer.season < @offers_since }
pub fn State.asked_of(self, offer_id: Str) -> Size { @seed_held.get(offer_id) else 0 }
pub fn State.coming_to(self, field_id: Str) -> Size { @room_held.get(field_id) else 0 }

pub const database = saved_state.Database<State>.new()

// Users sign in with an email address that they've shown is theirs. Their session is in a cookie.
pub const store_options: saved_state.Options = saved_state.Options {
  members: members.Options {
    token_transport: :cookie,
    names: :confirmed_emails,
    top_role: Role.admin.rank(),  // This lets one admin remove another who has left.
  },
}

pub State is saved_state.Stored {
  keeps_members = true
  keeps_jobs = true
  staff_role = Role.coordinator.rank()

  // This runs after every change, and nothing is saved if a rule is broken. Each `proved require`
  // also has `stet prove` show that no mutation can break that rule.
  fn rules(before: State, after: State, edit tx: saved_state.Tx) {
    // A new table won't compile until it's listed here, as a reminder to give it a rule.
    State {
      names: _,
      departed: _,
      varieties: _,
      fields: _,
      offers: _,
      zones: _,
      placements: _,
      handovers: _,
      seed_held: _,
      room_held: _,
      seasons: _,
      harvests: _,
      offers_since: _,
    } = after

    who = may_change.Caller { id: tx.user_id, rank: tx.role }

    kept_people = tx.keeps_rule(
      "only a coordinator can name someone else, or say who has left",
      may_change.people(before, after, who),
    )
    proved require kept_people

    kept_varieties = tx.keeps_rule(
      "families add varieties, and only a coordinator changes one",
      may_change.varieties(before, after, who),
    )
    proved require kept_varieties

    kept_fields = tx.keeps_rule(
      "only a family can change its own fields",
      may_change.fields(before, after, who),
    )
    proved require kept_fields

    kept_losses = tx.keeps_rule(
      "a loss comes out of the plan, and lasts until it's planted again or its season ends",
      carry_over.losses(before, after),
    )
    proved require kept_losses

    kept_offers =
      tx.keeps_rule("only a family can offer its seed", may_change.offers(before, after, who))
    proved require kept_offers

    kept_handovers = tx.keeps_rule(
      "each family takes only its own steps of a handover",
      may_change.handovers(before, after, who),
    )
    proved require kept_handovers

    kept_flow = tx.keeps_rule(
      "each step of a handover moves just the seed that was asked for",
      seed_flow.follows_the_steps(before, after),
    )
    proved require kept_flow

    kept_variety = tx.keeps_rule(
      "an offer never changes its variety",
      seed_flow.offers_keep_their_variety(before, after),
    )
    proved require kept_variety

    kept_leaving = tx.keeps_rule(
      "when a family leaves, no request to or from it is left waiting",
      seed_flow.waits_for_nobody_who_leaves(before, after),
    )
    proved require kept_leaving

    kept_zones =
      tx.keeps_rule("only a coordinator groups fields", may_change.zones(before, after, who))
    proved require kept_zones

    kept_seasons = tx.keeps_rule(
      "only a coordinator closes a season, and its record never changes",
      may_change.seasons(before, after, who),
    )
    proved require kept_seasons

    kept_harvests = tx.keeps_rule(
      "a harvest is what its field held at the close, and only the next close changes it",
      carry_over.harvests(before, after),
    )
    proved require kept_harvests

    kept_lapsing = tx.keeps_rule(
      "an offer is for the season that it's made in, and lapses when that closes",
      carry_over.offers(before, after),
    )
    proved require kept_lapsing

    tx.guard_rule(
      "no variety or zone is given another's name",
      agreement.new_names_are_free(before, after),
    )

    tx.guard_rule(
      "every new name has something visible in it",
      agreement.new_names_are_visible(before, after),
    )
  }

  // These say how the tables agree. A release also tests them on the rows that it starts with.
  fn invariants(before: State, after: State, edit checks: saved_state.Checks) {
    checks.guard_rule("a placement's field and zone exist", agreement.placements(before, after))
    checks.guard_rule(
      "every variety that a row names is in the catalog",
      agreement.varieties(before, after),
    )

    kept_holds = checks.keeps_rule(
      "what's held is what the open handovers add up to",
      agreement.holds(before, after),
    )
    proved require kept_holds

    kept_seed = checks.keeps_rule(
      "a family is never asked for more seed than it has spare",
      agreement.enough_seed(before, after),
    )
    proved require kept_seed

    kept_room = checks.keeps_rule(
      "a field has room for its plan and the seed on its way",
      agreement.enough_room(before, after),
    )
    proved require kept_room
  }
}
