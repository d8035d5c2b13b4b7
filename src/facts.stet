// What the saved rows mean, in the words of NOTES.md. Only claims use these, and they call none of
// the code that they judge.
import server/backend { User }
import server/private_rows { Private }
import ../share/standing { Mark, Standing }
import ./roles { Role }
import ./rows { Field, Handover, Harvest, Offer }
import ./state { State }

pub spec fn inside<T>(stored: Private<T>) -> T? { stored.read(private_rows.read_as(stored.owner)) }

pub spec fn field(db: State, id: Str) -> Field? { inside(try db.fields.row(id)) }
pub spec fn offer(db: State, id: Str) -> Offer? { inside(try db.offers.row(id)) }
pub spec fn handover(db: State, id: Str) -> Handover? { inside(try db.handovers.row(id)) }
pub spec fn harvest(db: State, field_id: Str) -> Harvest? { inside(try db.harvests.row(field_id)) }

pub spec fn spare(db: State, offer_id: Str) -> Int { offer(db, offer_id)?.spare else 0 }

pub spec fn planted(db: State, field_id: Str, variety_id: Str) -> Int {
  field(db, field_id)?.plantings.get(variety_id) else 0
}

// ## Protection

// Whether a field's family is still here, and its plan is for this season.
pub spec fn counts(db: State, field_id: Str) -> Bool {
  db.fields.row(field_id) is some(stored)
    and db.departed.row(stored.owner) is none
    and inside(stored)?.season == db.seasons.size()
}

pub spec fn grows(db: State, field_id: Str, variety_id: Str) -> Bool {
  counts(db, field_id) and field(db, field_id) is some(it) and it.plantings.has(variety_id)
}

pub spec fn is_planned(db: State, variety_id: Str) -> Bool {
  any field_id: Text { grows(db, field_id, variety_id) }
}

pub spec fn is_in_zone(db: State, variety_id: Str, zone_id: Str) -> Bool {
  any field_id: Text {
    grows(db, field_id, variety_id) and db.placements.row(field_id) == zone_id
  }
}

pub spec fn is_protected(db: State, variety_id: Str) -> Bool {
  any a: Text {
    any b: Text {
      a != b and is_in_zone(db, variety_id, a) and is_in_zone(db, variety_id, b)
    }
  }
}

pub spec fn is_only_in(db: State, variety_id: Str, zone_id: Str) -> Bool {
  is_in_zone(db, variety_id, zone_id)
    and every other: Text { other == zone_id or not is_in_zone(db, variety_id, other) }
}

pub spec fn standing_of(db: State, variety_id: Str) -> Standing {
  if is_protected(db, variety_id) { return :protected }
  if any zone_id: Text { is_in_zone(db, variety_id, zone_id) } { return :one_zone }
  if is_planned(db, variety_id) { :unplaced } else { :unplanted }
}

// A family is shown how a variety stands now, and a visitor what the latest closed season saved.
pub spec fn standing_shown(db: State, user: User?, variety_id: Str) -> Standing? {
  if user is some(caller) and caller.role >= Role.family.rank() {
    return standing_of(db, variety_id)
  }

  db.seasons.row(db.seasons.size() - 1)?.standings.get(variety_id)
}

// ## Losses and harvests

pub spec fn has_lost(db: State, field_id: Str, variety_id: Str) -> Bool {
  counts(db, field_id) and field(db, field_id) is some(it) and it.lost.has(variety_id)
}

pub spec fn has_a_loss(db: State, field_id: Str) -> Bool {
  counts(db, field_id) and field(db, field_id) is some(it) and it.lost.size > 0
}

pub spec fn is_lost(db: State, variety_id: Str) -> Bool {
  any field_id: Text { has_lost(db, field_id, variety_id) }
}

// Whether a field's harvest has this variety, and its family is still here.
pub spec fn yielded(db: State, field_id: Str, variety_id: Str) -> Bool {
  db.harvests.row(field_id) is some(stored)
    and db.departed.row(stored.owner) is none
    and inside(stored) is some(it)
    and it.plantings.has(variety_id)
}

pub spec fn is_harvested(db: State, variety_id: Str) -> Bool {
  any field_id: Text { yielded(db, field_id, variety_id) }
}

pub spec fn mark_of(db: State, variety_id: Str) -> Mark? {
  if is_planned(db, variety_id) { return none }
  if is_lost(db, variety_id) { return :lost }
  if is_harvested(db, variety_id) { :not_replanted } else { none }
}

pub spec fn mark_shown(db: State, user: User?, variety_id: Str) -> Mark? {
  if user is some(caller) and caller.role >= Role.family.rank() {
    mark_of(db, variety_id)
  } else {
    none
  }
}

// ## Seed and room

// Whether an offer is there, and hasn't lapsed. A rule in state.stet ties `offers_since` to the
// latest close.
pub spec fn is_on_offer(db: State, offer_id: Str) -> Bool {
  offer(db, offer_id) is some(it) and it.season >= db.offers_since
}

pub spec fn renews_nothing(before: State, after: State) -> Bool {
  every id: Text { is_on_offer(before, id) or not is_on_offer(after, id) }
}

// An invariant in state.stet ties `seed_held` and `room_held` to the open handovers.
pub spec fn free_seed(db: State, offer_id: Str) -> Int {
  stored = db.offers.row(offer_id) else return 0
  if db.departed.row(stored.owner) is not none or not is_on_offer(db, offer_id) { return 0 }
  max(0, spare(db, offer_id) - (db.seed_held.row(offer_id) else 0))
}

pub spec fn free_room(db: State, field_id: Str) -> Int {
  saved = field(db, field_id) else return 0
  if not counts(db, field_id) { return 0 }
  max(0, saved.capacity - saved.plantings.values().sum() - (db.room_held.row(field_id) else 0))
}

pub spec fn has_zone(db: State, field_id: Str) -> Bool {
  db.placements.row(field_id) is some(zone_id) and db.zones.row(zone_id) is not none
}

// ## Seed on its way

// A family that has left can't hand over what it was asked for, and one whose offer has lapsed may
// no longer have the seed.
pub spec fn is_under_way(db: State, handover: Handover) -> Bool {
  handover.stage is :given
    or (handover.stage is :asked
      and db.departed.row(handover.giver_id) is none
      and is_on_offer(db, handover.offer_id))
}

pub spec fn brings(db: State, handover: Handover, variety_id: Str, zone_id: Str) -> Bool {
  is_under_way(db, handover)
    and handover.variety_id == variety_id
    and counts(db, handover.field_id)
    and db.placements.row(handover.field_id) == zone_id
}

pub spec fn is_on_its_way(db: State, variety_id: Str, zone_id: Str) -> Bool {
  any id: Text {
    handover(db, id) is some(it) and brings(db, it, variety_id, zone_id)
  }
}

pub spec fn is_expected_in(db: State, variety_id: Str, zone_id: Str) -> Bool {
  db.zones.row(zone_id) is not none
    and (is_in_zone(db, variety_id, zone_id) or is_on_its_way(db, variety_id, zone_id))
}

pub spec fn is_expected_in_two_zones(db: State, variety_id: Str) -> Bool {
  any a: Text {
    any b: Text {
      a != b and is_expected_in(db, variety_id, a) and is_expected_in(db, variety_id, b)
    }
  }
}
