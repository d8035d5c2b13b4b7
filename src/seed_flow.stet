// What each step of a handover has to do to the offer and to the field, and what a family's leaving
// has to do to its requests. `State.rules` asks these after every change.
import server/private_rows { Private }
import ./agreement { inside }
import ./rows { Handover }
import ./state { State }

pub fn follows_the_steps(before: State, after: State) -> Bool {
  after.handovers.all_changes(before.handovers, (_, _, new_row) => {
    handover = inside(new_row else return false)
    is_same_offer = after.offers.get(handover.offer_id) == before.offers.get(handover.offer_id)
    is_same_field = after.fields.get(handover.field_id) == before.fields.get(handover.field_id)
    match handover.stage {
      :asked => is_same_offer and is_same_field and is_on_offer(before, handover)
      :given => is_same_field and leaves_the_offer(before, after, handover)
      :planted => is_same_offer and reaches_the_field(before, after, handover)
      :declined | :canceled | :giver_left | :receiver_left => is_same_offer and is_same_field
    }
  })
}

// So the seed that's handed over is of the variety that was asked for.
pub fn offers_keep_their_variety(before: State, after: State) -> Bool {
  after.offers.all_changes(before.offers, (_, old_row, new_row) => {
    (some(was), some(next)) = (old_row, new_row) else return true
    inside(was).variety_id == inside(next).variety_id
  })
}

// This looks only at the families that have just left, since requests with those who left under an
// earlier release may still be waiting.
pub fn waits_for_nobody_who_leaves(before: State, after: State) -> Bool {
  after.departed.all_changes(before.departed, (id, _, left_at) => {
    left_at is none or after.handovers.all().values().all(it => not waits_for(it, id))
  })
}

fn waits_for(stored: Private<Handover>, family_id: Str) -> Bool {
  handover = inside(stored)
  handover.stage is :asked and (stored.owner == family_id or handover.giver_id == family_id)
}

fn is_on_offer(db: State, asked: Handover) -> Bool {
  offer = inside(db.offers.get(asked.offer_id) else return false)
  offer.variety_id == asked.variety_id and offer.season >= db.offers_since
}

// These two also compare what's held, so that two handovers can't pass off the same seed as theirs.
fn leaves_the_offer(before: State, after: State, given: Handover) -> Bool {
  Handover { offer_id, count, .. } = given
  spare(after, offer_id) == spare(before, offer_id) - count
    and after.asked_of(offer_id) == before.asked_of(offer_id) - count
    and keeps_its_season(before, after, offer_id)
}

// Seed that was asked for before its offer lapsed can be handed over, but that doesn't renew it.
fn keeps_its_season(before: State, after: State, offer_id: Str) -> Bool {
  next = inside(after.offers.get(offer_id) else return true)
  before.offers.get(offer_id) is some(was) and inside(was).season == next.season
}

fn reaches_the_field(before: State, after: State, planted: Handover) -> Bool {
  Handover { field_id, variety_id, count, .. } = planted
  was = inside(before.fields.get(field_id) else return false).plantings
  next = inside(after.fields.get(field_id) else return false).plantings
  next.get(variety_id) == (was.get(variety_id) else 0) + count
    and next.values().sum() == was.values().sum() + count
    and after.coming_to(field_id) == before.coming_to(field_id) - count
}

fn spare(db: State, offer_id: Str) -> Int { inside(db.offers.get(offer_id) else return 0).spare }
