// How long losses, harvests and offers last. `State.rules` asks these after every change.
import server/private_rows { Private }
import ./agreement { inside }
import ./rows { Field, Harvest }
import ./state { State }

pub fn losses(before: State, after: State) -> Bool {
  after.fields.all_changes(before.fields, (_, old_row, new_row) => {
    next = inside(new_row else return true)
    was = inside(old_row else return next.lost.is_empty())
    if next.season == was.season { losses_follow(was, next) } else { next.lost.is_empty() }
  })
}

fn losses_follow(was: Field, next: Field) -> Bool {
  was.lost.all(id => next.lost.has(id) or next.plantings.has(id))
    and next.lost.all(id => was.lost.has(id) or was.plantings.has(id))
}

pub fn harvests(before: State, after: State) -> Bool {
  if after.season() == before.season() {
    return after.harvests.all_changes(before.harvests, (_, _, _) => false)
  }

  before.fields.all().keys().all(id => is_kept_right(before, id, after.harvests.get(id)))
    and after.harvests.all().keys().all(id => before.fields.has(id))
}

fn is_kept_right(before: State, field_id: Str, kept: Private<Harvest>?) -> Bool {
  stored = before.fields.get(field_id) else return kept is none
  field = inside(stored)
  if field.season != before.season() or before.departed.has(stored.owner) { return kept is none }
  row = kept else return false
  Harvest { field_name, plantings, lost } = inside(row)
  row.owner == stored.owner
    and field_name == field.name
    and plantings == field.plantings
    and lost == field.lost
}

// No offer is dated ahead, so a close leaves none that hasn't lapsed.
pub fn offers(before: State, after: State) -> Bool {
  is_closing = after.season() != before.season()
  since = if is_closing { after.season() } else { before.offers_since }
  after.offers_since == since and after.offers.all_changes(before.offers, (_, old_row, new_row) => {
    next = inside(new_row else return true)
    next.season == before.season() or (old_row is some(was) and inside(was).season == next.season)
  })
}
