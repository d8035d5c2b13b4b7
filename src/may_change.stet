// Who may change each table. `State.rules` asks these after every change, whichever mutation made
// it, so they hold even if one forgets to ask access.stet.
import ./agreement { inside }
import ./roles { Role }
import ./rows { Handover }
import ./state { State }

pub data Caller { id: Text, rank: Int }

fn Caller.is_family(self) -> Bool { @rank >= Role.family.rank() }
fn Caller.is_coordinator(self) -> Bool { @rank >= Role.coordinator.rank() }

pub fn people(before: State, after: State, who: Caller) -> Bool {
  if who.is_coordinator() { return true }
  after.names.all_changes(before.names, (id, _, _) => id == who.id)
    and after.departed.all_changes(before.departed, (_, _, _) => false)
}

pub fn varieties(before: State, after: State, who: Caller) -> Bool {
  after.varieties.all_changes(before.varieties, (_, old_entry, _) => {
    who.is_coordinator() or (who.is_family() and old_entry is none)
  })
}

pub fn fields(before: State, after: State, who: Caller) -> Bool {
  after.fields.all_changes(before.fields, (_, old_row, new_row) => {
    who.owns(old_row?.owner) and who.owns(new_row?.owner)
  })
}

pub fn offers(before: State, after: State, who: Caller) -> Bool {
  after.offers.all_changes(before.offers, (_, old_row, new_row) => {
    who.owns(old_row?.owner) and who.owns(new_row?.owner)
  })
}

pub fn handovers(before: State, after: State, who: Caller) -> Bool {
  after.handovers.all_changes(before.handovers, (_, old_row, new_row) => {
    next = new_row else return false
    was = old_row else return who.owns(next.owner) and who.may_ask(before, inside(next))
    was.owner == next.owner and who.may_take_step(after, was.owner, inside(was), inside(next))
  })
}

fn Caller.may_ask(self, db: State, asked: Handover) -> Bool {
  asked.stage is :asked
    and db.fields.get(asked.field_id)?.owner == @id
    and db.offers.get(asked.offer_id)?.owner == asked.giver_id
    and not db.departed.has(@id)
    and not db.departed.has(asked.giver_id)
}

// This doesn't call `stage.may_step`, or a slip there would change the rule along with the
// mutation.
fn Caller.may_take_step(
  self,
  after: State,
  receiver_id: Str,
  was: Handover,
  next: Handover,
) -> Bool {
  has_same_terms = next == Handover { ..was, stage: next.stage, changed_at: next.changed_at }
  is_theirs = match next.stage {
    :asked => false
    :given | :declined => @id == was.giver_id and was.stage is :asked
    :planted => @id == receiver_id and was.stage is :given
    :canceled => @id == receiver_id and was.stage is :asked | :given
    :giver_left => @is_coordinator() and was.stage is :asked and after.departed.has(was.giver_id)
    :receiver_left => @is_coordinator() and was.stage is :asked and after.departed.has(receiver_id)
  }

  @is_family() and has_same_terms and is_theirs
}

// When a family removes a field, its placement goes with it.
pub fn zones(before: State, after: State, who: Caller) -> Bool {
  if who.is_coordinator() { return true }
  after.zones.all_changes(before.zones, (_, _, _) => false)
    and after.placements.all_changes(
      before.placements,
      (field_id, _, _) => not after.fields.has(field_id),
    )
}

pub fn seasons(before: State, after: State, who: Caller) -> Bool {
  after.seasons.all_changes(
    before.seasons,
    (_, old_season, _) => who.is_coordinator() and old_season is none,
  )
}

// A row has no owner before it's added, or after it's removed.
fn Caller.owns(self, owner: Text?) -> Bool { @is_family() and (owner is none or owner == @id) }
