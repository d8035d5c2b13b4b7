// Who may change each table. `State.rules` asks these after every change, whichever mutation made
// it, so they hold even if one forgets to ask access.stet.
import ./roles { Role }
import ./state { State }

pub data Caller { id: Text, rank: Int }

fn Caller.is_family(self) -> Bool { @rank >= Role.family.rank() }
fn Caller.is_coordinator(self) -> Bool { @rank >= Role.coordinator.rank() }

pub fn names(before: State, after: State, who: Caller) -> Bool {
  who.is_coordinator() or after.names.all_changes(before.names, (id, _, _) => id == who.id)
}

pub fn varieties(before: State, after: State, who: Caller) -> Bool {
  after.varieties.all_changes(before.varieties, (_, old_entry, _) => {
    who.is_coordinator() or (who.is_family() and old_entry is none)
  })
}

pub fn fields(before: State, after: State, who: Caller) -> Bool {
  after.fields.all_changes(before.fields, (_, old_row, new_row) => {
    who.owns(old_row?.owner) and who.owns(new_row?.owner)
  })
}

pub fn offers(before: State, after: State, who: Caller) -> Bool {
  after.offers.all_changes(before.offers, (_, old_row, new_row) => {
    who.owns(old_row?.owner) and who.owns(new_row?.owner)
  })
}

// When a family removes a field, its placement goes with it.
pub fn zones(before: State, after: State, who: Caller) -> Bool {
  if who.is_coordinator() { return true }
  after.zones.all_changes(before.zones, (_, _, _) => false)
    and after.placements.all_changes(
      before.placements,
      (field_id, _, _) => not after.fields.has(field_id),
    )
}

// A row has no owner before it's added, or after it's removed.
fn Caller.owns(self, owner: Text?) -> Bool { @is_family() and (owner is none or owner == @id) }
