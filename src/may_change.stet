// Who may change each table. `State.rules` asks these after every change, whichever mutation made
// it, so they hold even if one forgets to ask access.stet.
import ./roles { Role }
import ./state { State }

pub data Caller { id: Text, rank: Int }

fn Caller.is_family(self) -> Bool { @rank >= Role.family.rank() }
fn Caller.is_coordinator(self) -> Bool { @rank >= Role.coordinator.rank() }

pub fn names(before: State, after: State, who: Caller) -> Bool {
  who.is_coordinator() or after.names.all_changes(before.names, (id, _, _) => id == who.id)
}

pub fn varieties(before: State, after: State, who: Caller) -> Bool {
  after.varieties.all_changes(before.varieties, (_, old_entry, _) => {
    who.is_coordinator() or (who.is_family() and old_entry is none)
  })
}

pub fn fields(before: State, after: State, who: Caller) -> Bool {
  after.fields.all_changes(before.fields, (_, old_row, new_row) => {
    who.owns(old_row?.owner) and who.owns(new_row?.owner)
  })
}

// A row has no owner before it's added, or after it's removed.
fn Caller.owns(self, owner: Text?) -> Bool { @is_family() and (owner is none or owner == @id) }
