// What the server saves, and the rules that every change has to follow. Rows are held in memory,
// and each change is synced to a log on disk before the reply is sent.
import unicode
import server/members
import server/saved_state
import server/store
import ../share/potato { Description }
import ./roles { Role }

pub type UserName = Text
  where not it.is_blank() and it.char_count() <= 100, "Enter a name of up to 100 characters."

pub data CatalogEntry { description: Description }
pub data CatalogIndexes { name: store.Index<Text> }

pub CatalogIndexes is store.Indexes<Text, CatalogEntry> {
  fn add_keys(edit self, _id: Text, entry: CatalogEntry) {
    @name.add_unique(unicode.name_key(entry.description.name))
  }
}

pub type State {
  pub names: store.Table<Text, UserName> = store.Table(),  // by account id
  pub varieties: store.Table<Text, CatalogEntry, store.InMemory, CatalogIndexes> = store.Table(),
}

pub State is store.Tables

pub const database = saved_state.Database<State>.new()

// Users sign in with an email address that they've shown is theirs. Their session is in a cookie.
pub const store_options: saved_state.Options = saved_state.Options {
  members: members.Options {
    token_transport: :cookie,
    names: :confirmed_emails,
    top_role: Role.admin.rank(),  // This lets one admin remove another who has left.
  },
}

pub State is saved_state.Stored {
  keeps_members = true
  keeps_jobs = true
  staff_role = Role.coordinator.rank()

  // This runs after every change, and nothing is saved if a rule is broken. Each `proved require`
  // also has `stet prove` show that no mutation can break that rule.
  fn rules(before: State, after: State, edit tx: saved_state.Tx) {
    State { names, varieties } = after
    is_family = tx.role >= Role.family.rank()
    is_coordinator = tx.role >= Role.coordinator.rank()

    only_own_name = names.all_changes(before.names, (id, _, _) => id == tx.user_id)
    tx.guard_rule("only a coordinator can set someone else's name", only_own_name or is_coordinator)

    may_edit_varieties = varieties.all_changes(before.varieties, (_, old_variety, _) => {
      is_coordinator or (is_family and old_variety is none)
    })

    kept_varieties = tx.keeps_rule(
      "families add varieties, and only a coordinator changes one",
      may_edit_varieties,
    )
    proved require kept_varieties
  }
}
