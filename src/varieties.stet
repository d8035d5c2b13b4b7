// The community's catalog of varieties. It's public, so it never says who added or keeps one.
import calls { Edit, Seen }
import fields
import extra/text_order
import server/backend { Staff, Tx, User }
import server/store
import ../share/potato { Description, Variety }
import ../share/spelling { name_key }
import ../share/standing { Mark, Standing }
import ./access { Member }
import ./facts
import ./marks
import ./naming
import ./roles { Role }
import ./rows { CatalogEntry, CatalogIndexes }
import ./standings
import ./state { State }

fn description_of(db: State, id: Str) -> Description {
  db.varieties.get(id)?.description else fail calls.not_found("That variety isn't in the catalog.")
}

pub fn find(db: State, id: Str) -> Variety {
  Description { name, look, .. } = description_of(db, id)
  Variety { id, name, look }
}

// These are in the order of their names.
pub fn find_all(db: State, ids: Set<Text>) -> List<Variety> {
  var found = List<Variety>()
  for id in ids { found.push(find(db, id)) }
  text_order.sort_by(edit found, variety => variety.name)
  found
}

pub fn all(db: State) -> List<Variety> {
  claim is_the_catalog(result, db)

  by_name(db.varieties)
}

type Catalog = store.Table<Text, CatalogEntry, store.InMemory, CatalogIndexes>

// This gets only the catalog, so that the order can't depend on anything private.
fn by_name(catalog: Catalog) -> List<Variety> {
  claim every id: Text {
    (any it in result { it.id == id }) == (catalog.row(id) is not none)
  }

  claim result.all_distinct(it => it.id)

  var found = catalog.all().to_list().map(((id, entry)) => Variety {
    id,
    name: entry.description.name,
    look: entry.description.look,
  })

  prove every i in 0..found.size { found[i].id == catalog.entries()[i].0 }
  prove found.all_distinct(it => it.id)
  text_order.sort_by(edit found, variety => variety.name)
  found
}

pub spec fn is_the_catalog(found: [Variety], db: State) -> Bool {
  (every id: Text {
    (any it in found { it.id == id }) == (db.varieties.row(id) is not none)
  }) and found.all_distinct(it => it.id)
}

// `standing` is none for a visitor, if the latest closed season has no record of the variety.
pub data ListedVariety { variety: Variety, notes: Text, standing: Standing?, mark: Mark? = none }

pub ListedVariety is fields.Fields

export query list(user: User?, db: State) -> List<ListedVariety> by anyone {
  claim succeeds and is_the_catalog(result.map(it => it.variety), db)
  claim if succeeds {
    every it in result { it.standing == facts.standing_shown(db, user, it.variety.id) }
  }

  claim if succeeds {
    every it in result { it.mark == facts.mark_shown(db, user, it.variety.id) }
  }

  // No variety drops out unnoticed.
  claim if succeeds and user is some(caller) and caller.role >= Role.family.rank() {
    every it in result {
      if facts.is_harvested(db, it.variety.id) {
        facts.is_planned(db, it.variety.id) or it.mark is not none
      }
    }
  }

  // The rest of the reply, and its order, come from the catalog alone.
  claim if succeeds and by_name(db.varieties) returns sorted {
    result.size == sorted.size and every i, it in result {
      it.variety == sorted[i] and db.varieties.row(it.variety.id)?.description.notes == it.notes
    }
  }

  catalog = all(db)
  shown = standings.shown(db, user, catalog.map(variety => copy variety.id))
  traces = marks.traces_shown(db, user)
  List.filled_by(catalog.size, i => ListedVariety {
    variety: catalog[i],
    notes: description_of(db, catalog[i].id).notes,
    standing: shown[i],
    mark: traces.mark(catalog[i].id, shown[i]),
  })
}

pub data DescribedVariety { description: Description, standing: Standing?, mark: Mark? }

export query one(user: User?, db: State, id: Text) -> DescribedVariety by anyone {
  claim if succeeds { result.standing == facts.standing_shown(db, user, id) }
  claim if succeeds { result.mark == facts.mark_shown(db, user, id) }

  description = description_of(db, id)
  standing = standings.shown(db, user, [Text(id)])[0]
  DescribedVariety { description, standing, mark: marks.traces_shown(db, user).mark(id, standing) }
}

export mutation add(user: User, edit db: State, edit tx: Tx, description: Description) -> Text {
  _ = access.member(user)
  id = tx.new_id()
  naming.check_visible(description.name)
  check_name_is_free(db, id, description.name)
  db.varieties.insert(id, CatalogEntry { description })
  id
}

export mutation change(
  _: Staff,
  edit db: State,
  id: Text,
  edited: Edit<Description>,
) -> Description {
  saved = description_of(db, id)
  description = edited.over(saved)
  naming.check_visible(description.name, saved: saved.name)
  check_name_is_free(db, id, description.name)
  db.varieties.put(id, CatalogEntry { description })
  description
}

export mutation remove(user: User, edit db: State, id: Text, seen: Seen<Description>) {
  coordinator = access.coordinator(user)
  seen.check_unchanged(description_of(db, id))
  if is_in_use(db, coordinator, id) {
    fail calls.invalid(
      "A family has planned, harvested, lost, offered or asked for this variety, so it has to stay."
    )
  }

  db.varieties.remove(id)
}

// Whether any plan, harvest, offer or handover has this variety, or any loss from this season. The
// rows of families that have left count too.
fn is_in_use(db: State, viewer: Member, variety_id: Str) -> Bool {
  db.fields.all().values().any(it => {
    field = viewer.open(it)
    field.plantings.has(variety_id) or (field.season == db.season() and field.lost.has(variety_id))
  })
    or db.harvests.all().values().any(it => {
      harvest = viewer.open(it)
      harvest.plantings.has(variety_id) or harvest.lost.has(variety_id)
    })
    or db.offers.all().values().any(it => viewer.open(it).variety_id == variety_id)
    or db.handovers.all().values().any(it => viewer.open(it).variety_id == variety_id)
}

// One variety under two entries would split its zones, and both would look at risk.
fn check_name_is_free(db: State, id: Str, name: Str) {
  if db.varieties.all_with_key(it => it.name, name_key(name)).keys().any(other => other != id) {
    fail calls.invalid("There's already a variety with that name.")
  }
}
