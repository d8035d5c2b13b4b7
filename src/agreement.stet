// How the rows have to agree with one another. state.stet asks these after every change.
import server/private_rows { Private }
import ../share/spelling { is_visible, name_key }
import ./rows { Field, Handover }
import ./state { State }

pub fn placements(before: State, after: State) -> Bool {
  State { fields, zones, placements: placed, .. } = after
  placed.all_changes(before.placements, (field_id, _, zone_id) => {
    zone_id is not some(id) or (fields.has(field_id) and zones.has(id))
  })
    and fields.all_changes(before.fields, (id, _, _) => fields.has(id) or not placed.has(id))
    and zones.all_changes(
      before.zones,
      (id, _, _) => zones.has(id) or placed.count_by(it => it.zone, id) == 0,
    )
}

pub fn new_names_are_free(before: State, after: State) -> Bool {
  State { varieties: catalog, zones, .. } = after
  catalog.all_new_values(
    before.varieties,
    it => name_key(it.description.name),
    key => catalog.count_by(it => it.name, key) == 1,
  )
    and zones.all_new_values(
      before.zones,
      it => name_key(it.details.name),
      key => zones.count_by(it => it.name, key) == 1,
    )
}

// This isn't on the names' types, since blank ones were saved earlier and still have to open.
pub fn new_names_are_visible(before: State, after: State) -> Bool {
  State { names, varieties: catalog, zones, fields, seasons, .. } = after
  names.all_new_values(before.names, it => copy it, it => is_visible(it))
    and catalog.all_new_values(
      before.varieties,
      it => copy it.description.name,
      it => is_visible(it),
    )
    and zones.all_new_values(before.zones, it => copy it.details.name, it => is_visible(it))
    and fields.all_new_values(before.fields, it => copy inside(it).name, it => is_visible(it))
    and seasons.all_new_values(before.seasons, it => copy it.name, it => is_visible(it))
}

// These two are only for rules. main.stet's claim doesn't compile if an export reaches them.
fn peek<T>(stored: Private<T>) -> read T? {
  from stored

  stored.read(private_rows.read_as(stored.owner))
}

pub fn inside<T: Copy + Owned>(stored: Private<T>) -> T {
  peek(stored) else panic("the reader is the row's owner")
}

pub fn varieties(before: State, after: State) -> Bool {
  State { varieties: catalog, fields, harvests, offers, handovers, .. } = after
  fields.all_new_values(
    before.fields,
    it => named_by(after, inside(it)),
    ids => ids.all(id => catalog.has(id)),
  )
    and harvests.all_new_values(
      before.harvests,
      it => inside(it).plantings.keys() + inside(it).lost.keys(),
      ids => ids.all(id => catalog.has(id)),
    )
    and offers.all_new_values(
      before.offers,
      it => copy inside(it).variety_id,
      id => catalog.has(id),
    )
    and handovers.all_new_values(
      before.handovers,
      it => copy inside(it).variety_id,
      id => catalog.has(id),
    )
    and catalog.all_changes(before.varieties, (id, _, _) => catalog.has(id) or is_unused(after, id))
}

// A field that's resting still has an earlier season's losses, which nothing reads.
fn named_by(db: State, field: Field) -> List<Text> {
  field.plantings.keys() + if field.season == db.season() { field.lost.keys() } else { [] }
}

fn is_unused(db: State, variety_id: Str) -> Bool {
  db.fields.all().values().all(it => not named_by(db, inside(it)).has(variety_id))
    and db.harvests.all().values().all(it => {
      not inside(it).plantings.has(variety_id) and not inside(it).lost.has(variety_id)
    })
    and db.offers.all().values().all(it => inside(it).variety_id != variety_id)
    and db.handovers.all().values().all(it => inside(it).variety_id != variety_id)
}

// `peek` never gives none. These avoid `inside` because a proof can't add up what may panic.
fn offer_of(stored: Private<Handover>) -> Text { peek(stored)?.offer_id else "" }
fn field_of(stored: Private<Handover>) -> Text { peek(stored)?.field_id else "" }

// These don't call a Handover's own methods, or a slip there would change the rule too.
fn seed_held_by(stored: Private<Handover>) -> Int {
  if peek(stored) is some(handover) and handover.stage is :asked { handover.count } else { 0 }
}

fn room_held_by(stored: Private<Handover>) -> Int {
  if peek(stored) is some(handover) and handover.stage is :asked | :given {
    handover.count
  } else {
    0
  }
}

pub fn holds(before: State, after: State) -> Bool {
  seed_adds_up = after.handovers.totals_match(
    before.handovers,
    key: it => offer_of(it),
    amount: it => seed_held_by(it),
    totals: after.seed_held,
    totals_before: before.seed_held,
    total: total => total,
  )
  room_adds_up = after.handovers.totals_match(
    before.handovers,
    key: it => field_of(it),
    amount: it => room_held_by(it),
    totals: after.room_held,
    totals_before: before.room_held,
    total: total => total,
  )
  seed_adds_up and room_adds_up
}

// This says what `holds` does, in a form that a proof can carry through a loop.
pub spec fn holds_follow(before: State, after: State) -> Bool {
  every id: Text {
    seed = after.handovers.sum_change(before.handovers, it => if offer_of(it) == id {
      seed_held_by(it)
    } else {
      0
    })

    room = after.handovers.sum_change(before.handovers, it => if field_of(it) == id {
      room_held_by(it)
    } else {
      0
    })

    seed == (after.seed_held.row(id) else 0) - (before.seed_held.row(id) else 0)
      and room == (after.room_held.row(id) else 0) - (before.room_held.row(id) else 0)
  }
}

pub fn enough_seed(before: State, after: State) -> Bool {
  after.offers.all_changes(
    before.offers,
    (id, _, _) => stays_enough(free_seed(before, id), free_seed(after, id)),
  )
    and after.seed_held.all_changes(
      before.seed_held,
      (id, _, _) => stays_enough(free_seed(before, id), free_seed(after, id)),
    )
}

pub fn enough_room(before: State, after: State) -> Bool {
  after.fields.all_changes(
    before.fields,
    (id, _, _) => stays_enough(free_room(before, id), free_room(after, id)),
  )
    and after.room_held.all_changes(
      before.room_held,
      (id, _, _) => stays_enough(free_room(before, id), free_room(after, id)),
    )
}

// What's free starts at zero, so it's never below that. The first half is for the proof, which
// starts from any rows at all.
fn stays_enough(free_before: Int, free_after: Int) -> Bool { free_before < 0 or free_after >= 0 }

fn free_seed(db: State, offer_id: Str) -> Int {
  stored = db.offers.get(offer_id) else return -db.asked_of(offer_id)
  inside(stored).spare - db.asked_of(offer_id)
}

fn free_room(db: State, field_id: Str) -> Int {
  field = inside(db.fields.get(field_id) else return -db.coming_to(field_id))
  field.capacity - field.plantings.values().sum() - db.coming_to(field_id)
}
