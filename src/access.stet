// Who may see and do what. Queries and mutations don't test the user themselves. They ask here for
// a Member, which it takes to open any private row, and for the rows that a family may change.
import calls
import server/backend { Staff, User }
import server/private_rows { Private }
import ../share/stage { Side }
import ./facts
import ./land { Land }
import ./roles { Role }
import ./rows { Field, Handover, Harvest, Offer }
import ./state { State }

// A family that has been let in, which may also be a coordinator's. Only this module can make one,
// so no export can get one for a visitor.
pub check Member { pub readonly id: Text }

pub fn member(user: User) -> Member {
  claim succeeds == (user.role >= Role.family.rank())
  claim if succeeds { result.id == user.id }

  if user.role < Role.family.rank() {
    fail calls.forbidden("This is only for families. Ask a coordinator to let you in.")
  }

  Member { id: user.id }
}

// For the screens that families share with visitors.
pub fn as_member(user: User?) -> Member? {
  some(member(try user) catch _ { return none })
}

pub fn coordinator(user: User) -> Member {
  roles.check_at_least(user.role, :coordinator)
  member(user)
}

// Coordinators and admins are families too.
pub fn staff_member(staff: Staff) -> Member { Member { id: staff.id } }

// What the page should offer someone.
pub data Rights { may_farm: Bool, may_coordinate: Bool, may_give_roles: Bool }

pub fn rights(user: User?) -> Rights {
  rank = user?.role else Role.visitor.rank()
  Rights {
    may_farm: rank >= Role.family.rank(),
    may_coordinate: rank >= Role.coordinator.rank(),
    may_give_roles: rank >= Role.admin.rank(),
  }
}

// ## Private rows

// Families fetch seed from each other, so each may read the others' rows.
pub fn Member.open<T: Copy + Owned>(self, stored: Private<T>) -> T {
  claim identical(facts.inside(stored), some(result))

  stored.read(private_rows.read_as(stored.owner)) else panic("the reader is the row's owner")
}

fn Member.land(self, db: State, id: Str, stored: Private<Field>) -> Land {
  claim result.id == id
  claim if identical(db.fields.row(id), some(stored)) { result.is_as_saved(db) }

  Land(db, id, stored.owner, @open(stored))
}

pub fn own_land(db: State, family: Member, id: Str) -> Land {
  stored = db.fields.get(id) else fail calls.not_found("That field has been removed.")
  if stored.owner != family.id {
    fail calls.forbidden("Only its own family can change a field.")
  }

  family.land(db, id, stored)
}

pub fn own_lands(db: State, family: Member) -> List<Land> {
  db.fields
    .all_with_key(it => it.family, family.id)
    .map(row => family.land(db, row.key(), row.value()))
}

// This and the other lists of the whole community leave out the families that have left.
pub fn lands(db: State, viewer: Member) -> List<Land> {
  claim land.are_the_communitys(result, db)

  found = db.fields.all().to_list().map(((id, stored)) => viewer.land(db, id, stored))
  prove every it in found { it.is_as_saved(db) }
  prove every i in 0..found.size { found[i].id == db.fields.entries()[i].0 }
  prove found.all_distinct(it => it.id)
  prove every id: Text {
    db.fields.row(id) is none or any it in found { it.id == id }
  }

  found.filter(it => not db.departed.has(it.family_id))
}

// ## Harvests

pub data Gathered { family_id: Text, harvest: Harvest }

pub fn own_harvest(db: State, family: Member, field_id: Str) -> Harvest {
  stored = db.harvests.get(field_id)
  if stored is some(found) and found.owner == family.id { return family.open(found) }
  fail calls.not_found("That isn't in your family's harvest.")
}

// By the id of the field that each came from.
pub fn own_harvests(db: State, family: Member) -> Map<Text, Harvest> {
  ids = db.harvests.all_with_key(it => it.family, family.id).keys()
  Map.of(ids, id => (copy id, own_harvest(db, family, id)))
}

pub fn harvests(db: State, viewer: Member) -> List<Gathered> {
  claim every id: Text {
    (any it in result { it.harvest.plantings.has(id) }) == facts.is_harvested(db, id)
  }

  db.harvests.all()
    .values()
    .filter(it => not db.departed.has(it.owner))
    .map(it => Gathered { family_id: it.owner, harvest: viewer.open(it) })
}

// ## Seed

pub fn own_offer(db: State, family: Member, id: Str) -> Offer {
  stored = db.offers.get(id) else fail calls.not_found("That seed is no longer on offer.")
  if stored.owner != family.id { fail calls.forbidden("That seed is another family's.") }
  family.open(stored)
}

pub fn own_offers(db: State, family: Member) -> Map<Text, Offer> {
  ids = db.offers.all_with_key(it => it.family, family.id).keys()
  Map.of(ids, id => (copy id, own_offer(db, family, id)))
}

fn Member.side_in(self, stored: Private<Handover>) -> Side? {
  if stored.owner == @id { return :receiver }
  if @open(stored).giver_id == @id { :giver } else { none }
}

pub fn own_handover(db: State, family: Member, id: Str) -> (Private<Handover>, Side) {
  stored = db.handovers.get(id) else fail calls.not_found()
  side = family.side_in(stored) else fail calls.not_found()
  (stored, side)
}

// The handovers in which a family gives or receives, by id.
pub fn own_handovers(db: State, family: Member) -> Map<Text, Handover> {
  var found = Map<Text, Handover>()
  for row in db.handovers.all() {
    if family.side_in(row.value()) is not none { found[row.key()] = family.open(row.value()) }
  }

  found
}
