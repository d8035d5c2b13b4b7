// Who may see and do what. Queries and mutations get their rows from these functions, and don't
// test the user themselves.
import calls
import server/backend { Staff, User }
import server/private_rows { Private }
import ../share/stage { Side }
import ../share/standing { Standing }
import ./facts
import ./land { Land }
import ./protection
import ./roles { Role }
import ./rows { Field, Handover, Harvest, Offer }
import ./state { State }

// A family that has been let in, which may also be a coordinator's. Only this module can make one,
// so no export can get one for a visitor.
pub check Member { pub readonly id: Text }

pub fn member(user: User) -> Member {
  claim succeeds == (user.role >= Role.family.rank())
  claim if succeeds { result.id == user.id }

  if user.role < Role.family.rank() {
    fail calls.forbidden("This is only for families. Ask a coordinator to let you in.")
  }

  Member { id: user.id }
}

// For the screens that families share with visitors.
pub fn as_member(user: User?) -> Member? {
  some(member(try user) catch _ { return none })
}

pub fn coordinator(user: User) -> Member {
  roles.check_at_least(user.role, :coordinator)
  member(user)
}

// Coordinators and admins are families too.
pub fn staff_member(staff: Staff) -> Member { Member { id: staff.id } }

// What the page should offer someone.
pub data Rights { may_farm: Bool, may_coordinate: Bool, may_give_roles: Bool }

pub fn rights(user: User?) -> Rights {
  rank = user?.role else Role.visitor.rank()
  Rights {
    may_farm: rank >= Role.family.rank(),
    may_coordinate: rank >= Role.coordinator.rank(),
    may_give_roles: rank >= Role.admin.rank(),
  }
}

// ## Private rows

// Families fetch seed from each other, so each may read the others' rows.
pub fn Member.open<T: Copy + Owned>(self, stored: Private<T>) -> T {
  claim identical(facts.inside(stored), some(result))

  stored.read(private_rows.read_as(stored.owner)) else panic("the reader is the row's owner")
}

fn Member.land(self, db: State, id: Str, stored: Private<Field>) -> Land {
  claim result.id == id
  claim if identical(db.fields.row(id), some(stored)) { result.is_as_saved(db) }

  Land(db, id, stored.owner, @open(stored))
}

pub fn own_land(db: State, family: Member, id: Str) -> Land {
  stored = db.fields.get(id) else fail calls.not_found("That field has been removed.")
  if stored.owner != family.id {
    fail calls.forbidden("Only its own family can change a field.")
  }

  family.land(db, id, stored)
}

pub fn own_lands(db: State, family: Member) -> List<Land> {
  db.fields
    .all_with_key(it => it.family, family.id)
    .map(row => family.land(db, row.key(), row.value()))
}

// This and the other lists of the whole community leave out the families that have left.
pub fn lands(db: State, viewer: Member) -> List<Land> {
  claim land.are_the_communitys(result, db)

  found = db.fields.all().to_list().map(((id, stored)) => viewer.land(db, id, stored))
  prove every it in found { it.is_as_saved(db) }
  prove every i in 0..found.size { found[i].id == db.fields.entries()[i].0 }
  prove found.all_distinct(it => it.id)
  prove every id: Text {
    db.fields.row(id) is none or any it in found { it.id == id }
  }

  found.filter(it => not db.departed.has(it.family_id))
}

// How each of these varieties stands now.
pub fn standings(db: State, viewer: Member, variety_ids: [Text]) -> List<Standing> {
  claim result == variety_ids.map(id => facts.standing_of(db, id))

  all = lands(db, viewer)
  plots = land.plots(all)
  prove every id in variety_ids {
    if protection.standing_of(plots, id) returns found { found == facts.standing_of(db, id) }
  } by {
    land.plots_match_the_rows(plots, all, db, id)
  }

  variety_ids.map(id => protection.standing_of(plots, id))
}

// A visitor gets the latest closed season's. If they could watch the standings change, they could
// read off the varieties of whoever had just planned a field.
pub fn shown_standings(db: State, user: User?, variety_ids: [Text]) -> List<Standing?> {
  claim result == variety_ids.map(id => facts.standing_shown(db, user, id))

  if as_member(user) is some(viewer) {
    return standings(db, viewer, variety_ids).map(it => some(it))
  }

  latest = db.seasons.get(db.season() - 1)
  variety_ids.map(id => latest?.standings.get(id))
}

// ## Harvests

pub data Gathered { family_id: Text, harvest: Harvest }

pub fn own_harvest(db: State, family: Member, field_id: Str) -> Harvest {
  stored = db.harvests.get(field_id)
  if stored is some(found) and found.owner == family.id { return family.open(found) }
  fail calls.not_found("That isn't in your family's harvest.")
}

// By the id of the field that each came from.
pub fn own_harvests(db: State, family: Member) -> Map<Text, Harvest> {
  ids = db.harvests.all_with_key(it => it.family, family.id).keys()
  Map.of(ids, id => (copy id, own_harvest(db, family, id)))
}

pub fn harvests(db: State, viewer: Member) -> List<Gathered> {
  claim every id: Text {
    (any it in result { it.harvest.plantings.has(id) }) == facts.is_harvested(db, id)
  }

  db.harvests.all()
    .values()
    .filter(it => not db.departed.has(it.owner))
    .map(it => Gathered { family_id: it.owner, harvest: viewer.open(it) })
}

// ## Seed

pub fn own_offer(db: State, family: Member, id: Str) -> Offer {
  stored = db.offers.get(id) else fail calls.not_found("That seed is no longer on offer.")
  if stored.owner != family.id { fail calls.forbidden("That seed is another family's.") }
  family.open(stored)
}

// The same, but it refuses one that has lapsed.
pub fn own_current_offer(db: State, family: Member, id: Str) -> Offer {
  offer = own_offer(db, family, id)
  if db.has_lapsed(offer) { fail calls.not_found("That seed is no longer on offer.") }
  offer
}

pub fn own_offers(db: State, family: Member) -> Map<Text, Offer> {
  ids = db.offers.all_with_key(it => it.family, family.id).keys()
  Map.of(ids, id => (copy id, own_offer(db, family, id)))
}

// An offer as any family sees it. `free` leaves out the seed that's been asked for.
pub data Stock { offer_id: Text, family_id: Text, variety_id: Text, free: Int, has_lapsed: Bool }

pub spec fn Stock.is_as_saved(self, db: State) -> Bool {
  db.offers.row(@offer_id)?.owner == @family_id
    and facts.offer(db, @offer_id)?.variety_id == @variety_id
    and @free == facts.spare(db, @offer_id) - (db.seed_held.row(@offer_id) else 0)
    and @has_lapsed == not facts.is_on_offer(db, @offer_id)
}

pub fn stock(db: State, viewer: Member, offer_id: Str) -> Stock {
  claim succeeds == (db.offers.row(offer_id) is not none)
  claim if succeeds { result.offer_id == offer_id and result.is_as_saved(db) }

  stored = db.offers.get(offer_id) else fail calls.not_found("That seed is no longer on offer.")
  offer = viewer.open(stored)
  Stock {
    offer_id,
    family_id: stored.owner,
    variety_id: offer.variety_id,
    free: offer.spare - db.asked_of(offer_id),
    has_lapsed: db.has_lapsed(offer),
  }
}

pub fn stocks(db: State, viewer: Member) -> List<Stock> {
  claim succeeds
  claim if succeeds {
    (every it in result {
      it.is_as_saved(db) and db.departed.row(it.family_id) is none and not it.has_lapsed
    })
      and (every id: Text {
        if facts.free_seed(db, id) > 0 {
          any it in result { it.offer_id == id }
        }
      })
      and result.all_distinct(it => it.offer_id)
  }

  found = db.offers.all().keys().map(id => stock(db, viewer, id))
  prove found.all_distinct(it => it.offer_id)

  found.filter(it => not db.departed.has(it.family_id) and not it.has_lapsed)
}

// The handovers whose seed has been given, or is still on offer.
pub fn handovers_under_way(db: State, viewer: Member) -> List<Handover> {
  claim every it in result {
    facts.is_under_way(db, it) and any id: Text { facts.handover(db, id) == it }
  }

  claim every id: Text {
    if facts.handover(db, id) is some(it) and facts.is_under_way(db, it) { result.has(it) }
  }

  db.handovers.all().values().map(it => viewer.open(it)).filter(it => {
    it.stage is :given
      or (it.stage is :asked
        and not db.departed.has(it.giver_id)
        and db.offers.get(it.offer_id) is some(stored)
        and not db.has_lapsed(viewer.open(stored)))
  })
}

fn Member.side_in(self, stored: Private<Handover>) -> Side? {
  if stored.owner == @id { return :receiver }
  if @open(stored).giver_id == @id { :giver } else { none }
}

pub fn own_handover(db: State, family: Member, id: Str) -> (Private<Handover>, Side) {
  stored = db.handovers.get(id) else fail calls.not_found()
  side = family.side_in(stored) else fail calls.not_found()
  (stored, side)
}

// The handovers in which a family gives or receives, by id.
pub fn own_handovers(db: State, family: Member) -> Map<Text, Handover> {
  var found = Map<Text, Handover>()
  for row in db.handovers.all() {
    if family.side_in(row.value()) is not none { found[row.key()] = family.open(row.value()) }
  }

  found
}

// Whether any plan, harvest, offer or handover has this variety, or any loss from this season.
pub fn is_mentioned(db: State, viewer: Member, variety_id: Str) -> Bool {
  db.fields.all().values().any(it => {
    field = viewer.open(it)
    field.plantings.has(variety_id) or (field.season == db.season() and field.lost.has(variety_id))
  })
    or db.harvests.all().values().any(it => {
      harvest = viewer.open(it)
      harvest.plantings.has(variety_id) or harvest.lost.has(variety_id)
    })
    or db.offers.all().values().any(it => viewer.open(it).variety_id == variety_id)
    or db.handovers.all().values().any(it => viewer.open(it).variety_id == variety_id)
}
