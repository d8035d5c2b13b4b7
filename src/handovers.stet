// Seed passing from one family's offer to another's field. From the moment that it's asked for, the
// seed and the room are held, so that neither is promised twice.
import calls { Seen }
import server/backend { Tx, User }
import server/private_rows { Private }
import ../share/potato { Count }
import ../share/stage { Stage }
import ./access { Member }
import ./agreement
import ./facts
import ./farm
import ./rows { Handover }
import ./seed
import ./state { State }
import ./stocks { Stock }

pub data Progress { id: Text, stage: Stage }

export mutation ask(
  user: User,
  edit db: State,
  edit tx: Tx,
  offer_id: Text,
  field_id: Text,
  count: Count,
) -> Text {
  family = access.member(user)
  land = access.own_land(db, family, field_id)
  stock = stocks.of_offer(db, family, offer_id)
  check_may_ask(db, family, stock, field_id)
  stocks.check_free(stock, count)
  farm.check_room(land, count)

  id = tx.new_id()
  asked = Handover {
    variety_id: stock.variety_id,
    offer_id,
    giver_id: stock.family_id,
    field_id,
    count,
    stage: :asked,
    changed_at: tx.now,
  }

  db.handovers.insert(id, Private(family.id, asked))
  hold(edit db, asked, seed_count: count, room: count)
  id
}

fn check_may_ask(db: State, family: Member, stock: Stock, field_id: Str) {
  // The call may have set out just before the family was disabled or made a visitor.
  if db.departed.has(family.id) {
    fail calls.forbidden("This is only for families. Ask a coordinator to let you in.")
  }

  if stock.has_lapsed or db.departed.has(stock.family_id) {
    fail calls.not_found("That seed is no longer on offer.")
  }

  if stock.family_id == family.id {
    fail calls.invalid("That seed is your own, so there's no need to ask.")
  }

  is_repeat = access.own_handovers(db, family).any((_, it) => {
    it.stage is :asked and it.offer_id == stock.offer_id and it.field_id == field_id
  })

  if is_repeat {
    fail calls.invalid("Your family has already asked for that seed for this field.")
  }
}

// A family needs nobody's answer to plant its own spare seed.
export mutation plant_own_seed(
  user: User,
  edit db: State,
  offer_id: Text,
  field_id: Text,
  count: Count,
) {
  // No rule can cover this, since it leaves no handover to compare the offer and the field with.
  claim if succeeds {
    facts.spare(db, offer_id) == facts.spare(old db, offer_id) - count
  }

  claim if succeeds {
    every variety: Text {
      added = if facts.offer(old db, offer_id)?.variety_id == variety { count } else { 0 }
      facts.planted(db, field_id, variety) == facts.planted(old db, field_id, variety) + added
    }
  }

  claim if succeeds { facts.is_on_offer(old db, offer_id) }
  claim if succeeds { facts.renews_nothing(old db, db) }

  family = access.member(user)
  variety_id = seed.current_offer(db, family, offer_id).variety_id
  land = access.own_land(db, family, field_id)
  seed.use_up(edit db, family, offer_id, count)
  farm.start_planting(edit db, land, variety_id, count)
}

export mutation step(user: User, edit db: State, edit tx: Tx, seen: Seen<Progress>, to: Stage) {
  family = access.member(user)
  id = seen.value.id
  (stored, side) = access.own_handover(db, family, id)
  was = family.open(stored)
  seen.check_unchanged(Progress { id, stage: was.stage })
  if not stage.may_step(side, was.stage, to) {
    fail calls.forbidden("That step isn't your family's to take.")
  }

  move_on(edit db, id, stored.owner, was, to, tx.now)
  match to {
    :given => seed.use_up(edit db, family, was.offer_id, was.count)
    :planted => {
      land = access.own_land(db, family, was.field_id)
      farm.add_to_plan(edit db, land, was.variety_id, was.count)
    }
    else => {}
  }
}

// Ends the requests to and from a family that has left, apart from those already handed over.
pub fn end_requests_of(edit db: State, coordinator: Member, leaver_id: Str, now: Moment) {
  // The proofs of the rules in state.stet can't follow the loop without these.
  claim every id: Text { has_ended_if_due(old db, db, id, leaver_id) }
  claim only_lets_go(old db, db)
  claim agreement.holds_follow(old db, db)

  ids = db.handovers.all().keys()
  for done, id in ids {
    invariant every other: Text {
      if ids[..done].has(other) {
        has_ended_if_due(old db, db, other, leaver_id)
      } else {
        identical(db.handovers.row(other), (old db).handovers.row(other))
      }
    }

    invariant only_lets_go(old db, db)
    invariant agreement.holds_follow(old db, db)

    prove not ids[..done].has(id)
    prove identical(db.handovers.row(id), (old db).handovers.row(id))
    stored = db.handovers.get(id) else panic("no handover is ever removed")
    was = coordinator.open(stored)
    if was.stage is not :asked { continue }
    if stored.owner != leaver_id and was.giver_id != leaver_id { continue }
    to: Stage = if stored.owner == leaver_id { :receiver_left } else { :giver_left }
    spec so_far = db
    move_on(edit db, id, stored.owner, was, to, now)
    prove db.handovers.differs_only_at(so_far.handovers, id)
    prove has_ended_if_due(old db, db, id, leaver_id)
    prove agreement.holds_follow(so_far, db)
  }
}

spec fn has_ended_if_due(before: State, after: State, id: Str, leaver_id: Str) -> Bool {
  (old_row, new_row) = (before.handovers.row(id), after.handovers.row(id))
  was = facts.handover(before, id) else return identical(new_row, old_row)
  is_receiver = old_row?.owner == leaver_id
  if was.stage is not :asked or not (is_receiver or was.giver_id == leaver_id) {
    return identical(new_row, old_row)
  }

  next = facts.handover(after, id) else return false
  stage: Stage = if is_receiver { :receiver_left } else { :giver_left }
  new_row?.owner == old_row?.owner
    and next == Handover { ..was, stage, changed_at: next.changed_at }
}

spec fn only_lets_go(before: State, after: State) -> Bool {
  every id: Text {
    after.asked_of(id) <= before.asked_of(id) and after.coming_to(id) <= before.coming_to(id)
  }
}

fn move_on(edit db: State, id: Str, receiver_id: Str, was: Handover, to: Stage, now: Moment) {
  next = Handover { ..was, stage: to, changed_at: now }
  db.handovers.put(id, Private(receiver_id, next))
  hold(
    edit db,
    next,
    seed_count: next.seed_held() - was.seed_held(),
    room: next.room_held() - was.room_held(),
  )
}

// A number below zero lets go of that much.
fn hold(edit db: State, handover: Handover, seed_count: Int, room: Int) {
  db.seed_held.put(handover.offer_id, db.asked_of(handover.offer_id) + seed_count)
  db.room_held.put(handover.field_id, db.coming_to(handover.field_id) + room)
}
