// Seed passing from one family's offer to another's field. From the moment that it's asked for, the
// seed and the room are held, so that neither is promised twice.
import calls { Seen }
import server/backend { Tx, User }
import server/private_rows { Private }
import ../share/potato { Count }
import ../share/stage { Stage }
import ./access { Member, Stock }
import ./facts
import ./farm
import ./rows { Handover }
import ./seed
import ./state { State }

pub data Progress { id: Text, stage: Stage }

export mutation ask(
  user: User,
  edit db: State,
  edit tx: Tx,
  offer_id: Text,
  field_id: Text,
  count: Count,
) -> Text {
  family = access.member(user)
  land = access.own_land(db, family, field_id)
  stock = access.stock(db, family, offer_id)
  check_may_ask(db, family, stock, field_id)
  seed.check_free(stock, count)
  farm.check_room(land, count)

  id = tx.new_id()
  asked = Handover {
    variety_id: stock.variety_id,
    offer_id,
    giver_id: stock.family_id,
    field_id,
    count,
    stage: :asked,
    changed_at: tx.now,
  }

  db.handovers.insert(id, Private(family.id, asked))
  hold(edit db, asked, seed_count: count, room: count)
  id
}

fn check_may_ask(db: State, family: Member, stock: Stock, field_id: Str) {
  if db.departed.has(stock.family_id) { fail calls.not_found("That seed is no longer on offer.") }
  if stock.family_id == family.id {
    fail calls.invalid("That seed is your own, so there's no need to ask.")
  }

  is_repeat = access.own_handovers(db, family).any((_, it) => {
    it.stage is :asked and it.offer_id == stock.offer_id and it.field_id == field_id
  })

  if is_repeat {
    fail calls.invalid("Your family has already asked for that seed for this field.")
  }
}

// A family needs nobody's answer to plant its own spare seed.
export mutation plant_own_seed(
  user: User,
  edit db: State,
  offer_id: Text,
  field_id: Text,
  count: Count,
) {
  // No rule can cover this, since it leaves no handover to compare the offer and the field with.
  claim if succeeds {
    facts.spare(db, offer_id) == facts.spare(old db, offer_id) - count
  }

  claim if succeeds {
    every variety: Text {
      added = if facts.offer(old db, offer_id)?.variety_id == variety { count } else { 0 }
      facts.planted(db, field_id, variety) == facts.planted(old db, field_id, variety) + added
    }
  }

  family = access.member(user)
  variety_id = access.own_offer(db, family, offer_id).variety_id
  land = access.own_land(db, family, field_id)
  seed.use_up(edit db, family, offer_id, count)
  farm.start_planting(edit db, land, variety_id, count)
}

export mutation step(user: User, edit db: State, edit tx: Tx, seen: Seen<Progress>, to: Stage) {
  family = access.member(user)
  id = seen.value.id
  (stored, side) = access.own_handover(db, family, id)
  was = family.open(stored)
  seen.check_unchanged(Progress { id, stage: was.stage })
  if not stage.may_step(side, was.stage, to) {
    fail calls.forbidden("That step isn't your family's to take.")
  }

  next = Handover { ..was, stage: to, changed_at: tx.now }
  db.handovers.put(id, Private(stored.owner, next))
  hold(
    edit db,
    next,
    seed_count: next.seed_held() - was.seed_held(),
    room: next.room_held() - was.room_held(),
  )
  match to {
    :given => seed.use_up(edit db, family, was.offer_id, was.count)
    :planted => {
      land = access.own_land(db, family, was.field_id)
      farm.add_to_plan(edit db, land, was.variety_id, was.count)
    }
    else => {}
  }
}

// A number below zero lets go of that much.
fn hold(edit db: State, handover: Handover, seed_count: Int, room: Int) {
  db.seed_held.put(handover.offer_id, db.asked_of(handover.offer_id) + seed_count)
  db.room_held.put(handover.field_id, db.coming_to(handover.field_id) + room)
}
