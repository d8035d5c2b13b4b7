// A family's view of the handovers that it's part of.
import server/backend { User }
import ../share/potato { Variety }
import ../share/stage { Side }
import ./access { Member }
import ./account
import ./handovers { Progress }
import ./state { State }
import ./varieties

// `field_name` is none once the field has been removed.
pub data Request {
  progress: Progress,
  side: Side,
  variety: Variety,
  count: Int,
  other_family: Text,
  field_name: Text?,
  changed_at: Moment,
}

// Each has the latest first.
pub data Inbox { our_turn: List<Request>, their_turn: List<Request>, finished: List<Request> }

const most_finished = 20

export query requests(user: User, db: State) -> Inbox { inbox_of(db, access.member(user)) }

// This is for the navigation, which visitors share.
export query waiting_count(user: User?, db: State) -> Int by anyone {
  inbox_of(db, access.as_member(user) else return 0).our_turn.size
}

fn inbox_of(db: State, family: Member) -> Inbox {
  all = access.own_handovers(db, family).map((id, _) => describe(db, family, id))
  var inbox = Inbox { our_turn: [], their_turn: [], finished: [] }
  for request in all.sorted_by(it => it.changed_at).reversed() {
    match request.progress.stage.whose_turn() {
      some(side) if side == request.side => inbox.our_turn.push(request)
      some(_) => inbox.their_turn.push(request)
      none => inbox.finished.push(request)
    }
  }

  inbox.finished.truncate(most_finished)
  inbox
}

fn describe(db: State, family: Member, id: Str) -> Request {
  (stored, side) = access.own_handover(db, family, id)
  handover = family.open(stored)
  Request {
    progress: Progress { id, stage: handover.stage },
    side,
    variety: varieties.find(db, handover.variety_id),
    count: handover.count,
    other_family: account.name_of(
      db,
      if side is :giver { stored.owner } else { handover.giver_id },
    ),
    field_name: db.fields.get(handover.field_id).map(field => Text(family.open(field).name)),
    changed_at: handover.changed_at,
  }
}
