// Which seed the suggestions count as on its way to a zone. A request counts if both of these hold,
// so that one that may come to nothing doesn't keep its variety from being suggested elsewhere.
// - Its seed has been handed over, or has been asked for and is still on offer.
// - The field that it's for is planned for this season, by a family that's still here.
import ./access { Member }
import ./facts
import ./land { Land }
import ./protection { Plot }
import ./rows { Handover }
import ./state { State }

// Each request that counts, as if its seed were planted already.
pub fn plots(db: State, viewer: Member, lands: [Land]) -> List<Plot> {
  proved require land.are_the_communitys(lands, db)
  claim every variety_id: Text {
    every zone_id: Text {
      protection.grows_in(result, variety_id, zone_id)
        == facts.is_on_its_way(db, variety_id, zone_id)
    }
  }

  with_seed(db, viewer).filter_map(handover => {
    to = try lands.first_where(it => it.id == handover.field_id and it.is_current)
    some(Plot { zone_id: to.zone_id, variety_ids: Set.of([copy handover.variety_id]) })
  })
}

fn with_seed(db: State, viewer: Member) -> List<Handover> {
  claim every it in result {
    facts.is_under_way(db, it) and any id: Text { facts.handover(db, id) == it }
  }

  claim every id: Text {
    if facts.handover(db, id) is some(it) and facts.is_under_way(db, it) { result.has(it) }
  }

  db.handovers.all().values().map(it => viewer.open(it)).filter(it => {
    it.stage is :given or (it.stage is :asked and is_still_offered(db, viewer, it))
  })
}

fn is_still_offered(db: State, viewer: Member, handover: Handover) -> Bool {
  not db.departed.has(handover.giver_id)
    and db.offers.get(handover.offer_id) is some(stored)
    and not db.has_lapsed(viewer.open(stored))
}
