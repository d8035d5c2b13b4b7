// Where a family could get back the varieties that it lost last season. This sets nothing aside.
import server/backend { User }
import ../share/potato { Variety }
import ./access { Member }
import ./harvests
import ./land { Land }
import ./openings { Destination, Family, FreeSeed }
import ./state { State }
import ./varieties
import ./zones

pub data Missed { variety: Variety, seeds: List<FreeSeed>, harvesters: List<Family> }

// `fields` has the family's planned fields that have room, whatever their zones have.
pub data SeedBack { missed: List<Missed> = [], fields: List<Destination> = [] }

export query list(user: User, db: State) -> SeedBack {
  family = access.member(user)
  planned = access.own_lands(db, family).filter(it => it.is_current)
  ids = missed_ids(db, family, planned)
  if ids.is_empty() { return SeedBack {} }

  seeds = openings.free_seed(db, family)
  harvesters = harvests.harvesters(db, family, ids)
  SeedBack {
    missed: varieties.find_all(db, ids).map(variety => Missed {
      variety,
      seeds: seeds.filter(it => it.variety_id == variety.id),
      harvesters: harvesters.get(variety.id) else [],
    }),
    fields: planned.filter(it => it.room() > 0).map(it => Destination {
      id: it.id,
      name: it.field.name,
      zone: zones.with_id(db, family, it.zone_id),
      room: it.room(),
    }),
  }
}

fn missed_ids(db: State, family: Member, planned: [Land]) -> Set<Text> {
  var lost = Set<Text>(), kept = Set<Text>()
  for _, harvest in access.own_harvests(db, family) {
    lost.add_all(harvest.lost)
    kept.extend(harvest.plantings.keys())
  }

  for land in planned { kept.extend(land.variety_ids()) }
  lost.difference(kept)
}
