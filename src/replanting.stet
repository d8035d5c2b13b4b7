// Planting a family's harvest in any of its fields, since potatoes move from year to year.
import calls { Seen }
import extra/text_order
import server/backend { User }
import server/private_rows { Private }
import ../share/potato { Count, Variety, VarietyCount }
import ../share/standing { Mark, Standing }
import ./access { Member }
import ./facts
import ./farm
import ./land { Land }
import ./marks
import ./protection { Spread }
import ./rows { Field, Harvest }
import ./seasons
import ./standings
import ./state { State }
import ./varieties

// `count` is last season's, and `standing` is today's.
pub data Crop { variety: Variety, count: Count, standing: Standing }

// One of last season's fields, by the name that it had then.
pub data Source { key id: Text, name: Text, crops: List<Crop> }

// A variety that the family harvested, and has neither planted nor lost this season.
pub data Waiting { variety: Variety, mark: Mark? }

// `sources` leaves out the fields that yielded nothing.
pub data OwnHarvest { sources: List<Source>, waiting: List<Waiting> }

export query harvest(user: User, db: State) -> OwnHarvest {
  family = access.member(user)
  spreads = standings.spreads(db, family)
  sources = access.own_harvests(db, family)
    .map((id, saved) => source_of(db, spreads, id, saved))
    .filter(it => not it.crops.is_empty())
  OwnHarvest { waiting: still_to_plant(db, family, sources), sources }
}

fn still_to_plant(db: State, family: Member, sources: [Source]) -> List<Waiting> {
  var settled = Set<Text>()
  for land in access.own_lands(db, family) {
    settled.extend(land.variety_ids())
    settled.add_all(land.lost_ids())
  }

  traces = marks.traces(db, family)
  var waiting = List<Waiting>()
  for source in sources {
    for Crop { variety, standing, .. } in source.crops {
      if settled.add(variety.id) {
        waiting.push(Waiting { variety, mark: traces.mark(variety.id, standing) })
      }
    }
  }

  text_order.sort_by(edit waiting, it => it.variety.name)
  waiting.sorted_by(it => (it.mark is not some(:not_replanted), it.mark is none))
}

fn source_of(db: State, spreads: Map<Text, Spread>, id: Str, saved: Harvest) -> Source {
  var crops = saved.plantings.map((variety_id, count) => Crop {
    variety: varieties.find(db, variety_id),
    count,
    standing: spreads.get(variety_id)?.standing() else :unplanted,
  })

  text_order.sort_by(edit crops, crop => crop.variety.name)
  Source { id, name: saved.field_name, crops }
}

export mutation plant(
  user: User,
  edit db: State,
  field_id: Text,
  season: Seen<Int>,
  source_id: Text,
  chosen: List<VarietyCount>,
) {
  // The field gains just what was chosen, and only a plan from an earlier season goes.
  claim if succeeds {
    every id: Text {
      is_current = facts.field(old db, field_id)?.season == old db.seasons.size()
      kept = if is_current { facts.planted(old db, field_id, id) } else { 0 }
      facts.planted(db, field_id, id) == kept + amount_of(chosen, id)
    }
  }

  claim if succeeds { facts.field(db, field_id)?.season == db.seasons.size() }

  // It's all from the family's own harvest.
  claim if succeeds {
    db.harvests.row(source_id)?.owner == user.id and every it in chosen {
      facts.harvest(db, source_id)?.plantings.has(it.variety_id) == true
    }
  }

  family = access.member(user)
  land = access.own_land(db, family, field_id).in_this_season(db, keeps_plantings: false)
  seasons.check_still_open(db, season)
  source = access.own_harvest(db, family, source_id)
  if chosen.is_empty() { fail calls.invalid("Tick at least one variety.") }
  for it in chosen {
    if not source.plantings.has(it.variety_id) {
      fail calls.not_found("That isn't in your family's harvest.")
    }
  }

  db.fields.put(field_id, Private(land.family_id, with_choices(db, land, chosen)))
}

fn with_choices(db: State, land: Land, chosen: [VarietyCount]) -> Field {
  claim if succeeds {
    result.season == land.field.season
      and result.capacity == land.field.capacity
      and result.lost.size <= land.field.lost.size
      and result.planted() - land.field.planted() <= land.room()
  }

  claim if succeeds {
    have_gained(result.plantings, result.lost, land.field, chosen)
  }

  var plantings = copy land.field.plantings, lost = copy land.field.lost
  for done, VarietyCount { variety_id, count } in chosen {
    invariant plantings.values().sum() == land.field.planted() + chosen[..done].sum(it => it.count)
    invariant lost.size <= land.field.lost.size
    invariant have_gained(plantings, lost, land.field, chosen[..done])

    if plantings.has(variety_id) {
      fail calls.invalid(`{name} has been planted in this field meanwhile. Untick it.`)
        .with_value("name", varieties.find(db, variety_id).name)
    }

    plantings[variety_id] = count
    _ = lost.swap_remove(variety_id)
  }

  farm.check_room(land, chosen.sum(it => it.count))
  Field { ..land.field, plantings, lost }
}

spec fn have_gained(
  plantings: Map<Text, Count>,
  lost: Set<Text>,
  was: Field,
  chosen: [VarietyCount],
) -> Bool {
  every id: Text {
    (plantings.get(id) else 0) == (was.plantings.get(id) else 0) + amount_of(chosen, id)
      and lost.has(id) == (was.lost.has(id) and not plantings.has(id))
  }
}

spec fn amount_of(chosen: [VarietyCount], variety_id: Str) -> Int {
  chosen.sum(it => if it.variety_id == variety_id { it.count } else { 0 })
}
