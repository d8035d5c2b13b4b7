// Asks the planner where the spare seed should go, and explains what it couldn't place.
import server/backend { User }
import ../share/potato { Variety }
import ../share/zone { Zone }
import ./access { Member }
import ./facts
import ./land { Land }
import ./on_the_way
import ./openings { FreeSeed, OpenField }
import ./planner { Need, Situation, Space, Supply }
import ./protection
import ./roles { Role }
import ./state { State }
import ./varieties
import ./zones

// A variety that isn't protected. `zones` has those that it's in, or that its seed is on its way
// to.
pub data Exposed { variety: Variety, zones: List<Zone>, we_grow_it: Bool }

pub data Suggestion { exposed: Exposed, seed: FreeSeed, field: OpenField, count: Int }

// Every variety that isn't protected is in exactly one of these lists.
pub data Advice {
  suggestions: List<Suggestion> = [],
  under_way: List<Exposed> = [],
  without_seed: List<Exposed> = [],
  without_room: List<Exposed> = [],
}

export query advice(user: User, db: State) -> Advice {
  claim succeeds == (user.role >= Role.family.rank())
  claim if succeeds {
    every it in result.suggestions { it.helps(db) }
  }

  claim if succeeds { can_all_be_followed(result.suggestions, db) }

  // No variety that's at risk goes unmentioned.
  claim if succeeds {
    every id: Text {
      db.varieties.row(id) is none or facts.is_protected(db, id) or result.mentions(id)
    }
  }

  // Where one gets no suggestion, the reason that's given is true.
  claim if succeeds { result.has_true_reasons(db) }

  // A request that has gone stale never costs a variety its suggestion, if seed and room are free.
  claim if succeeds {
    every id: Text {
      if needs_seed_that_is_free(db, id) and awaits_only_lapsed_seed(db, id) {
        result.suggests(id) or fill_every_other_zone(result.suggestions, db, id)
      }
    }
  }

  viewer = access.member(user)
  lands = access.lands(db, viewer)
  exposed = exposed_varieties(db, viewer, lands)
  prove every it in exposed {
    if it.zones.size >= 2 { facts.is_expected_in_two_zones(db, it.variety.id) }
  } by {
    two_zones_are_expected(it, db)
  }

  // A field that has had a loss has room, but whatever killed its plants may still be there.
  fields = openings.open_fields(db, viewer, lands).filter(it => not it.has_loss)
  advise(exposed, openings.free_seed(db, viewer), fields)
}

fn advise(exposed: [Exposed], seeds: [FreeSeed], fields: [OpenField]) -> Advice {
  proved require exposed.all_distinct(it => it.variety.id)
  proved require seeds.all_distinct(it => it.offer_id) and fields.all_distinct(it => it.id)
  proved require every seed in seeds { seed.count > 0 }
  claim every it in result.suggestions {
    exposed.has(it.exposed) and seeds.has(it.seed) and fields.has(it.field) and it.fits()
  }

  claim result.suggestions.all_distinct(it => (it.exposed.variety.id, it.field.zone.id))
  claim every seed in seeds { seed_taken(result.suggestions, seed.offer_id) <= seed.count }
  claim every field in fields { room_taken(result.suggestions, field.id) <= field.room }
  claim every it in exposed { result.mentions(it.variety.id) }
  claim every it in result.under_way { exposed.has(it) and it.zones.size >= 2 }
  claim every it in result.without_seed {
    every seed in seeds { seed.variety_id != it.variety.id }
  }

  claim every it in result.without_room {
    exposed.has(it) and it.is_shut_out(fields, result.suggestions)
  }

  moves = planner.suggest(Situation {
    needs: exposed.map(as_need),
    supplies: seeds.map(as_supply),
    spaces: fields.map(as_space),
  })

  suggestions = moves.map(move => Suggestion {
    exposed: exposed[move.need],
    seed: seeds[move.supply],
    field: fields[move.space],
    count: move.count,
  })

  prove every i in 0..seeds.size {
    seed_taken(suggestions, seeds[i].offer_id) == planner.seed_used(moves, i)
  }

  prove every i in 0..fields.size {
    room_taken(suggestions, fields[i].id) == planner.room_used(moves, i)
  }

  spec made = suggestions
  var found = Advice { suggestions }
  for i, one in exposed {
    invariant identical(found.suggestions, made)
    invariant every it in exposed[..i] { found.mentions(it.variety.id) }
    invariant every it in found.without_room { exposed.has(it) and it.is_shut_out(fields, made) }

    if moves.any(move => move.need == i) { continue }
    if one.zones.size >= 2 {
      found.under_way.push(one)
    } else if seeds.any(seed => seed.variety_id == one.variety.id) {
      // None of its seed was used, so the planner can only have stopped for lack of room.
      prove every at in 0..seeds.size {
        if seeds[at].variety_id == one.variety.id {
          every move in moves { move.supply != at }
        }
      }

      prove every at in 0..fields.size {
        moves.count(move => move.space == at and move.need <= i) <= planner.room_used(moves, at)
      }

      prove one.is_shut_out(fields, made)
      found.without_room.push(one)
    } else {
      found.without_seed.push(one)
    }
  }

  found
}

fn exposed_varieties(db: State, viewer: Member, lands: [Land]) -> List<Exposed> {
  proved require land.are_the_communitys(lands, db)
  claim are_all_exposed(result, db)

  // Those that one more zone would protect come before those that need two.
  claim every i in 1..result.size {
    if result[i - 1].zones.is_empty() { result[i].zones.is_empty() }
  }

  planted = land.plots(lands)
  expected = planted + on_the_way.plots(db, viewer, lands)
  ours = lands.filter(it => it.family_id == viewer.id)
  var found = List<Exposed>()
  catalog = varieties.all(db)
  for at, variety in catalog {
    invariant every it in found { it.is_as_saved(db) }
    invariant every it in found {
      any done in catalog[..at] { done.id == it.variety.id }
    }

    invariant every done in catalog[..at] {
      facts.is_protected(db, done.id) or any it in found { it.variety.id == done.id }
    }

    invariant found.all_distinct(it => it.variety.id)

    proof land.plots_match_the_rows(planted, lands, db, variety.id)
    prove every zone_id: Text {
      protection.grows_in(expected, variety.id, zone_id)
        == (facts.is_in_zone(db, variety.id, zone_id)
          or facts.is_on_its_way(db, variety.id, zone_id))
    }

    if protection.standing_of(planted, variety.id) is :protected { continue }
    found.push(Exposed {
      variety,
      zones: zones_with(db, viewer, expected, variety.id),
      we_grow_it: ours.any(it => it.field.plantings.has(variety.id)),
    })
  }

  prove are_all_exposed(found, db)
  found.sorted_by(it => it.zones.is_empty())
}

fn zones_with(db: State, viewer: Member, plots: [protection.Plot], variety_id: Str) -> List<Zone> {
  claim result.all_distinct(it => it.id)
  claim every id: Text {
    (any it in result { it.id == id })
      == (db.zones.row(id) is not none and protection.grows_in(plots, variety_id, id))
  }

  protection.zones_of(plots, variety_id).filter_map(id => zones.with_id(db, viewer, id))
}

fn as_need(exposed: Exposed) -> Need {
  Need {
    variety_id: exposed.variety.id,
    zone_ids: exposed.zones.map(it => copy it.id),
    threats: exposed.zones.map(it => it.details.threat),
  }
}

fn as_supply(seed: FreeSeed) -> Supply {
  Supply { family_id: seed.family.id, variety_id: seed.variety_id, free: seed.count }
}

fn as_space(field: OpenField) -> Space {
  Space {
    family_id: field.family.id,
    zone_id: field.zone.id,
    threat: field.zone.details.threat,
    room: field.room,
  }
}

// ## What the claims mean

// This season's seed of a variety that isn't protected, or about to be, goes to a zone that lacks
// it, and to a field that has had no loss.
spec fn Suggestion.helps(self, db: State) -> Bool {
  variety_id = @exposed.variety.id
  facts.offer(db, @seed.offer_id)?.variety_id == variety_id
    and facts.is_on_offer(db, @seed.offer_id)
    and db.placements.row(@field.id) == @field.zone.id
    and not facts.has_a_loss(db, @field.id)
    and not facts.is_expected_in(db, variety_id, @field.zone.id)
    and not facts.is_protected(db, variety_id)
    and not facts.is_expected_in_two_zones(db, variety_id)
    and 1 <= @count <= 10
}

// The part of that which a suggestion shows by itself.
spec fn Suggestion.fits(self) -> Bool {
  @seed.variety_id == @exposed.variety.id
    and (every zone in @exposed.zones { zone.id != @field.zone.id })
    and @exposed.zones.size < 2
    and 1 <= @count <= 10
}

spec fn can_all_be_followed(suggestions: [Suggestion], db: State) -> Bool {
  (every id: Text { seed_taken(suggestions, id) <= facts.free_seed(db, id) })
    and (every id: Text { room_taken(suggestions, id) <= facts.free_room(db, id) })
    and suggestions.all_distinct(it => (it.exposed.variety.id, it.field.zone.id))
}

spec fn seed_taken(suggestions: [Suggestion], offer_id: Str) -> Int {
  suggestions.sum(it => if it.seed.offer_id == offer_id { it.count } else { 0 })
}

spec fn room_taken(suggestions: [Suggestion], field_id: Str) -> Int {
  suggestions.sum(it => if it.field.id == field_id { it.count } else { 0 })
}

spec fn Advice.suggests(self, variety_id: Str) -> Bool {
  any it in @suggestions { it.exposed.variety.id == variety_id }
}

spec fn Advice.mentions(self, variety_id: Str) -> Bool {
  @suggests(variety_id)
    or any it in @under_way + @without_seed + @without_room { it.variety.id == variety_id }
}

spec fn Advice.has_true_reasons(self, db: State) -> Bool {
  (every it in @under_way { facts.is_expected_in_two_zones(db, it.variety.id) })
    and (every it in @without_seed { has_no_free_seed(db, it.variety.id) })
    and every it in @without_room { leave_no_room(@suggestions, db, it.variety.id) }
}

spec fn has_no_free_seed(db: State, variety_id: Str) -> Bool {
  every id: Text {
    facts.offer(db, id)?.variety_id != variety_id or facts.free_seed(db, id) == 0
  }
}

spec fn leave_no_room(suggestions: [Suggestion], db: State, variety_id: Str) -> Bool {
  every id: Text {
    if facts.has_zone(db, id) and db.placements.row(id) is some(zone_id) {
      facts.is_expected_in(db, variety_id, zone_id)
        or facts.has_a_loss(db, id)
        or room_taken(suggestions, id) == facts.free_room(db, id)
    }
  }
}

// These three don't ask what counts as on its way, so they'd catch a slip in that.
spec fn needs_seed_that_is_free(db: State, variety_id: Str) -> Bool {
  db.varieties.row(variety_id) is not none
    and not facts.is_protected(db, variety_id)
    and not has_no_free_seed(db, variety_id)
}

spec fn awaits_only_lapsed_seed(db: State, variety_id: Str) -> Bool {
  every id: Text {
    if facts.handover(db, id) is some(it) and it.variety_id == variety_id and it.stage.is_open() {
      it.stage is :asked and not facts.is_on_offer(db, it.offer_id)
    }
  }
}

spec fn fill_every_other_zone(suggestions: [Suggestion], db: State, variety_id: Str) -> Bool {
  every id: Text {
    if facts.has_zone(db, id) and db.placements.row(id) is some(zone_id) {
      facts.is_in_zone(db, variety_id, zone_id)
        or facts.has_a_loss(db, id)
        or room_taken(suggestions, id) == facts.free_room(db, id)
    }
  }
}

spec fn Exposed.is_shut_out(self, fields: [OpenField], suggestions: [Suggestion]) -> Bool {
  every field in fields {
    (any zone in @zones { zone.id == field.zone.id })
      or room_taken(suggestions, field.id) == field.room
  }
}

// Whether these are the catalog's varieties that aren't protected, once each.
spec fn are_all_exposed(exposed: [Exposed], db: State) -> Bool {
  (every it in exposed { it.is_as_saved(db) })
    and (every id: Text {
      db.varieties.row(id) is none
        or facts.is_protected(db, id)
        or any it in exposed { it.variety.id == id }
    })
    and exposed.all_distinct(it => it.variety.id)
}

spec fn Exposed.is_as_saved(self, db: State) -> Bool {
  not facts.is_protected(db, @variety.id) and @zones.all_distinct(it => it.id) and every id: Text {
    (any it in @zones { it.id == id }) == facts.is_expected_in(db, @variety.id, id)
  }
}

proof fn two_zones_are_expected(exposed: Exposed, db: State) {
  require exposed.is_as_saved(db), exposed.zones.size >= 2
  claim facts.is_expected_in_two_zones(db, exposed.variety.id)

  prove facts.is_expected_in(db, exposed.variety.id, exposed.zones[0].id)
  prove facts.is_expected_in(db, exposed.variety.id, exposed.zones[1].id)
}
