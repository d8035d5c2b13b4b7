fn only_in_puna(variety_id: Str) -> Need {
  Need { variety_id, zone_ids: ["puna"], threats: [:frost] }
}

fn from_quispe(variety_id: Str, free: Size) -> Supply {
  Supply { family_id: "quispe", variety_id, free }
}

fn field_in(
  zone_id: Str,
  room: Size,
  threat: Threat = :blight,
  family_id: Str = "mamani",
) -> Space {
  Space { family_id, zone_id, threat, room }
}

// Where the seed for one variety goes, as positions in `spaces`.
fn chosen(spaces: List<Space>) -> List<Size> {
  given = Situation { needs: [only_in_puna("ruki")], supplies: [from_quispe("ruki", 30)], spaces }
  suggest(given).map(move => move.space)
}

test "the best field has room for a handful, then another threat, then the seed's own family" {
  expect chosen([field_in("puna", 500), field_in("valley", 0)]).is_empty()
  expect chosen([field_in("valley", 9), field_in("ridge", 10, :frost)]) == [1]
  expect chosen([field_in("ridge", 99, :frost, "quispe"), field_in("valley", 10)]) == [1]
  expect chosen([field_in("valley", 99), field_in("valley", 10, :blight, "quispe")]) == [1]
  expect chosen([field_in("valley", 20), field_in("valley", 30)]) == [1]
}

test "short room is shared between the varieties" {
  ids = ["a", "b", "c"]
  given = Situation {
    needs: ids.map(id => only_in_puna(id)),
    supplies: [from_quispe("a", 50), from_quispe("b", 2), from_quispe("c", 50)],
    spaces: [field_in("valley", 12)],
  }

  expect suggest(given).map(move => move.count) == [5, 2, 5]
}

test "an offer that's split between two zones takes only its share of each field" {
  given = Situation {
    needs: [Need { variety_id: "a", zone_ids: [], threats: [] }, only_in_puna("b")],
    supplies: [from_quispe("a", 12), from_quispe("b", 50)],
    spaces: [field_in("puna", 99), field_in("valley", 16), field_in("valley", 9)],
  }

  expect suggest(given).map(move => (Int(move.space), move.count)) == [(0, 6), (1, 6), (1, 10)]
}

type Few = Int where 0 <= it <= 3
type Amount = Int where 0 <= it <= 14

// This says in totals what `is_served` says place by place, so a slip in that would show here.
test "a variety is left short only if its seed, or the room in other zones, has run out" (
  homes: List<Few?>,
  offers: List<(Few, Amount)>,
  fields: List<(Few, Amount)>,
) {
  var given = Situation {
    needs: [],
    supplies: offers.map(((variety, free)) => from_quispe("{variety}", free)),
    spaces: fields.map(((zone_number, room)) => field_in("{zone_number}", room)),
  }

  for i, home in homes {
    zone_ids: List<Text> = if home is some(number) { ["{number}"] } else { [] }
    given.needs.push(Need { variety_id: "{i}", zone_ids, threats: [] })
  }

  moves = suggest(given)
  expect moves.all(move => move.count <= 10)
  for i, need in given.needs {
    own = moves.filter(move => move.need == i)
    reached = need.zone_ids + own.map(move => copy given.spaces[move.space].zone_id)
    expect Set.of(reached).size == reached.size <= 2

    offered = given.supplies.filter(it => it.variety_id == need.variety_id).sum(it => it.free)
    room = given.spaces.filter(it => not reached.has(it.zone_id)).sum(it => it.room)
    rivals = moves.count(move => not reached.has(given.spaces[move.space].zone_id))
    expect reached.size == 2 or offered == own.size or room == rivals
  }
}

type Room = Int where 0 <= it <= 30

data Kept { home: Few?, offers: List<Amount> }
data Plot { zone_number: Few, room: Room, threat: Threat, is_the_givers: Bool }

fn season_of(kept: [Kept], plots: [Plot]) -> Situation {
  var given = Situation {
    needs: [],
    supplies: [],
    spaces: plots.map(it => {
      family_id = if it.is_the_givers { "quispe" } else { "mamani" }
      field_in("{it.zone_number}", it.room, it.threat, family_id)
    }),
  }

  for i, Kept { home, offers } in kept {
    zone_ids: List<Text> = if home is some(number) { ["{number}"] } else { [] }
    given.needs.push(Need { variety_id: "{i}", threats: zone_ids.map(_ => Threat.frost), zone_ids })
    given.supplies.append(offers.map(free => from_quispe("{i}", free)))
  }

  given
}

// What the earlier varieties put in a field is read from a plan that has only them.
test "no field is chosen over one that has more room for a handful, beside the earlier varieties" (
  kept: List<Kept>,
  plots: List<Plot>,
) {
  given = season_of(kept, plots)
  moves = suggest(given)
  for turn, need in given.needs {
    var left = given.spaces.map(it => Int(it.room))
    for move in suggest(Situation { ..given, needs: given.needs[..turn] }) {
      left[move.space] -= move.count
    }

    var reached = copy need.zone_ids
    for move in moves.filter(it => it.need == turn) {
      for i, space in given.spaces {
        expect reached.has(space.zone_id) or left[move.space] >= min(left[i], 10)
      }

      reached.push(given.spaces[move.space].zone_id)
    }
  }
}
