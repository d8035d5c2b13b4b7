// Matches the varieties that need another zone with spare seed, and with fields that have room.
//
// 1. Each variety in turn is given a single seed potato in each new zone that it needs. Its fields
//    are chosen by a forecast of how full the earlier varieties will make them.
// 2. Those single seed potatoes then grow into handfuls, one at a time and in turns. So where room
//    is short, one variety's handful doesn't shut another out, though a later one can cut it short.
import ../share/zone { Threat }

const handful = 10
const zones_wanted = 2

// The zones that a variety is in, or is on its way to, and their main threats.
pub data Need { variety_id: Text, zone_ids: List<Text>, threats: List<Threat> }

pub data Supply { family_id: Text, variety_id: Text, free: Size }
pub data Space { family_id: Text, zone_id: Text, threat: Threat, room: Size }

// Where there isn't enough for every need, the earlier ones are served.
pub data Situation { needs: List<Need>, supplies: List<Supply>, spaces: List<Space> }

// `need`, `supply` and `space` are positions in the Situation's lists.
pub data Move { need: Size, supply: Size, space: Size, count: Int }

pub fn suggest(given: Situation) -> List<Move> {
  // Each move takes seed of the right variety to a zone that doesn't have it.
  claim every move in result { given.is_helped_by(move) }

  // They can all be followed together, since no seed and no room is counted twice.
  claim every i in 0..given.supplies.size { seed_used(result, i) <= given.supplies[i].free }
  claim every i in 0..given.spaces.size { room_used(result, i) <= given.spaces[i].room }

  // No variety is sent to one zone twice, or to more zones than it needs.
  claim given.spreads_out(result)
  claim every move in result { given.zone_count(result, move.need) <= 2 }

  // A variety gets its two zones, unless there's nothing left for it when its turn comes.
  claim every need in 0..given.needs.size { given.is_served(result, need) }

  // Each move is for 10 seed potatoes, or for fewer if its seed or its room is all used.
  claim every move in result { given.is_filled_to(result, move, 10) }

  var plan = Plan {
    given,
    seed_left: given.supplies.map(supply => supply.free),
    room_left: given.spaces.map(space => space.room),
  }

  var forecasts = plan.forecast()
  for need in 0..given.needs.size {
    invariant identical(plan.given, given)

    move_count = plan.moves.size
    plan.serve(need, forecasts)
    if plan.moves.size > move_count { forecasts = plan.forecast() }
  }

  plan.filled().moves
}

// ## What the claims mean

spec fn Situation.is_helped_by(self, move: Move) -> Bool {
  @needs.get(move.need) is some(need)
    and @supplies.get(move.supply) is some(supply)
    and @spaces.get(move.space) is some(space)
    and supply.variety_id == need.variety_id
    and not need.zone_ids.has(space.zone_id)
    and move.count >= 1
}

pub spec fn seed_used(moves: [Move], supply: Int) -> Int {
  moves.sum(move => if move.supply == supply { move.count } else { 0 })
}

pub spec fn room_used(moves: [Move], space: Int) -> Int {
  moves.sum(move => if move.space == space { move.count } else { 0 })
}

spec fn Situation.is_filled_to(self, moves: [Move], move: Move, wanted: Int) -> Bool {
  move.count == wanted or (move.count < wanted and @has_run_out(moves, move))
}

spec fn Situation.has_run_out(self, moves: [Move], move: Move) -> Bool {
  seed_used(moves, move.supply) == @supplies[move.supply].free
    or room_used(moves, move.space) == @spaces[move.space].room
}

spec fn Situation.zone_of(self, move: Move) -> Text? { @spaces.get(move.space)?.zone_id }

spec fn Situation.spreads_out(self, moves: [Move]) -> Bool {
  every i in 0..moves.size {
    every j in 0..i {
      moves[i].need != moves[j].need or @zone_of(moves[i]) != @zone_of(moves[j])
    }
  }
}

// How many zones a variety will be in, once these moves are made.
spec fn Situation.zone_count(self, moves: [Move], need: Int) -> Int {
  @needs[need].zone_ids.size + moves.count(move => move.need == need)
}

spec fn Situation.is_served(self, moves: [Move], need: Int) -> Bool {
  @zone_count(moves, need) >= 2 or @lacks_seed(moves, need) or @lacks_room(moves, need)
}

// These two count each move as a single seed potato, and leave out the moves for later needs. So
// neither another variety's handful nor a later variety is a reason to go without.
spec fn Situation.lacks_seed(self, moves: [Move], need: Int) -> Bool {
  every i in 0..@supplies.size {
    @supplies[i].variety_id != @needs[need].variety_id
      or moves.count(move => move.supply == i and move.need <= need) == @supplies[i].free
  }
}

spec fn Situation.lacks_room(self, moves: [Move], need: Int) -> Bool {
  every i in 0..@spaces.size {
    @reaches(moves, need, @spaces[i].zone_id)
      or moves.count(move => move.space == i and move.need <= need) == @spaces[i].room
  }
}

spec fn Situation.reaches(self, moves: [Move], need: Int, zone_id: Str) -> Bool {
  @needs[need].zone_ids.has(zone_id)
    or any move in moves { move.need == need and @zone_of(move) == zone_id }
}

// ## Making the plan

// `seed_left` and `room_left` are what the moves leave of each supply and each space.
type Plan {
  given: read Situation,
  seed_left: List<Size>,
  room_left: List<Size>,
  moves: List<Move> = [],
}
  claim @seed_left.size == @given.supplies.size and @room_left.size == @given.spaces.size
  claim every move in @moves { @given.is_helped_by(move) }
  claim every i in 0..@seed_left.size {
    @seed_left[i] + seed_used(@moves, i) == @given.supplies[i].free
  }
  claim every i in 0..@room_left.size {
    @room_left[i] + room_used(@moves, i) == @given.spaces[i].room
  }
  claim @given.spreads_out(@moves)
  claim every move in @moves { @given.zone_count(@moves, move.need) <= 2 }

fn Plan.serve(edit self, need: Size, forecasts: [Forecast]) {
  proved require need < @given.needs.size
  proved require every move in @moves { move.need < need and move.count == 1 }
  proved require every earlier in 0..need { @given.is_served(@moves, earlier) }
  claim identical(@given, old @given)
  claim every move in @moves { move.need <= need and move.count == 1 }
  claim every earlier in 0..need { @given.is_served(@moves, earlier) }
  claim @given.is_served(@moves, need)

  var reached = copy @given.needs[need]
  while reached.zone_ids.size < zones_wanted {
    invariant identical(@given, old @given)
    invariant reached.variety_id == @given.needs[need].variety_id
    invariant every move in @moves { move.need <= need and move.count == 1 }
    invariant every earlier in 0..need { @given.is_served(@moves, earlier) }
    invariant reached.zone_ids.size == @given.zone_count(@moves, need)
    invariant every zone: Text {
      reached.zone_ids.has(zone) == @given.reaches(@moves, need, zone)
    }

    supply = @largest_supply(reached.variety_id) else return
    space = @best_space(reached, @given.supplies[supply].family_id, forecasts) else return
    @add(Move { need, supply, space, count: 1 })
    reached.zone_ids.push(@given.spaces[space].zone_id)
    reached.threats.push(@given.spaces[space].threat)
  }
}

// The supply of this variety that has the most seed left, or the first of those that tie.
fn Plan.largest_supply(self, variety_id: Str) -> Size? {
  claim if result is some(i) {
    i < @seed_left.size and @given.supplies[i].variety_id == variety_id
  }

  claim if result is none {
    every i in 0..@seed_left.size {
      @seed_left[i] == 0 or @given.supplies[i].variety_id != variety_id
    }
  }

  var best: Size? = none
  for i, supply in @given.supplies {
    if supply.variety_id != variety_id or @seed_left[i] == 0 { continue }
    if best is not some(other) or @seed_left[i] > @seed_left[other] { best = i }
  }

  best
}

// Of the spaces that have room left in a new zone, the one with the most merit.
fn Plan.best_space(self, need: Need, giver_id: Str, forecasts: [Forecast]) -> Size? {
  claim if result is some(i) {
    i < @room_left.size and not need.zone_ids.has(@given.spaces[i].zone_id)
  }

  claim if result is none {
    every i in 0..@room_left.size {
      @room_left[i] == 0 or need.zone_ids.has(@given.spaces[i].zone_id)
    }
  }

  var best: Size? = none, best_merit: Merit? = none
  for i, space in @given.spaces {
    invariant (best is none) == (best_merit is none)

    if @room_left[i] == 0 or need.zone_ids.has(space.zone_id) { continue }
    merit = merit_of(space, forecasts[i], need, giver_id)
    if best_merit is some(other) and merit <= other { continue }
    best = i
    best_merit = merit
  }

  best
}

// Higher is better, and each part only breaks a tie in those before it.
type Merit = (Int, Int, Bool, Bool, Int)

fn merit_of(space: Space, forecast: Forecast, need: Need, giver_id: Str) -> Merit {
  (
    min(forecast.spare_room, handful),
    -forecast.shortfall,  // Of two fields that will be full, the less crowded is shared.
    not need.threats.has(space.threat),  // One bad year can hit two frost zones.
    space.family_id == giver_id,  // The giver's own field needs no handover.
    forecast.spare_room,
  )
}

// How a space would stand if the moves so far grew into handfuls. If it would be full, `shortfall`
// is how many seed potatoes its moves would lack of a handful each, and otherwise it's 0.
data Forecast { spare_room: Int, shortfall: Int = 0 }

// `room_left` can't tell how full a space will be, since each move holds just one place until the
// end. Nor can counting 10 for each move, since its seed may run out first. So this fills a copy.
fn Plan.forecast(self) -> List<Forecast> {
  proved require every move in @moves { move.count == 1 }

  filled = @filled()
  var forecasts = filled.room_left.map(room => Forecast { spare_room: room })
  for move in filled.moves {
    edit forecast = forecasts[move.space]
    if forecast.spare_room == 0 { forecast.shortfall += handful - move.count }
  }

  forecasts
}

fn Plan.add(edit self, move: Move) {
  proved require @given.is_helped_by(move)
  proved require not @given.reaches(@moves, move.need, @given.spaces[move.space].zone_id)
  proved require @given.zone_count(@moves, move.need) < 2
  claim identical(@given, old @given) and @moves == old @moves + [move]

  @seed_left[move.supply] -= move.count
  @room_left[move.space] -= move.count
  @moves.push(move)
}

// The plan once its single seed potatoes have grown into handfuls.
fn Plan.filled(self) -> Plan {
  proved require every move in @moves { move.count == 1 }
  claim identical(result.given, @given)
  claim every move in result.moves { @given.is_filled_to(result.moves, move, 10) }
  claim every need in 0..@given.needs.size {
    if @given.is_served(@moves, need) { @given.is_served(result.moves, need) }
  }

  var plan = copy self
  for round in 1..handful {
    for at in 0..plan.moves.size {
      invariant identical(plan.given, @given)
      invariant every need in 0..@given.needs.size {
        if @given.is_served(@moves, need) { @given.is_served(plan.moves, need) }
      }

      invariant every i, move in plan.moves {
        @given.is_filled_to(plan.moves, move, if i < at { round + 1 } else { round })
      }

      plan.top_up(at)
    }
  }

  plan
}

fn Plan.top_up(edit self, at: Size) {
  proved require at < @moves.size
  claim identical(@given, old @given) and @moves.size == old @moves.size
  claim every need in 0..@given.needs.size {
    if @given.is_served(old @moves, need) { @given.is_served(@moves, need) }
  }

  claim every i in 0..@moves.size {
    every count: Int {
      if @given.is_filled_to(old @moves, (old @moves)[i], count) {
        @given.is_filled_to(@moves, @moves[i], if i == at { count + 1 } else { count })
      }
    }
  }

  Move { supply, space, .. } = @moves[at]
  if @seed_left[supply] == 0 or @room_left[space] == 0 { return }
  @seed_left[supply] -= 1
  @room_left[space] -= 1
  @moves[at].count += 1
}
