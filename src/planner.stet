// Matches the varieties that need another zone with spare seed, and with fields that have room.
//
// It first gives each variety a single seed potato in a new zone, and only then adds more, in
// turns. So where room is short, one variety's handful doesn't shut another out.
import ../share/zone { Threat }

const handful = 10
const zones_wanted = 2

// The zones that a variety is in, or is on its way to, and their main threats.
pub data Need { variety_id: Text, zone_ids: List<Text>, threats: List<Threat> }

pub data Supply { family_id: Text, variety_id: Text, free: Size }
pub data Space { family_id: Text, zone_id: Text, threat: Threat, room: Size }

// Where there isn't enough for every need, the earlier ones are served.
pub data Situation { needs: List<Need>, supplies: List<Supply>, spaces: List<Space> }

// `need`, `supply` and `space` are positions in the Situation's lists.
pub data Move { need: Size, supply: Size, space: Size, count: Int }

pub fn suggest(given: Situation) -> List<Move> {
  // Each move takes seed of the right variety to a zone that doesn't have it.
  claim every move in result { given.is_helped_by(move) }

  // They can all be followed together, since no seed and no room is counted twice.
  claim every i in 0..given.supplies.size { seed_used(result, i) <= given.supplies[i].free }
  claim every i in 0..given.spaces.size { room_used(result, i) <= given.spaces[i].room }

  var plan = Plan {
    given,
    seed_left: given.supplies.map(supply => supply.free),
    room_left: given.spaces.map(space => space.room),
    move_counts: List.filled(given.spaces.size, 0),
  }

  for need in 0..given.needs.size { plan.serve(need) }
  for _ in 1..handful {
    for i in 0..plan.moves.size { plan.top_up(i) }
  }

  plan.moves
}

spec fn Situation.is_helped_by(self, move: Move) -> Bool {
  @needs.get(move.need) is some(need)
    and @supplies.get(move.supply) is some(supply)
    and @spaces.get(move.space) is some(space)
    and supply.variety_id == need.variety_id
    and not need.zone_ids.has(space.zone_id)
    and move.count >= 1
}

spec fn seed_used(moves: [Move], supply: Int) -> Int {
  moves.sum(move => if move.supply == supply { move.count } else { 0 })
}

spec fn room_used(moves: [Move], space: Int) -> Int {
  moves.sum(move => if move.space == space { move.count } else { 0 })
}

// `move_counts` says how many of the moves go to each space.
type Plan {
  given: Situation,
  seed_left: List<Size>,
  room_left: List<Size>,
  move_counts: List<Int>,
  moves: List<Move> = [],
}
  claim @seed_left.size == @given.supplies.size and @room_left.size == @given.spaces.size
  claim every move in @moves { @given.is_helped_by(move) }
  claim every i in 0..@seed_left.size {
    @seed_left[i] + seed_used(@moves, i) == @given.supplies[i].free
  }
  claim every i in 0..@room_left.size {
    @room_left[i] + room_used(@moves, i) == @given.spaces[i].room
  }

fn Plan.serve(edit self, need: Size) {
  var reached = copy @given.needs[need]
  while reached.zone_ids.size < zones_wanted {
    supply = @best_supply(reached.variety_id) else return
    space = @best_space(reached, @given.supplies[supply].family_id) else return
    @add(Move { need, supply, space, count: 1 })
    reached.zone_ids.push(@given.spaces[space].zone_id)
    reached.threats.push(@given.spaces[space].threat)
  }
}

fn Plan.best_supply(self, variety_id: Str) -> Size? {
  var best: Size? = none
  for i, supply in @given.supplies {
    if @seed_left[i] == 0 or supply.variety_id != variety_id { continue }
    if best is not some(other) or @seed_left[i] > @seed_left[other] { best = i }
  }

  best
}

fn Plan.best_space(self, need: Need, giver_id: Str) -> Size? {
  var best: Size? = none
  for i, space in @given.spaces {
    if @room_left[i] == 0 or need.zone_ids.has(space.zone_id) { continue }
    if best is not some(other) or @merit(i, need, giver_id) > @merit(other, need, giver_id) {
      best = i
    }
  }

  best
}

// Room for a whole handful matters most. A different threat comes next, since one bad year can hit
// two frost zones, and then the giver's own field, which needs no handover.
fn Plan.merit(self, at: Size, need: Need, giver_id: Str) -> (Int, Bool, Bool, Int) {
  space = @given.spaces[at]
  room = space.room - @move_counts[at] * handful
  (min(room, handful), not need.threats.has(space.threat), space.family_id == giver_id, room)
}

fn Plan.add(edit self, move: Move) {
  proved require @given.is_helped_by(move)

  @seed_left[move.supply] -= move.count
  @room_left[move.space] -= move.count
  @move_counts[move.space] += 1
  @moves.push(move)
}

fn Plan.top_up(edit self, at: Size) {
  Move { supply, space, .. } = @moves[at]
  if @seed_left[supply] == 0 or @room_left[space] == 0 { return }
  @seed_left[supply] -= 1
  @room_left[space] -= 1
  @moves[at].count += 1
}
