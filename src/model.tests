// Sends generated calls to the real server, beside a plain model that's written from NOTES.md. The
// proofs would all hold of a server that refused everything, so the model says which calls work.
import calls { Edit, Seen }
import server/scenarios { Reply, TestClient, anonymous }
import ../share/potato { VarietyCount }
import ../share/stage { Side, Stage }
import ../share/standing { Mark, Standing }
import ./account { signed_in }
import ./farm
import ./handovers { Progress }
import ./inbox { Inbox }
import ./main { play }
import ./people { invited }
import ./replanting
import ./roles { Role }
import ./seasons
import ./seed { Offering }
import ./seed_back
import ./suggestions
import ./village
import ./zones { Placement }
import ./varieties

// Everything goes by its position, and there's little of each, so that calls often meet.
type FamilyNumber = Int where 0 <= it < 3
type ZoneNumber = Int where 0 <= it < 3
type FieldNumber = Int where 0 <= it < 5
type VarietyNumber = Int where 0 <= it < 4
type Amount = Int where 1 <= it <= 8

// An offer, a request or a planting is picked by the remainder of its u8. The u8 of `from_harvest`
// has a bit for each variety that's unticked.
type Action =
  | plant(FieldNumber, VarietyNumber, Amount)
  | offer(FamilyNumber, VarietyNumber, Amount)
  | offer_again(u8, FamilyNumber, Amount)
  | clear_lapsed(FamilyNumber)
  | get_seed(u8, FieldNumber, Amount)
  | step(u8, Side, Stage)
  | advance(u8)
  | place(FieldNumber, ZoneNumber?)
  | close_season
  | replan(FieldNumber, Bool)
  | leave_or_return(FamilyNumber)
  | lose(FieldNumber, u8?)
  | from_harvest(to: FieldNumber, from: FieldNumber, unticked: u8, count: Amount)

type Actions = List<Action> where it.size <= 24

data Family { client: TestClient, id: Text, is_here: Bool = true }

data Field {
  id: Text,
  family: Int,
  capacity: Int,
  zone: Int? = none,
  is_current: Bool = true,
  counts: List<Int> = [0, 0, 0, 0],  // by variety
  lost: List<Bool> = [false, false, false, false],
  harvested: List<Int> = [0, 0, 0, 0],
  lost_last_season: List<Bool> = [false, false, false, false],
}

// One that's used up or cleared stays in the list, with no seed.
data Offer {
  id: Text,
  family: Int,
  variety: Int,
  spare: Int,
  season: Int,
  has_lapsed: Bool = false,
}

data Request { id: Text, offer: Int, field: Int, count: Int, stage: Stage = :asked }

data Model {
  admin: TestClient,
  families: List<Family>,
  zone_ids: List<Text>,
  variety_ids: List<Text>,
  fields: List<Field> = [],
  offers: List<Offer> = [],
  requests: List<Request> = [],
  season: Int = 0,
  record: List<Standing?> = [none, none, none, none],  // What visitors see, by variety.
}

test "the server agrees with a plain model, and its suggestions can then all be followed" (
  actions: Actions,
  has_harvest: Bool,
) with scenarios {
  set_time_limit(10m)
  play(() => {
    var model = started()
    if has_harvest { model.lose_and_harvest() }
    for action in actions {
      model.act(action)
      model.compare()
    }

    model.follow_suggestions()
    model.compare()
  })
}

test "seed that replants a field's last loss opens it to suggestions" with scenarios {
  play(() => {
    var model = started()
    model.lose_and_harvest()
    model.lose(2, none)
    expect model.get_seed(1, 2, 1)
    expect model.admin.send(Server.suggestions.advice()).suggestions.is_empty()
    model.follow_suggestions()
    suggested = model.admin.send(Server.suggestions.advice()).suggestions
    expect suggested.map(it => "{it.exposed.variety.name} for {it.field.name}")
      == ["Variety 2 for Field 2"]
  })
}

test "the advice doesn't rely on a request whose seed has lapsed" with scenarios {
  play(() => {
    var model = started()
    expect model.get_seed(0, 2, 2)
    model.close_season()
    for field in 0..5 { model.replan(field, true) }
    if each(false, true) { model.offer(0, 0, 8) }
    model.follow_suggestions()
  })
}

// Two varieties are in one zone and two in none, and one request is at each open stage.
fn started() -> Model {
  admin = signed_in("admin")
  var model = Model {
    families: ["Quispe", "Mamani", "Huaman"].map(name => {
      (client, id) = invited(name)
      Family { client, id }
    }),
    zone_ids: List.filled_by(3, i => village.add_zone(admin, "Zone {i}")),
    variety_ids: List.filled_by(4, i => village.add_variety(admin, "Variety {i}")),
    admin,
  }

  for i, capacity in [12, 9, 16, 5, 8] {
    id = village.add_field(model.families[i % 3].client, "Field {i}", capacity)
    model.fields.push(Field { id, family: i % 3, capacity })
    model.place(i, i / 2)
  }

  model.plant(0, 0, 6)
  model.plant(2, 1, 6)
  for variety in 0..4 { model.offer(variety % 3, variety, 8) }
  expect model.get_seed(0, 1, 3) and model.get_seed(2, 4, 2) and model.advance(1)
  model
}

// Few generated runs get this far by themselves.
fn Model.lose_and_harvest(edit self) {
  @plant(0, 1, 2)
  @plant(3, 2, 3)
  @plant(1, 2, 2)
  @lose(3, none)
  @close_season()
  @replan(2, true)
  @offer(1, 1, 8)
  @offer_again(2, 2, 8)
}

// ## What the model works out

fn Model.room(self, field: Int) -> Int {
  coming = @requests.filter(it => it.field == field and it.stage is :asked | :given)
  @fields[field].capacity - @fields[field].counts.sum() - coming.sum(it => it.count)
}

fn Model.asked_of(self, offer: Int) -> Int {
  @requests.filter(it => it.offer == offer and it.stage is :asked).sum(it => it.count)
}

fn Model.offers_of(self, family: Int, have_lapsed: Bool) -> List<(Text, Int)> {
  @offers
    .filter(it => it.family == family and it.spare > 0 and it.has_lapsed == have_lapsed)
    .map(it => (copy it.id, it.spare))
    .sorted()
}

fn Model.free_seed(self, variety: Int) -> List<(Text, Int)> {
  var free = List<(Text, Int)>()
  for at, offer in @offers {
    if offer.variety != variety or offer.has_lapsed or not @families[offer.family].is_here {
      continue
    }

    if offer.spare > @asked_of(at) { free.push((copy offer.id, offer.spare - @asked_of(at))) }
  }

  free.sorted()
}

fn Model.is_farmed(self, field: Field) -> Bool {
  field.is_current and @families[field.family].is_here
}

fn Model.standing_of(self, variety: Int, without_field: Str? = none) -> Standing {
  growing =
    @fields.filter(it => @is_farmed(it) and it.counts[variety] > 0 and without_field != it.id)
  if growing.is_empty() { return :unplanted }
  match Set.of(growing.filter_map(it => it.zone)).size {
    0 => :unplaced
    1 => :one_zone
    else => :protected
  }
}

fn Model.standings(self) -> List<Standing?> {
  List.filled_by(4, variety => some(@standing_of(variety)))
}

fn Model.harvesters(self, variety: Int) -> Set<Text> {
  yielding = @fields.filter(it => @families[it.family].is_here and it.harvested[variety] > 0)
  Set.of(yielding.map(it => copy @families[it.family].id))
}

fn Model.mark_of(self, variety: Int) -> Mark? {
  if @standing_of(variety) is not :unplanted { return none }
  if @fields.any(it => @is_farmed(it) and it.lost[variety]) { return :lost }
  if @harvesters(variety).is_empty() { none } else { :not_replanted }
}

fn Model.ids_where(self, is_wanted: fn(Int) -> Bool) -> List<Text> {
  [0, 1, 2, 3].filter(it => is_wanted(it)).map(it => copy @variety_ids[it])
}

fn Model.compare_harvest(self, number: Int) {
  client = @families[number].client
  own = @fields.filter(it => it.family == number)
  planned = own.filter(it => it.is_current)
  real = client.send(Server.replanting.harvest())
  expect real.sources.map(it => (copy it.id, it.crops.map(crop => Int(crop.count))))
    == own
      .filter(it => it.harvested.sum() > 0)
      .map(it => (copy it.id, it.harvested.filter(count => count > 0)))
  for source in real.sources {
    for crop in source.crops {
      expect crop.standing == @standing_of(@variety_ids.find(crop.variety.id) else panic("unknown"))
    }
  }

  waiting = @ids_where(variety => {
    own.any(it => it.harvested[variety] > 0)
      and planned.all(it => it.counts[variety] == 0 and not it.lost[variety])
  })

  expect real.waiting.map(it => copy it.variety.id).sorted() == waiting

  missed = client.send(Server.seed_back.list()).missed
  expect missed.map(it => copy it.variety.id) == @ids_where(variety => {
    own.any(it => it.lost_last_season[variety])
      and own.all(it => it.harvested[variety] == 0)
      and planned.all(it => it.counts[variety] == 0)
  })

  for it in missed {
    variety = @variety_ids.find(it.variety.id) else panic("no such variety")
    expect Set.of(it.harvesters.map(family => copy family.id)) == @harvesters(variety)
    expect it.seeds.map(seed => (copy seed.offer_id, Int(seed.count))).sorted()
      == @free_seed(variety)
  }
}

fn Model.compare(self) {
  listed = @admin.send(Server.varieties.list())
  expect listed.map(it => it.standing) == @standings()
  expect listed.map(it => it.mark) == List.filled_by(4, variety => @mark_of(variety))
  public = anonymous().send(Server.varieties.list())
  expect public.map(it => it.standing) == @record and public.all(it => it.mark is none)

  for number, family in @families {
    if not family.is_here {
      expect family.client.send(Server.varieties.list()).map(it => it.standing) == @record
      continue
    }

    @compare_harvest(number)
    shown = family.client.send(Server.farm.fields())
    for i, field in @fields {
      if field.family != number { continue }
      real = shown.first_where(it => it.id == field.id) else panic("a field is missing")
      counts = @variety_ids.map(
        id => Int(real.plantings.first_where(it => it.variety.id == id)?.count else 0)
      )
      expect (counts, real.room, real.is_current) == (copy field.counts, @room(i), field.is_current)
      expect real.lost.map(it => copy it.id) == @ids_where(variety => field.lost[variety])
      for planting in real.plantings {
        variety = @variety_ids.find(planting.variety.id) else panic("no such variety")
        expect planting.standing == @standing_of(variety)
          and planting.standing_without == @standing_of(variety, without_field: field.id)
      }
    }

    offered = family.client.send(Server.seed.offers()).map(it => (copy it.id, Int(it.spare)))
    expect offered.sorted() == @offers_of(number, have_lapsed: false)
    lapsed = family.client.send(Server.seed.offered_before()).map(it => copy it.offer)
    expect lapsed.map(it => (copy it.id, Int(it.spare))).sorted()
      == @offers_of(number, have_lapsed: true)

    Inbox { our_turn, their_turn, finished } = family.client.send(Server.inbox.requests())
    requested = (our_turn + their_turn + finished).map(it => copy it.progress)
    ours = @requests.filter(
      it => @offers[it.offer].family == number or @fields[it.field].family == number
    )
    expect requested.sorted_by(it => it.id)
      == ours.map(it => Progress { id: it.id, stage: it.stage })
  }
}

// ## Each call, on both the server and the model

// A refusal has to be the mutation's own, since a broken rule or a panic would be a 500.
fn is_accepted(reply: Reply, is_allowed: Bool) -> Bool {
  if is_allowed { expect 200 <= reply.status() < 300 } else { expect 400 <= reply.status() < 429 }
  is_allowed
}

fn Model.act(edit self, action: Action) {
  match action {
    :plant(field, variety, count) => @plant(field, variety, count)
    :offer(family, variety, spare) => @offer(family, variety, spare)
    :offer_again(pick, family, spare) => @offer_again(Int(pick) % @offers.size, family, spare)
    :clear_lapsed(family) => @clear_lapsed(family)
    :get_seed(pick, field, count) => _ = @get_seed(Int(pick) % @offers.size, field, count)
    :step(pick, side, to) => _ = @step(Int(pick) % @requests.size, side, to)
    :advance(pick) => _ = @advance(Int(pick) % @requests.size)
    :place(field, zone) => @place(field, zone)
    :close_season => @close_season()
    :replan(field, keeps_plantings) => @replan(field, keeps_plantings)
    :leave_or_return(family) => @leave_or_return(family)
    :lose(field, pick) => @lose(field, pick)
    :from_harvest(to, from, unticked, count) => @plant_from_harvest(to, from, unticked, count)
  }
}

fn Model.plant(edit self, at: Int, variety: Int, count: Int) {
  field = @fields[at]
  call = Server.farm.plant(field.id, @variety_ids[variety], count)
  is_allowed = @is_farmed(field) and field.counts[variety] == 0 and count <= @room(at)
  if is_accepted(@families[field.family].client.post_call(call), is_allowed) {
    @fields[at].add(variety, count)
  }
}

fn Field.add(edit self, variety: Int, count: Int) {
  @counts[variety] += count
  @lost[variety] = false
}

// With no pick, the whole field is lost.
fn Model.lose(edit self, at: Int, pick: u8?) {
  field = copy @fields[at]
  planted = [0, 1, 2, 3].filter(it => field.counts[it] > 0)
  if planted.is_empty() { return }
  dead: List<Int> = if pick is some(one) { [planted[Int(one) % planted.size]] } else { planted }
  client = @families[field.family].client
  var shown = dead.map(it => VarietyCount { variety_id: @variety_ids[it], count: field.counts[it] })
  call = Server.farm.report_loss(field.id, Seen.of(@season), shown)

  // It's first tried as if the last of them had been shown with another number.
  shown[dead.size - 1].count += 1
  stale = Server.farm.report_loss(field.id, Seen.of(@season), shown)
  _ = is_accepted(client.post_call(stale), false)
  if not is_accepted(client.post_call(call), @is_farmed(field)) { return }
  for variety in dead {
    @fields[at].counts[variety] = 0
    @fields[at].lost[variety] = true
  }
}

fn Model.plant_from_harvest(edit self, to: Int, from: Int, unticked: u8, count: Int) {
  (field, source) = (copy @fields[to], copy @fields[from])
  ticked = [0, 1, 2, 3].filter(it => source.harvested[it] > 0 and ((unticked >> it) & 1) == 0)
  room = @room(to) + if field.is_current { 0 } else { field.counts.sum() }
  is_allowed = @families[field.family].is_here
    and source.family == field.family
    and not ticked.is_empty()
    and ticked.size * count <= room
    and not (field.is_current and ticked.any(it => field.counts[it] > 0))
  chosen = ticked.map(it => VarietyCount { variety_id: @variety_ids[it], count })
  call = Server.replanting.plant(field.id, Seen.of(@season), source.id, chosen)
  if not is_accepted(@families[field.family].client.post_call(call), is_allowed) { return }
  if not field.is_current { @fields[to].counts.fill(0) }
  @fields[to].is_current = true
  for variety in ticked { @fields[to].add(variety, count) }
}

// If the family already offers that variety, this changes how much. A lapsed offer comes back.
fn Model.offer(edit self, family: Int, variety: Int, spare: Int) {
  Family { client, is_here, .. } = @families[family]
  if @offers.find_where(it => it.family == family and it.variety == variety and it.spare > 0)
      is some(at) {
    reply =
      client.post_call(Server.seed.change_spare(@offers[at].id, Edit.of(@offers[at].spare, spare)))
    is_allowed = is_here and spare >= @asked_of(at)
    if is_accepted(reply, is_allowed and not @offers[at].has_lapsed) { @offers[at].spare = spare }
    again = client.post_call(Server.seed.offer(@variety_ids[variety], spare))
    if is_accepted(again, is_allowed and @offers[at].has_lapsed) {
      @offers[at] = Offer { ..@offers[at], spare, season: @season, has_lapsed: false }
    }
  } else {
    reply = client.post_call(Server.seed.offer(@variety_ids[variety], spare))
    if is_accepted(reply, is_here) {
      @offers.push(Offer { id: reply.text_at(""), family, variety, spare, season: @season })
    }
  }
}

fn Model.offer_again(edit self, at: Int, family: Int, spare: Int) {
  offer = copy @offers[at]
  call = Server.seed.offer_again(offer.id, Edit.of(max(1, offer.spare), spare))
  is_theirs = offer.family == family and @families[family].is_here
  is_allowed = is_theirs and offer.has_lapsed and offer.spare > 0 and spare >= @asked_of(at)
  if is_accepted(@families[family].client.post_call(call), is_allowed) {
    @offers[at] = Offer { ..offer, spare, season: @season, has_lapsed: false }
  }
}

// This sends every offer that the family has ever had, and not just those that the page would.
fn Model.clear_lapsed(edit self, family: Int) {
  Family { client, is_here, .. } = @families[family]
  all = @offers
    .filter(it => it.family == family)
    .map(it => Offering { id: it.id, season: it.season })
  if not is_accepted(client.post_call(Server.seed.clear_lapsed(all)), is_here) { return }
  for at in 0..@offers.size {
    if @offers[at].family == family and @offers[at].has_lapsed and @asked_of(at) == 0 {
      @offers[at].spare = 0
    }
  }
}

fn Model.get_seed(edit self, from: Int, to: Int, count: Int) -> Bool {
  (offer, field) = (copy @offers[from], copy @fields[to])
  receiver = @families[field.family].client
  is_free = not offer.has_lapsed and count <= offer.spare - @asked_of(from)
  fits = @is_farmed(field) and is_free and count <= @room(to)
  if offer.family == field.family {
    planting = receiver.post_call(Server.handovers.plant_own_seed(offer.id, field.id, count))
    if not is_accepted(planting, fits and field.counts[offer.variety] == 0) { return false }
    @offers[from].spare -= count
    @fields[to].add(offer.variety, count)
    return true
  }

  is_repeat = @requests.any(it => it.offer == from and it.field == to and it.stage is :asked)
  asking = receiver.post_call(Server.handovers.ask(offer.id, field.id, count))
  if not is_accepted(asking, fits and @families[offer.family].is_here and not is_repeat) {
    return false
  }

  @requests.push(Request { id: asking.text_at(""), offer: from, field: to, count })
  true
}

fn Model.step(edit self, at: Int, side: Side, to: Stage) -> Bool {
  Request { id, offer, field, count, stage: from } = copy @requests[at]
  who = @families[if side is :giver { @offers[offer].family } else { @fields[field].family }]
  is_their_step = match (side, from, to) {
    (:giver, :asked, :given | :declined) | (:receiver, :asked | :given, :canceled) => true
    (:receiver, :given, :planted) => @fields[field].is_current
    else => false
  }

  reply = who.client.post_call(Server.handovers.step(Seen.of(Progress { id, stage: from }), to))
  if not is_accepted(reply, who.is_here and is_their_step) { return false }
  @requests[at].stage = to
  if to is :given { @offers[offer].spare -= count }
  if to is :planted { @fields[field].add(@offers[offer].variety, count) }
  true
}

// Takes a request's next step toward the field.
fn Model.advance(edit self, at: Int) -> Bool {
  if @requests[at].stage is :asked {
    @step(at, :giver, :given)
  } else {
    @step(at, :receiver, :planted)
  }
}

fn Model.place(edit self, at: Int, zone: Int?) {
  seen = Placement {
    field_id: @fields[at].id,
    zone_id: @fields[at].zone.map(i => copy @zone_ids[i]),
  }

  @admin.send(Server.zones.place([seen], zone.map(i => copy @zone_ids[i])))
  @fields[at].zone = zone
}

fn Model.close_season(edit self) {
  reply = @admin.post_call(Server.seasons.close(Seen.of(@season), "Season {@season}"))
  has_news = @fields.any(it => @is_farmed(it) and (it.counts.sum() > 0 or it.lost.has(true)))
  if not is_accepted(reply, has_news) { return }
  @season += 1
  @record = @standings()
  for edit offer in @offers { offer.has_lapsed = true }
  for edit field in @fields {
    is_farmed = field.is_current and @families[field.family].is_here
    field.harvested = field.counts.map(it => if is_farmed { it } else { 0 })
    field.lost_last_season = field.lost.map(it => is_farmed and it)
    field.lost.fill(false)
    field.is_current = false
  }
}

fn Model.replan(edit self, at: Int, keeps_plantings: Bool) {
  owner = @families[@fields[at].family]
  reply = owner.client.post_call(Server.farm.replan(@fields[at].id, keeps_plantings))
  if not is_accepted(reply, owner.is_here and not @fields[at].is_current) { return }
  @fields[at].is_current = true
  if not keeps_plantings { @fields[at].counts.fill(0) }
}

fn Model.leave_or_return(edit self, at: Int) {
  role = if @families[at].is_here { Role.visitor } else { Role.family }
  @admin.send(Server.people.set_role(@families[at].id, role))
  @families[at].is_here = role is :family
  if role is :family { return }
  for edit request in @requests {
    if request.stage is not :asked { continue }
    if @offers[request.offer].family == at { request.stage = :giver_left }
    if @fields[request.field].family == at { request.stage = :receiver_left }
  }
}

// Every suggestion is taken up before any seed is handed over, so all of them hold seed and room at
// the same time. A request for lapsed seed is answered last, since the advice mustn't rely on it.
fn Model.follow_suggestions(edit self) {
  advice = @admin.send(Server.suggestions.advice())
  had_loss = @fields.filter(it => it.lost.has(true)).map(it => copy it.id)
  for it in advice.suggestions {
    from = @offers.find_where(offer => offer.id == it.seed.offer_id) else panic("no such offer")
    to = @fields.find_where(field => field.id == it.field.id) else panic("no such field")
    expect not @fields[to].lost.has(true) and @get_seed(from, to, it.count)
  }

  for at in 0..@requests.size {
    if @requests[at].stage is :asked and @offers[@requests[at].offer].has_lapsed { continue }
    while @advance(at) {}
  }

  // Each variety is now protected just if the advice added up to two zones.
  waiting = advice.under_way + advice.without_seed + advice.without_room
  for variety, id in @variety_ids {
    own = advice.suggestions.filter(it => it.exposed.variety.id == id)
    exposed = own.first()?.exposed else waiting.first_where(it => it.variety.id == id)
    promised = exposed is not some(listed) or listed.zones.size + own.size >= 2
    expect (@standing_of(variety) is :protected) == promised
  }

  // Seed that was on its way may have replanted a field's last loss, which opens just that field.
  reopened =
    @fields.filter(it => had_loss.has(it.id) and not it.lost.has(true)).map(it => copy it.id)
  expect @admin.send(Server.suggestions.advice()).suggestions.all(it => reopened.has(it.field.id))

  // The requests for lapsed seed can still be handed over.
  for at in 0..@requests.size {
    while @advance(at) {}
  }
}
