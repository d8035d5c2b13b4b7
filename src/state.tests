// These tests break each rule on purpose. The mutations never do, so nothing else would notice if a
// rule were weakened or removed.

import ../share/potato { Count, Description }
import ../share/stage { Stage }
import ../share/standing
import ../share/zone { ZoneDetails }

fn sample_state() -> State {
  var sample = State {}
  sample.varieties.insert("huayro", entry("Huayro"))
  sample.varieties.insert("ruki", entry("Ruki"))
  sample.fields.insert("pampa", field_of("quispe", 10))
  for id in ["puna", "valley"] { sample.zones.insert(id, zone_named(id)) }
  sample.placements.insert("pampa", "puna")
  sample.offers.insert("spare", offer_by("mamani", 20))
  force_handover(edit sample, "first", :asked, 5)
  sample.seasons.insert(0, ClosedSeason { name: "First", tally: standing.tally([]) })
  sample.offers_since = 1
  sample
}

fn entry(name: Str) -> CatalogEntry { CatalogEntry { description: Description { name } } }

fn field_of(family_id: Str, planted: Int) -> Private<Field> {
  plantings = Map.of(["huayro"], id => (Text(id), Count(planted)))
  Private(family_id, Field { name: "Pampa", capacity: 50, plantings })
}

fn offer_by(family_id: Str, spare: Int, season: Int = 1) -> Private<Offer> {
  Private(family_id, Offer { variety_id: "huayro", spare, season })
}

// Saves a handover from Mamani's offer to Quispe's field, with none of the mutations' checks.
fn force_handover(
  edit db: State,
  id: Str,
  reached: Stage,
  count: Int,
  receiver_id: Str = "quispe",
) {
  handover = Handover {
    variety_id: "huayro",
    offer_id: "spare",
    giver_id: "mamani",
    field_id: "pampa",
    count,
    stage: reached,
    changed_at: Moment.epoch(),
  }

  db.handovers.put(id, Private(receiver_id, handover))
  every_one = db.handovers.all().values().map(it => agreement.inside(it))
  db.seed_held.put("spare", every_one.sum(it => it.seed_held()))
  db.room_held.put("pampa", every_one.sum(it => it.room_held()))
}

// Marks the first handover, which is for 5, as given, and takes this many off Mamani's offer.
fn give(edit db: State, taken: Int) {
  force_handover(edit db, "first", :given, 5)
  db.offers.put("spare", offer_by("mamani", 20 - taken))
}

// Marks it as planted, and adds these to Quispe's field.
fn receive(edit db: State, added: [(Str, Int)]) {
  force_handover(edit db, "first", :planted, 5)
  var field = agreement.inside(field_of("quispe", 10))
  for (id, count) in added {
    field.plantings[id] = (field.plantings.get(id) else 0) + count
  }

  db.fields.put("pampa", Private("quispe", field))
}

fn zone_named(name: Str) -> SavedZone {
  SavedZone { details: ZoneDetails { name, altitude: 4_000 } }
}

table role_of(user_id: Str) -> Role {
  "admin"   => :admin
  "rosa"    => :coordinator
  "tourist" => :visitor
  else      => :family
}

// The name of the first rule that an edit breaks.
fn broken_rule(before: State, user_id: Str, role: Role, make_edit: fn(edit State)) -> Text? {
  var after = copy before
  var tx = saved_state.fake_tx(user_id, Moment.epoch(), role.rank())
  make_edit(edit after)
  saved_state.run_rules(before, after, edit tx)
  tx.broken_rule.map(name => "{name}")
}

fn is_allowed(user_id: Str, make_edit: fn(edit State)) -> Bool {
  broken_rule(sample_state(), user_id, role_of(user_id), make_edit) is none
}

// A bad handover often breaks both of these rules, so its test says which one it's about.
const own_steps = "each family takes only its own steps of a handover"
const moves_seed = "each step of a handover moves just the seed that was asked for"

fn breaks(rule: Str, user_id: Str, make_edit: fn(edit State)) -> Bool {
  broken_rule(sample_state(), user_id, role_of(user_id), make_edit) == rule
}

test "only a coordinator can name someone else, or say who has left" {
  expect not is_allowed("mamani", db => db.departed.put("quispe", Moment.epoch()))
  expect is_allowed(each("quispe", "rosa"), db => db.names.put("quispe", "Quispe"))
  expect not is_allowed("mamani", db => db.names.put("quispe", "Quispe"))
}

test "families add varieties, and only a coordinator changes one" {
  other = entry("Peruanita")
  expect is_allowed("quispe", db => db.varieties.put("new", other))
  expect not is_allowed("tourist", db => db.varieties.put("new", other))
  expect is_allowed("rosa", db => db.varieties.put("huayro", other))
  expect not is_allowed("quispe", db => db.varieties.put("huayro", other))
  expect is_allowed("rosa", db => db.varieties.remove("ruki"))
  expect not is_allowed("quispe", db => db.varieties.remove(each("huayro", "ruki")))
}

test "no variety or zone is given another's name, but twins that were saved can be mended" {
  expect not is_allowed("rosa", db => db.varieties.put(each("ruki", "new"), entry(" HUAYRO")))
  expect not is_allowed("rosa", db => db.zones.put(each("valley", "new"), zone_named("Puna")))

  var twins = sample_state()
  twins.zones.put("twin", zone_named("Puna"))
  expect broken_rule(twins, "rosa", :coordinator, db => db.zones.put("twin", zone_named("Ridge")))
    is none
}

test "every new name has something visible in it, but a blank one that was saved may stay" {
  (blank, rule) = ("\u{200f}", "every new name has something visible in it")
  expect breaks(rule, "rosa", db => db.names.put("quispe", blank))
  expect breaks(rule, "rosa", db => db.varieties.put(each("ruki", "new"), entry(blank)))
  expect breaks(rule, "rosa", db => db.zones.put(each("valley", "new"), zone_named(blank)))
  expect breaks(rule, "rosa", db => close_season(edit db, name: blank))

  field = Field { name: blank, capacity: 50 }
  expect breaks(rule, "quispe", db => db.fields.put("pampa", Private("quispe", field)))

  var earlier = sample_state()
  earlier.fields.put("pampa", Private("quispe", field))
  larger = Private("quispe", Field { ..field, capacity: 60 })
  expect broken_rule(earlier, "quispe", :family, db => db.fields.put("pampa", larger)) is none
}

test "only a family can change its own fields" {
  expect is_allowed("quispe", db => db.fields.put("pampa", field_of("quispe", 5)))
  expect not is_allowed("tourist", db => db.fields.put("new", field_of("tourist", 5)))
  expect not is_allowed("quispe", db => db.fields.put("pampa", field_of("mamani", 10)))
  other = each("mamani", "rosa", "admin")
  expect not is_allowed(other, db => db.fields.put(each("pampa", "new"), field_of("quispe", 5)))
  expect not is_allowed(other, db => db.fields.put("pampa", field_of(other, 10)))
}

test "only a coordinator groups fields" {
  expect is_allowed("rosa", db => db.placements.put("pampa", "valley"))
  expect not is_allowed("quispe", db => db.placements.put("pampa", "valley"))
  expect not is_allowed("quispe", db => db.placements.remove("pampa"))
  expect not is_allowed("quispe", db => db.zones.put(each("puna", "new"), zone_named("Mine")))
}

test "a placement's field and zone exist" {
  expect not is_allowed("rosa", db => db.placements.put("pampa", "nowhere"))
  expect not is_allowed("rosa", db => db.placements.put("nothing", "puna"))
  expect not is_allowed("rosa", db => db.zones.remove("puna"))
  expect not is_allowed("quispe", db => {
    force_handover(edit db, "first", :canceled, 5)
    db.fields.remove("pampa")
  })
}

test "only a family can offer its seed" {
  expect is_allowed("mamani", db => db.offers.put("spare", offer_by("mamani", 30)))
  expect not is_allowed("tourist", db => db.offers.put("new", offer_by("tourist", 30)))
  other = each("quispe", "rosa", "admin")
  expect not is_allowed(other, db => db.offers.put(each("spare", "new"), offer_by("mamani", 30)))
  expect not is_allowed(other, db => db.offers.put("spare", offer_by(other, 20)))
}

test "each family takes only its own steps of a handover" {
  expect is_allowed("mamani", db => give(edit db, 5))
  expect is_allowed("quispe", db => force_handover(edit db, "first", :canceled, 5))
  other = each("quispe", "admin")
  expect breaks(own_steps, other, db => force_handover(edit db, "first", :given, 5))
  expect breaks(own_steps, "mamani", db => force_handover(edit db, "first", :given, 4))
  expect breaks(own_steps, "quispe", db => force_handover(edit db, "second", :given, 5))
  expect breaks(own_steps, "rosa", db => force_handover(edit db, "second", :asked, 5))
  expect breaks(own_steps, "rosa", db => force_handover(edit db, "second", :asked, 5, "rosa"))
}

test "of every step by anyone, the rule lets five through, and none by a visitor" {
  var allowed = List<Text>()
  for from in Stage.all {
    var before = sample_state()
    force_handover(edit before, "first", from, 5)
    for to in Stage.all.filter(it => it != from) {
      for who in ["mamani", "quispe", "admin"] {
        expect broken_rule(before, who, :visitor, db => force_handover(edit db, "first", to, 5))
          == own_steps
        broken =
          broken_rule(before, who, role_of(who), db => force_handover(edit db, "first", to, 5))
        if broken != own_steps { allowed.push("{who}: {from.name} to {to.name}") }
      }
    }
  }

  expect allowed == [
    "mamani: asked to given",
    "mamani: asked to declined",
    "quispe: asked to canceled",
    "quispe: given to planted",
    "quispe: given to canceled",
  ]
}

test "handing over takes just what was asked for off the offer" {
  expect breaks(moves_seed, "mamani", db => give(edit db, each(0, 4, 6)))
  expect breaks(moves_seed, "mamani", db => {
    force_handover(edit db, "first", :declined, 5)
    db.offers.put("spare", offer_by("mamani", 15))
  })
}

test "planting adds just what was handed over to the field" {
  var given = sample_state()
  give(edit given, 5)
  expect broken_rule(given, "quispe", :family, db => receive(edit db, [("huayro", 5)])) is none

  wrong: List<List<(Str, Int)>> = [
    [],
    [("huayro", 4)],
    [("huayro", 6)],
    [("ruki", 5)],
    [("huayro", 5), ("ruki", 5)],
  ]
  for added in wrong {
    expect broken_rule(given, "quispe", :family, db => receive(edit db, added)) == moves_seed
  }

  expect breaks(moves_seed, "quispe", db => {
    force_handover(edit db, "first", :canceled, 5)
    db.fields.put("pampa", field_of("quispe", 15))
  })
}

test "two handovers can't share the same seed" {
  var before = sample_state()
  force_handover(edit before, "second", :asked, 5)
  broken = broken_rule(before, "mamani", :family, db => {
    give(edit db, 5)
    force_handover(edit db, "second", :given, 5)
  })

  expect broken == moves_seed
}

test "when a family leaves, no request to or from it is left waiting" {
  leaver = each("quispe", "mamani")
  expect not is_allowed("rosa", db => db.departed.put(leaver, Moment.epoch()))
  expect is_allowed("rosa", db => db.departed.put("huaman", Moment.epoch()))

  var gone = sample_state()
  gone.departed.put(leaver, Moment.epoch())
  expect broken_rule(gone, "quispe", :family, db => force_handover(edit db, "second", :asked, 5))
    == own_steps

  var given = sample_state()
  give(edit given, 5)
  expect broken_rule(given, "rosa", :coordinator, db => db.departed.put(leaver, Moment.epoch()))
    is none
}

test "only a coordinator ends a request, if its family has left before the handover" {
  (leaver, to) = each(("mamani", Stage.giver_left), ("quispe", Stage.receiver_left))
  other = if leaver == "mamani" { "quispe" } else { "mamani" }
  expect is_allowed("rosa", db => end_on_leaving(edit db, leaver, to))
  expect breaks(own_steps, "rosa", db => end_on_leaving(edit db, other, to))

  var left_earlier = sample_state()
  left_earlier.departed.put(leaver, Moment.epoch())
  expect broken_rule(left_earlier, other, :family, db => end_on_leaving(edit db, leaver, to))
    == own_steps

  var given = sample_state()
  give(edit given, 5)
  expect broken_rule(given, "rosa", :coordinator, db => end_on_leaving(edit db, leaver, to))
    == own_steps
}

fn end_on_leaving(edit db: State, leaver_id: Str, to: Stage) {
  db.departed.put(leaver_id, Moment.epoch())
  force_handover(edit db, "first", to, 5)
}

test "a request is for its offer's variety, which never changes" {
  ruki = Private("mamani", Offer { variety_id: "ruki", spare: 20, season: 1 })
  expect breaks("an offer never changes its variety", "mamani", db => db.offers.put("spare", ruki))

  var before = sample_state()
  before.offers.put("spare", ruki)
  broken =
    broken_rule(before, "quispe", :family, db => force_handover(edit db, "second", :asked, 5))
  expect broken == moves_seed
}

test "what's held is what the open handovers add up to" {
  expect not is_allowed("mamani", db => db.seed_held.put("spare", 0))
  expect not is_allowed("quispe", db => db.room_held.put("pampa", 0))
}

test "a family is never asked for more seed than it has spare" {
  expect is_allowed("quispe", db => force_handover(edit db, "second", :asked, 15))
  expect not is_allowed("quispe", db => force_handover(edit db, "second", :asked, 16))
  expect not is_allowed("mamani", db => db.offers.put("spare", offer_by("mamani", 4)))
  expect not is_allowed("mamani", db => db.offers.remove("spare"))
}

test "a field has room for its plan and the seed on its way" {
  expect is_allowed("quispe", db => db.fields.put("pampa", field_of("quispe", 45)))
  expect not is_allowed("quispe", db => db.fields.put("pampa", field_of("quispe", 46)))
}

test "every variety that a row names is in the catalog" {
  expect not is_allowed("rosa", db => db.varieties.remove("huayro"))
  unknown = Private("mamani", Offer { variety_id: "russet", spare: 1, season: 1 })
  expect not is_allowed("mamani", db => db.offers.put("new", unknown))

  var field = Field { name: "New", capacity: 1 }
  field.plantings["russet"] = 1
  expect not is_allowed("quispe", db => db.fields.put("new", Private("quispe", field)))
}

fn close_season(edit db: State, name: Str = "Second") {
  db.seasons.put(1, ClosedSeason { name, tally: standing.tally([]) })
  db.offers_since = 2
}

test "only a coordinator closes a season, and its record never changes" {
  closed = ClosedSeason { name: "Second", tally: standing.tally([]) }
  expect is_allowed("rosa", db => close_season(edit db))
  expect not is_allowed("quispe", db => close_season(edit db))
  expect not is_allowed("admin", db => db.seasons.put(0, closed))
  expect not is_allowed("admin", db => db.seasons.remove(0))
  expect not is_allowed("admin", db => {
    _ = db.seasons.update(0, first => { first.standings["ruki"] = :protected })
  })
}

// Pampa, with nothing left in its plan.
fn after_frost(lost: [Str], season: Int = 0) -> Private<Field> {
  Private("quispe", Field {
    name: "Pampa",
    capacity: 50,
    season,
    lost: Set.of(lost.map(it => Text(it))),
  })
}

test "a loss comes out of the plan, and lasts until it's planted again or its season ends" {
  expect is_allowed("quispe", db => db.fields.put("pampa", after_frost(["huayro"])))
  expect not is_allowed("quispe", db => db.fields.put("pampa", after_frost(["ruki"])))
  expect not is_allowed("quispe", db => db.fields.put("new", after_frost(["huayro"])))

  var hit = sample_state()
  hit.fields.put("pampa", after_frost(["huayro"]))
  for (next, is_fair) in [
    (field_of("quispe", 1), true),
    (after_frost([], season: 1), true),
    (after_frost([]), false),
    (after_frost(["huayro"], season: 1), false),
  ] {
    expect (broken_rule(hit, "quispe", :family, db => db.fields.put("pampa", next)) is none)
      == is_fair
  }
}

test "a variety isn't removed while one of this season's losses has it" {
  season = each(0, 1)
  var hit = sample_state()
  hit.fields.put("pampa", after_frost(["ruki"], season: season))
  expect (broken_rule(hit, "rosa", :coordinator, db => db.varieties.remove("ruki")) is none)
    == (season == 0)
}

fn harvest_of(
  family_id: Str,
  count: Int,
  name: Str = "Pampa",
  lost: Str = "ruki",
) -> Private<Harvest> {
  plantings = Map.of(["huayro"], id => (Text(id), Count(count)))
  Private(family_id, Harvest { field_name: name, plantings, lost: Set.of([Text(lost)]) })
}

// Pampa is planned for this season, with ten Huayro, and has lost its Ruki.
fn ripe_state() -> State {
  var ripe = sample_state()
  field = Field {
    ..agreement.inside(field_of("quispe", 10)),
    season: 1,
    lost: Set.of([Text("ruki")]),
  }

  ripe.fields.put("pampa", Private("quispe", field))
  ripe
}

fn may_close_with(before: State, kept: [(Str, Private<Harvest>)]) -> Bool {
  broken = broken_rule(before, "rosa", :coordinator, db => {
    close_season(edit db)
    for (id, harvest) in kept { db.harvests.put(id, harvest) }
  })

  broken is none
}

test "a close keeps just what each field that counts held" {
  right = harvest_of("quispe", 10)
  expect may_close_with(ripe_state(), [("pampa", right)])
  expect not may_close_with(ripe_state(), [])
  expect not may_close_with(ripe_state(), [("pampa", right), ("loma", right)])
  for wrong in [
    harvest_of("mamani", 10),
    harvest_of("quispe", 9),
    harvest_of("quispe", 10, name: "Loma"),
    harvest_of("quispe", 10, lost: "huayro"),
  ] {
    expect not may_close_with(ripe_state(), [("pampa", wrong)])
  }

  var gone = ripe_state()
  gone.departed.put("quispe", Moment.epoch())
  expect may_close_with(gone, []) and not may_close_with(gone, [("pampa", right)])
}

test "nothing but a close changes a harvest, and its varieties stay in the catalog" {
  var before = sample_state()
  before.harvests.put("pampa", harvest_of("quispe", 10))
  who = each("quispe", "admin")
  expect broken_rule(before, who, role_of(who), db => db.harvests.remove("pampa")) is not none
  expect broken_rule(before, who, role_of(who), db => {
    db.harvests.put(each("pampa", "loma"), harvest_of("quispe", 9))
  }) is not none

  expect broken_rule(before, "rosa", :coordinator, db => db.varieties.remove("ruki")) is not none
}

const lapses = "an offer is for the season that it's made in, and lapses when that closes"

test "an offer is for the season that it's made in, and only a close makes offers lapse" {
  expect is_allowed("mamani", db => db.offers.put("new", offer_by("mamani", 5)))
  expect breaks(lapses, "mamani", db => {
    db.offers.put(each("spare", "new"), offer_by("mamani", 20, season: each(0, 2)))
  })

  expect breaks(lapses, "rosa", db => { db.offers_since = each(0, 2) })
  expect breaks(lapses, "rosa", db => {
    close_season(edit db)
    db.offers_since = each(1, 3)
  })
}

test "a lapsed offer takes no new request, and comes back only when its family offers it again" {
  var before = sample_state()
  close_season(edit before)
  expect broken_rule(before, "quispe", :family, db => force_handover(edit db, "second", :asked, 5))
    == moves_seed

  who = each("mamani", "quispe", "admin")
  renewed = offer_by("mamani", 15, season: 2)
  expect (broken_rule(before, who, role_of(who), db => db.offers.put("spare", renewed)) is none)
    == (who == "mamani")
  expect broken_rule(before, "mamani", :family, db => give(edit db, 5)) is none
  expect broken_rule(before, "mamani", :family, db => {
    give(edit db, 5)
    db.offers.put("spare", renewed)
  }) == moves_seed
}
