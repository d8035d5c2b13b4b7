// The steps that scenes share, and ways to read the outcome. Each sends the calls that the page
// would. Those that go by the names in a ready-made community are in community.tests.
import calls { Seen }
import server/scenarios { TestClient }
import ../share/potato { Description, VarietyCount }
import ../share/stage { Stage }
import ../share/standing { Standing }
import ../share/zone { Threat, ZoneDetails }
import ./account { signed_in }
import ./farm { FieldDetails, OwnField }
import ./handovers { Progress }
import ./people { invited }
import ./replanting
import ./seasons
import ./suggestions
import ./varieties
import ./zones { Placement }

pub fn family(name: Str) -> TestClient { invited(name).0 }

pub fn add_variety(who: TestClient, name: Str) -> Text {
  who.send(Server.varieties.add(Description { name }))
}

pub fn add_field(who: TestClient, name: Str, capacity: Int) -> Text {
  who.send(Server.farm.add_field(FieldDetails { name, capacity }))
}

// Reports these varieties lost, with the numbers that the field has now.
pub fn lose(who: TestClient, field_id: Str, variety_ids: [Text]) {
  field = who.send(Server.farm.fields()).first_where(it => it.id == field_id) else panic("no field")
  dead = variety_ids.map(variety_id => VarietyCount {
    variety_id,
    count: field.plantings.first_where(it => it.variety.id == variety_id)?.count
      else panic("not planted"),
  })

  who.send(Server.farm.report_loss(field_id, Seen.of(field.season), dead))
}

pub fn add_zone(
  who: TestClient,
  name: Str,
  threat: Threat = :frost,
  altitude: Int = 4_000,
) -> Text {
  who.send(Server.zones.add(ZoneDetails { name, threat, altitude }))
}

// Gives a field its first zone.
pub fn place(who: TestClient, field_id: Str, zone_id: Str) {
  who.send(Server.zones.place([Placement { field_id, zone_id: none }], zone_id))
}

pub fn close_season(who: TestClient, name: Str = "2026–27") {
  who.send(Server.seasons.close(Seen.of(who.send(Server.seasons.past()).size), name))
}

pub fn take_step(who: TestClient, id: Str, from: Stage, to: Stage) {
  who.send(Server.handovers.step(Seen.of(Progress { id, stage: from }), to))
}

// The receiver asks for seed, and the two families take the fewest steps that lead to `until`.
pub fn pass_seed(
  giver: TestClient,
  receiver: TestClient,
  offer_id: Str,
  field_id: Str,
  count: Int,
  until: Stage = :planted,
) {
  id = receiver.send(Server.handovers.ask(offer_id, field_id, count))
  if until is :declined { take_step(giver, id, :asked, :declined) }
  if until is :canceled { take_step(receiver, id, :asked, :canceled) }
  if until is :given | :planted { take_step(giver, id, :asked, :given) }
  if until is :planted { take_step(receiver, id, :given, :planted) }
}

// ## Reading the outcome

pub fn first_field(who: TestClient) -> OwnField { copy who.send(Server.farm.fields())[0] }

// This is the standing that families see.
pub fn standing_of(variety_id: Str) -> Standing {
  listed = signed_in("admin").send(Server.varieties.list())
  listed.first_where(it => it.variety.id == variety_id)?.standing else panic("not in the catalog")
}

// Each reads like "10 Maki from Mamani for Pampa", and they're in the planner's order.
pub fn suggested(who: TestClient) -> List<Text> {
  who.send(Server.suggestions.advice()).suggestions.map(it => {
    "{it.count} {it.exposed.variety.name} from {it.seed.family.name} for {it.field.name}"
  })
}

// Each reads like "Pampa: 8 Leona, 5 Ruki".
pub fn harvest_of(family: TestClient) -> List<Text> {
  family.send(Server.replanting.harvest()).sources.map(source => {
    "{source.name}: {source.crops.map(it => "{it.count} {it.variety.name}").join(", ")}"
  })
}
