// Steps that the scenes share. Each sends the calls that the page would.
import calls { Seen }
import server/scenarios { TestClient }
import ../share/potato { Description }
import ../share/standing { Standing }
import ../share/zone { Threat, ZoneDetails }
import ./account { signed_in }
import ./farm { FieldDetails, OwnField, ShownPlanting }
import ./people { invited }
import ./seasons
import ./varieties
import ./zones { Placement }

pub fn family(name: Str) -> TestClient { invited(name).0 }

pub fn add_variety(who: TestClient, name: Str) -> Text {
  who.send(Server.varieties.add(Description { name }))
}

pub fn add_field(who: TestClient, name: Str, capacity: Int) -> Text {
  who.send(Server.farm.add_field(FieldDetails { name, capacity }))
}

pub fn first_field(who: TestClient) -> OwnField { copy who.send(Server.farm.fields())[0] }

// Reports these varieties lost, with the numbers that the field has now.
pub fn lose(who: TestClient, field_id: Str, variety_ids: [Text]) {
  field = who.send(Server.farm.fields()).first_where(it => it.id == field_id) else panic("no field")
  dead = variety_ids.map(variety_id => ShownPlanting {
    variety_id,
    count: field.plantings.first_where(it => it.variety.id == variety_id)?.count
      else panic("not planted"),
  })

  who.send(Server.farm.report_loss(field_id, Seen.of(field.season), dead))
}

pub fn add_zone(
  who: TestClient,
  name: Str,
  threat: Threat = :frost,
  altitude: Int = 4_000,
) -> Text {
  who.send(Server.zones.add(ZoneDetails { name, threat, altitude }))
}

// Gives a field its first zone.
pub fn place(who: TestClient, field_id: Str, zone_id: Str) {
  who.send(Server.zones.place([Placement { field_id, zone_id: none }], zone_id))
}

pub fn close_season(who: TestClient, name: Str = "2026–27") {
  who.send(Server.seasons.close(Seen.of(who.send(Server.seasons.past()).size), name))
}

// This is the standing that families see.
pub fn standing_of(variety_id: Str) -> Standing {
  listed = signed_in("admin").send(Server.varieties.list())
  listed.first_where(it => it.variety.id == variety_id)?.standing else panic("not in the catalog")
}
