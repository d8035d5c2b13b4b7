// Steps that the scenes share. Each sends the calls that the page would.
import server/scenarios { TestClient }
import ../share/potato { Description }
import ./farm { FieldDetails, OwnField }
import ./people { invited }
import ./varieties

pub fn family(name: Str) -> TestClient { invited(name).0 }

pub fn add_variety(who: TestClient, name: Str) -> Text {
  who.send(Server.varieties.add(Description { name }))
}

pub fn add_field(who: TestClient, name: Str, capacity: Int) -> Text {
  who.send(Server.farm.add_field(FieldDetails { name, capacity }))
}

pub fn first_field(who: TestClient) -> OwnField { copy who.send(Server.farm.fields())[0] }
