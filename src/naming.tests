import calls { Edit }
import server/scenarios { anonymous }
import ../share/potato { Description }
import ../share/zone { ZoneDetails }
import ./account
import ./community
import ./farm { FieldDetails }
import ./main { play }
import ./people
import ./village
import ./varieties
import ./zones

test "a name with nothing visible in it is refused, whatever it's for" with scenarios {
  play(() => {
    (rosa, name) = (community.two_fields().rosa, each("\u{200f}", " \u{200f}  "))
    refusal = "Enter a name that can be seen."
    expect village.add_variety(rosa, name) fails e and e.message == refusal
    expect village.add_zone(rosa, name) fails e and e.message == refusal
    expect village.add_field(rosa, name, 50) fails e and e.message == refusal
    expect village.close_season(rosa, name) fails e and e.message == refusal
    expect rosa.send(Server.people.invite(name, "ann@example.com", :family)) fails e
      and e.message == refusal
    expect anonymous().send(Server.account.join(name, "bo@example.com", "a-password", none)) fails e
      and e.message == refusal
  })
}

test "nothing can be renamed to a name with nothing visible in it" with scenarios {
  play(() => {
    (ayllu, name) = (community.two_fields(), "\u{200f}")
    (ruki, zone) = (Description { name: "Ruki" }, ZoneDetails { name: "A", altitude: 4_000 })
    pampa = village.first_field(ayllu.quispe).details
    replies = [
      ayllu.rosa.post_call(
        Server.varieties.change(ayllu.id("Ruki"), Edit.of(ruki, Description { name }))
      ),
      ayllu.rosa.post_call(
        Server.zones.change(ayllu.id("A"), Edit.of(zone, ZoneDetails { ..zone, name }))
      ),
      ayllu.quispe.post_call(
        Server.farm.change_field(ayllu.id("Pampa"), Edit.of(pampa, FieldDetails { ..pampa, name }))
      ),
    ]
    expect replies.all(it => it.contains("Enter a name that can be seen."))
  })
}

test "a blank name that was saved earlier may stay, but not become another" {
  check_visible("\u{200f}", saved: "\u{200f}")
  expect check_visible("\u{200e}", saved: "\u{200f}") fails _
}
