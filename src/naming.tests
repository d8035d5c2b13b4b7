import server/scenarios { anonymous }
import ./account
import ./community
import ./main { play }
import ./people
import ./village

test "a name with nothing visible in it is refused, whatever it's for" with scenarios {
  play(() => {
    (rosa, name) = (community.two_fields().rosa, each("\u{200f}", " \u{200f}  "))
    refusal = "Enter a name that can be seen."
    expect village.add_variety(rosa, name) fails e and e.message == refusal
    expect village.add_zone(rosa, name) fails e and e.message == refusal
    expect village.add_field(rosa, name, 50) fails e and e.message == refusal
    expect village.close_season(rosa, name) fails e and e.message == refusal
    expect rosa.send(Server.people.invite(name, "ann@example.com", :family)) fails e
      and e.message == refusal
    expect anonymous().send(Server.account.join(name, "bo@example.com", "a-password", none)) fails e
      and e.message == refusal
  })
}
