import test_tabs { css }
import server/scenarios
import ./account { joined, signed_in }
import ./main { play }
import ./village

test "a family offers seed, changes how much, and stops" with scenarios, test_tabs {
  play(() => {
    quispe = village.family("Quispe")
    ruki = village.add_variety(quispe, "Ruki")
    tab = quispe.open_tab("/seed")
    tab.click("Offer seed")
    tab.type("Variety", "Ruki")
    tab.type("Seed potatoes", "25")
    tab.click("Save")
    expect quispe.send(Server.seed.offer(ruki, 5)) fails e and e.message.contains("already offer")
    tab.click("Change Ruki")
    tab.click("Change the number")
    tab.type("Seed potatoes", "12")
    tab.click("Save")
    expect tab.texts(css("#offers li")) == ["Ruki 12 spare"]
    tab.click("Change Ruki")
    tab.click("Stop offering it")
    expect tab.is_visible("You aren't offering any seed.")
  })
}

test "nobody else can change a family's offer, and a visitor can't make one" with scenarios {
  play(() => {
    (quispe, tourist) = (village.family("Quispe"), joined("tourist"))
    ruki = village.add_variety(quispe, "Ruki")
    id = quispe.send(Server.seed.offer(ruki, 25))
    seen = Seen.of(quispe.send(Server.seed.offers())[0])
    expect tourist.send(Server.seed.offer(ruki, 5)) fails e and e.kind is :forbidden
    for other in [village.family("Mamani"), signed_in("admin"), tourist] {
      expect other.send(Server.seed.change_spare(id, Edit.of(25, 99))) fails e
        and e.kind is :forbidden
      expect other.send(Server.seed.withdraw(seen)) fails e and e.kind is :forbidden
    }
  })
}
