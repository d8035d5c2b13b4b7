import test_tabs { css }
import server/scenarios { TestClient, kill, start }
import ./account { joined, signed_in }
import ./community { Community }
import ./farm
import ./handovers { take_step }
import ./main { play }
import ./people { id_of }
import ./suggestions
import ./village

test "a family offers seed, changes how much, and stops" with scenarios, test_tabs {
  play(() => {
    quispe = village.family("Quispe")
    ruki = village.add_variety(quispe, "Ruki")
    tab = quispe.open_tab("/seed")
    tab.click("Offer seed")
    tab.type("Variety", "Ruki")
    tab.type("Seed potatoes", "25")
    tab.click("Save")
    expect quispe.send(Server.seed.offer(ruki, 5)) fails e and e.message.contains("already offer")
    tab.click("Change Ruki")
    tab.click("Change the number")
    tab.type("Seed potatoes", "12")
    tab.click("Save")
    expect tab.texts(css("#offers li")) == ["Ruki 12 spare"]
    tab.click("Change Ruki")
    tab.click("Stop offering it")
    expect tab.is_visible("You aren't offering any seed.")
  })
}

test "nobody else can change a family's offer, and a visitor can't make one" with scenarios {
  play(() => {
    (quispe, tourist) = (village.family("Quispe"), joined("tourist"))
    ruki = village.add_variety(quispe, "Ruki")
    id = quispe.send(Server.seed.offer(ruki, 25))
    seen = Seen.of(quispe.send(Server.seed.offers())[0])
    expect tourist.send(Server.seed.offer(ruki, 5)) fails e and e.kind is :forbidden
    for other in [village.family("Mamani"), signed_in("admin"), tourist] {
      expect other.send(Server.seed.change_spare(id, Edit.of(25, 99))) fails e
        and e.kind is :forbidden
      expect other.send(Server.seed.withdraw(seen)) fails e and e.kind is :forbidden
    }
  })
}

// ## Lapsed offers. These start from the community of `three_offers`.

fn suggested(ayllu: Community) -> List<Text> {
  ayllu.rosa.send(Server.suggestions.advice()).suggestions
    .map(it => "{it.count} {it.exposed.variety.name} for {it.field.name}")
    .sorted()
}

fn on_offer(family: TestClient) -> List<Text> {
  family.send(Server.seed.offers()).map(it => "{it.spare} {it.variety.name}")
}

const not_on_offer = "That seed is no longer on offer."

test "offers lapse when their season closes, and stay so" with scenarios, test_tabs {
  play(() => {
    ayllu = community.three_offers()
    expect suggested(ayllu) == ["10 Maki for Pampa", "6 Leona for Loma"]
    rosa = ayllu.rosa.open_tab("/")
    rosa.click("Close this season")
    expect rosa.has_text(css("dialog"), "Every offer of seed lapses")

    ayllu.start_new_season()
    expect_all_lapsed(ayllu)
    kill()
    start([])
    expect_all_lapsed(ayllu)
    ayllu.start_new_season()
    expect_all_lapsed(ayllu)
  })
}

fn expect_all_lapsed(ayllu: Community) {
  advice = ayllu.rosa.send(Server.suggestions.advice())
  expect advice.suggestions.is_empty()
  expect advice.without_seed.map(it => copy it.variety.name).sorted() == ["Bole", "Leona", "Maki"]
  tab = ayllu.mamani.open_tab("/varieties/{ayllu.id("Maki")}")
  expect tab.texts(css("#spare")) == ["Spare seed Nobody has any on offer."]
  tab.visit("/seed")
  expect tab.texts(css("#offers")) == ["What we can spare You aren't offering any seed."]
}

test "a lapsed offer can't be asked for, planted or recounted" with scenarios {
  play(() => {
    ayllu = community.three_offers()
    (quispe, leona) = (ayllu.quispe, ayllu.id("Quispe's Leona"))
    ayllu.start_new_season()
    asking = Server.handovers.ask(ayllu.id("Mamani's Maki"), ayllu.id("Pampa"), 10)
    expect quispe.send(asking) fails e and e.message == not_on_offer
    planting = Server.handovers.plant_own_seed(leona, ayllu.id("Loma"), 6)
    expect quispe.send(planting) fails e and e.message == not_on_offer
    expect quispe.send(Server.seed.change_spare(leona, Edit.of(6, 7))) fails e
      and e.message == not_on_offer
    expect quispe.send(Server.farm.fields()).map(it => it.room) == [37, 50]
  })
}

test "offering a variety whose offer has lapsed brings that one back" with scenarios, test_tabs {
  play(() => {
    ayllu = community.three_offers()
    ayllu.start_new_season()
    tab = ayllu.mamani.open_tab("/seed")
    tab.click("Offer seed")
    tab.type("Variety", "Ruki")
    tab.type("Seed potatoes", "30")
    tab.click("Save")
    expect tab.texts(css("#offers li")) == ["Ruki 30 spare"]
    ayllu.start_new_season()
    expect on_offer(ayllu.mamani).is_empty()
  })
}

test "a request outlasts its offer's season, and handing it over renews nothing" with scenarios {
  play(() => {
    ayllu = community.three_offers()
    (quispe, mamani) = (ayllu.quispe, ayllu.mamani)
    id = quispe.send(Server.handovers.ask(ayllu.id("Mamani's Maki"), ayllu.id("Pampa"), 10))
    ayllu.start_new_season()
    expect mamani.send(Server.seed.offer(ayllu.id("Maki"), 9)) fails e
      and e.message.contains("Answer those requests first")
    take_step(mamani, id, :asked, :given)
    take_step(quispe, id, :given, :planted)
    expect village.standing_of(ayllu.id("Maki")) is :protected
    expect on_offer(mamani).is_empty()
  })
}

test "the offers of a family that's away at a close have lapsed when it's back" with scenarios {
  play(() => {
    ayllu = community.three_offers()
    mamani_id = id_of(ayllu.rosa, "Mamani")
    ayllu.rosa.send(Server.people.set_role(mamani_id, :visitor))
    village.close_season(ayllu.rosa)
    ayllu.rosa.send(Server.people.set_role(mamani_id, :family))
    expect on_offer(ayllu.mamani).is_empty()
  })
}
