import tasks
import test_tabs { BrowserTab, css, in_row }
import server/scenarios { TestClient, kill, start, wait }
import ./account { joined, signed_in }
import ./community { Community }
import ./farm
import ./handovers
import ./inbox
import ./main { play }
import ./people { id_of }
import ./suggestions
import ./village { suggested, take_step }

test "a family offers seed, changes how much, and stops" with scenarios, test_tabs {
  play(() => {
    quispe = village.family("Quispe")
    ruki = village.add_variety(quispe, "Ruki")
    tab = quispe.open_tab("/seed")
    tab.click("Offer seed")
    tab.type("Variety", "Ruki")
    tab.type("Seed potatoes", "25")
    tab.click("Save")
    expect quispe.send(Server.seed.offer(ruki, 5)) fails e and e.message.contains("already offer")
    tab.click("Change Ruki")
    tab.click("Change the number")
    tab.type("Seed potatoes", "12")
    tab.click("Save")
    expect tab.texts(css("#offers li")) == ["Ruki 12 spare"]
    tab.click("Change Ruki")
    tab.click("Stop offering it")
    expect tab.is_visible("You aren't offering any seed.")
  })
}

test "nobody else can change a family's offer, and a visitor can't make one" with scenarios {
  play(() => {
    (quispe, tourist) = (village.family("Quispe"), joined("tourist"))
    ruki = village.add_variety(quispe, "Ruki")
    id = quispe.send(Server.seed.offer(ruki, 25))
    seen = Seen.of(quispe.send(Server.seed.offers())[0])
    expect tourist.send(Server.seed.offer(ruki, 5)) fails e and e.kind is :forbidden
    for other in [village.family("Mamani"), signed_in("admin"), tourist] {
      expect other.send(Server.seed.change_spare(id, Edit.of(25, 99))) fails e
        and e.kind is :forbidden
      expect other.send(Server.seed.withdraw(seen)) fails e and e.kind is :forbidden
    }
  })
}

// ## Lapsed offers. These start from the community of `three_offers`.

fn on_offer(family: TestClient) -> List<Text> {
  family.send(Server.seed.offers()).map(it => "{it.spare} {it.variety.name}")
}

fn lapsed(family: TestClient) -> List<Text> {
  family.send(Server.seed.offered_before()).map(it => "{it.offer.spare} {it.offer.variety.name}")
}

fn lapsed_on(tab: BrowserTab) -> List<Text> { tab.texts(css("#lapsed li")) }

const not_on_offer = "That seed is no longer on offer."

test "offers lapse when their season closes, and stay so" with scenarios, test_tabs {
  play(() => {
    ayllu = community.three_offers()
    expect suggested(ayllu.rosa)
      == ["6 Leona from Quispe for Loma", "10 Maki from Mamani for Pampa"]
    for family in [copy ayllu.quispe, copy ayllu.mamani] {
      expect not family.open_tab("/seed").is_visible("Offered before")
    }

    rosa = ayllu.rosa.open_tab("/")
    rosa.click("Close this season")
    expect rosa.has_text(css("dialog"), "Every offer of seed lapses")

    ayllu.start_new_season()
    expect_all_lapsed(ayllu)
    kill()
    start([])
    expect_all_lapsed(ayllu)
    ayllu.start_new_season()
    expect_all_lapsed(ayllu)
  })
}

fn expect_all_lapsed(ayllu: Community) {
  advice = ayllu.rosa.send(Server.suggestions.advice())
  expect advice.suggestions.is_empty()
  expect advice.without_seed.map(it => copy it.variety.name).sorted() == ["Bole", "Leona", "Maki"]
  tab = ayllu.mamani.open_tab("/varieties/{ayllu.id("Maki")}")
  expect tab.texts(css("#spare")) == ["Spare seed Nobody has any on offer."]
  tab.visit("/seed")
  expect tab.texts(css("#offers")) == ["What we can spare You aren't offering any seed."]
  expect tab.is_visible("Offered before")
  expect lapsed_on(tab)
    == ["Maki 12 seed potatoes Offer again", "Ruki 20 seed potatoes Offer again"]
}

test "a lapsed offer is offered again, and its seed protects a variety" with scenarios, test_tabs {
  play(() => {
    ayllu = community.three_offers()
    (quispe, mamani) = (ayllu.quispe, ayllu.mamani)
    ayllu.start_new_season()
    tab = mamani.open_tab("/seed")
    tab.click(in_row("Maki", "Offer again"))
    expect tab.value("Seed potatoes") == "12"
    tab.type("Seed potatoes", "0")
    tab.click("Save")
    expect tab.is_visible("Enter a whole number from 1 to 1,000,000.")
      and on_offer(mamani).is_empty()
    tab.type("Seed potatoes", "7")
    tab.click("Save")
    expect lapsed_on(tab) == ["Ruki 20 seed potatoes Offer again"]
    expect tab.texts(css("#offers li")) == ["Maki 7 spare"]
    expect suggested(ayllu.rosa) == ["7 Maki from Mamani for Pampa"]

    quispe.open_tab("/suggestions").click("Ask Mamani for seed")
    id = mamani.send(Server.inbox.requests()).our_turn[0].progress.id
    take_step(mamani, id, :asked, :given)
    take_step(quispe, id, :given, :planted)
    expect village.standing_of(ayllu.id("Maki")) is :protected
    expect on_offer(mamani).is_empty() and lapsed(mamani) == ["20 Ruki"]

    // The number needn't change.
    tab.click(in_row("Ruki", "Offer again"))
    tab.click("Save")
    expect on_offer(mamani) == ["20 Ruki"] and not tab.is_visible("Offered before")
  })
}

test "only its own family offers a lapsed offer again, and just once" with scenarios {
  play(() => {
    ayllu = community.three_offers()
    ayllu.start_new_season()
    again = Server.seed.offer_again(ayllu.id("Mamani's Maki"), Edit.of(12, 12))
    for other in [copy ayllu.rosa, copy ayllu.quispe, signed_in("admin"), joined("tourist")] {
      expect other.send(again) fails e and e.kind is :forbidden
    }

    expect lapsed(ayllu.mamani) == ["12 Maki", "20 Ruki"]
    _ = ayllu.mamani.send(again)
    expect ayllu.mamani.send(again) fails e and e.message.contains("already offer")
  })
}

test "a lapsed offer can't be asked for, planted or recounted" with scenarios {
  play(() => {
    ayllu = community.three_offers()
    (quispe, leona) = (ayllu.quispe, ayllu.id("Quispe's Leona"))
    ayllu.start_new_season()
    asking = Server.handovers.ask(ayllu.id("Mamani's Maki"), ayllu.id("Pampa"), 10)
    expect quispe.send(asking) fails e and e.message == not_on_offer
    planting = Server.handovers.plant_own_seed(leona, ayllu.id("Loma"), 6)
    expect quispe.send(planting) fails e and e.message == not_on_offer
    expect quispe.send(Server.seed.change_spare(leona, Edit.of(6, 7))) fails e
      and e.message == not_on_offer
    expect quispe.send(Server.farm.fields()).map(it => it.room) == [37, 50]
  })
}

test "offering a variety whose offer has lapsed brings that one back" with scenarios, test_tabs {
  play(() => {
    ayllu = community.three_offers()
    ayllu.start_new_season()
    tab = ayllu.mamani.open_tab("/seed")
    tab.click("Offer seed")
    tab.type("Variety", "Ruki")
    tab.type("Seed potatoes", "30")
    tab.click("Save")
    expect tab.texts(css("#offers li")) == ["Ruki 30 spare"]
    expect lapsed_on(tab) == ["Maki 12 seed potatoes Offer again"]
    ayllu.start_new_season()
    expect on_offer(ayllu.mamani).is_empty() and lapsed(ayllu.mamani) == ["12 Maki", "30 Ruki"]
  })
}

test "a request outlasts its offer's season, and handing it over renews nothing" with scenarios {
  play(() => {
    ayllu = community.three_offers()
    (quispe, mamani) = (ayllu.quispe, ayllu.mamani)
    id = quispe.send(Server.handovers.ask(ayllu.id("Mamani's Maki"), ayllu.id("Pampa"), 10))
    ayllu.start_new_season()
    expect mamani.send(Server.seed.offer(ayllu.id("Maki"), 9)) fails e
      and e.message.contains("Answer those requests first")
    take_step(mamani, id, :asked, :given)
    take_step(quispe, id, :given, :planted)
    expect village.standing_of(ayllu.id("Maki")) is :protected
    expect on_offer(mamani).is_empty() and lapsed(mamani) == ["2 Maki", "20 Ruki"]
  })
}

test "the offers of a family that's away at a close have lapsed when it's back" with scenarios {
  play(() => {
    ayllu = community.three_offers()
    mamani_id = id_of(ayllu.rosa, "Mamani")
    ayllu.rosa.send(Server.people.set_role(mamani_id, :visitor))
    village.close_season(ayllu.rosa)
    ayllu.rosa.send(Server.people.set_role(mamani_id, :family))
    expect on_offer(ayllu.mamani).is_empty() and lapsed(ayllu.mamani) == ["12 Maki", "20 Ruki"]
  })
}

const agree = "Clear the offers"

test "clearing asks first, and leaves what was offered again meanwhile" with scenarios, test_tabs {
  play(() => {
    ayllu = community.three_offers()
    ayllu.start_new_season()
    first = ayllu.mamani.open_tab("/seed", browser: "first")
    first.click("Clear these")
    expect first.is_visible("2 offers will go. This can't be undone.")
    first.click("Cancel")
    expect lapsed(ayllu.mamani) == ["12 Maki", "20 Ruki"]

    first.click("Clear these")
    second = ayllu.mamani.open_tab("/seed", browser: "second")
    second.click(in_row("Maki", "Offer again"))
    second.click("Save")
    wait(each(0s, 15s))
    first.click(agree)
    expect first.texts(css("#offers li")) == ["Maki 12 spare"]
    expect not first.is_visible("Offered before") and lapsed(ayllu.mamani).is_empty()
    expect lapsed_on(ayllu.quispe.open_tab("/seed")) == ["Leona 6 seed potatoes Offer again"]
  })
}

test "clearing takes nothing that has lapsed since it asked" with scenarios, test_tabs {
  play(() => {
    ayllu = community.three_offers()
    ayllu.start_new_season()
    tab = ayllu.mamani.open_tab("/seed")
    tab.click("Clear these")
    for name in ["Bole", "Maki"] { _ = ayllu.mamani.send(Server.seed.offer(ayllu.id(name), 12)) }
    ayllu.start_new_season()
    wait(15s)
    tab.click(agree)
    expect lapsed(ayllu.mamani) == ["12 Bole", "12 Maki"]
  })
}

fn offerings(family: TestClient) -> List<Offering> {
  family.send(Server.seed.offered_before()).map(it => copy it.offering)
}

test "an offer isn't cleared while a request is waiting for it" with scenarios, test_tabs {
  play(() => {
    ayllu = community.three_offers()
    mamani = ayllu.mamani
    _ = ayllu.quispe.send(Server.handovers.ask(ayllu.id("Mamani's Maki"), ayllu.id("Pampa"), 10))
    ayllu.start_new_season()
    tab = mamani.open_tab("/seed")
    expect tab.is_visible("An offer can't be cleared until you've answered its requests.")
    tab.click("Clear these")
    expect tab.is_visible("1 offer will go. This can't be undone.")
    tab.click(agree)
    mamani.send(Server.seed.clear_lapsed(offerings(mamani)))
    tab.reload()
    expect lapsed_on(tab) == ["Maki 10 asked for 12 seed potatoes Offer again"]
      and tab.is_disabled("Clear these")

    tab.click("Decline")
    tab.click("Clear these")
    tab.click(agree)
    expect lapsed(mamani).is_empty()
  })
}

test "a family clears only its own offers, and none of this season's" with scenarios {
  play(() => {
    ayllu = community.three_offers()
    ayllu.mamani.send(Server.seed.clear_lapsed([
      Offering { id: ayllu.id("Mamani's Maki"), season: 0 },
    ]))
    ayllu.start_new_season()
    clearing = Server.seed.clear_lapsed(offerings(ayllu.quispe) + offerings(ayllu.mamani))
    for other in [copy ayllu.quispe, copy ayllu.rosa, signed_in("admin"), joined("tourist")] {
      expect other.send(clearing) fails e and e.kind is :forbidden
    }

    expect lapsed(ayllu.quispe) == ["6 Leona"] and lapsed(ayllu.mamani) == ["12 Maki", "20 Ruki"]
  })
}

test "when two phones offer again while a third clears, one offer is left" with scenarios {
  set_time_limit(5m)
  play(() => {
    mamani = village.family("Mamani")
    maki = village.add_variety(mamani, "Maki")
    mamani.send(Server.farm.plant(village.add_field(mamani, "Wayqo", 50), maki, 5))
    id = mamani.send(Server.seed.offer(maki, 12))
    village.close_season(signed_in("admin"))
    agreed = offerings(mamani)
    replies = simulate(only: [], () => tasks.map_index(3, i => match i {
      0 => mamani.post_call(Server.seed.clear_lapsed(copy agreed))
      1 => mamani.post_call(Server.seed.offer_again(id, Edit.of(12, 7)))
      else => mamani.post_call(Server.seed.offer(maki, 30))
    }))

    expect replies[0].status() == 200 and replies.all(it => it.status() < 500)
    expect replies[1..].count(it => it.status() == 200) == 1 and lapsed(mamani).is_empty()
    expect on_offer(mamani) == [if replies[1].status() == 200 { "7 Maki" } else { "30 Maki" }]
  })
}
