// These start from the community of `three_fields`, or of `three_offers`.
import calls { Edit }
import test_tabs { BrowserTab, css }
import server/scenarios
import ./community
import ./farm
import ./inbox
import ./main { play }
import ./people { id_of }
import ./seed
import ./village { close_season, first_field, harvest_of, suggested, take_step }

fn missed_on(tab: BrowserTab) -> List<Text> {
  tab.reload()
  tab.texts(css("#missed article"))
}

const leona_is_gone = "Leona No seed is free, and nobody harvested it."

test "a family that lost a field asks for its seed back, for a zone that has it too"
    with scenarios, test_tabs {
  play(() => {
    ayllu = community.three_fields()
    (quispe, mamani) = (ayllu.quispe, ayllu.mamani)
    ayllu.lose(["Ruki", "Leona"])
    tab = quispe.open_tab("/seed")
    expect missed_on(tab).is_empty()
    close_season(ayllu.rosa)
    expect harvest_of(quispe).is_empty()
    expect not quispe.open_tab("/fields").is_visible("Plant from our harvest")
    expect missed_on(tab) == [leona_is_gone, "Ruki No seed is free. Harvested by Mamani."]
    expect tab.is_visible("To ask for seed, first plan a field that has room.")
    quispe.send(Server.farm.replan(ayllu.id("Pampa"), true))
    expect first_field(quispe).plantings.is_empty() and first_field(quispe).lost.is_empty()

    mamani.send(Server.farm.replan(ayllu.id("Wayqo"), true))
    _ = mamani.send(Server.seed.offer(ayllu.id("Ruki"), 10))
    quispe.send(Server.farm.replan(ayllu.id("Loma"), false))
    expect missed_on(tab) == [leona_is_gone, "Ruki Mamani 10 seed potatoes Ask Mamani for seed"]
    tab.click("Ask Mamani for seed")
    tab.type("For which field", "Loma, in B (room for 50)")
    tab.type("Seed potatoes", "4")
    tab.click(css("dialog .primary"))

    id = mamani.send(Server.inbox.requests()).our_turn[0].progress.id
    take_step(mamani, id, :asked, :given)
    expect suggested(quispe) == ["6 Ruki from Mamani for Pampa"]
    expect missed_on(tab) == [leona_is_gone, "Ruki Mamani 6 seed potatoes Ask Mamani for seed"]
    tab.click("Add it to our plan")
    expect missed_on(tab) == [leona_is_gone]
  })
}

test "a variety that was lost in one field and harvested in another isn't missed" with scenarios {
  play(() => {
    ayllu = community.three_fields()
    ayllu.quispe.send(Server.farm.plant(ayllu.id("Loma"), ayllu.id("Leona"), 2))
    ayllu.lose(["Leona"])
    close_season(ayllu.rosa)
    for family in [ayllu.quispe, ayllu.mamani] {
      expect family.send(Server.seed_back.list()).missed.is_empty()
    }
  })
}

test "seed can be asked back for any planned field with room, though it has no zone or has a loss"
    with scenarios, test_tabs {
  play(() => {
    ayllu = community.three_fields()
    quispe = ayllu.quispe
    ayllu.lose(["Ruki"])
    close_season(ayllu.rosa)
    quispe.send(Server.farm.replan(ayllu.id("Pampa"), true))
    ayllu.lose(["Leona"])
    quispe.send(Server.farm.plant(village.add_field(quispe, "Full", 1), ayllu.id("Bole"), 1))
    _ = village.add_field(quispe, "Musuq", 20)
    _ = ayllu.mamani.send(Server.seed.offer(ayllu.id("Ruki"), 10))

    tab = quispe.open_tab("/seed")
    tab.click("Ask Mamani for seed")
    choices = tab.texts(css("dialog option"))
    expect choices == ["Pampa, in A (room for 50)", "Musuq, with no zone yet (room for 20)"]
    tab.type("For which field", choices[each(0, 1)])
    tab.type("Seed potatoes", "10")
    tab.click(css("dialog .primary"))
    expect tab.is_visible("You asked Mamani for 10.")
    expect missed_on(tab) == ["Ruki No seed is free. Harvested by Mamani."]

    ayllu.rosa.send(Server.people.set_disabled(id_of(ayllu.rosa, "Mamani"), true))
    expect missed_on(tab) == ["Ruki No seed is free, and nobody harvested it."]
  })
}

test "lapsed seed isn't listed to get back, until it's offered again" with scenarios, test_tabs {
  play(() => {
    ayllu = community.three_offers()
    ayllu.lose(["Ruki", "Leona"])
    close_season(ayllu.rosa)
    tab = ayllu.quispe.open_tab("/seed")
    expect missed_on(tab) == [leona_is_gone, "Ruki No seed is free. Harvested by Mamani."]
    _ = ayllu.mamani.send(Server.seed.offer_again(ayllu.id("Mamani's Ruki"), Edit.of(20, 20)))
    expect missed_on(tab) == [leona_is_gone, "Ruki Mamani 20 seed potatoes"]
  })
}

test "a family gets a variety back from its own seed, with no request" with scenarios, test_tabs {
  play(() => {
    ayllu = community.three_offers()
    ayllu.lose(["Leona"])
    ayllu.start_new_season()
    _ = ayllu.quispe.send(Server.seed.offer_again(ayllu.id("Quispe's Leona"), Edit.of(6, 6)))
    tab = ayllu.quispe.open_tab("/seed")
    expect missed_on(tab) == ["Leona Quispe 6 seed potatoes Plant our own seed"]
    tab.click("Plant our own seed")
    expect tab.texts(css("dialog option"))
      == ["Pampa, in A (room for 45)", "Loma, in B (room for 50)"]
    tab.type("Seed potatoes", "4")
    tab.click(css("dialog .primary"))
    expect ayllu.in_pampa() == ["4 Leona", "5 Ruki"]
    expect tab.texts(css("#offers li")) == ["Leona 2 spare"]
    expect tab.texts(css("h2")) == ["What we can spare"]
  })
}
