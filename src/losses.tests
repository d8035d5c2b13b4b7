// Reporting losses, in the community of `three_fields`.
import calls { Edit, Seen }
import test_tabs { BrowserTab, css }
import server/scenarios { anonymous }
import ../share/potato { VarietyCount }
import ../share/standing { Tally }
import ./account { joined, signed_in }
import ./community { Community }
import ./farm
import ./handovers
import ./inbox
import ./main { play }
import ./people { id_of }
import ./risk
import ./seasons
import ./seed
import ./village { first_field, standing_of, suggested, take_step }

fn lost_in_pampa(ayllu: Community) -> List<Text> {
  first_field(ayllu.quispe).lost.map(it => copy it.name)
}

test "a family reports a whole field lost, after confirming" with scenarios, test_tabs {
  play(() => {
    ayllu = community.three_fields()
    _ = ayllu.mamani.send(Server.seed.offer(ayllu.id("Ruki"), 10))
    before = first_field(ayllu.quispe)
    ruki = VarietyCount { variety_id: ayllu.id("Ruki"), count: 5 }
    reporting = Server.farm.report_loss(ayllu.id("Pampa"), Seen.of(0), [ruki])
    for other in [copy ayllu.mamani, copy ayllu.rosa, signed_in("admin"), joined("tourist")] {
      expect other.send(reporting) fails e and e.kind is :forbidden
    }

    tab = ayllu.quispe.open_tab("/fields")
    start_reporting_all(tab)
    expect tab.is_visible("Was everything in Pampa lost?")
    tab.click("Cancel")
    expect first_field(ayllu.quispe) == before

    start_reporting_all(tab)
    tab.click("Report the loss")
    expect tab.has_text(css("[aria-label=Pampa]"), "Room for 50 more")
    expect tab.texts(css("[aria-label=Pampa] .losses li")) == ["Leona", "Ruki"]
    expect tab.count(css("[aria-label=Pampa] .list li")) == 0

    tab.visit("/")
    expect tab.texts(css(".stats > div")) == ["At risk 2", "Protected 0", "Not planted 2"]
    risks = ayllu.quispe.send(Server.risk.by_zone()) else panic("a family sees the zones")
    expect risks.map(it => it.lost.map(variety => copy variety.name).join(" ")) == ["", "Maki Ruki"]
  })
}

fn start_reporting_all(tab: BrowserTab) {
  tab.click("Change Pampa")
  tab.click("Report everything lost")
}

test "a family reports one planting lost, and the rest stay" with scenarios, test_tabs {
  play(() => {
    tab = community.three_fields().quispe.open_tab("/fields")
    tab.click("Change Leona")
    tab.click("Report it lost")
    expect tab.is_visible("Was Leona lost in Pampa?")
    tab.click("Report the loss")
    expect tab.texts(css(".list li")) == ["Ruki Protected 5"]
    expect tab.texts(css(".losses li")) == ["Leona"]
      and tab.is_visible("Room for 45 more · holds 50")
  })
}

test "a loss lasts until the variety is planted there again, in any way" with scenarios {
  play(() => {
    ayllu = community.three_fields()
    (quispe, pampa) = (ayllu.quispe, ayllu.id("Pampa"))
    offer = ayllu.mamani.send(Server.seed.offer(ayllu.id("Ruki"), 10))
    ayllu.lose(["Ruki", "Leona"])
    quispe.send(Server.farm.plant(ayllu.id("Loma"), ayllu.id("Leona"), 3))
    expect lost_in_pampa(ayllu) == ["Leona", "Ruki"]
    if each(true, false) {
      quispe.send(Server.farm.plant(pampa, ayllu.id("Leona"), 3))
    } else {
      own = quispe.send(Server.seed.offer(ayllu.id("Leona"), 3))
      quispe.send(Server.handovers.plant_own_seed(own, pampa, 3))
    }

    expect lost_in_pampa(ayllu) == ["Ruki"]
    id = quispe.send(Server.handovers.ask(offer, pampa, 10))
    take_step(ayllu.mamani, id, :asked, :given)
    expect lost_in_pampa(ayllu) == ["Ruki"]
    take_step(quispe, id, :given, :planted)
    expect lost_in_pampa(ayllu).is_empty() and first_field(quispe).room == 37
    expect standing_of(ayllu.id("Ruki")) is :protected
  })
}

test "a loss changes no offer and no request" with scenarios {
  play(() => {
    ayllu = community.three_fields()
    quispe = ayllu.quispe
    ours = quispe.send(Server.seed.offer(ayllu.id("Leona"), 6))
    theirs = ayllu.mamani.send(Server.seed.offer(ayllu.id("Ruki"), 10))
    _ = ayllu.mamani.send(Server.handovers.ask(ours, ayllu.id("Wayqo"), 2))
    _ = quispe.send(Server.handovers.ask(theirs, ayllu.id("Pampa"), 4))
    before = (quispe.send(Server.seed.offers()), quispe.send(Server.inbox.requests()))
    ayllu.lose(["Ruki", "Leona"])
    expect (quispe.send(Server.seed.offers()), quispe.send(Server.inbox.requests())) == before
    expect first_field(quispe).room == 46
  })
}

test "a report takes only what was shown, in the season that it was shown in"
    with scenarios, test_tabs {
  play(() => {
    ayllu = community.three_fields()
    tab = ayllu.quispe.open_tab("/fields")
    start_reporting_all(tab)
    if each(true, false) {
      ayllu.quispe.send(Server.farm.plant(ayllu.id("Pampa"), ayllu.id("Bole"), 4))
      scenarios.wait(15s)
      tab.click("Report the loss")
      expect lost_in_pampa(ayllu) == ["Leona", "Ruki"] and first_field(ayllu.quispe).room == 46
      expect ayllu.in_pampa() == ["4 Bole"]
    } else {
      village.close_season(ayllu.rosa)
      ayllu.quispe.send(Server.farm.replan(ayllu.id("Pampa"), true))
      scenarios.wait(15s)
      tab.click("Report the loss")
      expect tab.is_visible("That season has closed, so nothing was changed.")
      expect first_field(ayllu.quispe).room == 37
    }
  })
}

const field_has_changed = "This field has changed, so no loss was reported. Please look again."

test "a report is refused if a variety has been planted anew, or added to, since it was shown"
    with scenarios, test_tabs {
  play(() => {
    ayllu = community.three_offers()
    (quispe, pampa) = (ayllu.quispe, ayllu.id("Pampa"))
    tab = quispe.open_tab("/fields")
    start_reporting_all(tab)
    is_planted_anew = each(true, false)
    if is_planted_anew {
      ayllu.lose(["Ruki"])
      quispe.send(Server.farm.plant(pampa, ayllu.id("Ruki"), 20))
    } else {
      village.pass_seed(ayllu.mamani, quispe, ayllu.id("Mamani's Ruki"), pampa, 20)
    }

    scenarios.wait(15s)
    tab.click("Report the loss")
    expect ayllu.in_pampa() == ["8 Leona", if is_planted_anew { "20 Ruki" } else { "25 Ruki" }]
    expect lost_in_pampa(ayllu).is_empty() and tab.is_visible(field_has_changed)
  })
}

test "a report of one planting is refused if its number has changed, and can be made again"
    with scenarios, test_tabs {
  play(() => {
    ayllu = community.three_offers()
    tab = ayllu.quispe.open_tab("/fields")
    tab.click("Change Ruki")
    tab.click("Report it lost")
    _ = ayllu.quispe.send(
      Server.farm.change_count(ayllu.id("Pampa"), ayllu.id("Ruki"), Edit.of(5, 7))
    )
    scenarios.wait(each(0s, 15s))
    tab.click("Report the loss")
    expect ayllu.in_pampa() == ["8 Leona", "7 Ruki"]
    expect lost_in_pampa(ayllu).is_empty() and tab.is_visible(field_has_changed)

    tab.click("Change Ruki")
    tab.click("Report it lost")
    tab.click("Report the loss")
    expect ayllu.in_pampa() == ["8 Leona"] and lost_in_pampa(ayllu) == ["Ruki"]
  })
}

test "only what's in this season's plan can be lost" with scenarios {
  play(() => {
    ayllu = community.three_fields()
    (quispe, pampa) = (ayllu.quispe, ayllu.id("Pampa"))
    dead = ["Ruki", "Maki"].map(name => VarietyCount { variety_id: ayllu.id(name), count: 5 })
    expect quispe.send(Server.farm.report_loss(pampa, Seen.of(0), dead)) fails e
      and e.kind is :not_found
    village.close_season(ayllu.rosa)
    expect quispe.send(Server.farm.report_loss(pampa, Seen.of(1), dead[..1])) fails e
      and e.message == "Plan this field for the new season first."
    expect first_field(ayllu.quispe).plantings.size == 2
  })
}

test "a loss is enough to close a season, unless its family has left, and isn't planted again"
    with scenarios {
  play(() => {
    ayllu = community.three_fields()
    (pampa, quispe_id) = (ayllu.id("Pampa"), id_of(ayllu.rosa, "Quispe"))
    village.close_season(ayllu.rosa)
    ayllu.quispe.send(Server.farm.replan(pampa, true))
    ayllu.lose(["Ruki", "Leona"])
    ayllu.rosa.send(Server.people.set_role(quispe_id, :visitor))
    expect village.close_season(ayllu.rosa) fails e and e.message.contains("Nothing is planned")
    ayllu.rosa.send(Server.people.set_role(quispe_id, :family))
    village.close_season(ayllu.rosa)
    expect anonymous().send(Server.seasons.past())[1].tally
      == Tally { protected: 0, at_risk: 0, unplanted: 4 }

    // Last season's loss isn't this season's.
    expect lost_in_pampa(ayllu).is_empty()
    expect village.close_season(ayllu.rosa) fails e and e.message.contains("Nothing is planned")
    ayllu.quispe.send(Server.farm.replan(pampa, true))
    expect first_field(ayllu.quispe).room == 50 and lost_in_pampa(ayllu).is_empty()
  })
}

test "a variety stays in the catalog while a loss has it" with scenarios {
  play(() => {
    ayllu = community.three_fields()
    ayllu.lose(["Leona"])
    expect ayllu.remove_variety("Leona") fails e and e.message.contains("has to stay")
    ayllu.quispe.send(Server.farm.remove_field(Seen.of(first_field(ayllu.quispe))))
    ayllu.remove_variety("Leona")
  })
}

test "no seed is suggested for a field with a loss, but its family may ask for some"
    with scenarios, test_tabs {
  play(() => {
    ayllu = community.three_fields()
    _ = ayllu.mamani.send(Server.seed.offer(ayllu.id("Ruki"), 10))
    ayllu.lose(["Ruki", "Leona"])
    tab = ayllu.quispe.open_tab("/suggestions")
    expect tab.count(css("article")) == 0
    expect tab.texts(css("[aria-label='Waiting for room'] .variety-link")) == ["Ruki"]

    ayllu.quispe.send(Server.farm.plant(ayllu.id("Pampa"), ayllu.id("Leona"), 3))
    tab.reload()
    expect tab.count(css("article")) == 0
    expect tab.texts(css("[aria-label='Waiting for room'] .variety-link")) == ["Ruki"]

    tab.click("Ruki")
    tab.click("Ask Mamani for seed")
    tab.type("Seed potatoes", "10")
    tab.click(css("dialog .primary"))
    expect first_field(ayllu.quispe).coming == 10
  })
}

test "seed is suggested for a field again once its last loss is planted again" with scenarios {
  play(() => {
    ayllu = community.three_fields()
    _ = ayllu.mamani.send(Server.seed.offer(ayllu.id("Maki"), 10))
    ayllu.lose(["Leona"])
    expect suggested(ayllu.rosa).is_empty()
    ayllu.quispe.send(Server.farm.plant(ayllu.id("Pampa"), ayllu.id("Leona"), 3))
    expect suggested(ayllu.rosa) == ["10 Maki from Mamani for Pampa"]
  })
}
