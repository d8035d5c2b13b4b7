import test_tabs { BrowserTab, css, in_row, open_tab }
import server/scenarios { TestClient, anonymous, becomes_true, kill, start, wait }
import ./account { joined, signed_in }
import ./community
import ./farm
import ./handovers { Progress }
import ./keepers
import ./main { play }
import ./people { id_of, invited }
import ./suggestions
import ./village { first_field, standing_of }
import ./seed

test "after a season closes, only the fields that are planned again count"
    with scenarios, test_tabs {
  play(() => {
    ayllu = community.settled()
    rosa = ayllu.rosa.open_tab("/")
    start_closing(rosa)
    rosa.click("Close it")
    expect rosa.is_visible("Nothing is planned for this season yet")

    quispe = ayllu.quispe.open_tab("/")
    expect not quispe.is_visible("Close this season")
    quispe.visit("/fields")
    quispe.click(in_row("Hatun Pampa", "Plant the same again"))
    quispe.click(in_row("Wasi Qhipa", "Start empty"))
    quispe.click("Erase the old plan")
    expect quispe.is_visible("Room for 50 more · holds 300")
      and quispe.is_visible("Room for 120 more · holds 120")

    quispe.visit("/")
    expect quispe.is_visible("1 field would be hit, and 4 varieties would vanish.")

    expect quispe.texts(css("#seasons li")) == [
      "This season 0 protected · 4 at risk · 10 not planted",
      "2026–27 4 protected · 9 at risk · 1 not planted",
    ]

    visitor = open_tab("/", browser: "visitor")
    expect visitor.texts(css("#seasons li")) == ["2026–27 4 protected · 9 at risk · 1 not planted"]
    expect (visitor.attribute(css("#seasons li:last-child .risky"), "style") else "").contains("9")
  })
}

fn catalog_on(tab: BrowserTab) -> List<Text> {
  tab.visit("/varieties")
  tab.texts(css("tbody tr"))
}

test "a visitor sees no standing until a season closes, and then that season's"
    with scenarios, test_tabs {
  play(() => {
    ayllu = community.two_fields()
    quispe = ayllu.quispe.open_tab("/")
    visitor = if each(true, false) { joined("tourist").open_tab("/") } else { open_tab("/") }
    expect visitor.texts(css("h1")) == ["No season has closed yet"]
    expect visitor.count(css(".stats, #seasons")) == 0
    expect visitor.texts(css("[aria-label='No record yet'] li"))
      == ["Bole", "Leona", "Maki", "Ruki"]
    expect catalog_on(visitor)
      == ["Bole No record yet", "Leona No record yet", "Maki No record yet", "Ruki No record yet"]
    visitor.click("Ruki")
    expect visitor.texts(css(".portrait")) == ["Ruki No record yet"]

    planned = catalog_on(quispe)
    expect planned
      == ["Bole Not planted", "Leona One zone only", "Maki One zone only", "Ruki Protected"]
    village.close_season(ayllu.rosa, "2026–27")
    expect becomes_true(
      15s,
      () => visitor.texts(css(".portrait")) == ["Ruki Protected When 2026–27 closed"],
    )
    expect catalog_on(visitor) == planned and visitor.has_text(css("hgroup"), "when 2026–27 closed")
    visitor.visit("/")
    expect visitor.texts(css("h1"))
      == ["When 2026–27 closed, 2 varieties were one frost or blight away from being lost"]
    expect visitor.texts(css(".stats > div")) == ["At risk 2", "Protected 1", "Not planted 1"]
    expect catalog_on(quispe) == [
      "Bole Not planted",
      "Leona Not planted Not replanted",
      "Maki Not planted Not replanted",
      "Ruki Not planted Not replanted",
    ]
    expect quispe.has_text(css("thead"), "This season")
  })
}

test "a new variety has no record until the next season closes, and records outlast a restart"
    with scenarios, test_tabs {
  play(() => {
    ayllu = community.two_fields()
    village.close_season(ayllu.rosa, "2026–27")
    visitor = open_tab("/")
    just_closed = (visitor.screen(), catalog_on(visitor))
    ayllu.quispe.send(Server.farm.replan(ayllu.id("Pampa"), true))
    ayllu.rosa.send(Server.people.set_disabled(id_of(ayllu.rosa, "Mamani"), true))
    visitor.visit("/")
    expect (visitor.screen(), catalog_on(visitor)) == just_closed

    qompis = village.add_variety(ayllu.quispe, "Qompis")
    ayllu.quispe.send(Server.farm.plant(ayllu.id("Pampa"), qompis, 5))
    visitor.visit("/varieties/{qompis}")
    expect visitor.texts(css(".portrait")) == ["Qompis No record yet"]
    visitor.visit("/")
    expect visitor.texts(css("[aria-label='No record yet'] li")) == ["Qompis"]
    expect visitor.texts(css(".stats > div")) == ["At risk 2", "Protected 1", "Not planted 1"]
    visitor.visit("/varieties")
    visitor.click("Filter by Last season")
    visitor.click(css("label", text: "Not planted 1"))
    expect visitor.texts(css("tbody tr")) == ["Bole Not planted"]

    village.close_season(ayllu.rosa, "2027–28")
    kill()
    start([])
    expect catalog_on(visitor) == [
      "Bole Not planted",
      "Leona One zone only",
      "Maki Not planted",
      "Qompis One zone only",
      "Ruki One zone only",
    ]
    expect visitor.has_text(css("hgroup"), "when 2027–28 closed")
  })
}

test "a season is closed once, and only by a coordinator" with scenarios {
  play(() => {
    ayllu = community.settled()
    closing = Server.seasons.close(Seen.of(0), "2026–27")
    expect ayllu.quispe.send(closing) fails e and e.kind is :forbidden
    ayllu.rosa.send(closing)
    expect ayllu.rosa.send(closing) fails e and e.message == "That season has already been closed."
  })
}

test "a coordinator who presses again, after another has closed the season, closes no other"
    with scenarios, test_tabs {
  play(() => {
    rosa = community.settled().rosa.open_tab("/")
    start_closing(rosa)
    village.close_season(signed_in("admin"))
    for _ in 0..2 {
      rosa.click("Close it")
      expect anonymous().send(Server.seasons.past()).size == 1
      expect rosa.is_visible("That season has already been closed.")
    }
  })
}

test "a season can't be closed until something is planned in it" with scenarios, test_tabs {
  play(() => {
    ayllu = community.two_fields()
    village.close_season(ayllu.rosa)
    rosa = ayllu.rosa.open_tab("/")
    start_closing(rosa)
    rosa.click("Close it")
    expect anonymous().send(Server.seasons.past()).size == 1
    refusal = "Nothing is planned for this season yet, so it can't be closed."
    expect rosa.is_visible(refusal)

    ayllu.mamani.send(Server.farm.replan(ayllu.id("Wayqo"), false))
    expect village.close_season(ayllu.rosa) fails e and e.message == refusal

    no_zone = village.add_field(ayllu.quispe, "Musuq", 50)
    ayllu.quispe.send(Server.farm.plant(no_zone, ayllu.id("Bole"), 1))
    village.close_season(ayllu.rosa, "2027–28")
    expect anonymous().send(Server.seasons.past())[1].tally
      == Tally { protected: 0, at_risk: 1, unplanted: 3 }
  })
}

test "the plan of a family that has left isn't enough to close a season" with scenarios {
  play(() => {
    ayllu = community.two_fields()
    for name in ["Quispe", "Mamani"] {
      ayllu.rosa.send(Server.people.set_disabled(id_of(ayllu.rosa, name), true))
    }

    expect village.close_season(ayllu.rosa) fails e and e.message.contains("Nothing is planned")
  })
}

type Closer = Int where 0 <= it < 2
type Signal = good | loses_reply | slow | gone
type Happening = press(Closer, Signal) | time_passes
type Happenings = List<Happening> where it.size <= 6

test "forms that were opened in one season close just that one, however they're pressed" (
  happenings: Happenings,
) with scenarios, test_tabs {
  set_time_limit(5m)
  play(() => {
    (admin, (rosa, _)) = (signed_in("admin"), invited("Rosa", :coordinator))
    pampa = village.add_field(rosa, "Pampa", 50)
    rosa.send(Server.farm.plant(pampa, village.add_variety(rosa, "Ruki"), 5))
    tabs = [admin.open_tab("/"), rosa.open_tab("/")]
    for tab in tabs { start_closing(tab) }
    for happening in happenings {
      match happening {
        :press(who, signal) => {
          tabs[who].set_network(match signal {
            :good => :ok
            :loses_reply => :lost_reply(1)
            :slow => :late_request(5s)
            :gone => :offline
          })

          press_if_open(tabs[who], rosa, pampa)
        }
        :time_passes => wait(40s)
      }
    }

    for tab in tabs { tab.set_network(:ok) }
    for _ in 0..3 {
      for tab in tabs { press_if_open(tab, rosa, pampa) }
      wait(40s)
    }

    expect anonymous().send(Server.seasons.past()).size == 1
  })
}

// The field is planned again first, or a new season would be refused just for being empty.
fn press_if_open(tab: BrowserTab, family: TestClient, field_id: Str) {
  _ = family.post_call(Server.farm.replan(field_id, true))
  if tab.is_visible("Close it") and not tab.is_disabled("Close it") { tab.click("Close it") }
}

fn start_closing(tab: BrowserTab) {
  tab.click("Close this season")
  tab.type("Name of the season that's ending", "2026–27")
}

// Quispe has been made a visitor again, so the field's being their own mustn't be enough.
test "no visitor can close a season, or plan a field again" with scenarios {
  play(() => {
    ayllu = community.settled()
    quispe_id = id_of(ayllu.rosa, "Quispe")
    village.close_season(ayllu.rosa)
    ayllu.mamani.send(Server.farm.replan(ayllu.id("Qaqa Siki"), true))
    ayllu.rosa.send(Server.people.set_role(quispe_id, :visitor))
    (tourist, closing) = (joined("tourist"), Server.seasons.close(Seen.of(1), "2027–28"))
    replanning = Server.farm.replan(ayllu.id("Hatun Pampa"), each(true, false))
    for call in [copy replanning, copy closing] {
      expect anonymous().send(call) fails e and e.kind is :signed_out
      expect tourist.send(call) fails e and e.kind is :forbidden
      expect ayllu.quispe.send(call) fails e and e.kind is :forbidden
    }

    // Each of these works only once, so this shows that the refusals changed nothing.
    ayllu.rosa.send(Server.people.set_role(quispe_id, :family))
    ayllu.quispe.send(replanning)
    ayllu.rosa.send(closing)
  })
}

test "last season's field takes nothing until it's planned again, and seed on its way can wait"
    with scenarios {
  play(() => {
    ayllu = community.with_offers()
    (huaman, mayu, (_, id)) = (ayllu.huaman, ayllu.id("Mayu Chakra"), ayllu.ask_for_puma_maki())
    village.take_step(ayllu.quispe, id, :asked, :given)
    village.close_season(ayllu.rosa)
    expect huaman.send(Server.suggestions.advice()).suggestions.is_empty()
    expect huaman.send(Server.keepers.of_variety(ayllu.id("Huayro")))?.keepings.size == 0

    receiving = Server.handovers.step(Seen.of(Progress { id, stage: :given }), :planted)
    unplanting = Server.farm.unplant(mayu, Seen.of(first_field(huaman).plantings[0]))
    for call in [copy receiving, unplanting, Server.farm.plant(mayu, ayllu.id("Leona"), 1)] {
      expect huaman.send(call) fails e and e.message == "Plan this field for the new season first."
    }

    expect ayllu.rosa.send(Server.farm.replan(mayu, false)) fails e and e.kind is :forbidden
    huaman.send(Server.farm.replan(mayu, false))
    huaman.send(receiving)
    expect huaman.send(Server.farm.replan(mayu, false)) fails e and e.message.contains("already")
    expect first_field(huaman).room == 170 and standing_of(ayllu.id("Puma Maki")) is :one_zone
  })
}

test "a question that outlasts its season is refused, in the family's own language"
    with scenarios, test_tabs {
  play(() => {
    ayllu = community.two_fields()
    village.close_season(ayllu.rosa)
    tab = ayllu.quispe.open_tab("/fields?lang=es")
    tab.click("Empezar de cero")
    ayllu.quispe.send(Server.farm.replan(ayllu.id("Pampa"), true))
    village.close_season(ayllu.rosa)
    tab.click(css("dialog .danger"))
    expect tab.is_visible("Esa campaña ya se cerró, así que no se cambió nada.")
    expect ayllu.in_pampa() == ["5 Leona", "5 Ruki"]
  })
}

test "seed that's waiting for a resting field isn't counted as on the way" with scenarios {
  play(() => {
    ayllu = community.settled()
    _ = ayllu.ask_for_puma_maki()
    village.close_season(ayllu.rosa)
    _ = ayllu.quispe.send(Server.seed.offer(ayllu.id("Puma Maki"), 12))
    ayllu.quispe.send(Server.farm.replan(ayllu.id("Hatun Pampa"), true))
    expect ayllu.rosa.send(Server.suggestions.advice()).under_way.is_empty()
    ayllu.huaman.send(Server.farm.replan(ayllu.id("Mayu Chakra"), true))
    expect ayllu.rosa.send(Server.suggestions.advice()).under_way.size == 1
  })
}
