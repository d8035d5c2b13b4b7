// These start from the community of `three_fields`.
import test_tabs { BrowserTab, css, open_tab }
import server/scenarios { TestClient, anonymous }
import ../share/standing { Tally }
import ./account { joined }
import ./community { Community }
import ./farm
import ./keepers
import ./main { play }
import ./people { id_of }
import ./seasons
import ./varieties
import ./village { close_season, standing_of }

test "a variety is marked as lost only if no field that counts has it" with scenarios {
  play(() => {
    ayllu = community.three_fields()
    expect ayllu.marks().is_empty()
    ayllu.lose(["Ruki", "Leona"])
    expect ayllu.marks() == ["Leona lost"] and standing_of(ayllu.id("Leona")) is :unplanted

    ayllu.quispe.send(Server.farm.plant(ayllu.id("Loma"), ayllu.id("Leona"), 2))
    expect ayllu.marks().is_empty() and standing_of(ayllu.id("Leona")) is :one_zone
  })
}

test "what was lost before a close wasn't harvested, and has no mark after it" with scenarios {
  play(() => {
    ayllu = community.three_fields()
    ayllu.lose(["Ruki", "Leona"])
    close_season(ayllu.rosa)
    expect anonymous().send(Server.seasons.past())[0].tally
      == Tally { protected: 0, at_risk: 2, unplanted: 2 }
    expect ayllu.marks() == ["Maki not_replanted", "Ruki not_replanted"]
  })
}

test "the first screen, the catalog and a variety's screen show the marks"
    with scenarios, test_tabs {
  play(() => {
    ayllu = community.three_fields()
    close_season(ayllu.rosa)
    tab = ayllu.huaman.open_tab("/")
    expect tab.texts(css(".stats > div")) == ["At risk 0", "Protected 0", "Not planted 4"]
    expect shelves_on(tab) == ["Not replanted (3)", "Leona", "Maki", "Ruki", "Not planted", "Bole"]

    ayllu.quispe.send(Server.farm.replan(ayllu.id("Pampa"), true))
    ayllu.lose(["Ruki", "Leona"])
    tab.reload()
    expect tab.texts(css(".stats > div")) == ["At risk 0", "Protected 0", "Not planted 4"]
    expect shelves_on(tab) == [
      "Lost this season (2)",
      "Leona",
      "Ruki",
      "Not replanted (1)",
      "Maki",
      "Not planted",
      "Bole",
    ]

    tab.click("Maki")
    expect tab.texts(css(".portrait")) == ["Maki Not planted Not replanted"]
    expect tab.texts(css("#harvested li")) == ["Mamani"]

    tab.visit("/varieties")
    tab.click("Filter by Missing")
    (choice, names) = each(("Lost this season 2", "Leona Ruki"), ("Not replanted 1", "Maki"))
    tab.click(css("label", text: choice))
    expect tab.texts(css("tbody .variety-link")).join(" ") == names
    expect not open_tab("/varieties", browser: "visitor").screen().contains("Missing")
  })
}

fn shelves_on(tab: BrowserTab) -> List<Text> { tab.texts(css("section[aria-label] h2, .shelf li")) }

test "a family's harvest and losses count only while it's here, and a visitor is told of neither"
    with scenarios, test_tabs {
  play(() => {
    ayllu = community.three_fields()
    visitor = if each(true, false) { joined("tourist") } else { anonymous() }
    close_season(ayllu.rosa, "2026–27")
    just_closed = all_that_is_told(ayllu, visitor)

    rosa = ayllu.rosa.open_tab("/people")
    for answer in ["Cancel", "Disable"] {
      expect ayllu.marks() == ["Leona not_replanted", "Maki not_replanted", "Ruki not_replanted"]
      rosa.click("Change mamani@example.com")
      rosa.click("Disable")
      rosa.click(css("dialog button", text: answer))
    }

    expect ayllu.marks() == ["Leona not_replanted", "Ruki not_replanted"]
    expect ayllu.quispe.open_tab("/varieties/{ayllu.id("Ruki")}").texts(css("#harvested li"))
      == ["Quispe"]
    rosa.click("Change mamani@example.com")
    rosa.click("Enable")

    ayllu.quispe.send(Server.farm.replan(ayllu.id("Pampa"), true))
    ayllu.lose(["Ruki", "Leona"])
    expect ayllu.marks() == ["Leona lost", "Maki not_replanted", "Ruki lost"]
    expect all_that_is_told(ayllu, visitor) == just_closed

    quispe_id = id_of(ayllu.rosa, "Quispe")
    ayllu.rosa.send(Server.people.set_role(quispe_id, :visitor))
    expect ayllu.marks() == ["Maki not_replanted", "Ruki not_replanted"]
    ayllu.rosa.send(Server.people.set_role(quispe_id, :family))
    expect ayllu.marks() == ["Leona lost", "Maki not_replanted", "Ruki lost"]

    close_season(ayllu.rosa, "2027–28")
    expect anonymous().send(Server.seasons.past())[1].tally
      == Tally { protected: 0, at_risk: 0, unplanted: 4 }
    expect ayllu.marks().is_empty()
  })
}

fn all_that_is_told(ayllu: Community, visitor: TestClient) -> List<Text> {
  var replies: List<Text> = [
    visitor.post_call(Server.varieties.list()).body,
    visitor.post_call(Server.seasons.past()).body,
  ]
  for name in ["Bole", "Leona", "Maki", "Ruki"] {
    replies.push(visitor.post_call(Server.varieties.one(ayllu.id(name))).body)
    replies.push(visitor.post_call(Server.keepers.of_variety(ayllu.id(name))).body)
  }

  replies
}
