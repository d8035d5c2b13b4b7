import test_tabs { css, in_row, open_tab }
import server/scenarios
import ./account { joined, signed_in }
import ./community
import ./main { play }
import ./seed
import ./village

test "a family adds a variety once, and anyone sees it as it was described"
    with scenarios, test_tabs {
  play(() => {
    quispe = village.family("Quispe")
    _ = village.add_variety(quispe, "Peruanita")
    tab = quispe.open_tab("/varieties")
    tab.click("Add a variety")
    tab.type("Name", " PERUANITA")
    tab.click("Save")
    expect tab.is_visible("There's already a variety with that name.")
    tab.type("Name", "huayro")
    tab.type("Skin", "Red")
    tab.type("Markings", "Around the eyes")
    tab.type("Color of the markings", "Cream")
    tab.click("Save")

    visitor = open_tab("/varieties", browser: "visitor")
    expect visitor.texts(css("tbody .variety-link")) == ["huayro", "Peruanita"]
    expect visitor.attribute(in_row("huayro", css(".skin")), "fill") == "#b5354a"
    expect visitor.attribute(in_row("huayro", css(".marks")), "fill") == "#f0e0b8"
    expect visitor.count(css(".marks ellipse")) == 5 and not visitor.is_visible("Add a variety")
  })
}

test "a visitor can't add a variety" with scenarios {
  play(() => {
    expect joined("tourist").send(Server.varieties.add(Description { name: "Russet" })) fails e
      and e.kind is :forbidden
  })
}

test "a coordinator corrects a variety, and removes it once nobody has it"
    with scenarios, test_tabs {
  play(() => {
    quispe = village.family("Quispe")
    id = village.add_variety(quispe, "Rukki")
    _ = quispe.send(Server.seed.offer(id, 5))
    tab = signed_in("admin").open_tab("/varieties/{id}")
    tab.click("Edit")
    tab.type("Name", "Ruki")
    tab.click("Save")
    expect tab.texts(css("h1")) == ["Ruki"]
    tab.click("Remove")
    tab.click(css("dialog .danger"))
    expect tab.has_text(css("body"), "so it has to stay")

    quispe.send(Server.seed.withdraw(Seen.of(quispe.send(Server.seed.offers())[0])))
    saved = Description { name: "Ruki" }
    expect quispe.send(Server.varieties.remove(id, Seen.of(saved))) fails e and e.kind is :forbidden
    expect quispe.send(Server.varieties.change(id, Edit.of(saved, saved))) fails e
      and e.kind is :forbidden
    tab.click("Remove")
    tab.click(css("dialog .danger"))
    expect tab.is_visible("No varieties have been added yet.")
  })
}

test "another kind of apostrophe or space doesn't make a second variety" with scenarios {
  play(() => {
    quispe = village.family("Quispe")
    _ = village.add_variety(quispe, "Q'ello Runtu")
    twin = each("Q’ello Runtu", "Q`ello Runtu", "Q'ello\u{a0}Runtu", "\u{200e}Q'ello Runtu")
    expect village.add_variety(quispe, twin) fails e and e.message.contains("already")
  })
}

test "the catalog gives each variety's standing, and can be searched" with scenarios, test_tabs {
  play(() => {
    tab = community.settled().quispe.open_tab("/varieties")
    expect tab.texts(css("tbody tr"))[10..] == [
      "Ruki One zone only Bitter, and dried as chuño.",
      "Wira Pasña Zone unknown",
      "Yana Bole Not planted",
      "Yana Imilla Protected Keeps well.",
    ]
    tab.type(css("input[type=search]"), "pasna")
    expect test_tabs.becomes_true(2s, () => tab.texts(css(".variety-link")) == ["Wira Pasña"])
  })
}

test "the first screen draws 24 varieties of a kind, and counts the rest"
    with scenarios, test_tabs {
  play(() => {
    admin = signed_in("admin")
    for number in 1..=27 { _ = village.add_variety(admin, "Variety {number}") }
    tab = open_tab("/")
    expect tab.count(css(".shelf li")) == 24 and tab.is_visible("See 3 more in the catalog")
  })
}
