import test_tabs { css, in_row }
import server/scenarios
import ./account { signed_in }
import ./community
import ./farm
import ./main { play }
import ./village { add_zone, standing_of }

test "a variety's standing follows its fields from zone to zone" with scenarios {
  play(() => {
    (rosa, quispe, mamani) =
      (signed_in("admin"), village.family("Quispe"), village.family("Mamani"))
    (puna, valley) = (add_zone(rosa, "Puna"), add_zone(rosa, "Valley"))
    huayro = village.add_variety(quispe, "Huayro")
    expect standing_of(huayro) is :unplanted

    (pampa, wayqo) =
      (village.add_field(quispe, "Pampa", 50), village.add_field(mamani, "Wayqo", 50))
    quispe.send(Server.farm.plant(pampa, huayro, 5))
    mamani.send(Server.farm.plant(wayqo, huayro, 5))
    expect standing_of(huayro) is :unplaced

    for field in [copy pampa, copy wayqo] { village.place(rosa, field, puna) }
    expect standing_of(huayro) is :one_zone
    rosa.send(Server.zones.place([Placement { field_id: wayqo, zone_id: puna }], valley))
    expect standing_of(huayro) is :protected

    zones = rosa.send(Server.zones.grouping()).zones
    rosa.send(Server.zones.remove(Seen.of(zones[1])))
    expect standing_of(huayro) is :one_zone
    quispe.send(Server.farm.remove_field(Seen.of(village.first_field(quispe))))
    expect standing_of(huayro) is :unplaced
  })
}

test "a second space doesn't make a second zone, in which a variety would look protected"
    with scenarios {
  play(() => {
    rosa = signed_in("admin")
    _ = add_zone(rosa, "Qocha Pampa")
    expect add_zone(rosa, "Qocha  Pampa") fails e and e.message.contains("already a zone")
  })
}

test "a move from a screen that's out of date moves nothing" with scenarios {
  play(() => {
    (rosa, quispe) = (signed_in("admin"), village.family("Quispe"))
    (puna, valley) = (add_zone(rosa, "Puna"), add_zone(rosa, "Valley"))
    (_, wayqo) = (village.add_field(quispe, "Pampa", 50), village.add_field(quispe, "Wayqo", 50))
    seen = rosa.send(Server.zones.grouping()).fields.map(field => copy field.placement)
    village.place(rosa, wayqo, valley)
    expect rosa.send(Server.zones.place(seen, puna)) fails e and e.message.contains("just moved")
    expect rosa.send(Server.zones.place(seen, "gone")) fails e
      and e.message == "That zone has been removed."
    expect rosa.send(Server.zones.grouping()).fields[0].placement.zone_id is none
  })
}

test "a family can't change the zones, or place even its own field" with scenarios {
  play(() => {
    (rosa, quispe) = (signed_in("admin"), village.family("Quispe"))
    (puna, pampa) = (add_zone(rosa, "Puna"), village.add_field(quispe, "Pampa", 50))
    zone = copy rosa.send(Server.zones.grouping()).zones[0]
    expect add_zone(rosa, "puna") fails e and e.message == "There's already a zone with that name."
    replies = [
      quispe.post_call(Server.zones.grouping()),
      quispe.post_call(Server.zones.add(ZoneDetails { name: "Mine", altitude: 3_000 })),
      quispe.post_call(Server.zones.change(puna, Edit.of(zone.details, zone.details))),
      quispe.post_call(Server.zones.remove(Seen.of(zone))),
      quispe.post_call(Server.zones.place([Placement { field_id: pampa, zone_id: none }], puna)),
    ]
    expect replies.all(reply => reply.status() == 403)
  })
}

test "a coordinator adds a zone, moves fields to it, renames it and removes it"
    with scenarios, test_tabs {
  play(() => {
    ayllu = community.settled()
    tab = ayllu.rosa.open_tab("/zones")
    expect tab.is_visible("1 field has no zone, so it protects nothing yet.")
    expect tab.texts(css("tbody tr"))[..2]
      == ["Musuq Chakra No zone yet Condori 2", "Hatun Pampa Qocha Pampa Quispe 4"]
    tab.click("Add a zone")
    tab.type("Name", "Yunka")
    tab.type("Main threat", "Weevils")
    tab.type("Height in meters", "3300")
    tab.click("Save")
    for name in ["Musuq Chakra", "Wasi Qhipa"] { tab.click(in_row(name, css("input"))) }
    tab.click("Move the ticked fields to")
    tab.click(test_tabs.role(:menuitem, "Yunka"))
    expect tab.texts(css("article"))[2..] == [
      "Chawpi Loma Hail · 3,900 m 1 field",
      "Mayu Pata Blight · 3,600 m 1 field",
      "Yunka Weevils · 3,300 m 2 fields",
    ]
    expect standing_of(ayllu.id("Peruanita")) is :protected

    tab.click("Change Yunka")
    tab.click("Edit the zone")
    tab.type("Name", "Qhiswa")
    tab.click("Save")
    tab.click("Change Qhiswa")
    tab.click("Remove the zone")
    tab.click("Remove")
    expect tab.is_visible("2 fields have no zone, so they protect nothing yet.")
  })
}

test "a field that's moved to no zone protects nothing" with scenarios, test_tabs {
  play(() => {
    ayllu = community.three_offers()
    tab = ayllu.rosa.open_tab("/zones")
    tab.click(in_row("Wayqo", css("input")))
    tab.click("Move the ticked fields to")
    tab.click(test_tabs.role(:menuitem, "No zone"))
    expect tab.is_visible("1 field has no zone, so it protects nothing yet.")
    tab.visit("/varieties")
    expect tab.texts(css("tbody tr"))[2..] == ["Maki Zone unknown", "Ruki One zone only"]
    expect village.suggested(ayllu.rosa) == [
      "6 Leona from Quispe for Loma",
      "10 Ruki from Mamani for Loma",
      "6 Maki from Mamani for Pampa",
      "6 Maki from Mamani for Loma",
    ]
  })
}
