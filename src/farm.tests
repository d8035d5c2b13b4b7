import tasks
import test_tabs { css, in_row }
import server/scenarios { anonymous, wait }
import ./account { joined, signed_in }
import ./community
import ./main { play }
import ./village { add_variety, first_field }

test "a field takes plantings until it's exactly full" with scenarios {
  play(() => {
    quispe = village.family("Quispe")
    (huayro, ruki) = (add_variety(quispe, "Huayro"), add_variety(quispe, "Ruki"))
    pampa = village.add_field(quispe, "Pampa", 50)
    quispe.send(Server.farm.plant(pampa, huayro, 30))
    expect quispe.send(Server.farm.plant(pampa, huayro, 1)) fails e
      and e.message.contains("already in")
    expect quispe.send(Server.farm.plant(pampa, ruki, 21)) fails e
      and e.message == "That field only has room for 20 more."
    expect quispe.send(Server.farm.change_count(pampa, huayro, Edit.of(30, 51))) fails e
      and e.kind is :invalid
    _ = quispe.send(Server.farm.change_count(pampa, huayro, Edit.of(30, 45)))
    quispe.send(Server.farm.plant(pampa, ruki, 5))
    expect first_field(quispe).room == 0

    smaller = Edit.of(first_field(quispe).details, FieldDetails { name: "Pampa", capacity: 49 })
    expect quispe.send(Server.farm.change_field(pampa, smaller)) fails e
      and e.message == "This field's plan already needs room for 50."
  })
}

test "two families may use one name for a field, but one family can't use it twice" with scenarios {
  play(() => {
    (quispe, mamani) = (village.family("Quispe"), village.family("Mamani"))
    _ = (village.add_field(quispe, "Pampa", 50), village.add_field(mamani, "Pampa", 50))
    expect village.add_field(quispe, "pampa ", 9) fails e and e.message.contains("already have")
  })
}

test "nobody else can change a family's field, not even an admin" with scenarios {
  play(() => {
    quispe = village.family("Quispe")
    (huayro, ruki) = (add_variety(quispe, "Huayro"), add_variety(quispe, "Ruki"))
    pampa = village.add_field(quispe, "Pampa", 50)
    quispe.send(Server.farm.plant(pampa, huayro, 30))
    field = first_field(quispe)
    renaming = Edit.of(field.details, FieldDetails { name: "Mine", capacity: 50 })
    for other in [village.family("Mamani"), signed_in("admin"), joined("tourist")] {
      replies = [
        other.post_call(Server.farm.plant(pampa, ruki, 1)),
        other.post_call(Server.farm.change_count(pampa, huayro, Edit.of(30, 1))),
        other.post_call(Server.farm.unplant(pampa, Seen.of(field.plantings[0]))),
        other.post_call(Server.farm.change_field(pampa, renaming)),
        other.post_call(Server.farm.remove_field(Seen.of(field))),
      ]
      expect replies.all(reply => reply.status() == 403)
    }

    expect anonymous().send(Server.farm.plant(pampa, ruki, 1)) fails e and e.kind is :signed_out
    expect first_field(quispe) == field
  })
}

test "three phones plant one field at once, and it isn't overfilled" with scenarios {
  play(() => {
    quispe = village.family("Quispe")
    ids = ["Huayro", "Ruki", "Peruanita"].map(name => add_variety(quispe, name))
    pampa = village.add_field(quispe, "Pampa", 50)
    replies = tasks.map_index(3, i => quispe.post_call(Server.farm.plant(pampa, ids[i], 20)))
    expect replies.count(reply => reply.status() == 200) == 2 and first_field(quispe).room == 10
  })
}

test "two families can't each drop a variety, thinking that the other still has it" with scenarios {
  play(() => {
    ayllu = community.settled()
    wasi = copy ayllu.quispe.send(Server.farm.fields())[1]
    mayu = first_field(ayllu.huaman)
    ayllu.quispe.send(Server.farm.unplant(wasi.id, Seen.of(wasi.plantings[0])))
    expect ayllu.huaman.send(Server.farm.unplant(mayu.id, Seen.of(mayu.plantings[0]))) fails e
      and e.code == "changed_elsewhere"
    expect village.standing_of(ayllu.id("Huayro")) is :one_zone
  })
}

// ## Through the page

test "a family adds a field once, though the reply is lost, and plans it"
    with scenarios, test_tabs {
  play(() => {
    quispe = village.family("Quispe")
    _ = add_variety(quispe, "Huayro")
    tab = quispe.open_tab("/fields")
    tab.click("Add a field")
    tab.type("Name", "Pampa")
    tab.type("Room", "50")
    tab.set_network(:lost_reply(1))
    tab.click("Save")
    wait(30s)
    expect tab.texts(css("article hgroup")) == ["Pampa No zone yet"]

    tab.click("Plant a variety")
    tab.type("Variety", "Huayro")
    tab.type("Seed potatoes", "51")
    tab.click("Save")
    expect tab.is_visible("That field only has room for 50 more.")
    tab.type("Seed potatoes", "30")
    tab.click("Save")
    expect tab.is_visible("Room for 20 more · holds 50")

    tab.click("Change Huayro")
    tab.click("Change the number")
    tab.type("Seed potatoes", "40")
    tab.click("Save")
    tab.click("Change Pampa")
    tab.click("Edit the field")
    tab.type("Room", "40")
    tab.click("Save")
    expect tab.is_visible("Full · holds 40") and not tab.is_visible("Plant a variety")
  })
}

test "a variety can be planted though its name is part of 50 others" with scenarios, test_tabs {
  play(() => {
    quispe = village.family("Quispe")
    for number in 0..50 { _ = add_variety(quispe, "Puka Suyt'u {number}") }
    _ = (add_variety(quispe, "Suyt'u"), village.add_field(quispe, "Pampa", 50))
    tab = quispe.open_tab("/fields")
    tab.click("Plant a variety")
    tab.type("Variety", "Suyt'u")
    tab.type("Seed potatoes", "5")
    tab.click("Save")
    expect tab.texts(css("article li")) == ["Suyt'u Zone unknown 5"]
  })
}

test "a family is told what a removal would cost the community" with scenarios, test_tabs {
  play(() => {
    tab = community.settled().huaman.open_tab("/fields")
    expect tab.texts(css("[aria-label='Mayu Chakra'] li"))
      == ["Huayro Protected 70", "Q'ello Runtu One zone only 30", "Qompis Protected 50"]

    // Qompis is in three zones, so it stays protected.
    tab.click(in_row("Qompis", "Change Qompis"))
    tab.click("Take it out of the plan")
    expect not tab.has_text(css("dialog"), "would")
    tab.click("Remove")
    expect tab.is_visible("Room for 80 more · holds 180")

    tab.click("Change Mayu Chakra")
    tab.click("Remove the field")
    expect tab.is_visible(
      "1 variety would then be in no field at all. 1 variety would no longer be protected."
    )
    tab.click("Remove")
    expect tab.texts(css("article hgroup")) == ["Tuna Pata Chawpi Loma"]
  })
}

test "Start empty asks first, and backing out changes nothing" with scenarios, test_tabs {
  play(() => {
    ayllu = community.two_fields()
    village.close_season(ayllu.rosa)
    quispe = ayllu.quispe.open_tab("/fields")
    quispe.click("Start empty")
    expect quispe.is_visible("2 varieties will go from Pampa. This can't be undone.")
    quispe.click("Cancel")
    quispe.click("Plant the same again")
    expect quispe.texts(css("article li")) == ["Leona One zone only 5", "Ruki One zone only 5"]

    mamani = ayllu.mamani.open_tab("/fields")
    mamani.click("Start empty")
    mamani.click("Erase the old plan")
    wayqo = first_field(ayllu.mamani)
    expect wayqo.is_current and wayqo.plantings.is_empty()
  })
}

test "Start empty doesn't ask if the old plan has no varieties" with scenarios, test_tabs {
  play(() => {
    ayllu = community.two_fields()
    _ = village.add_field(ayllu.huaman, "Loma", 50)
    village.close_season(ayllu.rosa)
    tab = ayllu.huaman.open_tab("/fields")
    tab.click("Start empty")
    expect first_field(ayllu.huaman).is_current
  })
}

test "no single choice on the fields screen takes anything out of a plan"
    with scenarios, test_tabs {
  play(() => {
    ayllu = community.two_fields()
    if each(false, true) { village.close_season(ayllu.rosa) }
    tab = ayllu.quispe.open_tab("/fields")
    menu = each("", "Change Pampa", "Change Ruki")
    choices = if not menu.is_empty() and tab.is_visible(menu) {
      tab.click(menu)
      tab.texts(css("[role=menuitem]"))
    } else {
      tab.texts(css("main button")).filter(it => not it.is_empty())
    }

    tab.click(choices[each(0..choices.size)])
    expect first_field(ayllu.quispe).plantings.map(it => Int(it.count)) == [5, 5]
  })
}
