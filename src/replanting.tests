// These start from the community of `three_fields`.
import calls { Edit }
import tasks
import test_tabs { BrowserTab, css, in_row }
import server/scenarios { kill, start, wait }
import ./account { joined }
import ./community { Community }
import ./farm { FieldDetails }
import ./handovers
import ./main { play }
import ./seed
import ./village { close_season, first_field, harvest_of, standing_of }
import ./seasons

fn plan_on(tab: BrowserTab, field: Str) -> List<Text> {
  tab.texts(css("[aria-label={field}] > .list li"))
}

fn open_form(tab: BrowserTab, field: Str) { tab.click(in_row(field, "Plant from our harvest")) }

const accept = "Add them to the plan"

test "several fields are planted from one harvest, which stays as it was"
    with scenarios, test_tabs {
  play(() => {
    ayllu = community.three_fields()
    tab = ayllu.quispe.open_tab("/fields")
    expect not tab.is_visible("Plant from our harvest")
    close_season(ayllu.rosa)
    ayllu.mamani.send(Server.farm.replan(ayllu.id("Wayqo"), true))
    tab.reload()
    open_form(tab, "Loma")
    expect tab.is_visible(
      "Loma isn't planned yet. It will have only these, and its old plan will go."
    )
    expect tab.texts(css("dialog option")) == ["Pampa"]
    expect tab.texts(css("dialog li")) == ["Leona Not planted", "Ruki One zone only"]
    expect tab.is_checked("Leona") and tab.value("Seed potatoes of Leona") == "8"
    expect tab.is_checked("Ruki") and tab.value("Seed potatoes of Ruki") == "5"
    tab.type("Seed potatoes of Leona", "12")
    tab.click(accept)
    expect plan_on(tab, "Loma") == ["Leona One zone only 12", "Ruki One zone only 5"]
    expect tab.is_visible("Room for 33 more · holds 50")
      and not first_field(ayllu.quispe).is_current

    open_form(tab, "Pampa")
    tab.type("Seed potatoes of Leona", "")
    tab.click(css("dialog [aria-label=Leona]"))
    tab.click(accept)
    expect plan_on(tab, "Pampa") == ["Ruki Protected 5"]
    expect harvest_of(ayllu.quispe) == ["Pampa: 8 Leona, 5 Ruki"]
    kill()
    start([])
    expect harvest_of(ayllu.quispe) == ["Pampa: 8 Leona, 5 Ruki"]
  })
}

fn total_on(tab: BrowserTab) -> List<Text> { tab.texts(css("dialog .total strong")) }

test "the form adds up what's ticked, and says how many too many that is"
    with scenarios, test_tabs {
  play(() => {
    ayllu = community.three_fields()
    resize(ayllu, "Loma", from: 50, to: 10)
    close_season(ayllu.rosa)
    tab = ayllu.quispe.open_tab("/fields")
    open_form(tab, "Loma")
    expect total_on(tab) == ["13 ticked", "3 too many"]
    tab.click(css("dialog [aria-label=Ruki]"))
    expect total_on(tab) == ["8 ticked"]
    tab.type("Seed potatoes of Leona", "11")
    expect total_on(tab) == ["11 ticked", "1 too many"]
    tab.type("Seed potatoes of Leona", "10")
    expect total_on(tab) == ["10 ticked"]
    tab.click(accept)
    expect plan_on(tab, "Loma") == ["Leona One zone only 10"]
  })
}

fn resize(ayllu: Community, name: Str, from: Int, to: Int) {
  edited = Edit.of(FieldDetails { name, capacity: from }, FieldDetails { name, capacity: to })
  _ = ayllu.quispe.send(Server.farm.change_field(ayllu.id(name), edited))
}

test "the total leaves out a number that isn't valid, and follows the source and the room"
    with scenarios, test_tabs {
  play(() => {
    ayllu = community.three_fields()
    ayllu.quispe.send(Server.farm.plant(ayllu.id("Loma"), ayllu.id("Bole"), 2))
    close_season(ayllu.rosa)
    tab = ayllu.quispe.open_tab("/fields")
    open_form(tab, "Loma")
    for typed in ["", "x", "0", "-3", "2.5", "99999999999999999999"] {
      tab.type("Seed potatoes of Leona", "8")
      tab.type("Seed potatoes of Leona", typed)
      expect total_on(tab) == ["5 ticked"]
      tab.click(accept)
      expect tab.count(css("dialog .field-error")) == 1
    }

    tab.type("Last season's field", "Loma")
    expect total_on(tab) == ["2 ticked"]
    tab.type("Last season's field", "Pampa")
    resize(ayllu, "Loma", from: 50, to: 12)
    wait(15s)
    expect total_on(tab) == ["13 ticked", "1 too many"]
  })
}

fn still_to_plant_on(tab: BrowserTab) -> List<Text> {
  tab.reload()
  tab.texts(css("#to-plant .badge, #to-plant li"))
}

test "Fields lists the harvest until it's planted, and the marks follow" with scenarios, test_tabs {
  play(() => {
    ayllu = community.three_fields()
    tab = ayllu.quispe.open_tab("/fields")
    expect not tab.is_visible("Still to plant")
    close_season(ayllu.rosa)
    expect ayllu.marks() == ["Leona not_replanted", "Maki not_replanted", "Ruki not_replanted"]
    expect still_to_plant_on(tab) == ["Not replanted", "Leona", "Ruki"]
    open_form(tab, "Loma")
    tab.click(accept)
    expect not tab.is_visible("Still to plant") and ayllu.marks() == ["Maki not_replanted"]
  })
}

test "what nobody has replanted is listed first, and what the family has lost isn't listed"
    with scenarios, test_tabs {
  play(() => {
    ayllu = community.three_fields()
    (quispe, mamani, loma, wayqo) =
      (ayllu.quispe, ayllu.mamani, ayllu.id("Loma"), ayllu.id("Wayqo"))
    for name in ["Bole", "Ruki"] { quispe.send(Server.farm.plant(loma, ayllu.id(name), 1)) }
    close_season(ayllu.rosa)
    mamani.send(Server.farm.replan(wayqo, false))
    for name in ["Bole", "Leona"] { mamani.send(Server.farm.plant(wayqo, ayllu.id(name), 1)) }
    village.lose(mamani, wayqo, [ayllu.id("Leona")])
    tab = quispe.open_tab("/fields")
    expect still_to_plant_on(tab)
      == ["Not replanted", "Ruki", "Lost this season", "Leona", "In other families' plans", "Bole"]

    quispe.send(Server.farm.replan(ayllu.id("Pampa"), true))
    ayllu.lose(["Ruki"])
    expect still_to_plant_on(tab) == ["In other families' plans", "Bole"]
  })
}

test "a harvest has to fit beside the seed on its way, and two phones add it once"
    with scenarios, test_tabs {
  play(() => {
    ayllu = community.three_fields()
    offer = ayllu.mamani.send(Server.seed.offer(ayllu.id("Maki"), 37))
    _ = ayllu.quispe.send(Server.handovers.ask(offer, ayllu.id("Pampa"), 37))
    close_season(ayllu.rosa)
    first = ayllu.quispe.open_tab("/fields", browser: "first")
    second = ayllu.quispe.open_tab("/fields", browser: "second")
    for tab in [first, second] { open_form(tab, "Pampa") }
    expect first.is_visible("Pampa has room for 13.")

    before = first_field(ayllu.quispe)
    first.type("Seed potatoes of Leona", "9")
    first.click(accept)
    expect first.is_visible("That field only has room for 13 more.")
    expect first_field(ayllu.quispe) == before and not before.is_current
    expect first.has_text(css("[aria-label=Pampa]"), "Last time it had Leona and Ruki.")

    first.type("Seed potatoes of Leona", "8")
    first.click(accept)
    expect first.is_visible("Full · holds 50")
    wait(each(0s, 15s))
    second.click(accept)
    expect second.is_visible("Leona has been planted in this field meanwhile. Untick it.")
    expect first_field(ayllu.quispe).plantings.map(it => Int(it.count)) == [8, 5]
  })
}

test "a harvest outlasts its field, and what's planted already is left out"
    with scenarios, test_tabs {
  play(() => {
    ayllu = community.three_fields()
    quispe = ayllu.quispe
    quispe.send(Server.farm.plant(ayllu.id("Loma"), ayllu.id("Leona"), 2))
    ayllu.lose(["Leona"])
    expect standing_of(ayllu.id("Leona")) is :one_zone and ayllu.marks().is_empty()
    close_season(ayllu.rosa)
    quispe.send(Server.farm.remove_field(Seen.of(quispe.send(Server.farm.fields())[1])))
    expect harvest_of(quispe) == ["Pampa: 5 Ruki", "Loma: 2 Leona"]
    expect ayllu.remove_variety("Leona") fails e and e.message.contains("has to stay")

    quispe.send(Server.farm.replan(ayllu.id("Pampa"), true))
    tab = quispe.open_tab("/fields")
    open_form(tab, "Pampa")
    expect tab.count(css("dialog li, dialog .alert")) == 0
    expect tab.is_visible("Everything from that field is already planted here.")
    tab.type("Last season's field", "Loma")
    tab.click(accept)
    expect plan_on(tab, "Pampa") == ["Leona One zone only 2", "Ruki One zone only 5"]
  })
}

test "the form is refused with nothing ticked, or once its season has closed"
    with scenarios, test_tabs {
  play(() => {
    ayllu = community.three_fields()
    close_season(ayllu.rosa)
    tab = ayllu.quispe.open_tab("/fields")
    open_form(tab, "Loma")
    for name in ["Leona", "Ruki"] { tab.click(css("dialog [aria-label={name}]")) }
    tab.click(accept)
    expect tab.is_visible("Tick at least one variety.")

    // Quispe's next harvest has Ruki too, or else nothing at all.
    tab.click(css("dialog [aria-label=Ruki]"))
    ayllu.quispe.send(Server.farm.replan(ayllu.id("Pampa"), each(true, false)))
    ayllu.mamani.send(Server.farm.replan(ayllu.id("Wayqo"), true))
    close_season(ayllu.rosa, "2027–28")
    wait(15s)
    for _ in 0..2 {
      tab.click(accept)
      expect tab.is_visible("That season has closed, so nothing was changed.")
    }

    expect not ayllu.quispe.send(Server.farm.fields())[1].is_current
  })
}

fn choices(ayllu: Community, names: [Str], count: Int = 1) -> List<VarietyCount> {
  names.map(it => VarietyCount { variety_id: ayllu.id(it), count })
}

test "a family plants only its own fields, and only what it harvested" with scenarios {
  play(() => {
    ayllu = community.three_fields()
    close_season(ayllu.rosa)
    (pampa, wayqo, now) = (ayllu.id("Pampa"), ayllu.id("Wayqo"), Seen.of(1))
    for other in [copy ayllu.mamani, copy ayllu.rosa, joined("tourist")] {
      expect other.send(Server.replanting.plant(pampa, now, wayqo, choices(ayllu, [
        "Ruki",
      ]))) fails e and e.kind is :forbidden
    }

    for (source, names) in [(wayqo, ["Ruki", "Maki"]), (pampa, ["Ruki", "Maki"])] {
      expect ayllu.quispe.send(
        Server.replanting.plant(pampa, now, source, choices(ayllu, names))
      ) fails e and e.kind is :not_found
    }

    twice = Server.replanting.plant(pampa, now, pampa, choices(ayllu, ["Ruki", "Ruki"]))
    expect ayllu.quispe.send(twice) fails e and e.kind is :invalid
    expect not first_field(ayllu.quispe).is_current
  })
}

test "planting from a harvest clears that variety's loss, and no other" with scenarios {
  play(() => {
    ayllu = community.three_fields()
    pampa = ayllu.id("Pampa")
    close_season(ayllu.rosa)
    ayllu.quispe.send(Server.farm.replan(pampa, true))
    ayllu.lose(["Ruki", "Leona"])
    ayllu.quispe.send(Server.replanting.plant(pampa, Seen.of(1), pampa, choices(ayllu, ["Ruki"])))
    expect first_field(ayllu.quispe).lost.map(it => copy it.name) == ["Leona"]
  })
}

test "a close keeps whatever was planted or lost just before it, and refuses the rest"
    with scenarios {
  set_time_limit(5m)
  play(() => {
    quispe = village.family("Quispe")
    ids = ["Leona", "Ruki"].map(name => village.add_variety(quispe, name))
    (admin, pampa) = (account.signed_in("admin"), village.add_field(quispe, "Pampa", 50))
    for id in ids { quispe.send(Server.farm.plant(pampa, id, 5)) }
    close_season(admin)
    quispe.send(Server.farm.replan(pampa, false))
    quispe.send(Server.farm.plant(pampa, ids[0], 5))
    leona = VarietyCount { variety_id: ids[0], count: 5 }
    ruki = [VarietyCount { variety_id: ids[1], count: 7 }]
    replies = simulate(only: [], () => tasks.map_index(4, i => match i {
      0 => admin.post_call(Server.seasons.close(Seen.of(1), "2027–28"))
      1 => quispe.post_call(Server.farm.report_loss(pampa, Seen.of(1), [copy leona]))
      else => quispe.post_call(Server.replanting.plant(pampa, Seen.of(1), pampa, copy ruki))
    }))

    expect replies[0].status() == 200 and replies.all(it => it.status() < 500)
    planted = replies[2..].count(it => it.status() == 200)
    expect harvest_of(quispe) == match (replies[1].status() == 200, planted) {
      (false, 0) => ["Pampa: 5 Leona"]
      (false, 1) => ["Pampa: 5 Leona, 7 Ruki"]
      (true, 0) => []
      (true, 1) => ["Pampa: 7 Ruki"]
      else => panic("both phones planted")
    }
  })
}
