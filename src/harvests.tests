// These start from the community of `three_fields`.
import calls { Seen }
import test_tabs { css }
import server/scenarios
import ./community { Community }
import ./farm
import ./keepers
import ./main { play }
import ./people { id_of }
import ./village { close_season, first_field }

fn harvesters_of(ayllu: Community, variety: Str) -> List<Text> {
  kept = ayllu.rosa.send(Server.keepers.of_variety(ayllu.id(variety))) else panic("it's refused")
  kept.harvesters.map(it => copy it.name)
}

test "a variety's screen names each family that harvested it once, until the next close"
    with scenarios, test_tabs {
  play(() => {
    ayllu = community.three_fields()
    ayllu.quispe.send(Server.farm.plant(ayllu.id("Loma"), ayllu.id("Ruki"), 2))
    ayllu.lose(["Leona"])
    tab = ayllu.huaman.open_tab("/varieties/{ayllu.id("Ruki")}")
    expect tab.is_visible("It's in no family's harvest from last season.")
    close_season(ayllu.rosa)
    tab.reload()
    expect tab.texts(css("#harvested li")) == ["Quispe", "Mamani"]
    expect harvesters_of(ayllu, "Maki") == ["Mamani"] and harvesters_of(ayllu, "Leona").is_empty()

    ayllu.mamani.send(Server.farm.replan(ayllu.id("Wayqo"), true))
    close_season(ayllu.rosa, "2027–28")
    expect harvesters_of(ayllu, "Ruki") == ["Mamani"]
  })
}

test "a family that's away at a close has no harvest from it, or from the one before"
    with scenarios {
  play(() => {
    ayllu = community.three_fields()
    mamani_id = id_of(ayllu.rosa, "Mamani")
    close_season(ayllu.rosa)
    ayllu.quispe.send(Server.farm.replan(ayllu.id("Pampa"), true))
    ayllu.mamani.send(Server.farm.replan(ayllu.id("Wayqo"), true))
    ayllu.rosa.send(Server.people.set_role(mamani_id, :visitor))
    close_season(ayllu.rosa, "2027–28")
    ayllu.rosa.send(Server.people.set_role(mamani_id, :family))
    expect harvesters_of(ayllu, "Ruki") == ["Quispe"]
  })
}

test "a variety stays in the catalog while a harvest has it, even if its family has left"
    with scenarios {
  play(() => {
    ayllu = community.three_fields()
    if each(false, true) { ayllu.lose(["Leona"]) }
    close_season(ayllu.rosa)
    ayllu.quispe.send(Server.farm.remove_field(Seen.of(first_field(ayllu.quispe))))
    if each(false, true) {
      ayllu.rosa.send(Server.people.set_disabled(id_of(ayllu.rosa, "Quispe"), true))
    }

    expect ayllu.remove_variety("Leona") fails e and e.message.contains("has to stay")
    ayllu.mamani.send(Server.farm.replan(ayllu.id("Wayqo"), true))
    close_season(ayllu.rosa, "2027–28")
    ayllu.remove_variety("Leona")
  })
}

test "a resting field's loss keeps no variety in the catalog once its harvest has gone"
    with scenarios {
  play(() => {
    ayllu = community.three_fields()
    ayllu.lose(["Leona"])
    close_season(ayllu.rosa)
    ayllu.mamani.send(Server.farm.replan(ayllu.id("Wayqo"), true))
    close_season(ayllu.rosa, "2027–28")
    ayllu.remove_variety("Leona")
    ayllu.quispe.send(Server.farm.replan(ayllu.id("Pampa"), true))
    expect first_field(ayllu.quispe).room == 45
  })
}
