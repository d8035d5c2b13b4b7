import test_tabs { css, open_blank_tab, open_tab }
import server/scenarios { becomes_true }
import ./account { joined, signed_in }
import ./community
import ./farm
import ./main { play }
import ./village

test "the mountain shows what each zone would take, starting with the worst"
    with scenarios, test_tabs {
  play(() => {
    ayllu = community.settled()
    tab = ayllu.quispe.open_tab("/")
    expect tab.texts(css("h1")) == ["9 varieties are one frost or blight away from being lost"]
    expect tab.texts(css(".stats > div")) == ["At risk 9", "Protected 4", "Not planted 1"]
    expect tab.texts(css(".terrace strong"))
      == ["Qocha Pampa", "Wayra Q'asa", "Chawpi Loma", "Mayu Pata"]
    expect tab.count(css(".terrace .tuber")) == 8
      and tab.count(css("[aria-pressed=true] .tuber")) == 3

    // Ruki is also in a field that has no zone, which doesn't save it.
    expect tab.texts(css(".outcome li")) == ["Puma Maki", "Q'anchillo", "Ruki"]
    expect tab.is_visible("2 fields would be hit, and 3 varieties would vanish.")
    expect tab.is_visible("2 varieties from this zone would live on elsewhere.")

    tab.click("Chawpi Loma: 2 only here")
    expect tab.texts(css(".outcome h2, .outcome li"))
      == ["If Chawpi Loma failed", "Leona", "Peruanita"]
    ayllu.huaman.send(Server.farm.plant(ayllu.id("Mayu Chakra"), ayllu.id("Leona"), 1))
    expect becomes_true(15s, () => tab.texts(css(".outcome li")) == ["Peruanita"])
  })
}

test "a visitor sees what was at risk, and is sent no family, field or zone"
    with scenarios, test_tabs {
  play(() => {
    village.close_season(community.settled().rosa)
    tab = if each(true, false) { joined("tourist").open_tab("/") } else { open_tab("/") }
    expect tab.texts(css("[aria-label=Protected] li"))
      == ["Alqa Warmi", "Huayro", "Qompis", "Yana Imilla"]
    expect tab.texts(css("[aria-label='Not planted'] li")) == ["Yana Bole"]
    expect tab.count(css("[aria-label='At risk'] li")) == 9 and tab.is_visible("Why two zones?")
    for secret in ["Quispe", "Mamani", "Hatun Pampa", "Qocha Pampa"] {
      expect not tab.received_text().contains(secret)
    }
  })
}

test "a new community is told how to begin" with scenarios, test_tabs {
  play(() => {
    tab = signed_in("admin").open_tab("/")
    expect tab.is_visible("Nothing is planned for this season yet")
      and tab.is_visible("How to begin")
  })
}

test "a Peruvian browser gets Spanish, refusals included, and can switch"
    with scenarios, test_tabs {
  play(() => {
    ayllu = community.settled()
    village.close_season(ayllu.rosa)
    tab = open_blank_tab()
    tab.set_language("es-PE")
    tab.visit("/")
    expect tab.texts(css(".stats > div")) == ["En riesgo 9", "Protegidas 4", "Sin sembrar 1"]
    tab.click("English")
    expect tab.texts(css(".stats dt"))[0] == "At risk"
    expect ayllu.quispe.open_tab("/zones?lang=es").is_visible("No tiene permiso para hacer eso.")
  })
}
