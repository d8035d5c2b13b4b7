import test_tabs { css, open_tab }
import server/scenarios
import ./community
import ./farm
import ./main { play }
import ./village

test "a family sees a variety's keepers, and asks for seed for a field of its own choosing"
    with scenarios, test_tabs {
  play(() => {
    ayllu = community.with_offers()
    tab = ayllu.condori.open_tab("/varieties/{ayllu.id("Puma Maki")}")
    expect tab.texts(css("#planned li")) == [
      "Qocha Pampa Hatun Pampa · Quispe 20 seed potatoes",
      "Qocha Pampa Qaqa Siki · Mamani 15 seed potatoes",
    ]
    expect tab.texts(css("#room li")) == [
      "Wayra Q'asa Ichu Loma · Condori Room for 45",
      "Wayra Q'asa Rumi Chaka · Mamani Room for 35",
      "Mayu Pata Mayu Chakra · Huaman Room for 30",
      "Chawpi Loma Wasi Qhipa · Quispe Room for 20",
    ]

    tab.click("Ask Mamani for seed")
    tab.type("Seed potatoes", "13")
    tab.click(css("dialog .primary"))
    expect tab.is_visible("That offer has only 12 left.")
    tab.type("Seed potatoes", "8")
    tab.click(css("dialog .primary"))
    expect tab.texts(css("#spare li div")) == ["Mamani 4 seed potatoes"]
    expect tab.texts(css("#room li"))[0] == "Wayra Q'asa Ichu Loma · Condori Room for 37"
  })
}

test "a visitor sees a variety, and is sent nothing about its keepers" with scenarios, test_tabs {
  play(() => {
    ayllu = community.with_offers()
    village.close_season(ayllu.rosa)
    ayllu.quispe.send(Server.farm.replan(ayllu.id("Hatun Pampa"), true))
    tab = open_tab("/varieties/{ayllu.id("Puma Maki")}")
    expect tab.texts(css(".portrait"))
      == ["Puma Maki The puma's paw. One zone only When 2026–27 closed"]
    for secret in ["Quispe", "Mamani", "Pampa"] { expect not tab.received_text().contains(secret) }
  })
}
