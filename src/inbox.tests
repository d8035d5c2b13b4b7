import calls { Seen }
import test_tabs { BrowserTab, css }
import server/scenarios { becomes_true }
import ./account { signed_in }
import ./community
import ./farm
import ./handovers
import ./main { play }
import ./people { id_of }
import ./village { suggested, take_step }
import ./seed

fn sees_soon(tab: BrowserTab, news: Str) -> Bool {
  becomes_true(45s, () => tab.texts(css(".about p")) == [Text(news)])
}

test "two families follow a handover from asking to planting" with scenarios, test_tabs {
  play(() => {
    ayllu = community.settled()
    _ = ayllu.ask_for_puma_maki()
    (quispe, huaman) = (ayllu.quispe.open_tab("/seed"), ayllu.huaman.open_tab("/fields"))
    expect huaman.is_visible("Room for 20 more · holds 180") and huaman.is_visible("10 on the way")
    expect huaman.count(css("progress[value='160'][max='180']")) == 1
    huaman.visit("/seed")
    expect huaman.texts(css("h2")) == ["Waiting for the other family", "What we can spare"]
    expect quispe.texts(css("h2")) == ["Waiting for you", "What we can spare"]
    expect sees_soon(huaman, "You asked Quispe for 10.")
      and sees_soon(quispe, "Huaman asks you for 10.")
    expect huaman.texts(css("section button")) == ["Cancel the request"]
    expect quispe.texts(css("#offers li")) == ["Puma Maki 10 asked for 12 spare"]
    expect quispe.texts(css("nav .count")) == ["1"] and huaman.count(css("nav .count")) == 0

    quispe.set_network(:lost_reply(1))
    quispe.click("We handed it over")
    expect sees_soon(huaman, "Quispe has handed over 10.")
      and sees_soon(quispe, "You gave Huaman 10.")
    expect huaman.texts(css("nav .count")) == ["1"]
      and huaman.is_visible("Mar 1, 2027 · For Mayu Chakra")
    huaman.click("Add it to our plan")
    expect sees_soon(quispe, "You gave Huaman 10, now in their plan.")
    expect quispe.texts(css("#offers li")) == ["Puma Maki 2 spare"]
    expect quispe.texts(css("h2")) == ["What we can spare", "Earlier requests"]
    huaman.visit("/fields")
    expect huaman.texts(css("article li")).has("Puma Maki Protected 10")
  })
}

test "a request that's canceled just before it's handed over takes no seed"
    with scenarios, test_tabs {
  play(() => {
    ayllu = community.settled()
    _ = ayllu.ask_for_puma_maki()
    (quispe, huaman) = (ayllu.quispe.open_tab("/seed"), ayllu.huaman.open_tab("/seed"))
    quispe.set_network(:late_request(2s))
    quispe.click("We handed it over")
    huaman.click("Cancel the request")
    expect becomes_true(15s, () => quispe.has_text(css("body"), "changed since"))
    expect sees_soon(quispe, "Huaman canceled a request for 10.")
    expect quispe.texts(css("#offers li")) == ["Puma Maki 12 spare"]
    expect ayllu.mamani.send(Server.inbox.requests()).finished.is_empty()
  })
}

test "each family sees its 20 latest finished requests, the latest first" with scenarios {
  play(() => {
    ayllu = community.three_offers()
    (quispe, mamani, pampa) = (ayllu.quispe, ayllu.mamani, ayllu.id("Pampa"))
    village.pass_seed(mamani, quispe, ayllu.id("Mamani's Maki"), pampa, 1, until: :declined)
    for count in 1..=20 {
      village.pass_seed(mamani, quispe, ayllu.id("Mamani's Ruki"), pampa, count, until: :canceled)
    }

    for family in [quispe, mamani] {
      finished = family.send(Server.inbox.requests()).finished
      expect finished.map(it => "{it.count} {it.variety.name}")
        == List.filled_by(20, i => "{20 - i} Ruki")
    }
  })
}

test "canceling seed that was handed over asks first, and the request outlasts its field"
    with scenarios, test_tabs {
  play(() => {
    ayllu = community.three_offers()
    (quispe, mamani) = (ayllu.quispe, ayllu.mamani)
    village.pass_seed(
      mamani,
      quispe,
      ayllu.id("Mamani's Maki"),
      ayllu.id("Loma"),
      10,
      until: :given,
    )
    tab = quispe.open_tab("/seed")
    tab.click("Cancel the request")
    expect tab.is_visible("Cancel, though the seed was handed over?")
    tab.click("Keep the request")
    expect tab.is_visible("Mamani has handed over 10.")
    expect quispe.send(Server.farm.fields())[1].room == 40

    tab.click("Cancel the request")
    tab.click(css("dialog .danger"))
    loma = copy quispe.send(Server.farm.fields())[1]
    expect loma.room == 50
    expect mamani.open_tab("/seed").texts(css("#offers li")) == ["Maki 2 spare", "Ruki 20 spare"]
    earlier = "Maki You canceled your request to Mamani for 10. Mar 1, 2027"
    expect tab.texts(css("[aria-label='Earlier requests'] li")) == ["{earlier} · For Loma"]

    quispe.send(Server.farm.remove_field(Seen.of(loma)))
    tab.reload()
    expect tab.texts(css("[aria-label='Earlier requests'] li")) == [earlier]
  })
}

test "a family that leaves lets go of the seed that it had asked for" with scenarios, test_tabs {
  play(() => {
    ayllu = community.two_fields()
    village.place(ayllu.rosa, village.add_field(ayllu.huaman, "Loma", 50), ayllu.id("B"))
    offer = ayllu.quispe.send(Server.seed.offer(ayllu.id("Leona"), 10))
    _ = ayllu.mamani.send(Server.handovers.ask(offer, ayllu.id("Wayqo"), 10))
    (quispe, mamani_id) = (ayllu.quispe.open_tab("/seed"), id_of(ayllu.rosa, "Mamani"))

    ayllu.rosa.send(Server.people.set_disabled(mamani_id, true))
    expect ayllu.quispe.send(Server.inbox.waiting_count()) == 0
    expect sees_soon(quispe, "Mamani has left, so their request for 10 has ended.")
    expect quispe.texts(css("h2")) == ["What we can spare", "Earlier requests"]
    expect quispe.texts(css("#offers li")) == ["Leona 10 spare"]
    expect suggested(ayllu.huaman) == ["10 Leona from Quispe for Loma"]

    ayllu.rosa.send(Server.people.set_disabled(mamani_id, false))
    mamani = signed_in("Mamani")
    expect village.first_field(mamani).room == 40
    expect sees_soon(mamani.open_tab("/seed"), "Your request to Quispe for 10 ended when you left.")
    expect ayllu.quispe.send(Server.inbox.requests()).finished.size == 1
  })
}

test "a giver's leaving ends what wasn't handed over, and changes no offer and no plan"
    with scenarios, test_tabs {
  play(() => {
    ayllu = community.two_fields()
    (maki, ruki) = (
      ayllu.mamani.send(Server.seed.offer(ayllu.id("Maki"), 10)),
      ayllu.mamani.send(Server.seed.offer(ayllu.id("Ruki"), 10)),
    )
    handed_over = ayllu.quispe.send(Server.handovers.ask(maki, ayllu.id("Pampa"), 4))
    _ = ayllu.quispe.send(Server.handovers.ask(ruki, ayllu.id("Pampa"), 6))
    take_step(ayllu.mamani, handed_over, :asked, :given)
    expect village.first_field(ayllu.quispe).room == 30

    mamani_id = id_of(ayllu.rosa, "Mamani")
    ayllu.rosa.send(Server.people.set_role(mamani_id, :visitor))
    expect village.first_field(ayllu.quispe).room == 36
    quispe = ayllu.quispe.open_tab("/seed")
    expect quispe.texts(css(".about p"))
      == ["Mamani has handed over 4.", "Mamani has left, so your request for 6 has ended."]
    quispe.click("Add it to our plan")
    expect ayllu.in_pampa() == ["5 Leona", "4 Maki", "5 Ruki"]

    ayllu.rosa.send(Server.people.let_in(mamani_id))
    mamani = ayllu.mamani.open_tab("/seed")
    expect mamani.texts(css("#offers li")) == ["Maki 6 spare", "Ruki 10 spare"]
    expect mamani.is_visible("The request from Quispe for 6 ended when you left.")
  })
}
