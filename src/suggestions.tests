import tasks
import test_tabs { BrowserTab, css, in_row }
import server/scenarios
import ../share/stage { Stage }
import ./account { joined, signed_in }
import ./community { Community }
import ./farm
import ./handovers
import ./main { play }
import ./people { id_of }
import ./village { take_step }
import ./seed
import ./inbox

fn listed(tab: BrowserTab, title: Str) -> List<Text> {
  tab.texts(css("[aria-label='{title}'] .variety-link"))
}

test "each suggestion names the seed, and a field in another zone" with scenarios, test_tabs {
  play(() => {
    tab = community.with_offers().rosa.open_tab("/suggestions")

    // Leona and Ruki go to their givers' own fields. Puma Maki passes over the roomier fields of
    // Wayra Q'asa, a second frost zone, and Mayu Chakra has room for 24 to Wasi Qhipa's 20. Yana
    // Bole needs two zones, and Huayro is protected.
    expect tab.texts(css("article h3, article .route, article dd"))
        .chunks(4)
        .map(it => it.join("; "))
      == [
        "Leona; Chawpi Loma Mayu Pata; 6 seed potatoes from Huaman; Mayu Chakra · Huaman",
        "Puma Maki; Qocha Pampa Mayu Pata; 10 seed potatoes from Mamani; Mayu Chakra · Huaman",
        "Ruki; Qocha Pampa Chawpi Loma; 10 seed potatoes from Quispe; Wasi Qhipa · Quispe",
        "Yana Bole; In no zone Wayra Q'asa; 5 seed potatoes from Condori; Ichu Loma · Condori",
        "Yana Bole; In no zone Mayu Pata; 4 seed potatoes from Condori; Mayu Chakra · Huaman",
      ]
    expect tab.count(css("main button")) == 0
    expect listed(tab, "Waiting for seed")
      == ["Peruanita", "Puka Suyt'u", "Q'anchillo", "Q'ello Runtu", "Qhachun Waqachi", "Wira Pasña"]
    expect joined("tourist").send(Server.suggestions.advice()) fails e and e.kind is :forbidden
  })
}

test "a family asks for suggested seed, which is then on the way" with scenarios, test_tabs {
  play(() => {
    tab = community.with_offers().huaman.open_tab("/suggestions")
    expect listed(tab, "For your fields") == ["Leona", "Puma Maki", "Yana Bole"]
    tab.click("Ask Mamani for seed")
    expect listed(tab, "On the way") == ["Puma Maki"]
    expect listed(tab, "For your fields") == ["Leona", "Yana Bole"]
    tab.visit("/seed")
    expect tab.is_visible("You asked Mamani for 10.")
  })
}

test "a family offers seed that's missing, and plants it in its own field"
    with scenarios, test_tabs {
  play(() => {
    ayllu = community.settled()
    tab = ayllu.quispe.open_tab("/suggestions")
    expect tab.count("Offer seed") == 4
    tab.click(in_row("Ruki", "Offer seed"))
    tab.type("Seed potatoes", "7")
    tab.click("Save")
    tab.click("Plant our own seed")
    expect village.standing_of(ayllu.id("Ruki")) is :protected
      and not tab.has_text(css("main"), "Ruki")
  })
}

test "room in the same zone, or in no zone, is never suggested" with scenarios, test_tabs {
  play(() => {
    ayllu = community.with_offers()
    fill(ayllu, ayllu.quispe, "Wasi Qhipa", 20)
    fill(ayllu, ayllu.mamani, "Rumi Chaka", 35)
    fill(ayllu, ayllu.huaman, "Mayu Chakra", 30)
    fill(ayllu, ayllu.condori, "Ichu Loma", 45)
    expect listed(ayllu.rosa.open_tab("/suggestions"), "Waiting for room") == ["Puma Maki", "Ruki"]
  })
}

// Mamani offers its 12 Puma Maki again, and every field but one has room once it's planned again.
test "the reasons on the page allow for seed that's asked for, and fields that aren't planned"
    with scenarios, test_tabs {
  play(() => {
    ayllu = community.with_offers()
    _ = ayllu.huaman.send(
      Server.handovers.ask(first_offer(ayllu.mamani), ayllu.id("Mayu Chakra"), 12)
    )
    village.close_season(ayllu.rosa)
    _ = ayllu.mamani.send(Server.seed.offer(ayllu.id("Puma Maki"), 12))
    _ = ayllu.quispe.send(Server.seed.offer(ayllu.id("Ruki"), 40))
    tab = ayllu.rosa.open_tab("/suggestions")
    expect listed(tab, "Waiting for seed").has("Puma Maki")
      and listed(tab, "Waiting for room").has("Ruki")
    expect tab.has_text(css("[aria-label='Waiting for seed'] p"), "already been asked for")
    expect tab.has_text(css("[aria-label='Waiting for room'] p"), "a plan for this season")
  })
}

fn fill(ayllu: Community, who: scenarios.TestClient, field: Str, count: Int) {
  who.send(Server.farm.plant(ayllu.id(field), ayllu.id("Q'anchillo"), count))
}

test "small suggestions leave a field's room for a whole handful" with scenarios {
  play(() => {
    (admin, quispe, mamani) =
      (signed_in("admin"), village.family("Quispe"), village.family("Mamani"))
    (a, b) = (village.add_zone(admin, "A"), village.add_zone(admin, "B"))
    village.place(admin, village.add_field(quispe, "Pampa", each(50, 20)), a)
    village.place(admin, village.add_field(quispe, "Huerta", 1), a)
    wayqo = village.add_field(mamani, "Wayqo", 50)
    village.place(admin, wayqo, b)
    for name in ["Alqa", "Bole", "Huayro", "Imilla", "Leona", "Maki"] {
      id = village.add_variety(mamani, name)
      mamani.send(Server.farm.plant(wayqo, id, 5))
      _ = mamani.send(Server.seed.offer(id, if name == "Maki" { 12 } else { 2 }))
    }

    seed: List<Text> = ["2 Alqa", "2 Bole", "2 Huayro", "2 Imilla", "2 Leona", "10 Maki"]
    expect village.suggested(quispe) == seed.map(it => "{it} from Mamani for Pampa")
  })
}

// Once both fields are full, each variety goes where the suggestions fall least short of 10 each.
test "fields that are too small for a handful each are shared evenly" with scenarios {
  play(() => {
    (admin, quispe, mamani) =
      (signed_in("admin"), village.family("Quispe"), village.family("Mamani"))
    (a, b) = (village.add_zone(admin, "A"), village.add_zone(admin, "B"))
    village.place(admin, village.add_field(quispe, "Pampa", 12), a)
    village.place(admin, village.add_field(quispe, "Huerta", 10), a)
    wayqo = village.add_field(mamani, "Wayqo", 50)
    village.place(admin, wayqo, b)
    for name in ["Alqa", "Bole", "Huayro", "Imilla", "Leona"] {
      id = village.add_variety(mamani, name)
      mamani.send(Server.farm.plant(wayqo, id, 5))
      _ = mamani.send(Server.seed.offer(id, 10))
    }

    expect village.suggested(quispe) == [
      "4 Alqa from Mamani for Pampa",
      "5 Bole from Mamani for Huerta",
      "4 Huayro from Mamani for Pampa",
      "5 Imilla from Mamani for Huerta",
      "4 Leona from Mamani for Pampa",
    ]
  })
}

test "the seed comes from the offer that has the most free" with scenarios {
  play(() => {
    ayllu = community.three_offers()
    leona = "6 Leona from Quispe for Loma"
    offer = ayllu.huaman.send(Server.seed.offer(ayllu.id("Maki"), 30))
    expect village.suggested(ayllu.rosa) == [leona, "10 Maki from Huaman for Pampa"]
    _ = ayllu.quispe.send(Server.handovers.ask(offer, ayllu.id("Loma"), 19))
    expect village.suggested(ayllu.rosa) == [leona, "10 Maki from Mamani for Pampa"]
  })
}

// Alqa comes first in the catalog, so only that rule puts Ruki ahead of it.
test "the last place goes to a variety that's in one zone, before one that's in none"
    with scenarios {
  play(() => {
    (admin, quispe) = (signed_in("admin"), village.family("Quispe"))
    (alqa, ruki) = (village.add_variety(quispe, "Alqa"), village.add_variety(quispe, "Ruki"))
    (pampa, wayqo) = (village.add_field(quispe, "Pampa", 5), village.add_field(quispe, "Wayqo", 1))
    village.place(admin, pampa, village.add_zone(admin, "Puna"))
    village.place(admin, wayqo, village.add_zone(admin, "Valley"))
    quispe.send(Server.farm.plant(pampa, ruki, 5))
    for id in [alqa, ruki] { _ = quispe.send(Server.seed.offer(id, 10)) }

    expect village.suggested(quispe) == ["1 Ruki from Quispe for Wayqo"]
    found = quispe.send(Server.suggestions.advice())
    expect found.without_room.map(it => copy it.variety.name) == ["Alqa"]
  })
}

// Mamani has spare Puma Maki all along, and other zones have room for it.
test "a variety gets no suggestion while its seed is asked for or handed over" with scenarios {
  play(() => {
    ayllu = community.with_offers()
    (_, id) = ayllu.ask_for_puma_maki()
    reached = each(Stage.asked, Stage.given)
    if reached is :given { take_step(ayllu.quispe, id, :asked, :given) }
    waiting = ayllu.rosa.send(Server.suggestions.advice())
    expect waiting.under_way.map(it => copy it.variety.name) == ["Puma Maki"]
    expect not waiting.suggestions.any(it => it.exposed.variety.name == "Puma Maki")

    take_step(ayllu.huaman, id, reached, :canceled)
    given_up = ayllu.rosa.send(Server.suggestions.advice())
    expect given_up.under_way.is_empty()
    expect given_up.suggestions.count(it => it.exposed.variety.name == "Puma Maki") == 1
  })
}

// What the suggestions say of Maki.
fn advice_on_maki(ayllu: Community) -> List<Text> {
  tab = ayllu.rosa.open_tab("/suggestions")
  titles: [Text] = ["Waiting for seed", "Waiting for room", "On the way"]
  cards = tab.texts(css("article h3, article dd")).chunks(3).filter(it => it[0] == "Maki")
  titles.filter(title => listed(tab, title).has("Maki")) + cards.map(it => "{it[1]} for {it[2]}")
}

test "an unanswered request for lapsed seed keeps its room, but doesn't stop a suggestion"
    with scenarios, test_tabs {
  play(() => {
    ayllu = community.three_offers()
    id = ayllu.quispe.send(Server.handovers.ask(ayllu.id("Mamani's Maki"), ayllu.id("Pampa"), 10))
    for _ in 0..each(1, 3) { ayllu.start_new_season() }
    expect advice_on_maki(ayllu) == ["Waiting for seed"]

    _ = ayllu.huaman.send(Server.seed.offer(ayllu.id("Maki"), 30))
    expect advice_on_maki(ayllu) == ["10 seed potatoes from Huaman for Pampa · Quispe"]
    expect ayllu.mamani.send(Server.inbox.waiting_count()) == 1
    expect village.first_field(ayllu.quispe).room == 27

    take_step(ayllu.mamani, id, :asked, :given)
    expect advice_on_maki(ayllu) == ["On the way"]
  })
}

test "an unanswered request counts again for as long as its seed is offered again"
    with scenarios, test_tabs {
  play(() => {
    ayllu = community.three_offers()
    _ = ayllu.quispe.send(Server.handovers.ask(ayllu.id("Mamani's Maki"), ayllu.id("Pampa"), 10))
    ayllu.start_new_season()
    _ = ayllu.mamani.send(Server.seed.offer(ayllu.id("Maki"), 12))
    expect advice_on_maki(ayllu) == ["On the way"]
    ayllu.start_new_season()
    expect advice_on_maki(ayllu) == ["Waiting for seed"]
  })
}

test "seed isn't free once its offer has lapsed, though no request holds it"
    with scenarios, test_tabs {
  play(() => {
    ayllu = community.three_offers()
    expect advice_on_maki(ayllu) == ["10 seed potatoes from Mamani for Pampa · Quispe"]
    ayllu.start_new_season()
    expect advice_on_maki(ayllu) == ["Waiting for seed"]
  })
}

test "seed isn't free once its family has left, though no request holds it"
    with scenarios, test_tabs {
  play(() => {
    ayllu = community.three_offers()
    ayllu.rosa.send(Server.people.set_disabled(id_of(ayllu.rosa, "Mamani"), true))
    field = village.add_field(ayllu.huaman, "Qata", 50)
    village.place(ayllu.rosa, field, ayllu.id("B"))
    ayllu.huaman.send(Server.farm.plant(field, ayllu.id("Maki"), 5))
    expect advice_on_maki(ayllu) == ["Waiting for seed"]
  })
}

// Rosa closes the season. Mamani plants the same again and offers 12 Maki, and Quispe does nothing.
fn start_season_without_quispe(ayllu: Community) {
  village.close_season(ayllu.rosa)
  ayllu.mamani.send(Server.farm.replan(ayllu.id("Wayqo"), true))
  _ = ayllu.mamani.send(Server.seed.offer(ayllu.id("Maki"), 12))
}

test "room isn't free until its field is planned, though no request holds it"
    with scenarios, test_tabs {
  play(() => {
    ayllu = community.three_offers()
    start_season_without_quispe(ayllu)
    expect village.first_field(ayllu.quispe).room == 37
    expect advice_on_maki(ayllu) == ["Waiting for room"]

    ayllu.quispe.send(Server.farm.replan(ayllu.id("Pampa"), true))
    expect advice_on_maki(ayllu) == ["10 seed potatoes from Mamani for Pampa · Quispe"]
  })
}

test "a request for a field that isn't planned keeps its room, but doesn't stop a suggestion"
    with scenarios, test_tabs {
  play(() => {
    ayllu = community.three_offers()
    huerta = village.add_field(ayllu.quispe, "Huerta", 50)
    village.place(ayllu.rosa, huerta, ayllu.id("A"))
    maki = ayllu.id("Mamani's Maki")
    village.pass_seed(ayllu.mamani, ayllu.quispe, maki, ayllu.id("Pampa"), 10, until: :given)
    start_season_without_quispe(ayllu)
    ayllu.quispe.send(Server.farm.replan(huerta, true))
    expect advice_on_maki(ayllu) == ["10 seed potatoes from Mamani for Huerta · Quispe"]
    expect ayllu.quispe.send(Server.inbox.waiting_count()) == 1
    expect village.first_field(ayllu.quispe).room == 27
  })
}

test "a request for lapsed seed that holds the last room leaves its variety waiting for room"
    with scenarios, test_tabs {
  play(() => {
    ayllu = community.three_offers()
    ayllu.quispe.send(Server.farm.plant(ayllu.id("Pampa"), ayllu.id("Bole"), 27))
    id = ayllu.quispe.send(Server.handovers.ask(ayllu.id("Mamani's Maki"), ayllu.id("Pampa"), 10))
    ayllu.start_new_season()
    _ = ayllu.huaman.send(Server.seed.offer(ayllu.id("Maki"), 30))
    expect advice_on_maki(ayllu) == ["Waiting for room"]

    take_step(ayllu.quispe, id, :asked, :canceled)
    expect advice_on_maki(ayllu) == ["10 seed potatoes from Huaman for Pampa · Quispe"]
  })
}

// Bole is in no zone, and only zone A has room.
test "room in a zone that a variety's seed is on its way to gets it no suggestion" with scenarios {
  play(() => {
    ayllu = community.two_fields()
    ayllu.mamani.send(Server.farm.plant(ayllu.id("Wayqo"), ayllu.id("Leona"), 40))
    offer = ayllu.mamani.send(Server.seed.offer(ayllu.id("Bole"), 30))
    expect village.suggested(ayllu.rosa) == ["10 Bole from Mamani for Pampa"]

    _ = ayllu.quispe.send(Server.handovers.ask(offer, ayllu.id("Pampa"), 10))
    found = ayllu.rosa.send(Server.suggestions.advice())
    expect found.suggestions.is_empty() and found.under_way.is_empty()
    expect found.without_room.map(it => copy it.variety.name) == ["Bole"]
    expect village.first_field(ayllu.quispe).room == 30
  })
}

test "a family that has left protects nothing and offers nothing, until it's back" with scenarios {
  play(() => {
    ayllu = community.with_offers()
    (offer, _) = ayllu.ask_for_puma_maki()
    id = id_of(ayllu.rosa, "Quispe")
    ayllu.rosa.send(
      each(Server.people.set_disabled(id, true), Server.people.set_role(id, :visitor))
    )
    expect village.standing_of(ayllu.id("Huayro")) is :one_zone
    found = ayllu.rosa.send(Server.suggestions.advice())
    expect found.under_way.is_empty() and found.without_seed.any(it => it.variety.name == "Ruki")
    expect found.suggestions.any(
      it => it.exposed.variety.name == "Puma Maki" and it.seed.family.name == "Mamani"
    )
    expect ayllu.condori.send(Server.handovers.ask(offer, ayllu.id("Ichu Loma"), 1)) fails e
      and e.kind is :not_found

    ayllu.rosa.send(Server.people.set_disabled(id, false))
    ayllu.rosa.send(Server.people.set_role(id, :family))
    expect village.standing_of(ayllu.id("Huayro")) is :protected
    expect ayllu.rosa.send(Server.suggestions.advice()).under_way.is_empty()
  })
}

// Sends the calls that the two families' pages would, from the suggestion's button onward.
fn follow(ayllu: Community, suggestion: Suggestion) {
  Suggestion { seed: from, field, count, .. } = suggestion
  (giver, receiver) = (ayllu.family_named(from.family.name), ayllu.family_named(field.family.name))
  if from.family.id == field.family.id {
    return receiver.send(Server.handovers.plant_own_seed(from.offer_id, field.id, count))
  }

  village.pass_seed(giver, receiver, from.offer_id, field.id, count)
}

test "every suggestion is followed at once, none is refused, and their varieties are protected"
    with scenarios {
  set_time_limit(5m)
  play(() => {
    ayllu = community.with_offers()

    // These requests stay open. They leave 3 Ruki free, and room for 5 in Wasi Qhipa and 4 in each
    // of Rumi Chaka, Mayu Chakra and Ichu Loma.
    (ruki, huayro) =
      (first_offer(ayllu.quispe), ayllu.rosa.send(Server.seed.offer(ayllu.id("Huayro"), 500)))
    _ = ayllu.condori.send(Server.handovers.ask(ruki, ayllu.id("Musuq Chakra"), 37))
    _ = ayllu.quispe.send(Server.handovers.ask(huayro, ayllu.id("Wasi Qhipa"), 15))
    _ = ayllu.mamani.send(Server.handovers.ask(huayro, ayllu.id("Rumi Chaka"), 31))
    _ = ayllu.huaman.send(Server.handovers.ask(huayro, ayllu.id("Mayu Chakra"), 26))
    _ = ayllu.condori.send(Server.handovers.ask(huayro, ayllu.id("Ichu Loma"), 41))

    suggested = ayllu.rosa.send(Server.suggestions.advice()).suggestions
    expect suggested.map(it => copy it.exposed.variety.name)
      == ["Leona", "Puma Maki", "Ruki", "Yana Bole", "Yana Bole"]
    _ = simulate(only: [], () => tasks.map_index(suggested.size, i => follow(ayllu, suggested[i])))

    expect suggested.all(it => village.standing_of(it.exposed.variety.id) is :protected)
    expect ayllu.rosa.send(Server.suggestions.advice()).suggestions.is_empty()
  })
}

fn first_offer(who: scenarios.TestClient) -> Text { copy who.send(Server.seed.offers())[0].id }
