import calls { Edit, Seen }
import server/access_test { Customer }
import server/scenarios { TestClient, anonymous }
import server/two_worlds
import ../share/potato { VarietyCount }
import ../share/stage { Stage }
import ./account { joined, signed_in }
import ./farm
import ./handovers
import ./main { play }
import ./people { invited }
import ./replanting
import ./seasons
import ./seed
import ./varieties
import ./village

// This fails if a family can see or change what's another's, or use what's only for coordinators.
// It finds each export by itself. What the app is meant to share is listed here.
test "each route keeps users apart" with scenarios {
  set_time_limit(10m)
  access_test.run(play, set_up_users, [
    :shared("/_calls/account/join"),
    :shared("/_calls/reset/*"),

    // The catalog and the closed seasons are everyone's.
    :shared("/_calls/varieties/*"),
    :shared("/_calls/seasons/past"),
    :shared_input("POST /_calls/farm/plant", "variety_id"),
    :shared_input("POST /_calls/seed/offer", "variety_id"),

    // Families see each other's plans. The next test shows that visitors don't.
    :shared_reply("POST /_calls/risk/by_zone"),
    :shared("/_calls/keepers/of_variety"),
    :shared_reply("POST /_calls/suggestions/advice"),
    :shared_input("POST /_calls/handovers/ask", "offer_id"),
  ])
}

// This plays a scene twice, changing only who keeps a variety, where and how much of it. It fails
// if any route then sends a visitor something different.
test "a visitor can't tell who plants a variety, in which zone, or who offers it" with scenarios {
  set_time_limit(10m)
  two_worlds.run(play, worlds => {
    (admin, quispe, mamani) =
      (signed_in("admin"), village.family("Quispe"), village.family("Mamani"))
    (visitors, ruki) = ([joined("tourist"), anonymous()], village.add_variety(admin, "Ruki"))
    (pampa, wayqo) =
      (village.add_field(quispe, "Pampa", 50), village.add_field(mamani, "Wayqo", 50))
    village.place(admin, pampa, village.add_zone(admin, "Puna"))
    village.place(admin, wayqo, village.add_zone(admin, "Valley"))
    _ = worlds.secretly_either(
      owner: quispe,
      outsiders: visitors,
      () => keep(quispe, pampa, ruki, 20),
      () => keep(mamani, wayqo, ruki, 30),
    )
  })
}

fn keep(family: TestClient, field_id: Str, variety_id: Str, count: Int) -> scenarios.Reply {
  family.send(Server.farm.plant(field_id, variety_id, count))
  family.post_call(Server.seed.offer(variety_id, count))
}

test "only a coordinator can tell what a family's email address is" with scenarios {
  set_time_limit(10m)
  two_worlds.run(play, worlds => {
    (admin, (bo, _)) = (signed_in("admin"), invited("bo"))
    _ = worlds.secretly_either(
      owner: admin,
      outsiders: [copy bo, anonymous()],
      () => admin.post_call(Server.people.invite("Ann", "ann@example.com", :family)),
      () => admin.post_call(Server.people.invite("Ann", "amy@example.com", :family)),
    )

    // The test can't make this up, since nothing is planned.
    for outsider in [bo, anonymous()] {
      _ = outsider.post_call(Server.seasons.close(Seen.of(0), "2026–27"))
    }
  })
}

// What a visitor may use comes after `except`, so that a route that's added later is refused too.
const only_for_families = """
  /_calls/* except /_calls/account/* /_calls/reset/* /_calls/session /_calls/sign_out /_calls/live
  /_calls/varieties/list /_calls/varieties/one /_calls/seasons/past /_calls/risk/by_zone
  /_calls/keepers/of_variety /_calls/inbox/waiting_count
  """

// This is called for each of two families, on one server.
fn set_up_users(name: Str) -> Customer {
  (user, signed_out, admin) = (village.family(name), joined("old-{name}"), signed_in("admin"))
  expect signed_out.post("/_calls/sign_out", "").status() == 204
  ((clerk, _), (leaver, leaver_id)) =
    (invited("clerk-{name}", :coordinator), invited("left-{name}", :coordinator))

  // The visitor has to exist by now, to be tried on the calls that only work once.
  visitor = joined("visitor-{name}")
  farm_for_a_while(name, user, clerk)
  Customer {
    people: [user],
    staff: [copy admin, clerk],  // They may see every family's data.
    staff_only: ["/_calls/people/*", "/_calls/zones/*", "/_calls/seasons/close"],
    refused: [(signed_out, "/_calls/account/my_name"), (visitor, only_for_families)],
    leavers: [(leaver, admin.new_call(Server.people.set_disabled(leaver_id, true)))],
  }
}

// These are the calls that the test can't make up by itself.
fn farm_for_a_while(name: Str, family: TestClient, coordinator: TestClient) {
  season = coordinator.send(Server.seasons.past()).size
  field = village.add_field(family, "{name}'s field", 5_000)
  variety = village.add_variety(family, "Huayro {season}")
  ruki = village.add_variety(family, "Ruki {season}")
  leona = village.add_variety(family, "Leona {season}")

  // The other family's set-up closes a season too, which replaces this one's harvest. So the field
  // starts with the plan and the loss that it will end with.
  family.send(Server.farm.plant(field, variety, 6))
  family.send(Server.farm.plant(field, ruki, 1))
  plant_and_lose(family, field, leona, season)
  _ = family.send(Server.seed.offer(leona, 9))  // This one stays lapsed.
  offer = family.send(Server.seed.offer(ruki, 500))
  village.close_season(coordinator, "Season {season}")
  family.send(Server.farm.replan(field, false))

  chosen = [VarietyCount { variety_id: variety, count: 5 }]
  family.send(Server.replanting.plant(field, Seen.of(season + 1), field, copy chosen))
  family.send(Server.farm.unplant(field, Seen.of(village.first_field(family).plantings[0])))
  family.send(Server.farm.plant(field, variety, 5))
  plant_and_lose(family, field, leona, season + 1)
  _ = family.send(Server.farm.change_count(field, variety, Edit.of(5, 5)))
  _ = family.send(Server.seed.offer_again(offer, Edit.of(500, 500)))
  family.send(Server.handovers.plant_own_seed(offer, field, 1))
  _ = family.send(Server.seed.change_spare(offer, Edit.of(499, 499)))
  family.send(Server.seed.withdraw(Seen.of(family.send(Server.seed.offers())[0])))
  offer_for_first_family()

  neighbors_offer = coordinator.send(Server.seed.offer(variety, 500))
  for end in [Stage.canceled, Stage.declined, Stage.planted] {
    village.pass_seed(coordinator, family, neighbors_offer, field, 1, until: end)
  }
}

// Both set-ups have to send the same calls. The first one's makes this offer, and the second one's
// brings it back after its close, so that the first family's offers end as they were. By then the
// test may have made that family a visitor, so a refusal is let pass.
fn offer_for_first_family() {
  first = signed_in(access_test.names[0])
  ruki = first.send(Server.varieties.list()).first_where(it => it.variety.name == "Ruki 0")
  _ = first.post_call(Server.seed.offer(ruki?.variety.id else panic("it's added first"), 500))
}

fn plant_and_lose(family: TestClient, field_id: Str, variety_id: Str, season: Int) {
  family.send(Server.farm.plant(field_id, variety_id, 1))
  dead = VarietyCount { variety_id, count: 1 }
  family.send(Server.farm.report_loss(field_id, Seen.of(season), [dead]))
}
