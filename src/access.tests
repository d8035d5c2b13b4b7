import calls { Edit, Seen }
import server/access_test { Customer }
import server/scenarios { anonymous }
import server/two_worlds
import ./account { joined, signed_in }
import ./farm
import ./handovers { Progress }
import ./main { play }
import ./people { invited }
import ./seed
import ./village

// This fails if a user can see or change what's another's, or use what's only for staff. It finds
// each export by itself. What the app is meant to share is listed here.
test "each route keeps users apart" with scenarios {
  set_time_limit(5m)
  access_test.run(play, set_up_users, [
    :shared("/_calls/account/join"),
    :shared("/_calls/reset/*"),

    // The catalog and the seasons' totals are everyone's.
    :shared("/_calls/varieties/*"),
    :shared("/_calls/seasons/past"),
    :shared_input("POST /_calls/farm/plant", "variety_id"),
    :shared_input("POST /_calls/seed/offer", "variety_id"),

    // Families see each other's plans. The tests below show that visitors don't.
    :shared_reply("POST /_calls/risk/by_zone"),
    :shared("/_calls/keepers/of_variety"),
    :shared_reply("POST /_calls/suggestions/advice"),
    :shared_input("POST /_calls/handovers/ask", "offer_id"),
  ])
}

// The test above lets a `:shared` route send anything. This one plays a scene twice, changing only
// a secret, and fails if any route then sends an outsider something different. Copy it for each
// thing that your app hides, such as a private title or a bid.
test "only a coordinator can tell what a family's email address is" with scenarios {
  set_time_limit(5m)
  two_worlds.run(play, worlds => {
    (admin, (bo, _)) = (signed_in("admin"), invited("bo"))
    _ = worlds.secretly_either(
      owner: admin,
      outsiders: [bo, anonymous()],
      () => admin.post_call(Server.people.invite("Ann", "ann@example.com", :family)),
      () => admin.post_call(Server.people.invite("Ann", "amy@example.com", :family)),
    )
  })
}

// This is called for each of two users, on one server. If the test can't make an export work, it
// prints a line to add here, and a release waits for that.
fn set_up_users(name: Str) -> Customer {
  (user, signed_out, admin) = (village.family(name), joined("old-{name}"), signed_in("admin"))
  expect signed_out.post("/_calls/sign_out", "").status() == 204
  ((clerk, _), (leaver, leaver_id)) =
    (invited("clerk-{name}", :coordinator), invited("left-{name}", :coordinator))
  field = village.add_field(user, "{name}'s field", 5_000)
  variety = village.add_variety(user, "Huayro {name[0]}")
  user.send(Server.farm.plant(field, variety, 5))
  _ = user.send(Server.farm.change_count(field, variety, Edit.of(5, 5)))
  offer = user.send(Server.seed.offer(variety, 500))
  user.send(Server.handovers.plant_own_seed(offer, field, 1))
  neighbors_offer = clerk.send(Server.seed.offer(variety, 500))
  id = user.send(Server.handovers.ask(neighbors_offer, field, 1))
  user.send(Server.handovers.step(Seen.of(Progress { id, stage: :asked }), :canceled))
  Customer {
    people: [user],
    staff: [copy admin, copy clerk],  // They may see every user's data.
    staff_only: ["/_calls/people/*", "/_calls/zones/*", "/_calls/seasons/close"],
    refused: [(signed_out, "/_calls/account/my_name")],
    leavers: [(leaver, admin.new_call(Server.people.set_disabled(leaver_id, true)))],
  }
}
