// Most of these play a scene twice, with different keepers, and fail if any route sends a visitor
// something different. Unlike the proofs, these find each export by themselves, and try the
// mutations too. The two worlds also differ in how many fields, offers and requests a variety has,
// since a count can give a family away.
import calls { Edit, Seen }
import test_tabs { open_tab }
import server/scenarios { Reply, anonymous }
import server/two_worlds
import ../share/stage { Stage }
import ./account { joined }
import ./community { Community }
import ./main { play }
import ./people { id_of }
import ./seed_back
import ./village
import ./zones { Placement }

test "a visitor can't tell who passes seed to whom, or whose fields protect a variety"
    with scenarios {
  set_time_limit(10m)
  two_worlds.run(play, worlds => {
    (ayllu, visitors) = (community.unplanted(), [joined("tourist"), anonymous()])
    empty_field = village.first_field(ayllu.quispe)
    _ = worlds.secretly_either(
      owner: ayllu.quispe,
      outsiders: visitors,
      () => {
        offer = keep(ayllu, "Quispe", "Ruki", 30)
        pass_on(ayllu, offer, "Quispe", "Mamani", :planted)
        pass_on(ayllu, offer, "Quispe", "Huaman", :planted)
        for reached in [Stage.declined, Stage.canceled, Stage.given, Stage.asked] {
          pass_on(ayllu, offer, "Quispe", "Condori", reached)
        }

        pass_on(ayllu, keep(ayllu, "Mamani", "Leona", 9), "Mamani", "Quispe", :given)
        ayllu.quispe.post_call(Server.farm.fields())
      },
      () => {
        _ = (keep(ayllu, "Huaman", "Ruki", 7), keep(ayllu, "Condori", "Ruki", 8))
        _ = keep(ayllu, "Huaman", "Leona", 12)
        ayllu.quispe.post_call(Server.farm.fields())
      },
    )
    expect village.standing_of(ayllu.id("Ruki")) is :protected

    // The test can't make these up. Each would get Quispe a different answer in the two worlds.
    for visitor in visitors {
      _ = visitor.post_call(Server.farm.remove_field(Seen.of(empty_field)))
      _ = visitor.post_call(
        Server.farm.change_count(empty_field.id, ayllu.id("Ruki"), Edit.of(30, 1))
      )
    }
  })
}

// Condori is made a visitor again, and its field, its offer and an ended request are still saved.
test "a family that has left can't tell who kept a variety last season, or who keeps it now"
    with scenarios {
  set_time_limit(10m)
  two_worlds.run(play, worlds => {
    ayllu = community.unplanted()
    condoris_offer = keep(ayllu, "Condori", "Leona", 20)
    _ = worlds.secretly_either(
      owner: ayllu.quispe,
      outsiders: [copy ayllu.condori, anonymous()],
      () => {
        _ = (keep(ayllu, "Quispe", "Ruki", 30), keep(ayllu, "Mamani", "Ruki", 10))
        pass_on(ayllu, condoris_offer, "Condori", "Mamani", :asked)
        village.close_season(ayllu.rosa)
        plan_again(ayllu, "Quispe", true)
      },
      () => {
        for name in ["Quispe", "Mamani", "Huaman"] { _ = keep(ayllu, name, "Ruki", 5) }
        village.close_season(ayllu.rosa)
        _ = plan_again(ayllu, "Mamani", false)
        plan_again(ayllu, "Huaman", true)
      },
    )
    ayllu.rosa.send(Server.people.set_role(id_of(ayllu.rosa, "Condori"), :visitor))
    expect village.standing_of(ayllu.id("Ruki")) is :one_zone
  })
}

// Here the two worlds differ in every variety's standing too.
test "a visitor can't tell what has happened since the season closed" with scenarios {
  set_time_limit(10m)
  two_worlds.run(play, worlds => {
    (ayllu, visitors) = (community.unplanted(), [joined("tourist"), anonymous()])
    _ = (keep(ayllu, "Quispe", "Ruki", 30), keep(ayllu, "Huaman", "Leona", 5))
    village.close_season(ayllu.rosa)
    _ = worlds.secretly_either(
      owner: ayllu.quispe,
      outsiders: visitors,
      () => {
        for name in ["Quispe", "Mamani", "Huaman"] { _ = plan_again(ayllu, name, true) }
        offer = ayllu.quispe.send(Server.seed.offer(ayllu.id("Ruki"), 30))
        pass_on(ayllu, offer, "Quispe", "Mamani", :planted)
        pass_on(ayllu, offer, "Quispe", "Huaman", :asked)
        ayllu.rosa.send(Server.people.set_role(id_of(ayllu.rosa, "Huaman"), :visitor))
        ayllu.quispe.post_call(Server.farm.fields())
      },
      () => {
        _ = plan_again(ayllu, "Huaman", true)
        placed = Placement { field_id: ayllu.id("Huaman's field"), zone_id: ayllu.id("Valley") }
        ayllu.rosa.send(Server.zones.place([placed], none))
        ayllu.quispe.post_call(Server.farm.fields())
      },
    )
  })
}

// Both worlds close with Ruki in one zone and Leona in none, and differ in every harvest and loss.
test "a visitor can't tell what was harvested or lost, or by whom" with scenarios {
  set_time_limit(10m)
  two_worlds.run(play, worlds => {
    (ayllu, visitors) = (community.unplanted(), [joined("tourist"), anonymous()])
    _ = worlds.secretly_either(
      owner: ayllu.quispe,
      outsiders: visitors,
      () => {
        for variety in ["Ruki", "Leona"] { _ = keep(ayllu, "Quispe", variety, 5) }
        lose(ayllu, "Quispe", "Leona")
        village.close_season(ayllu.rosa)
        _ = plan_again(ayllu, "Quispe", true)
        lose(ayllu, "Quispe", "Ruki")
        ayllu.quispe.post_call(Server.seed_back.list())
      },
      () => {
        _ = keep(ayllu, "Mamani", "Ruki", 9)
        village.close_season(ayllu.rosa)
        ayllu.quispe.post_call(Server.seed_back.list())
      },
    )
  })
}

fn lose(ayllu: Community, name: Str, variety: Str) {
  village.lose(ayllu.family_named(name), ayllu.id("{name}'s field"), [ayllu.id(variety)])
}

test "a visitor can't read off the first field that's planned again" with scenarios, test_tabs {
  play(() => {
    ayllu = community.two_fields()
    village.close_season(ayllu.rosa)
    visitor = open_tab("/varieties")
    just_closed = visitor.screen()
    ayllu.quispe.send(Server.farm.replan(ayllu.id("Pampa"), true))
    visitor.reload()
    expect visitor.screen() == just_closed
  })
}

// The family plants this many and offers as many again. This returns the offer's id.
fn keep(ayllu: Community, name: Str, variety: Str, count: Int) -> Text {
  family = ayllu.family_named(name)
  family.send(Server.farm.plant(ayllu.id("{name}'s field"), ayllu.id(variety), count))
  family.send(Server.seed.offer(ayllu.id(variety), count))
}

fn pass_on(ayllu: Community, offer_id: Str, from: Str, to: Str, reached: Stage) {
  (giver, receiver) = (ayllu.family_named(from), ayllu.family_named(to))
  village.pass_seed(giver, receiver, offer_id, ayllu.id("{to}'s field"), 3, until: reached)
}

fn plan_again(ayllu: Community, name: Str, keeps_plantings: Bool) -> Reply {
  ayllu.family_named(name)
    .post_call(Server.farm.replan(ayllu.id("{name}'s field"), keeps_plantings))
}
