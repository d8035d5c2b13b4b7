import calls { Edit }
import tasks
import server/scenarios { TestClient, kill, start }
import ./account { joined, signed_in }
import ./community
import ./main { play }
import ./people { invited }
import ./village { first_field, standing_of, take_step }
import ./inbox

fn spare_of(who: TestClient) -> List<Int> {
  who.send(Server.seed.offers()).map(it => Int(it.spare))
}

test "seed protects a variety only once it's in the other family's plan" with scenarios {
  play(() => {
    ayllu = community.settled()
    (_, id) = ayllu.ask_for_puma_maki()
    expect spare_of(ayllu.quispe) == [12] and first_field(ayllu.huaman).room == 20
    take_step(ayllu.quispe, id, :asked, :given)
    expect spare_of(ayllu.quispe) == [2] and standing_of(ayllu.id("Puma Maki")) is :one_zone

    kill()
    start([])
    take_step(ayllu.huaman, id, :given, :planted)
    expect take_step(ayllu.huaman, id, :given, :planted) fails e and e.code == "changed_elsewhere"
    expect first_field(ayllu.huaman).room == 20 and standing_of(ayllu.id("Puma Maki")) is :protected
  })
}

test "each step is only for its own side, and in its turn" with scenarios {
  play(() => {
    ayllu = community.settled()
    (offer, id) = ayllu.ask_for_puma_maki()
    for to in Stage.all.filter(it => it is not :canceled) {
      expect take_step(ayllu.huaman, id, :asked, to) fails e and e.kind is :forbidden
    }

    expect take_step(ayllu.quispe, id, :asked, :planted) fails e and e.kind is :forbidden
    expect take_step(ayllu.rosa, id, :asked, :given) fails e and e.kind is :not_found
    expect take_step(joined("tourist"), id, :asked, :given) fails e and e.kind is :forbidden

    field = ayllu.id("Ichu Loma")
    expect ayllu.rosa.send(Server.handovers.ask(offer, field, 1)) fails e and e.kind is :forbidden
    for who in [copy ayllu.quispe, copy ayllu.condori] {
      expect who.send(Server.handovers.plant_own_seed(offer, field, 1)) fails e
        and e.kind is :forbidden
    }
  })
}

test "a request holds its seed and its room until it's declined or canceled" with scenarios {
  play(() => {
    ayllu = community.settled()
    (offer, id) = ayllu.ask_for_puma_maki()
    (mayu, wasi) = (ayllu.id("Mayu Chakra"), ayllu.id("Wasi Qhipa"))
    filling = Server.farm.plant(mayu, ayllu.id("Leona"), 30)
    using_it_all = Server.handovers.plant_own_seed(offer, wasi, 12)
    refused = [
      ayllu.huaman.post_call(filling),
      ayllu.huaman.post_call(Server.farm.remove_field(Seen.of(first_field(ayllu.huaman)))),
      ayllu.huaman.post_call(Server.handovers.ask(offer, mayu, 1)),
      ayllu.quispe.post_call(using_it_all),
      ayllu.quispe.post_call(Server.seed.change_spare(offer, Edit.of(12, 9))),
      ayllu.quispe.post_call(
        Server.seed.withdraw(Seen.of(ayllu.quispe.send(Server.seed.offers())[0]))
      ),
    ]
    expect refused.all(reply => reply.contains(`"kind":"invalid"`))

    if each(true, false) {
      take_step(ayllu.quispe, id, :asked, :declined)
    } else {
      take_step(ayllu.huaman, id, :asked, :canceled)
    }

    ayllu.huaman.send(filling)
    ayllu.quispe.send(using_it_all)
    expect spare_of(ayllu.quispe).is_empty()
  })
}

test "seed that was handed over doesn't go back on offer when the request is canceled"
    with scenarios {
  play(() => {
    ayllu = community.settled()
    (_, id) = ayllu.ask_for_puma_maki()
    take_step(ayllu.quispe, id, :asked, :given)
    expect take_step(ayllu.huaman, id, :asked, :canceled) fails e and e.code == "changed_elsewhere"
    take_step(ayllu.huaman, id, :given, :canceled)
    expect spare_of(ayllu.quispe) == [2] and first_field(ayllu.huaman).room == 30
  })
}

test "three families ask for the same seed at once, and there's only enough for two"
    with scenarios {
  play(() => {
    ayllu = community.settled()
    offer = ayllu.quispe.send(Server.seed.offer(ayllu.id("Ruki"), 25))
    askers = [copy ayllu.mamani, copy ayllu.huaman, copy ayllu.condori]
    fields = askers.map(who => copy first_field(who).id)
    replies =
      tasks.map_index(3, i => askers[i].post_call(Server.handovers.ask(offer, fields[i], 10)))
    expect replies.count(reply => reply.status() == 200) == 2
    expect replies.count(reply => reply.contains("That offer has only 5 left")) == 1
  })
}

test "no request is left waiting for a family that leaves just as it asks, is asked or hands over"
    with scenarios {
  set_time_limit(5m)
  play(() => {
    (admin, quispe, (mamani, id)) =
      (signed_in("admin"), village.family("Quispe"), invited("Mamani"))
    ruki = village.add_variety(quispe, "Ruki")
    (pampa, wayqo) =
      (village.add_field(quispe, "Pampa", 50), village.add_field(mamani, "Wayqo", 50))
    (ours, theirs) =
      (quispe.send(Server.seed.offer(ruki, 10)), mamani.send(Server.seed.offer(ruki, 10)))
    earlier = quispe.send(Server.handovers.ask(theirs, village.add_field(quispe, "Loma", 50), 3))
    giving = Server.handovers.step(Seen.of(Progress { id: earlier, stage: :asked }), :given)
    leaving = each(Server.people.set_disabled(id, true), Server.people.set_role(id, :visitor))
    replies = simulate(only: [], () => tasks.map_index(4, i => match i {
      0 => admin.post_call(leaving)
      1 => mamani.post_call(Server.handovers.ask(ours, wayqo, 4))
      2 => quispe.post_call(Server.handovers.ask(theirs, pampa, 5))
      else => mamani.post_call(giving)
    }))

    expect replies[0].status() == 200 and replies.all(it => it.status() < 500)
    ours_now = quispe.send(Server.inbox.requests())
    expect ours_now.their_turn.is_empty()
    expect ours_now.our_turn.map(it => it.progress.stage)
      == if replies[3].status() == 200 { [Stage.given] } else { [] }
    expect quispe.send(Server.seed.offers())[0].asked == 0 and first_field(quispe).room == 50
  })
}

test "seed is handed over once, even if the server crashes or its disk fails" with scenarios {
  set_time_limit(5m)
  play(() => {
    (quispe, huaman) = (village.family("Quispe"), village.family("Huaman"))
    offer = quispe.send(Server.seed.offer(village.add_variety(quispe, "Ruki"), 25))
    id = huaman.send(Server.handovers.ask(offer, village.add_field(huaman, "Pampa", 50), 10))
    giving = Server.handovers.step(Seen.of(Progress { id, stage: :asked }), :given)
    same_call = quispe.with_header("idempotency-key", "giving")
    _ = simulate(() => same_call.post_call(giving))
    same_call.send(giving)
    expect spare_of(quispe) == [15]
  })
}

test "a suggestion that's followed again, from an old screen, uses no more seed" with scenarios {
  play(() => {
    ayllu = community.settled()
    offer = ayllu.quispe.send(Server.seed.offer(ayllu.id("Ruki"), 25))
    planting = Server.handovers.plant_own_seed(offer, ayllu.id("Wasi Qhipa"), 10)
    ayllu.quispe.send(planting)
    expect ayllu.quispe.send(planting) fails e and e.message.contains("already in this field")
    expect spare_of(ayllu.quispe) == [15]
  })
}
