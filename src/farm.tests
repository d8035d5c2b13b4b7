import tasks
import server/scenarios { anonymous }
import ./account { joined, signed_in }
import ./main { play }
import ./village { add_variety, first_field }

test "a field takes plantings until it's exactly full" with scenarios {
  play(() => {
    quispe = village.family("Quispe")
    (huayro, ruki) = (add_variety(quispe, "Huayro"), add_variety(quispe, "Ruki"))
    pampa = village.add_field(quispe, "Pampa", 50)
    quispe.send(Server.farm.plant(pampa, huayro, 30))
    expect quispe.send(Server.farm.plant(pampa, huayro, 1)) fails e
      and e.message.contains("already in")
    expect quispe.send(Server.farm.plant(pampa, ruki, 21)) fails e
      and e.message == "That field only has room for 20 more."
    expect quispe.send(Server.farm.change_count(pampa, huayro, Edit.of(30, 51))) fails e
      and e.kind is :invalid
    _ = quispe.send(Server.farm.change_count(pampa, huayro, Edit.of(30, 45)))
    quispe.send(Server.farm.plant(pampa, ruki, 5))
    expect first_field(quispe).room == 0

    smaller = Edit.of(first_field(quispe).details, FieldDetails { name: "Pampa", capacity: 49 })
    expect quispe.send(Server.farm.change_field(pampa, smaller)) fails e
      and e.message == "This field's plan already needs room for 50."
  })
}

test "two families may use one name for a field, but one family can't use it twice" with scenarios {
  play(() => {
    (quispe, mamani) = (village.family("Quispe"), village.family("Mamani"))
    _ = (village.add_field(quispe, "Pampa", 50), village.add_field(mamani, "Pampa", 50))
    expect village.add_field(quispe, "pampa ", 9) fails e and e.message.contains("already have")
  })
}

test "nobody else can change a family's field, not even an admin" with scenarios {
  play(() => {
    quispe = village.family("Quispe")
    (huayro, ruki) = (add_variety(quispe, "Huayro"), add_variety(quispe, "Ruki"))
    pampa = village.add_field(quispe, "Pampa", 50)
    quispe.send(Server.farm.plant(pampa, huayro, 30))
    field = first_field(quispe)
    renaming = Edit.of(field.details, FieldDetails { name: "Mine", capacity: 50 })
    for other in [village.family("Mamani"), signed_in("admin"), joined("tourist")] {
      replies = [
        other.post_call(Server.farm.plant(pampa, ruki, 1)),
        other.post_call(Server.farm.change_count(pampa, huayro, Edit.of(30, 1))),
        other.post_call(Server.farm.unplant(pampa, Seen.of(field.plantings[0]))),
        other.post_call(Server.farm.change_field(pampa, renaming)),
        other.post_call(Server.farm.remove_field(Seen.of(field))),
      ]
      expect replies.all(reply => reply.status() == 403)
    }

    expect anonymous().send(Server.farm.plant(pampa, ruki, 1)) fails e and e.kind is :signed_out
    expect first_field(quispe) == field
  })
}

test "three phones plant one field at once, and it isn't overfilled" with scenarios {
  play(() => {
    quispe = village.family("Quispe")
    ids = ["Huayro", "Ruki", "Peruanita"].map(name => add_variety(quispe, name))
    pampa = village.add_field(quispe, "Pampa", 50)
    replies = tasks.map_index(3, i => quispe.post_call(Server.farm.plant(pampa, ids[i], 20)))
    expect replies.count(reply => reply.status() == 200) == 2 and first_field(quispe).room == 10
  })
}
