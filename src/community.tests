// A small community for scenes to start from. Their expected answers are worked out by hand from
// these lists.
import calls { Seen }
import server/scenarios { TestClient }
import ../share/potato { Color, Description, Look, Marking, Shape }
import ./farm
import ./handovers
import ./people { invited }
import ./seed
import ./varieties
import ./village { add_zone, family }

const catalog: List<(Text, Shape, Color, Marking, Color, Text)> = [
  ("Alqa Warmi", :round, :cream, :patches, :black, "Named for its two colors."),
  ("Huayro", :oval, :red, :speckles, :cream, "Floury, and soaks up a stew."),
  ("Leona", :oval, :purple, :plain, :purple, "Purple all the way through."),
  ("Peruanita", :round, :red, :eyes, :yellow, "Best boiled in its skin."),
  ("Puka Suyt'u", :long, :red, :plain, :red, ""),
  ("Puma Maki", :knobbly, :black, :plain, :black, "The puma's paw."),
  ("Q'anchillo", :oval, :cream, :eyes, :purple, "Bitter, and dried as moraya."),
  ("Q'ello Runtu", :oval, :yellow, :plain, :yellow, "As yellow as an egg's yolk."),
  ("Qhachun Waqachi", :knobbly, :pink, :eyes, :cream, "So hard to peel that it brings tears."),
  ("Qompis", :round, :pink, :plain, :pink, ""),
  ("Ruki", :long, :cream, :plain, :cream, "Bitter, and dried as chuño."),
  ("Wira Pasña", :curved, :yellow, :patches, :purple, ""),
  ("Yana Bole", :curved, :black, :speckles, :pink, ""),
  ("Yana Imilla", :round, :black, :eyes, :cream, "Keeps well."),
]

// Scenes call this `ayllu`, the Quechua word. Rosa coordinates, and `ids` has every zone, variety
// and field, by name.
pub data Community {
  rosa: TestClient,
  quispe: TestClient,
  mamani: TestClient,
  huaman: TestClient,
  condori: TestClient,
  ids: Map<Text, Text> = Map(),
}

pub fn Community.id(self, name: Str) -> Text { @ids.get(name) else panic("nothing has that name") }

pub fn Community.family_named(self, name: Str) -> TestClient {
  match name {
    "Quispe" => @quispe
    "Mamani" => @mamani
    "Huaman" => @huaman
    "Condori" => @condori
    else => panic("no family has that name")
  }
}

fn gathered() -> Community {
  Community {
    rosa: invited("Rosa", :coordinator).0,
    quispe: family("Quispe"),
    mamani: family("Mamani"),
    huaman: family("Huaman"),
    condori: family("Condori"),
  }
}

// A smaller one, with nothing planted yet. Only Quispe's and Condori's fields share a zone.
pub fn unplanted() -> Community {
  var ayllu = gathered()
  for name in ["Leona", "Ruki"] { ayllu.ids[name] = village.add_variety(ayllu.rosa, name) }
  for name in ["Puna", "Ridge", "Valley"] { ayllu.ids[name] = add_zone(ayllu.rosa, name) }
  homes = [("Quispe", "Puna"), ("Mamani", "Ridge"), ("Huaman", "Valley"), ("Condori", "Puna")]
  for (name, zone) in homes {
    ayllu.add_field(ayllu.family_named(name), "{name}'s field", zone, 50, [])
  }

  ayllu
}

// Ruki is in both zones, Leona and Maki are in one each, and nobody plants Bole.
pub fn two_fields(leona: Int = 5) -> Community {
  var ayllu = gathered()
  for name in ["Bole", "Leona", "Maki", "Ruki"] {
    ayllu.ids[name] = village.add_variety(ayllu.rosa, name)
  }

  for name in ["A", "B"] { ayllu.ids[name] = add_zone(ayllu.rosa, name) }
  ayllu.add_field(ayllu.family_named("Quispe"), "Pampa", "A", 50, [("Ruki", 5), ("Leona", leona)])
  ayllu.add_field(ayllu.family_named("Mamani"), "Wayqo", "B", 50, [("Ruki", 5), ("Maki", 5)])
  ayllu
}

// The same, with 8 Leona in Pampa. Quispe also has Loma, an empty field in Mamani's zone.
pub fn three_fields() -> Community {
  var ayllu = two_fields(leona: 8)
  ayllu.add_field(ayllu.family_named("Quispe"), "Loma", "B", 50, [])
  ayllu
}

// The same, with three offers. `ids` has them as "Mamani's Maki" and so on.
pub fn three_offers() -> Community {
  var ayllu = three_fields()
  offers = [("Mamani", "Maki", 12), ("Mamani", "Ruki", 20), ("Quispe", "Leona", 6)]
  for (name, variety, spare) in offers {
    offering = Server.seed.offer(ayllu.id(variety), spare)
    ayllu.ids["{name}'s {variety}"] = ayllu.family_named(name).send(offering)
  }

  ayllu
}

// Rosa closes the season, and both families plant the same again in every field.
pub fn Community.start_new_season(self) {
  village.close_season(@rosa)
  for family in [copy @quispe, copy @mamani] {
    for field in family.send(Server.farm.fields()) {
      family.send(Server.farm.replan(field.id, true))
    }
  }
}

// Quispe reports these lost in Pampa.
pub fn Community.lose(self, names: [Str]) {
  village.lose(@quispe, @id("Pampa"), names.map(it => @id(it)))
}

pub fn Community.remove_variety(self, name: Str) {
  @rosa.send(Server.varieties.remove(@id(name), Seen.of(Description { name })))
}

// Each reads like "5 Ruki". There are none if Pampa has been removed.
pub fn Community.in_pampa(self) -> List<Text> {
  fields = @quispe.send(Server.farm.fields())
  pampa = fields.first_where(it => it.id == @id("Pampa")) else return []
  pampa.plantings.map(it => "{it.count} {it.variety.name}")
}

// The varieties that have a mark, as in "Leona lost".
pub fn Community.marks(self) -> List<Text> {
  listed = @rosa.send(Server.varieties.list())
  listed.filter_map(it => some("{it.variety.name} {(try it.mark).name}"))
}

// A larger one, with the whole of `catalog`, four zones and eight fields.
pub fn settled() -> Community {
  var ayllu = gathered()
  ayllu.add_catalog_and_zones()
  ayllu.add_fields()
  ayllu
}

pub fn with_offers() -> Community {
  ayllu = settled()
  _ = ayllu.quispe.send(Server.seed.offer(ayllu.id("Ruki"), 40))
  _ = ayllu.mamani.send(Server.seed.offer(ayllu.id("Puma Maki"), 12))
  _ = ayllu.huaman.send(Server.seed.offer(ayllu.id("Leona"), 6))
  _ = ayllu.huaman.send(Server.seed.offer(ayllu.id("Huayro"), 30))
  _ = ayllu.condori.send(Server.seed.offer(ayllu.id("Yana Bole"), 9))
  ayllu
}

// Quispe offers 12 Puma Maki, and Huaman asks for 10 of them, for a field that has room for 30.
// This returns the ids of the offer and the request.
pub fn Community.ask_for_puma_maki(self) -> (Text, Text) {
  offer = @quispe.send(Server.seed.offer(@id("Puma Maki"), 12))
  (copy offer, @huaman.send(Server.handovers.ask(offer, @id("Mayu Chakra"), 10)))
}

fn Community.add_catalog_and_zones(edit self) {
  for (name, shape, skin, marking, marking_color, notes) in catalog {
    look = Look { shape, skin, marking, marking_color }
    @ids[name] = @rosa.send(Server.varieties.add(Description { name, notes, look }))
  }

  @ids["Chawpi Loma"] = add_zone(@rosa, "Chawpi Loma", :hail, 3_900)
  @ids["Qocha Pampa"] = add_zone(@rosa, "Qocha Pampa", :frost, 4_350)
  @ids["Mayu Pata"] = add_zone(@rosa, "Mayu Pata", :blight, 3_600)
  @ids["Wayra Q'asa"] = add_zone(@rosa, "Wayra Q'asa", :frost, 4_100)
}

fn Community.add_fields(edit self) {
  Community { quispe, mamani, huaman, condori, .. } = copy self
  @add_field(quispe, "Hatun Pampa", "Qocha Pampa", 300, [
    ("Ruki", 120), ("Q'anchillo", 60), ("Yana Imilla", 50), ("Puma Maki", 20),
  ])
  @add_field(quispe, "Wasi Qhipa", "Chawpi Loma", 120, [("Huayro", 60), ("Peruanita", 40)])
  @add_field(mamani, "Qaqa Siki", "Qocha Pampa", 200, [
    ("Ruki", 90), ("Puma Maki", 15), ("Qompis", 80),
  ])
  @add_field(mamani, "Rumi Chaka", "Wayra Q'asa", 150, [
    ("Yana Imilla", 60), ("Qhachun Waqachi", 25), ("Alqa Warmi", 30),
  ])
  @add_field(huaman, "Mayu Chakra", "Mayu Pata", 180, [
    ("Huayro", 70), ("Qompis", 50), ("Q'ello Runtu", 30),
  ])
  @add_field(huaman, "Tuna Pata", "Chawpi Loma", 90, [
    ("Peruanita", 45), ("Leona", 20), ("Alqa Warmi", 25),
  ])
  @add_field(condori, "Ichu Loma", "Wayra Q'asa", 160, [
    ("Yana Imilla", 40), ("Puka Suyt'u", 35), ("Qompis", 40),
  ])
  @add_field(condori, "Musuq Chakra", none, 80, [("Wira Pasña", 20), ("Ruki", 10)])
}

fn Community.add_field(
  edit self,
  owner: TestClient,
  name: Str,
  zone: Str?,
  capacity: Int,
  plan: [(Str, Int)],
) {
  id = village.add_field(owner, name, capacity)
  for (variety, count) in plan { owner.send(Server.farm.plant(id, @id(variety), count)) }
  if zone is some(zone_name) { village.place(@rosa, id, @id(zone_name)) }
  @ids[name] = id
}
