import ../../share/potato { Look }
import ../../share/spelling { name_key }

// With so few parts, most names are inside others.
type Part = Int where 0 <= it < 5
type Parts = List<Part> where 1 <= it.size <= 3
type Limit = Int where 1 <= it <= 3

const parts: List<Text> = ["Ruki", "ruki ", "Q’ello", "q'ello  ", "Puka"]

test "typing a variety's whole name offers it, however short the list is" (
  names: List<Parts>,
  most: Limit,
) {
  var catalog = Map<Text, Variety>()
  for chosen in names {
    name = chosen.map(part => copy parts[part]).join("")
    catalog[name_key(name)] = Variety { id: name_key(name), name, look: Look {} }
  }

  listed = catalog.values()
    .map(variety => varieties.ListedVariety { variety, notes: "", standing: :unplanted })
  for id, variety in catalog {
    for typed in [copy variety.name, name_key(variety.name)] {
      offered = matching(listed, typed, most: most)
      expect offered.size <= most and offered.any(it => it.value == id)
    }
  }
}
