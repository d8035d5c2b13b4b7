// What everyone may know about a variety: its name, and how to recognize it.

// A form shows the message that follows each `where`.
pub type Name = Text
  where not it.is_blank() and it.char_count() <= 60, "Enter a name of up to 60 characters."

pub type Notes = Text where it.char_count() <= 500, "Keep the notes to 500 characters."

pub type Shape = round | oval | long | curved | knobbly
pub type Color = cream | yellow | brown | pink | red | purple | black
pub type Marking = plain | eyes | patches | speckles

pub data Look {
  shape: Shape = :round,
  skin: Color = :yellow,
  marking: Marking = :plain,
  marking_color: Color = :purple,
}

pub data Description { name: Name, notes: Notes = "", look: Look = Look {} }

// A variety as a list shows it.
pub data Variety { key id: Text, name: Text, look: Look }

// Room, plantings and seed are all counted in seed potatoes.
pub type Count = Int where 1 <= it <= 1_000_000, "Enter a whole number from 1 to 1,000,000."

// A number of seed potatoes of one variety, such as a planting that was lost or one to add.
pub data VarietyCount { variety_id: Text, count: Count }
