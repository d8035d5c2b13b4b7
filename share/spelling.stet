// Compares names as people type them.
import unicode

// Quechua names are full of apostrophes, and each phone types its own kind.
pub fn with_plain_apostrophes(name: Str) -> Text {
  name.replace("’", "'").replace("‘", "'").replace("ʼ", "'").replace("´", "'")
}

pub fn name_key(name: Str) -> Text { unicode.name_key(with_plain_apostrophes(name)) }

expect name_key(" Q’ello Runtu") == name_key("q'ello runtu")
expect name_key("Q'ello") != name_key("Qello")
