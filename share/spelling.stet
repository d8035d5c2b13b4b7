// Compares names as people read them.
import unicode

// Quechua names are full of apostrophes, and each phone and keyboard types its own kind.
const apostrophes = "`´‘’‛ʻʼʽʹ′\u{2035}ˊ\u{02cb}ꞌꞋ＇"

// A name with plain apostrophes, single spaces, and none of the invisible marks that pasting
// brings.
pub fn plain(name: Str) -> Text {
  var visible = ""
  for c in name.chars {
    if unicode.is_default_ignorable(c) { continue }
    visible.push_char(if apostrophes.contains("{c}") { '\'' } else { c })
  }

  unicode.words(visible).join(" ")
}

pub fn name_key(name: Str) -> Text { unicode.name_key(plain(name)) }

// Unicode counts these as symbols, but they're drawn as nothing: the empty braille cell, the
// placeholder for a pasted picture, and a musical note that has no head.
const blank_symbols = "\u{2800}\u{fffc}\u{1d159}"

// Whether a reader would see anything of a name.
pub fn is_visible(name: Str) -> Bool {
  for c in plain(name).chars {
    is_blank = unicode.category(c) is :space_separator | :control | :format
    if not is_blank and not blank_symbols.contains("{c}") { return true }
  }

  false
}

expect name_key(" Q’ello Runtu") == name_key("q'ello runtu")
expect name_key("Q'ello") != name_key("Qello")
