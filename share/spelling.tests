// A name is drawn as words, and then typed in the ways that leave it reading the same.

import sim

type Letter = q | a | enye | apostrophe
type Word = List<Letter> where 1 <= it.size <= 3
type Words = List<Word> where 1 <= it.size <= 3

table ways_to_type(letter: Letter) -> List<Text> {
  :q          => ["q", "Q"]
  :a          => ["a", "A"]
  :enye       => ["ñ", "Ñ", "n\u{303}"]
  :apostrophe => ["'", "`", "´", "‘", "’", "‛", "ʻ", "ʼ", "ʽ", "ʹ", "′", "\u{2035}", "ˊ", "\u{02cb}", "ꞌ", "Ꞌ", "＇"]
}

const gaps: List<Text> = [" ", "  ", "\t", "\u{a0}", " \u{200b} "]
const unseen: List<Text> = ["", "\u{ad}", "\u{200b}", "\u{200e}"]

fn typed(name: Words) -> Text {
  var text = sim.one_of(unseen + gaps)
  for i, word in name {
    if i > 0 { text.add(sim.one_of(gaps)) }
    for letter in word {
      text.add(sim.one_of(ways_to_type(letter)) + sim.one_of(unseen))
    }
  }

  text + sim.one_of(unseen + gaps)
}

test "two names are the same just if they read the same" (one: Words, other: Words) {
  expect name_key(typed(one)) == name_key(typed(one))
  expect (name_key(typed(one)) == name_key(typed(other))) == (one == other)
}

test "no space, and no invisible character, makes a new name" {
  for number in 0..=0x10ffff {
    c = Char.of(number) else continue
    if c.is_space() { expect name_key("Puma{c}Maki") == name_key("Puma Maki") }
    if unicode.is_default_ignorable(c) { expect name_key("Pu{c}ma") == name_key("Puma") }
  }
}

test "a name is visible just if it has a letter, however it's typed" (name: Words) {
  expect is_visible(typed(name))
  blanks = unseen + gaps + ["\u{200f}", "\u{7}", "\u{2800}", "\u{3164}", "\u{fffb}", "\u{fffc}"]
  expect not is_visible(name.map(_ => sim.one_of(blanks) + sim.one_of(blanks)).join(""))
}

test "no space or invisible character is a visible name, and every other letter or digit is" {
  for number in 0..=0x10ffff {
    c = Char.of(number) else continue
    if c.is_space() or unicode.is_default_ignorable(c) {
      expect not is_visible("{c}")
    } else if unicode.is_letter(c) or unicode.is_digit(c) {
      expect is_visible("{c}")
    }
  }
}
