// Draws names, recipes and lines from a few characters that are likely to cause trouble.
import random
import unspaced
import ../text { commas, gaps }

// A small table for `letters`. Its rows fold one code point to one or two, and two to one.
pub const characters: List<(Text, Text)> = [("カ", "か"), ("ｶ", "か"), ("ｶﾞ", "が"), ("鴨", "かも")]

pub const common: List<(Text, Text)> = unspaced.common_characters()

// There are few, and they're unevenly likely, so that words often meet and overlap.
const letters: List<Char> = "かかかかもももも肉肉カｶﾞが鴨a𩸽\u{e0100}".char_list()

pub fn pick<T: Copy + Owned>(edit rng: random.Rng, items: [T]) -> T { items[rng.below(items.size)] }

pub fn random_text(edit rng: random.Rng, size: Int) -> Text {
  var text = ""
  for _ in 0..size { text.push_char(pick(edit rng, letters)) }
  text
}

pub fn random_rows(edit rng: random.Rng, count: Int, longest: Int) -> List<List<Text>> {
  List.filled_by(count, _ => {
    List.filled_by(1 + rng.below(3), _ => random_text(edit rng, 1 + rng.below(longest)))
  })
}

// These are outside `letters`, so they make a name long without multiplying its spellings.
const fillers: List<Char> = "オオおｵイいルるンーｰバﾊﾟは\u{3099}㌘Ａ1½ \r\n🍳\u{200d}".char_list()

pub fn random_name(edit rng: random.Rng) -> Text {
  var name = random_text(edit rng, rng.below(2))
  for _ in 0..=rng.below(1 << rng.below(8)) { name.push_char(pick(edit rng, fillers)) }
  name + random_text(edit rng, rng.below(2))
}

// Returns all of a text or some of it, which often reaches one of its ends.
pub fn random_piece(edit rng: random.Rng, text: Str) -> Text {
  chars = text.char_list()
  start = if rng.chance(0.5) { 0 } else { rng.below(chars.size) }
  end = if rng.chance(0.5) { chars.size } else { rng.between(start + 1, chars.size) }
  chars[start..end].map(char => "{char}").join("")
}

// Some of these join their neighbors, and some are parts of others.
const oddities: List<Text> = [
  "a",
  "×",
  "か",
  "カ",
  "ｶ",
  "ﾞ",
  "ｶﾞ",
  "葱",
  "𩸽",
  "\r",
  "\n",
  "\r\n",
  "♥",
  "\u{200d}",
  "\u{600}",
  "🇯",
]

pub fn random_oddities(edit rng: random.Rng, count: Int) -> Text {
  List.filled_by(count, _ => pick(edit rng, oddities)).join("")
}

// Runs of these make characters whose edges depend on what came long before.
const joiners: List<Text> = ["🇯", "🍳", "\u{200d}", "\u{301}", "क", "\u{94d}", "ᄀ", "ᅡ", "ᆨ", "가"]

pub fn random_recipe(edit rng: random.Rng) -> Text {
  List
    .filled_by(1 + rng.below(8), _ => match rng.below(3) {
      0 => random_text(edit rng, 1 + rng.below(6))
      1 => random_oddities(edit rng, 1 + rng.below(4))
      else => List.filled_by(1 + rng.below(4), _ => pick(edit rng, joiners)).join("")
    })
    .join("")
    .repeat(1 + rng.below(2))
}

pub fn random_separator(edit rng: random.Rng) -> Text {
  if rng.chance(0.6) { pick(edit rng, gaps) } else { pick(edit rng, commas) }
}

// Some words with spaces or commas between them. There are few, so that names often overlap.
pub fn random_spaced(edit rng: random.Rng, count: Int) -> Text {
  words: List<Text> = ["か", "か", "カ", "も", "も", "鴨", "-か", "ーも", "-", "ﾞ"]
  var text = pick(edit rng, words)
  for _ in 1..count {
    text.add(if rng.chance(0.7) { " " } else { random_separator(edit rng) })
    if rng.chance(0.05) { text.add(random_separator(edit rng)) }
    text.add(pick(edit rng, words))
  }

  text
}
