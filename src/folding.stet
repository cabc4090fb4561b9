// Folds text by a site's table of characters.
//
// A character here is a grapheme: what a reader sees as one, such as ｶﾞ. One that the table doesn't
// list is folded a code point at a time.
import unicode
import ./tables { BadTable }

// Between two code points from these ranges, a character always ends. They're there for speed, and
// hold nearly all that a recipe is written in.
const standalone_ranges = [
  (0x0009, 0x000a),  // Tab and line feed
  (0x0020, 0x00ff),  // Latin
  (0x2190, 0x27bf),  // Arrows, circled numbers, shapes and stars
  (0x3000, 0x3029),  // Japanese punctuation
  (0x3041, 0x3096),  // Hiragana
  (0x309b, 0x30ff),  // Katakana
  (0x3400, 0x9fff),  // Kanji
  (0xff01, 0xff9d),  // Full-width and half-width forms
]

pub type Folding {
  replacements: Map<Text, List<Char>>,

  // What each standalone code point folds to, unless that's several.
  shortcuts: List<Char?>,
}

pub data Folded {
  chars: List<Char> = [],

  // Beside the first code point that a character folded to is its size in the original, in bytes.
  // Beside the others is 0.
  source_sizes: List<Size> = [],
}

pub fn Folding.new(rows: [(Text, Text)]) -> Folding fails BadTable {
  var pending = Map<Text, Text>()
  for (written, replacement) in rows {
    // Either of these would leave characters in a recipe that no search could find.
    if unicode.grapheme_count(written) != 1 { fail :not_one_character(written) }
    if replacement.is_empty() { fail :empty_replacement(written) }
    pending[written] = replacement
  }

  pending.retain((written, replacement) => written != replacement)

  var folding = Folding { replacements: Map(), shortcuts: [] }
  while not pending.is_empty() {
    ready = pending.filter((_, replacement) => not folding.waits_for(replacement, pending))
    if ready.is_empty() { fail :endless_replacement(pending.key_at(0)) }
    for written, replacement in ready {
      folding.replacements[written] = folding.fold(replacement).chars
    }

    pending.retain((written, _) => not ready.has(written))
  }

  folding.shortcuts = shortcuts_for(folding.replacements)
  folding
}

// Whether folding the text would take a row whose own replacement hasn't been folded yet.
fn Folding.waits_for(self, text: Str, pending: Map<Text, Text>) -> Bool {
  unicode.graphemes(text).any(character => {
    if @replacements.has(character) { return false }
    pending.has(character) or character.char_list().any(char => pending.has("{char}"))
  })
}

const standalone: List<Char?> = standalone_code_points()

fn standalone_code_points() -> List<Char?> {
  var by_code = List<Char?>()
  for (first, last) in standalone_ranges {
    by_code.grow_to(first, none)
    for code in first..=last { by_code.push(Char.of(u32(code))) }
  }

  by_code
}

fn shortcuts_for(replacements: Map<Text, List<Char>>) -> List<Char?> {
  var shortcuts = standalone
  for written, replacement in replacements {
    [char] = written.char_list() else continue
    if look_up(standalone, char) is none { continue }
    shortcuts[Int(char)] = if replacement is [only] { only } else { none }
  }

  shortcuts
}

fn look_up(by_code: [Char?], char: Char) -> Char? { try by_code.get(Int(char)) }

pub fn Folding.fold(self, text: Str) -> Folded {
  var folded = Folded {}, rest = text
  loop {
    rest = rest[@fold_standalone(rest, edit folded)..]
    character = unicode.first_graphemes(rest, 1)
    if character.is_empty() { return folded }
    @fold_character(character, edit folded)
    rest = rest[character.size..]
  }
}

// Folds code points for as long as each is plainly a whole character, and returns their size.
fn Folding.fold_standalone(self, text: Str, edit folded: Folded) -> Size {
  var done = 0, last_size = 0
  for char in text.chars {
    replacement = look_up(@shortcuts, char) else {
      // This may be a mark on the code point before it, so that one is taken back.
      if done > 0 {
        folded.chars.pop()
        folded.source_sizes.pop()
      }

      return done - last_size
    }

    last_size = char.utf8_size()
    done += last_size
    folded.chars.push(replacement)
    folded.source_sizes.push(last_size)
  }

  done
}

fn Folding.fold_character(self, character: Str, edit folded: Folded) {
  if @replacements.get(character) is some(replacement) {
    folded.chars.extend(replacement)
  } else {
    for (at, char) in unicode.char_indices(character) {
      match @replacements.get(character[at..at + char.utf8_size()]) {
        some(replacement) => folded.chars.extend(replacement)
        none => folded.chars.push(char)
      }
    }
  }

  folded.source_sizes.push(character.size)
  folded.source_sizes.grow_to(folded.chars.size, 0)
}
