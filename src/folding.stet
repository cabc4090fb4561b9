// Folds text by a site's table of characters.
//
// A character here is a grapheme: what a reader sees as one, such as ｶﾞ. One that the table doesn't
// list is folded a code point at a time.
import unicode
import ./folded { Code, Folded, code_of }
import ./shortcuts { Shortcuts }
import ./tables { BadTable }

pub type Folding { replacements: Map<Text, List<Code>>, shortcuts: Shortcuts }

pub fn Folding.new(rows: [(Text, Text)]) -> Folding fails BadTable {
  var pending = Map<Text, Text>()
  for (written, replacement) in rows {
    // Either of these would leave characters in a recipe that no search could find.
    if unicode.grapheme_count(written) != 1 { fail :not_one_character(written) }
    if replacement.is_empty() { fail :empty_replacement(written) }
    pending[written] = replacement
  }

  pending.retain((written, replacement) => written != replacement)

  var folding = Folding { replacements: Map(), shortcuts: Shortcuts.empty() }
  while not pending.is_empty() {
    ready = pending.filter((_, replacement) => not folding.waits_for(replacement, pending))
    if ready.is_empty() { fail :endless_replacement(pending.key_at(0)) }
    for written, replacement in ready {
      folding.replacements[written] = folding.fold(replacement).codes
    }

    pending.retain((written, _) => not ready.has(written))
  }

  folding.shortcuts = Shortcuts.new(folding.replacements)
  folding
}

// Whether folding the text would take a row whose own replacement hasn't been folded yet.
fn Folding.waits_for(self, text: Str, pending: Map<Text, Text>) -> Bool {
  unicode.graphemes(text).any(character => {
    if @replacements.has(character) { return false }
    pending.has(character) or character.char_list().any(char => pending.has("{char}"))
  })
}

pub fn Folding.fold(self, text: Str) -> Folded {
  var folded = Folded {}, rest = text

  // Japanese has about a code point for every three bytes.
  folded.codes.reserve_exact(text.size / 2 + shortcuts.step_size)
  folded.sizes.reserve_exact(text.size / 2 + shortcuts.step_size)

  while not rest.is_empty() {
    if @shortcuts.can_start(rest) { rest = rest[@fold_standalone(rest, edit folded)..] }
    character = unicode.first_graphemes(rest, 1)
    if not character.is_empty() { @fold_character(character, edit folded) }
    rest = rest[character.size..]
  }

  folded
}

// Folds code points for as long as each is plainly a whole character, and returns their size.
fn Folding.fold_standalone(self, text: Str, edit folded: Folded) -> Size {
  done = @shortcuts.fold_run(text, edit folded)
  if done == text.size or text[done] == '\r' { return done }

  // Anything else that ends a run may be a mark on the code point before it, so that's taken back.
  folded.codes.pop()
  done - (folded.sizes.pop() else panic("the run has a code point"))
}

fn Folding.fold_character(self, character: Str, edit folded: Folded) {
  if @replacements.get(character) is some(replacement) {
    folded.codes.extend(replacement)
  } else if character.bytes.decode_char(0) is some((char, size)) and size == character.size {
    folded.codes.push(code_of(char))
  } else {
    for (at, char) in unicode.char_indices(character) {
      match @replacements.get(character[at..at + char.utf8_size()]) {
        some(replacement) => folded.codes.extend(replacement)
        none => folded.codes.push(code_of(char))
      }
    }
  }

  folded.end_character(character.size)
}
