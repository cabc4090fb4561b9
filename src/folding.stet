// Folds text by a site's table of characters.
//
// A character here is a grapheme: what a reader sees as one, such as ｶﾞ. One that the table doesn't
// list is folded in pieces, so that ｶﾞ is still ｶﾞ when a stray mark follows it.
import unicode
import ./characters { can_cut }
import ./folded {
  Code, Folded, character_is_added, code_of, has_no_end_mark, is_word, last_is_taken_back,
}
import ./shortcuts { Shortcuts }
import ./tables { BadTable }

pub type Folding {
  replacements: Map<Text, List<Code>>,
  longest: Size,  // The size of the longest character that has a row, in bytes.
  shortcuts: Shortcuts,
}
  claim every _, replacement in @replacements { is_word(replacement) }

pub fn Folding.new(rows: [(Text, Text)]) -> Folding fails BadTable {
  var pending = Map<Text, Text>(), longest: Size = 0
  for (written, replacement) in rows {
    invariant every _, other in pending { other.size > 0 }

    // Either of these would leave characters in a recipe that no search could find.
    if unicode.grapheme_count(written) != 1 { fail :not_one_character(written) }
    if replacement.is_empty() { fail :empty_replacement(written) }
    pending[written] = replacement
    longest = max(longest, written.size)
  }

  pending.retain((written, replacement) => written != replacement)

  var folding = Folding { replacements: Map(), longest, shortcuts: Shortcuts.empty() }
  while not pending.is_empty() {
    invariant every _, replacement in pending { replacement.size > 0 }
    decreases pending.size

    ready = pending.filter((_, replacement) => folding.awaited_by(replacement, pending) is none)
    if ready.is_empty() { fail :endless_replacement(folding.row_in_circle(pending)) }
    for written, replacement in ready {
      folding.replacements[written] = folding.fold(replacement).codes
    }

    prove pending.has(ready.key_at(0)) and ready.has(ready.key_at(0))
    pending.retain((written, _) => not ready.has(written))
  }

  folding.shortcuts = Shortcuts.new(folding.replacements)
  folding
}

// When every pending row waits for another, some may only lead into a circle. Following as many
// rows as there are leaves those behind.
fn Folding.row_in_circle(self, pending: Map<Text, Text>) -> Text {
  proved require pending.size > 0
  proved require every _, replacement in pending { @awaited_by(replacement, pending) is not none }

  var written: Text = pending.key_at(0)
  for _ in 0..pending.size {
    invariant pending.has(written)

    written = @awaited_by(pending[written], pending) else never
  }

  written
}

// Returns a row that folding the text would take, and whose own replacement hasn't been folded yet.
fn Folding.awaited_by(self, text: Str, pending: Map<Text, Text>) -> Text? {
  claim if result is some(written) { pending.has(written) }

  for character in unicode.graphemes(text) {
    var rest = character
    while not rest.is_empty() {
      decreases rest.size

      piece = @first_piece(rest, written => @replacements.has(written) or pending.has(written))
      if pending.has(piece) and not @replacements.has(piece) { return piece }
      rest = rest[piece.size..]
    }
  }

  none
}

// Returns the longest start of a character that's listed, or else its first code point.
fn Folding.first_piece(self, character: Str, is_listed: fn(Str) -> Bool) -> Str {
  from character
  proved require character.size > 0
  claim 0 < result.size <= character.size and can_cut(character, result.size)

  first = character.first_chars(1)
  var piece = character.first_bytes(@longest)
  while piece.size > first.size {
    decreases piece.size

    if is_listed(piece) { return piece }
    piece = character.first_bytes(piece.size - 1)
  }

  first
}

pub fn Folding.fold(self, text: Str) -> Folded {
  claim result.is_from(text, text.size)

  var folded = Folded {}, done: Size = 0

  // Japanese has about a code point for every three bytes.
  folded.codes.reserve_exact(text.size / 2 + shortcuts.step_size)
  folded.sizes.reserve_exact(text.size / 2 + shortcuts.step_size)

  while done < text.size {
    decreases text.size - done

    if @shortcuts.can_start(text[done..]) { done = @fold_standalone(text, done, edit folded) }
    if done == text.size { break }

    spec earlier = folded
    character = unicode.first_graphemes(text[done..], 1)
    @add_codes(character, edit folded.codes)
    folded.end_character(character.size)
    proof character_is_added(earlier, folded, text, done, character.size)
    done += character.size
  }

  folded
}

// Folds code points for as long as each is plainly a whole character, and returns where they end.
fn Folding.fold_standalone(self, text: Str, from: Size, edit folded: Folded) -> Size {
  proved require folded.is_from(text, from)
  claim result >= from and folded.is_from(text, result)

  end = @shortcuts.fold_run(text, edit folded, from)
  if end == from or end == text.size or text[end] == '\r' { return end }

  // Anything else that ends a run may be a mark on the code point before it, so that's taken back.
  spec run = folded
  folded.codes.pop()
  size = folded.sizes.pop() else never
  proof last_is_taken_back(run, folded, text, end)
  end - size
}

fn Folding.add_codes(self, character: Str, edit codes: List<Code>) {
  proved require character.size > 0 and has_no_end_mark(codes)
  claim codes.size > old codes.size and has_no_end_mark(codes)

  var rest = character
  while not rest.is_empty() {
    decreases rest.size

    piece = @first_piece(rest, written => @replacements.has(written))
    if @replacements.get(piece) is some(replacement) {
      codes.extend(replacement)
    } else {
      // A piece that has no row is one code point.
      (char, _) = piece.bytes.decode_char(0) else never
      codes.push(code_of(char))
    }

    rest = rest[piece.size..]
  }
}
