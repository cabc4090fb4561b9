// Folds text plainly, by a table of characters.
import unicode
import unspaced { Range }

// Folded text, and for each of its bytes, the character of the original that it came from.
pub data Plain { text: Text = "", sources: List<Range> = [] }

// A table of characters, in which a later row has overridden an earlier one.
pub type Replacements = Map<Text, Text>

fn is_replaced(piece: Str, rows: Replacements) -> Bool {
  rows.get(piece) is some(other) and other != piece
}

// Cuts a character into the longest pieces that have rows, and single code points between them.
fn pieces_of(character: Str, rows: Replacements) -> List<Text> {
  if character.is_empty() { return [] }
  starts = List.filled_by(character.char_count(), n => "{character.first_chars(n + 1)}")
  head = starts.last_where(start => is_replaced(start, rows)) else starts[0]
  [head].list() + pieces_of(character[head.size..], rows)
}

fn replacement_of(character: Str, rows: Replacements) -> Text {
  pieces_of(character, rows)
    .map(piece => if is_replaced(piece, rows) { folded(rows[piece], rows) } else { piece })
    .join("")
}

pub fn plain_of(original: Str, rows: Replacements) -> Plain {
  var plain = Plain {}, start: Size = 0
  for character in unicode.graphemes(original) {
    plain.text.add(replacement_of(character, rows))
    plain.sources.grow_to(plain.text.size, Range { start, end: start + character.size })
    start += character.size
  }

  plain
}

pub fn folded(text: Str, rows: Replacements) -> Text { plain_of(text, rows).text }

// Whether folding the text takes no more than this many rows, one after another.
pub fn folds_within(text: Str, rows: Replacements, depth: Int) -> Bool {
  unicode.graphemes(text).all(character => {
    pieces_of(character, rows).all(piece => {
      not is_replaced(piece, rows) or (depth > 0 and folds_within(rows[piece], rows, depth - 1))
    })
  })
}

// Whether folding a row's replacement comes back to that row.
pub fn is_in_circle(written: Str, rows: Replacements) -> Bool {
  var reached = Set<Text>()
  for _ in 0..rows.size {
    for other, replacement in rows {
      if other != written and not reached.has(other) { continue }
      pieces = unicode.graphemes(replacement).list().flat_map(whole => pieces_of(whole, rows))
      reached.extend(pieces.filter(piece => is_replaced(piece, rows)))
    }
  }

  reached.has(written)
}
