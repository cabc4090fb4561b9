// Finds where a text can be cut without splitting a character.
//
// As in folding, a character is a grapheme. An edge is a place between two, or an end of the text.
import unicode

// Whether `at` is in the text, and not inside a code point. The claims say no more of an edge.
pub spec fn can_cut(text: [u8], at: Int) -> Bool {
  0 <= at <= text.size and not is_continuation_byte(text, at)
}

// Returns the size of as many of the text's first characters as fit in `room` bytes.
pub fn fitting_size(text: Str, room: Size) -> Size {
  claim result <= room and can_cut(text, result)
  claim if text.size <= room { result == text.size }

  if text.size <= room { text.size } else { unicode.grapheme_start(text, room) }
}

// Returns the first edge that isn't before `at`, or the text's end if there's none.
pub fn edge_from(text: Str, at: Int) -> Size {
  claim result >= min(at, text.size) and can_cut(text, result)
  claim if at <= 0 { result == 0 }

  var edge = unicode.grapheme_start(text, at)
  while edge < min(at, text.size) {
    decreases text.size - edge

    edge += unicode.first_graphemes(text[edge..], 1).size
  }

  edge
}

// Whether `at` is an edge. That can mean reading back over a whole run of flags or of letters with
// marks, so to check many places, pass the text from the last known edge on.
pub fn is_edge(text: Str, at: Size) -> Bool {
  claim if result { can_cut(text, at) }

  fitting_size(text, at) == at
}

pub proof fn code_point_starts_at_cut(text: Str, at: Int) {
  require can_cut(text, at), at < text.size
  claim utf8_whole(text, at) and can_cut(text, at + utf8_width(text[at]))

  utf8_chars_cut(text, at)
  utf8_rest(text.bytes[at..])
}
