// Finds where a text can be cut without splitting a character.
//
// As in folding, a character is a grapheme. An edge is a place between two, or an end of the text.
import unicode
import ./folded { can_cut }

// Returns the size of as many of the text's first characters as fit in `room` bytes.
pub fn fitting_size(text: Str, room: Size) -> Size {
  claim result <= room and can_cut(text, result)
  claim if text.size <= room { result == text.size }

  if text.size <= room { text.size } else { unicode.grapheme_start(text, room) }
}

// Returns the first edge that isn't before `at`, or the text's end if there's none.
pub fn edge_from(text: Str, at: Int) -> Size {
  claim result >= min(at, text.size) and can_cut(text, result)
  claim if at <= 0 { result == 0 }

  var edge = unicode.grapheme_start(text, at)
  while edge < min(at, text.size) {
    decreases text.size - edge

    edge += unicode.first_graphemes(text[edge..], 1).size
  }

  edge
}

// Whether `at` is an edge. That can mean reading back over a whole run of flags or of letters with
// marks, so to check many places, pass the text from the last known edge on.
pub fn is_edge(text: Str, at: Size) -> Bool {
  claim if result { can_cut(text, at) }

  fitting_size(text, at) == at
}
