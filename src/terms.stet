// Splits the line from a search box into terms. This comes before any folding, which would turn
// other characters into spaces and signs.
import unicode

pub data Terms { wanted: List<Str> = [], unwanted: List<Str> = [] }

pub spec fn Terms.has_no_empty(self) -> Bool {
  (every term in @wanted { term.size > 0 }) and every term in @unwanted { term.size > 0 }
}

pub fn terms_of(line: Str) -> Terms {
  claim result.has_no_empty()

  var terms = Terms {}, start: Size = 0
  for (at, char) in unicode.char_indices(line) {
    if is_separator(char) {
      terms.add(line[start..at])
      start = at + char.utf8_size()
    }
  }

  terms.add(line[start..])
  terms
}

fn Terms.add(edit self, term: Str) {
  from term

  claim if (old self).has_no_empty() { @has_no_empty() }

  if term.is_empty() { return }
  first = term.first_chars(1)
  if first is "-" | "－" | "−" | "ー" and first.size < term.size {
    @unwanted.push(term[first.size..])
  } else {
    @wanted.push(term)
  }
}

// These are the space, the full-width space, the tab and Unicode's line breaks.
fn is_separator(char: Char) -> Bool {
  char is ' ' | '\u{3000}' | '\t' | '\n'..='\r' | '\u{85}' | '\u{2028}' | '\u{2029}'
}
