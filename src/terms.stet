// Splits the line from a search box into terms. This comes before any folding, which would turn
// other characters into spaces and signs.
import unicode

pub data Terms { wanted: List<Str> = [], unwanted: List<Str> = [] }

pub spec fn Terms.has_no_empty(self) -> Bool {
  (every term in @wanted { term.size > 0 }) and every term in @unwanted { term.size > 0 }
}

pub fn terms_of(line: Str) -> Terms {
  claim result.has_no_empty()

  var terms = Terms {}, rest = line, is_unwanted = false
  loop {
    decreases rest.size

    (gap, ahead) = unicode.split_prefix_where(rest, is_separator)
    (signed, after) = unicode.split_prefix_where(ahead, char => not is_separator(char))
    if signed.is_empty() { return terms }

    term = without_sign(signed)
    is_unwanted = term.size < signed.size or (is_unwanted and gap.chars.all(is_comma))
    if is_unwanted { terms.unwanted.push(term) } else { terms.wanted.push(term) }
    rest = after
  }
}

// A sign that's alone is an ordinary character.
fn without_sign(term: Str) -> Str {
  from term

  first = term.first_chars(1)
  if first.size < term.size and first.chars.all(is_sign) { term[first.size..] } else { term }
}

fn is_sign(char: Char) -> Bool {
  char is '-' | '－' | '−' | 'ー' | 'ｰ' | '\u{2010}'..='\u{2015}'
}

fn is_separator(char: Char) -> Bool { is_space(char) or is_comma(char) }

fn is_comma(char: Char) -> Bool { char is '、' | '､' | '，' | ',' }

// These are the space, the full-width space, the tab and Unicode's line breaks.
fn is_space(char: Char) -> Bool {
  char is ' ' | '\u{3000}' | '\t' | '\n'..='\r' | '\u{85}' | '\u{2028}' | '\u{2029}'
}
