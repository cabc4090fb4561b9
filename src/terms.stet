// Splits the line from a search box into terms. Separators and signs are found before any folding,
// which would turn other characters into them.
import unicode
import ./folded { Code, can_cut }
import ./folding { Folding }
import ./ingredients { Ingredients }
import ./trie { Node, root }

pub data Terms { wanted: List<Str> = [], unwanted: List<Str> = [] }

pub spec fn Terms.has_no_empty(self) -> Bool {
  (every term in @wanted { term.size > 0 }) and every term in @unwanted { term.size > 0 }
}

pub fn terms_of(line: Str, characters: Folding, ingredients: Ingredients) -> Terms {
  claim result.has_no_empty()

  var reader = Reader { characters, ingredients }

  // This is for a name that also begins or ends with a separator, which no term could take in.
  if unicode.trim_where(line, is_separator).chars.any(is_separator) and reader.is_name(line) {
    return Terms { wanted: [line] }
  }

  var terms = Terms {}, rest = line, is_unwanted = false
  loop {
    decreases rest.size

    (gap, stretch) = next_stretch(rest)
    if stretch.is_empty() { return terms }

    ahead = rest[gap.size..]
    (start, end) = reader.first_term(ahead, stretch.size)
    is_unwanted = start > 0 or (is_unwanted and gap.chars.all(is_comma))
    term = ahead[start..end]
    if is_unwanted { terms.unwanted.push(term) } else { terms.wanted.push(term) }
    rest = ahead[end..]
  }
}

// Returns the separators that the text begins with, and then all that comes before the next one.
inline fn next_stretch(text: Str) -> (Str, Str) {
  claim can_cut(text, result.0.size) and can_cut(text, result.0.size + result.1.size)

  (gap, ahead) = unicode.split_prefix_where(text, is_separator)
  (gap, unicode.split_prefix_where(ahead, char => not is_separator(char)).0)
}

// Finds the names in a line that run past a separator.
type Reader {
  characters: read Folding,
  ingredients: read Ingredients,

  // A stretch is read again for each earlier one that could begin a name, but it's folded only
  // once.
  folds: Map<Str, List<Code>> = Map(),
}

// Returns where the text's first term starts, which is after any sign, and where it ends. The text
// begins with a stretch of this size.
fn Reader.first_term(edit self, text: Str, size: Size) -> (Size, Size) {
  from text
  proved require size > 0 and can_cut(text, size)
  claim result.0 < result.1 and can_cut(text, result.0) and can_cut(text, result.1)

  name_end = @name_end(text, 0, size)
  start = sign_size(text[..size])
  if start == 0 { return (0, name_end else size) }

  // A name's own first character isn't a sign, unless taking it off lets a name reach further.
  end = @name_end(text, start, size) else size
  if name_end is some(own_end) and own_end >= end { (0, own_end) } else { (start, end) }
}

// Returns the end of the last stretch, after the first, that completes a name from `start` on.
fn Reader.name_end(edit self, text: Str, start: Size, first_end: Size) -> Size? {
  from text
  proved require start <= first_end and can_cut(text, start) and can_cut(text, first_end)
  claim if result is some(end) { end > first_end and can_cut(text, end) }

  var node = try @follow(root, text[start..first_end]), done = first_end, found: Size? = none
  loop {
    decreases text.size - done

    (gap, stretch) = next_stretch(text[done..])
    if stretch.is_empty() { return found }

    end = done + gap.size + stretch.size
    node = @follow(node, text[done..end]) else return found
    if node.ends_name() { found = end }
    done = end
  }
}

fn Reader.is_name(edit self, text: Str) -> Bool {
  from text

  // Each character folds to at least one code, so a long line needn't be folded.
  unicode.first_graphemes(text, @ingredients.longest).size == text.size
    and @follow(root, text) is some(node)
    and node.ends_name()
}

fn Reader.follow(edit self, node: Node, text: Str) -> Node? {
  from text

  @ingredients.trie.follow(node, @folds.get_or_insert_by(text, () => @characters.fold(text).codes))
}

// A sign that's alone is an ordinary character.
fn sign_size(stretch: Str) -> Size {
  claim (result == 0 or result < stretch.size) and can_cut(stretch, result)

  first = stretch.first_chars(1)
  if first.size < stretch.size and first.chars.all(is_sign) { first.size } else { 0 }
}

fn is_sign(char: Char) -> Bool {
  char is '-' | '－' | '−' | 'ー' | 'ｰ' | '\u{2010}'..='\u{2015}'
}

fn is_separator(char: Char) -> Bool { is_space(char) or is_comma(char) }

fn is_comma(char: Char) -> Bool { char is '、' | '､' | '，' | ',' }

// These are the space, the full-width space, the tab and Unicode's line breaks.
fn is_space(char: Char) -> Bool {
  char is ' ' | '\u{3000}' | '\t' | '\n'..='\r' | '\u{85}' | '\u{2028}' | '\u{2029}'
}
