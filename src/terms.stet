// Splits the line from a search box into terms.
//
// A line is made of chunks, with a gap of separators between each two. A term is one chunk, or
// several that spell a name with their gaps. Separators and signs are found before any folding,
// which would turn other characters into them.
import unicode
import ./characters { can_cut }
import ./folded { Code }
import ./folding { Folding }
import ./ingredients { Ingredients, PartialName }

pub data Terms { wanted: List<Str> = [], unwanted: List<Str> = [] }

pub spec fn Terms.has_no_empty(self) -> Bool {
  (every term in @wanted { term.size > 0 }) and every term in @unwanted { term.size > 0 }
}

pub fn terms_of(line: Str, characters: Folding, ingredients: Ingredients) -> Terms {
  claim result.has_no_empty()

  var reader = Reader { characters, ingredients }
  if reader.is_one_name(line) { Terms { wanted: [line] } } else { reader.split(line) }
}

// Reads one line.
//
// `ingredients` leaves out the names of one code. That's safe, since this only asks about several
// chunks together, and each character folds to at least one code. (Marks can make a whole line one
// character, but even that folds to several, unless a site has a row for that very character.)
type Reader {
  characters: read Folding,
  ingredients: read Ingredients,

  // A chunk is read again for each earlier one that could begin a name, but it's folded only once.
  folds: Map<Str, List<Code>> = Map(),
}

// Whether the line has several chunks, and all of it is a name. That's how to type a name that
// begins or ends with a separator, since `split` never takes in the gaps around a term.
fn Reader.is_one_name(edit self, line: Str) -> Bool {
  from line
  claim if result { line.size > 0 }

  // A line with more characters than the longest name has codes needn't be folded.
  has_several_chunks(line)
    and unicode.first_graphemes(line, @ingredients.longest).size == line.size
    and @follow(PartialName.empty(), line) is some(name)
    and name.is_complete()
}

fn Reader.split(edit self, take line: Str) -> Terms {
  claim result.has_no_empty()

  var terms = Terms {}, rest = line, is_unwanted = false
  loop {
    decreases rest.size

    (gap, chunk) = next_chunk(rest)
    if chunk.is_empty() { return terms }

    term = @first_term(rest[gap.size..], chunk.size)

    // A sign holds for later terms too, until a gap between two of them has a space.
    is_unwanted = term.has_sign or (is_unwanted and gap.chars.all(is_comma))
    if is_unwanted { terms.unwanted.push(term.text) } else { terms.wanted.push(term.text) }
    rest = term.rest
  }
}

// A term without its sign, whether it had one, and the rest of the line.
data Term { text: Str, has_sign: Bool, rest: Str }

inline fn Term.new(text: Str, size: Size, has_sign: Bool) -> Term {
  proved require can_cut(text, size)

  Term { text: text[..size], has_sign, rest: text[size..] }
}

// The text begins with a chunk of this size.
fn Reader.first_term(edit self, take text: Str, chunk_size: Size) -> Term {
  proved require chunk_size > 0 and can_cut(text, chunk_size)
  claim result.text.size > 0 and result.rest.size < text.size

  as_typed = @longest_name(text, chunk_size)
  sign = sign_size(text[..chunk_size])
  if sign == 0 { return Term(text, as_typed else chunk_size, has_sign: false) }

  unsigned = text[sign..]
  size = @longest_name(unsigned, chunk_size - sign) else (chunk_size - sign)

  // A name's own first character isn't a sign, unless taking it off lets a name reach further.
  if as_typed is some(signed_size) and signed_size >= sign + size {
    Term(text, signed_size, has_sign: false)
  } else {
    Term(unsigned, size, has_sign: true)
  }
}

// Returns the size of the longest name that the text's first two or more chunks spell.
fn Reader.longest_name(edit self, text: Str, chunk_size: Size) -> Size? {
  from text
  proved require can_cut(text, chunk_size)
  claim if result is some(size) { size > chunk_size and can_cut(text, size) }

  var name = try @follow(PartialName.empty(), text[..chunk_size])
  var done = chunk_size, longest: Size? = none
  loop {
    decreases text.size - done

    (gap, chunk) = next_chunk(text[done..])
    if chunk.is_empty() { return longest }

    end = done + gap.size + chunk.size
    name = @follow(name, text[done..end]) else return longest
    if name.is_complete() { longest = end }
    done = end
  }
}

inline fn Reader.follow(edit self, name: PartialName, text: Str) -> PartialName? {
  from text

  @ingredients.follow(name, @folds.get_or_insert_by(text, () => @characters.fold(text).codes))
}

fn has_several_chunks(text: Str) -> Bool {
  claim if result { text.size > 0 }

  unicode.trim_where(text, is_separator).chars.any(is_separator)
}

// Returns the gap that the text begins with, and the chunk after it. Either may be empty.
inline fn next_chunk(text: Str) -> (Str, Str) {
  claim can_cut(text, result.0.size) and can_cut(text, result.0.size + result.1.size)

  (gap, ahead) = unicode.split_prefix_where(text, is_separator)
  (gap, unicode.split_prefix_where(ahead, char => not is_separator(char)).0)
}

// A sign that's alone is an ordinary character.
fn sign_size(chunk: Str) -> Size {
  claim (result == 0 or result < chunk.size) and can_cut(chunk, result)

  first = chunk.first_chars(1)
  if first.size < chunk.size and first.chars.all(is_sign) { first.size } else { 0 }
}

fn is_sign(char: Char) -> Bool {
  char is '-' | '－' | '−' | 'ー' | 'ｰ' | '\u{2010}'..='\u{2015}'
}

fn is_separator(char: Char) -> Bool { is_space(char) or is_comma(char) }

fn is_comma(char: Char) -> Bool { char is '、' | '､' | '，' | ',' }

// These are the space, the full-width space, the tab and Unicode's line breaks.
fn is_space(char: Char) -> Bool {
  char is ' ' | '\u{3000}' | '\t' | '\n'..='\r' | '\u{85}' | '\u{2028}' | '\u{2029}'
}
