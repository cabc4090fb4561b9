// Words that have several spellings. All the text here has been folded already.
import ./folded { Code }

pub type Spelling = List<Code>

pub type Vocabulary {
  rows: List<List<Spelling>>,
  rows_by_spelling: Map<Spelling, List<Size>>,
  longest: Size,
}

pub fn Vocabulary.new(take rows: List<List<Spelling>>) -> Vocabulary {
  var rows_by_spelling = Map<Spelling, List<Size>>(), longest: Size = 0
  for number, row in rows {
    for spelling in row {
      rows_by_spelling.get_or_insert(spelling, []).push(number)
      longest = max(longest, spelling.size)
    }
  }

  Vocabulary { rows, rows_by_spelling, longest }
}

// Returns the word and every spelling that shares a row with it, once each.
fn Vocabulary.equivalents(self, word: [Code]) -> List<Spelling> {
  numbers = @rows_by_spelling.get(word) else return [word.list()]
  Set.of(numbers.flat_map(number => @rows[number])).keys()
}

// Splits a text into the longest listed words, from the left, and single characters between them.
// Returns the spellings of each part.
pub fn Vocabulary.split(self, text: [Code]) -> List<List<Spelling>> {
  var parts = List<List<Spelling>>(), rest = text
  while not rest.is_empty() {
    decreases rest.size

    part = rest[..@first_part_size(rest)]
    parts.push(@equivalents(part))
    rest = rest[part.size..]
  }

  parts
}

fn Vocabulary.first_part_size(self, text: [Code]) -> Size {
  claim result >= 1

  for size in reverse 2..=min(@longest, text.size) {
    if @rows_by_spelling.has(text[..size]) { return size }
  }

  1
}

// Returns every spelling of a text. They multiply with each listed word in it, so this is for a
// site's own names, and not for queries.
pub fn Vocabulary.spellings(self, text: [Code]) -> List<Spelling> {
  var spellings: List<Spelling> = [[]]
  for part in @split(text) { append_each(edit spellings, part) }
  spellings
}

// Replaces each spelling with one for each of the endings.
pub fn append_each(edit spellings: List<Spelling>, endings: [Spelling]) {
  if endings is [only] {
    // This is done in place, or a long query would be copied for each of its characters.
    for edit spelling in spellings { spelling.extend(only) }
  } else {
    spellings = spellings.flat_map(spelling => endings.map(ending => spelling + ending))
  }
}
