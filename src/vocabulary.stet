// Words that have several spellings. All the text here has been folded already.
part proofs/vocabulary

import ./folded { Code, end_mark, is_word, occurs_at }

pub type Spelling = List<Code>

pub spec fn are_words(spellings: [Spelling]) -> Bool {
  every spelling in spellings { is_word(spelling) }
}

// Whether the text has a spelling of each part in turn, from `start` up to `end`.
pub spec fn spells(parts: [List<Spelling>], text: [Code], start: Int, end: Int) -> Bool {
  opaque

  claim if result { start <= end }

  last = parts.last() else return start == end
  any middle in start..=end {
    spells(parts[..parts.size - 1], text, start, middle) and has_one_of(last, text, middle, end)
  }
}

pub spec fn has_one_of(spellings: [Spelling], text: [Code], start: Int, end: Int) -> Bool {
  opaque

  claim if result { 0 <= start <= end <= text.size }

  any spelling in spellings {
    start + spelling.size == end and occurs_at(text, spelling, start)
  }
}

pub type Vocabulary {
  pub readonly rows: List<List<Spelling>>,
  rows_by_spelling: Map<Spelling, List<Size>>,
  longest: Size,
}
  claim every row in @rows {
    are_words(row) and every spelling in row { spelling.size <= @longest }
  }
  claim lists_rows(@rows_by_spelling, @rows, @rows.size, 0)

// Whether the map has the first `count` rows, and the first `more` spellings of the next.
spec fn lists_rows(
  map: Map<Spelling, List<Size>>,
  rows: [List<Spelling>],
  count: Int,
  more: Int,
) -> Bool {
  every word: Spelling {
    map.get(word) != [] and every number: Size {
      (map.get(word) else []).has(number)
        == (rows.get(number) is some(row) and any at, spelling in row {
          spelling == word and (number < count or (number == count and at < more))
        })
    }
  }
}

pub fn Vocabulary.new(take rows: List<List<Spelling>>) -> Vocabulary {
  proved require every row in rows { are_words(row) }
  claim result.rows == rows

  var rows_by_spelling = Map<Spelling, List<Size>>(), longest: Size = 0
  for number, row in rows {
    invariant lists_rows(rows_by_spelling, rows, number, 0)
    invariant every done in 0..number {
      every spelling in rows[done] { spelling.size <= longest }
    }

    spec longest_before = longest
    for at, spelling in row {
      invariant lists_rows(rows_by_spelling, rows, number, at)
      invariant longest >= longest_before and every done in 0..at { row[done].size <= longest }

      rows_by_spelling.get_or_insert(spelling, []).push(number)
      longest = max(longest, spelling.size)
    }
  }

  Vocabulary { rows, rows_by_spelling, longest }
}

spec fn Vocabulary.is_listed(self, word: [Code]) -> Bool {
  any row in @rows { row.has(word) }
}

spec fn Vocabulary.are_equivalents(self, spellings: [Spelling], word: [Code]) -> Bool {
  opaque

  every other: Spelling {
    spellings.has(other) == (other == word or any row in @rows { row.has(word) and row.has(other) })
  }
}

// Whether this is the size of the longest listed word that the text starts with, or else 1.
spec fn Vocabulary.is_first_part(self, text: [Code], size: Int) -> Bool {
  opaque

  claim if result { 1 <= size <= text.size }

  1 <= size <= text.size
    and (size == 1 or @is_listed(text[..size]))
    and every longer in size + 1..=text.size { not @is_listed(text[..longer]) }
}

// Whether these are the spellings of each part of the text, as far as `end`.
pub spec fn Vocabulary.are_parts(self, parts: [List<Spelling>], text: [Code], end: Int) -> Bool {
  opaque

  last = parts.last() else return end == 0
  end <= text.size and any start in 0..end {
    @are_parts(parts[..parts.size - 1], text, start)
      and @is_first_part(text[start..], end - start)
      and @are_equivalents(last, text[start..end])
  }
}

// Returns the number of the row that has this spelling, or none if no row or several have it.
pub inline fn Vocabulary.only_row_with(self, spelling: [Code]) -> Size? {
  claim if result is some(number) { number < @rows.size }

  if @rows_by_spelling.get(spelling) is some([number]) { number } else { none }
}

// Returns the word and every spelling that shares a row with it, once each.
fn Vocabulary.equivalents(self, word: [Code]) -> List<Spelling> {
  proved require is_word(word)
  claim @are_equivalents(result, word) and are_words(result)

  numbers = @rows_by_spelling.get(word) else return [word.list()]
  all = numbers.flat_map(number => @rows[number])

  prove @are_equivalents(all, word) and are_words(all)

  spellings = Set.of(all).keys()
  prove every other: Spelling { spellings.has(other) == all.has(other) }
  spellings
}

// Splits a text into the longest listed words, from the left, and single characters between them.
// Returns the spellings of each part.
pub fn Vocabulary.split(self, text: [Code]) -> List<List<Spelling>> {
  proved require is_word(text)
  claim @are_parts(result, text, text.size)
  claim result.size > 0 and every part in result { are_words(part) }

  var parts = List<List<Spelling>>(), start: Size = 0
  while start < text.size {
    decreases text.size - start

    end = start + @first_part_size(text[start..])
    parts.push(@equivalents(text[start..end]))
    start = end
  }

  parts
}

fn Vocabulary.first_part_size(self, text: [Code]) -> Size {
  require text.size > 0
  claim 1 <= result <= text.size and @is_first_part(text, result)

  for size in reverse 2..min(@longest, text.size) + 1 {
    invariant every longer in max(size, 2)..=text.size { not @is_listed(text[..longer]) }

    if @rows_by_spelling.has(text[..size]) { return size }
  }

  1
}

// Returns every spelling of a text. They multiply with each listed word in it, so this is for a
// site's own names, and not for queries.
pub fn Vocabulary.spellings(self, text: [Code]) -> List<Spelling> {
  proved require is_word(text)
  claim are_words(result) and spell_alike([result], @split(text))

  parts = @split(text)
  var spellings: List<Spelling> = [[]]
  proof empty_part_adds_nothing([], [])
  for at, part in parts {
    invariant spell_alike([spellings], parts[..at])
      and if at == 0 { spellings == [[]] } else { are_words(spellings) }

    spec earlier = spellings
    append_each(edit spellings, part)
    proof last_part_grows([], earlier, spellings, parts[..at], part)
  }

  spellings
}

// Replaces each spelling with one for each of the endings.
pub fn append_each(edit spellings: List<Spelling>, endings: [Spelling]) {
  claim are_joined(spellings, old spellings, endings)

  if endings is [only] {
    // This is done in place, or a long query would be copied for each of its characters.
    for edit spelling in spellings { spelling.extend(only) }
  } else {
    spellings = spellings.flat_map(spelling => endings.map(ending => spelling + ending))
  }
}

pub spec fn are_joined(wholes: [Spelling], heads: [Spelling], endings: [Spelling]) -> Bool {
  (every whole in wholes {
    any head in heads {
      any ending in endings { whole == head + ending }
    }
  })
    and every head in heads {
      every ending in endings {
        any whole in wholes { whole == head + ending }
      }
    }
}

pub spec fn spell_alike(a: [List<Spelling>], b: [List<Spelling>]) -> Bool {
  opaque

  every text: List<Code> {
    every start: Size {
      every end: Size {
        end > text.size or spells(a, text, start, end) == spells(b, text, start, end)
      }
    }
  }
}
