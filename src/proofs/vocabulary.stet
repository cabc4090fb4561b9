// Why multiplying out the spellings of some parts doesn't change what they spell.
part of vocabulary

proof fn map_has_rows(words: Vocabulary, word: Spelling) {
  require word.size <= Size.max_items()

  spec numbers = words.rows_by_spelling.get(word) else []
  claim words.rows_by_spelling.has(word) == words.is_listed(word)
  claim every number in numbers { number < words.rows.size and words.rows[number].has(word) }
  claim every number, row in words.rows { numbers.has(number) == row.has(word) }

  prove every number in numbers { numbers.has(number) }
  prove every number, row in words.rows { numbers.has(number) == row.has(word) }
  prove numbers.size == 0 or numbers.has(numbers[0])
}

pub proof fn one_more_part(
  parts: [List<Spelling>],
  last: List<Spelling>,
  text: [Code],
  start: Int,
  end: Int,
) {
  claim spells(parts + [last], text, start, end) == any middle in start..=end {
    spells(parts, text, start, middle) and has_one_of(last, text, middle, end)
  }

  prove (parts + [last])[..parts.size] == parts

  unfold spells(parts + [last], text, start, end)
}

pub proof fn empty_part_adds_nothing(pieces: [List<Spelling>], parts: [List<Spelling>]) {
  require spell_alike(pieces, parts)
  claim spell_alike(pieces + [[[]]], parts)

  prove every text: List<Code> {
    every start: Size {
      every end: Size {
        end > text.size
          or spells(pieces + [[[]]], text, start, end) == spells(pieces, text, start, end)
      }
    }
  } by {
    one_more_part(pieces, [[]], text, start, end)
    prove every middle in 0..=end { has_one_of([[]], text, middle, end) == (middle == end) }
  }
}

proof fn joined_word_occurs(text: [Code], head: [Code], ending: [Code], start: Int) {
  claim occurs_at(text, head + ending, start)
    == (occurs_at(text, head, start) and occurs_at(text, ending, start + head.size))

  prove every k, code in head { (head + ending)[k] == code }
  prove every k, code in ending { (head + ending)[head.size + k] == code }
}

proof fn joined_spellings_occur(
  wholes: [Spelling],
  heads: [Spelling],
  endings: [Spelling],
  text: [Code],
  start: Int,
  end: Int,
) {
  require are_joined(wholes, heads, endings)

  spec has_both = any middle in start..=end {
    has_one_of(heads, text, start, middle) and has_one_of(endings, text, middle, end)
  }

  claim has_one_of(wholes, text, start, end) == has_both

  prove every head in heads {
    every ending in endings {
      occurs_at(text, head + ending, start)
        == (occurs_at(text, head, start) and occurs_at(text, ending, start + head.size))
    }
  } by {
    joined_word_occurs(text, head, ending, start)
  }

  prove every head in heads {
    every ending in endings {
      if start + head.size + ending.size == end and occurs_at(text, head + ending, start) {
        has_both and has_one_of(wholes, text, start, end)
      }
    }
  } by {
    prove has_one_of(heads, text, start, start + head.size)
      and has_one_of(endings, text, start + head.size, end)
  }
}

pub proof fn last_part_grows(
  pieces: [List<Spelling>],
  heads: List<Spelling>,
  wholes: List<Spelling>,
  parts: [List<Spelling>],
  endings: List<Spelling>,
) {
  require spell_alike(pieces + [heads], parts), are_joined(wholes, heads, endings)
  require heads == [[]] or are_words(heads), are_words(endings)
  claim spell_alike(pieces + [wholes], parts + [endings]) and are_words(wholes)

  prove are_words(wholes)
  prove every text: List<Code> {
    every start: Size {
      every end: Size {
        end > text.size
          or spells(pieces + [wholes], text, start, end)
            == spells(parts + [endings], text, start, end)
      }
    }
  } by {
    parts_regroup(pieces, heads, wholes, endings, text, start, end)
    one_more_part(parts, endings, text, start, end)
    prove every middle in start..=end {
      spells(pieces + [heads], text, start, middle) == spells(parts, text, start, middle)
    }
  }
}

proof fn parts_regroup(
  pieces: [List<Spelling>],
  heads: List<Spelling>,
  wholes: List<Spelling>,
  endings: List<Spelling>,
  text: [Code],
  start: Int,
  end: Int,
) {
  require are_joined(wholes, heads, endings)
  claim spells(pieces + [wholes], text, start, end) == any middle in start..=end {
    spells(pieces + [heads], text, start, middle) and has_one_of(endings, text, middle, end)
  }

  one_more_part(pieces, wholes, text, start, end)
  prove every first in start..=end {
    has_one_of(wholes, text, first, end) == any middle in first..=end {
      has_one_of(heads, text, first, middle) and has_one_of(endings, text, middle, end)
    }
  } by {
    joined_spellings_occur(wholes, heads, endings, text, first, end)
  }

  prove every middle in start..=end {
    spells(pieces + [heads], text, start, middle) == any first in start..=middle {
      spells(pieces, text, start, first) and has_one_of(heads, text, first, middle)
    }
  } by {
    one_more_part(pieces, heads, text, start, middle)
  }
}

// No word has an end mark, so nothing that words spell does.
pub proof fn spelled_has_no_end_mark(parts: [List<Spelling>], text: [Code], start: Int, end: Int) {
  require spells(parts, text, start, end), every part in parts { are_words(part) }
  decreases parts.size
  claim parts.size == 0 or start < end <= text.size
  claim every at in start..end { text.get(at) != end_mark }

  unfold spells(parts, text, start, end)
  if parts.last() is some(last) {
    earlier = parts[..parts.size - 1]
    prove every middle in start..=end {
      if spells(earlier, text, start, middle) and has_one_of(last, text, middle, end) {
        middle < end and every at in start..end { text.get(at) != end_mark }
      }
    } by {
      spelled_has_no_end_mark(earlier, text, start, middle)
      word_has_no_end_mark(last, text, middle, end)
    }
  }
}

proof fn word_has_no_end_mark(words: [Spelling], text: [Code], start: Int, end: Int) {
  require has_one_of(words, text, start, end), are_words(words)
  claim start < end and every at in start..end { text.get(at) != end_mark }

  if words.first_where(word => start + word.size == end and occurs_at(text, word, start))
      is some(word) {
    prove every at in start..end { text[at] == word[at - start] }
  }
}

// However a query is split and respelled, one of its spellings is the query itself.
pub proof fn text_spells_itself(
  words: Vocabulary,
  parts: [List<Spelling>],
  typed: [Code],
  end: Int,
  text: [Code],
  at: Int,
) {
  require words.are_parts(parts, typed, end),
    occurs_at(text, typed, at),
    typed.size <= Size.max_items()
  decreases parts.size
  claim spells(parts, text, at, at + end)

  unfold words.are_parts(parts, typed, end)
  unfold spells(parts, text, at, at + end)
  if parts.last() is some(last) {
    earlier = parts[..parts.size - 1]
    prove every start in 0..end {
      if words.are_parts(earlier, typed, start) and words.are_equivalents(last, typed[start..end]) {
        spells(earlier, text, at, at + start) and has_one_of(last, text, at + start, at + end)
      }
    } by {
      text_spells_itself(words, earlier, typed, start, text, at)
      prove last.has(typed[start..end]) and occurs_at(text, typed[start..end], at + start)
    }
  }
}
