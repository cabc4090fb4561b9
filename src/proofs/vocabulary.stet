// Why multiplying out the spellings of some parts doesn't change what they spell.
part of vocabulary

pub proof fn one_more_part(
  parts: [List<Spelling>],
  last: List<Spelling>,
  text: [Code],
  start: Int,
  end: Int,
) {
  claim spells(parts + [last], text, start, end) == any middle in start..=end {
    spells(parts, text, start, middle) and has_one_of(last, text, middle, end)
  }
}

pub proof fn empty_part_adds_nothing(pieces: [List<Spelling>], parts: [List<Spelling>]) {
  require spell_alike(pieces, parts)
  claim spell_alike(pieces + [[[]]], parts)
}

proof fn joined_spellings_occur(
  wholes: [Spelling],
  heads: [Spelling],
  endings: [Spelling],
  text: [Code],
  start: Int,
  end: Int,
) {
  require are_joined(wholes, heads, endings)

  spec has_both = any middle in start..=end {
    has_one_of(heads, text, start, middle) and has_one_of(endings, text, middle, end)
  }

  claim has_one_of(wholes, text, start, end) == has_both

  prove every head in heads {
    every ending in endings {
      occurs_at(text, head + ending, start)
        == (occurs_at(text, head, start) and occurs_at(text, ending, start + head.size))
    }
  }
}

pub proof fn last_part_grows(
  pieces: [List<Spelling>],
  heads: List<Spelling>,
  wholes: List<Spelling>,
  parts: [List<Spelling>],
  endings: List<Spelling>,
) {
  require spell_alike(pieces + [heads], parts), are_joined(wholes, heads, endings)
  require heads == [[]] or are_words(heads), are_words(endings)
  claim spell_alike(pieces + [wholes], parts + [endings]) and are_words(wholes)

  prove every text: List<Code> {
    every start: Size {
      every end: Size {
        end > text.size
          or spells(pieces + [wholes], text, start, end)
            == spells(parts + [endings], text, start, end)
      }
    }
  } by {
    parts_regroup(pieces, heads, wholes, endings, text, start, end)
  }
}

proof fn parts_regroup(
  pieces: [List<Spelling>],
  heads: List<Spelling>,
  wholes: List<Spelling>,
  endings: List<Spelling>,
  text: [Code],
  start: Int,
  end: Int,
) {
  require are_joined(wholes, heads, endings)
  claim spells(pieces + [wholes], text, start, end) == any middle in start..=end {
    spells(pieces + [heads], text, start, middle) and has_one_of(endings, text, middle, end)
  }

  prove every first in start..=end {
    has_one_of(wholes, text, first, end) == any middle in first..=end {
      has_one_of(heads, text, first, middle) and has_one_of(endings, text, middle, end)
    }
  } by {
    joined_spellings_occur(wholes, heads, endings, text, first, end)
  }
}

// No word has an end mark, so nothing that words spell does.
pub proof fn spelled_has_no_end_mark(parts: [List<Spelling>], text: [Code], start: Int, end: Int) {
  require spells(parts, text, start, end), every part in parts { are_words(part) }
  decreases parts.size
  claim parts.size == 0 or start < end <= text.size
  claim every at in start..end { text.get(at) != end_mark }

  if parts.last() is some(last) {
    earlier = parts[..parts.size - 1]
    prove every middle in start..=end {
      if spells(earlier, text, start, middle) and has_one_of(last, text, middle, end) {
        middle < end and every at in start..end { text.get(at) != end_mark }
      }
    } by {
      spelled_has_no_end_mark(earlier, text, start, middle)
    }
  }
}

// However a query is split and respelled, one of its spellings is the query itself.
pub proof fn text_spells_itself(
  words: Vocabulary,
  parts: [List<Spelling>],
  typed: [Code],
  end: Int,
  text: [Code],
  at: Int,
) {
  require words.are_parts(parts, typed, end),
    occurs_at(text, typed, at),
    typed.size <= Size.max_items()
  decreases parts.size
  claim spells(parts, text, at, at + end)

  if parts.last() is some(last) {
    earlier = parts[..parts.size - 1]
    prove every start in 0..end {
      if words.are_parts(earlier, typed, start) and words.are_equivalents(last, typed[start..end]) {
        spells(earlier, text, at, at + start) and has_one_of(last, text, at + start, at + end)
      }
    } by {
      text_spells_itself(words, earlier, typed, start, text, at)
    }
  }
}
