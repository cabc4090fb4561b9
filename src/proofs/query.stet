// Why joining the hits of a query's pieces gives those of the whole query.
part of query

spec fn have_all_of(lists: [List<Span>], spellings: [Spelling], text: [Code], part: Span) -> Bool {
  (every list in lists { are_in_order(list) }) and every hit: Span {
    is_in_any(lists, hit)
      == (part.start <= hit.start < part.end and has_one_of(spellings, text, hit.start, hit.end))
  }
}

proof fn later_text_adds_no_starts(
  starts: [u32],
  word: [Code],
  indexed: [Code],
  text: [Code],
  part: Span,
) {
  require are_starts(starts, indexed, word, part.start, part.end), is_word(word)
  require indexed.is_prefix_of(text), part.end <= indexed.size, is_between_recipes(text, part.end)
  claim are_starts(starts, text, word, part.start, part.end)

  prove every start: u32 {
    start >= part.end or occurs_at(indexed, word, start) == occurs_at(text, word, start)
  } by {
    prove word.get(part.end - 1 - start) != end_mark
    prove start + word.size < part.end or not occurs_at(text, word, start)
  }
}

proof fn starts_leave_room(starts: [u32], word: [Code], text: [Code], part: Span) {
  require are_starts(starts, text, word, part.start, part.end)
  claim every start in starts { start + word.size <= text.size } by { prove starts.has(start) }
  claim starts.size == 0 or starts[0] + word.size <= text.size
}

proof fn one_more_spelling(
  earlier: [List<Span>],
  lists: [List<Span>],
  starts: [u32],
  spellings: [Spelling],
  word: Spelling,
  text: [Code],
  part: Span,
) {
  require have_all_of(earlier, spellings, text, part),
    are_starts(starts, text, word, part.start, part.end)

  spec added = if starts.size == 0 { [] } else { lists.last() else [] }

  require lists == if starts.size == 0 { earlier } else { earlier + [added] }
  require added.size == starts.size,
    every at, span in added {
      span.start == starts[at] and span.end == starts[at] + word.size
    }

  claim have_all_of(lists, spellings + [word], text, part)

  unfold are_starts(starts, text, word, part.start, part.end)
  prove are_in_order(added)
  prove every hit: Span {
    is_in_any(lists, hit)
      == (part.start <= hit.start < part.end
        and has_one_of(spellings + [word], text, hit.start, hit.end))
  } by {
    is_word_sized = hit.start + word.size == hit.end
    prove added.has(hit) == (starts.has(hit.start) and is_word_sized)
    prove is_in_any(lists, hit) == (is_in_any(earlier, hit) or added.has(hit))
    prove has_one_of(spellings + [word], text, hit.start, hit.end)
      == (has_one_of(spellings, text, hit.start, hit.end)
        or (is_word_sized and occurs_at(text, word, hit.start)))
  }
}

proof fn one_piece_spells(piece: List<Spelling>, text: [Code]) {
  claim every hit: Span {
    spells([piece], text, hit.start, hit.end) == has_one_of(piece, text, hit.start, hit.end)
  } by {
    one_more_part([], piece, text, hit.start, hit.end)
    prove every middle in Int(hit.start)..=Int(hit.end) {
      spells([], text, hit.start, middle) == (middle == hit.start)
    }
  }
}

proof fn none_go_on(pieces: [List<Spelling>], last: List<Spelling>, text: [Code], part: Span) {
  require are_hits([], pieces, text, part)
  claim are_hits([], pieces + [last], text, part)

  unfold are_hits([], pieces, text, part)
  prove every hit: Span {
    not (part.start <= hit.start < part.end and spells(pieces + [last], text, hit.start, hit.end))
  } by {
    one_more_part(pieces, last, text, hit.start, hit.end)
    prove every middle in Int(hit.start)..=Int(hit.end) {
      not spells(pieces, text, hit.start, middle)
    } by {
      first = Span { start: hit.start, end: u32(middle) }
      prove not spells(pieces, text, first.start, first.end)
    }
  }
}

proof fn hits_go_on(
  firsts: [Span],
  seconds: [Span],
  hits: [Span],
  pieces: [List<Spelling>],
  last: List<Spelling>,
  text: [Code],
  part: Span,
) {
  require are_hits(firsts, pieces, text, part), are_hits(seconds, [last], text, part)
  require is_between_recipes(text, part.end), every piece in pieces { are_words(piece) }
  require are_in_order(hits),
    every hit: Span {
      hits.has(hit) == any first in firsts { continues(first, seconds, hit) }
    }

  claim are_hits(hits, pieces + [last], text, part)

  unfold are_hits(firsts, pieces, text, part)
  unfold are_hits(seconds, [last], text, part)
  one_piece_spells(last, text)
  prove every hit: Span {
    hits.has(hit)
      == (part.start <= hit.start < part.end and spells(pieces + [last], text, hit.start, hit.end))
  } by {
    one_more_part(pieces, last, text, hit.start, hit.end)
    prove every first in firsts {
      not continues(first, seconds, hit)
        or (part.start <= hit.start < part.end
          and spells(pieces + [last], text, hit.start, hit.end))
    } by {
      prove firsts.has(first)
      prove spells(pieces, text, hit.start, first.end)
        and has_one_of(last, text, first.end, hit.end)
    }

    prove every middle in Int(hit.start)..=Int(hit.end) {
      if part.start <= hit.start < part.end
          and spells(pieces, text, hit.start, middle)
          and has_one_of(last, text, middle, hit.end) {
        hits.has(hit)
      }
    } by {
      // The first pieces can't reach the end mark that ends the part, so the last starts in it too.
      spelled_has_no_end_mark(pieces, text, hit.start, middle)
      prove middle < part.end
      prove firsts.has(Span { start: hit.start, end: u32(middle) })
      prove seconds.has(Span { start: u32(middle), end: hit.end })
    }
  }
}
