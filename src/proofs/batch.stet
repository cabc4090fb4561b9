// Why scanning a batch finds every hit, and every name that covers one.
part of batch

proof fn both_ends_match(codes: [Code], word: [Code], at: Size, firsts: u64, lasts: u64) {
  spec last = word.size - 1

  require last >= 0, at + last + 32 <= codes.size
  require every k in 0..64 { has_bit(firsts, k) == (k < 32 and codes[at..][k] == word[0]) }
  require every k in 0..64 {
    has_bit(lasts, k) == (k < 32 and codes[at + last..][k] == word[last])
  }

  claim every k in 0..64 { k < 32 or not has_bit(firsts & lasts, k) }
  claim every k in 0..32 {
    has_bit(firsts & lasts, k) or not occurs_at(codes, word, at + k)
  }

  prove every k in 0..64 {
    has_bit(firsts & lasts, k) == (has_bit(firsts, k) and has_bit(lasts, k))
  } by bits
}

proof fn none_are_between(batch: Batch, starts: [u32], word: [Code], at: Int, from: Int, to: Int) {
  require batch.has_found(starts, word, at + from), from <= to
  require every k in from..to { not occurs_at(batch.codes, word, at + k) }
  decreases to - from
  claim batch.has_found(starts, word, at + to)

  if from < to {
    none_are_between(batch, starts, word, at, from, to - 1)
    prove not occurs_at(batch.codes, word, at + (to - 1))
  }
}

proof fn one_more_is_found(batch: Batch, starts: [u32], word: [Code], at: Size) {
  require at < batch.codes.size, batch.has_found(starts, word, at)
  claim if occurs_at(batch.codes, word, at) {
    batch.has_found(starts + [u32(batch.start + at)], word, at + 1)
  } else {
    batch.has_found(starts, word, at + 1)
  }

  unfold batch.has_found(starts, word, at)
  prove every start in starts { start < batch.start + at } by { prove starts.has(start) }
}

// A batch that ends a text has the text's last occurrences of a word.
pub proof fn found_in_whole(batch: Batch, starts: [u32], word: [Code], text: [Code]) {
  require batch.start <= text.size, text[batch.start..] == batch.codes, word.size > 0
  require batch.has_found(starts, word, batch.codes.size)
  claim are_starts(starts, text, word, batch.start, text.size)

  prove every start: u32 {
    occurs_at(batch.codes, word, start - batch.start)
      == (batch.start <= start and occurs_at(text, word, start))
  }
}

// Whether the spans are in order, none starts after `last`, and all that they cover is hidden.
spec fn Batch.are_covers(self, covers: [Span], last: Int, ingredients: Ingredients) -> Bool {
  are_in_order(covers) and every cover in covers {
    cover.start <= last and ingredients.hides(@codes, @start, cover)
  }
}

// Whether the spans cover all that's hidden by names that start here.
spec fn Batch.lists(self, covers: [Span], start: Int, ingredients: Ingredients) -> Bool {
  opaque

  every name: Span {
    if name.start == start and ingredients.is_name(@codes, name.start - @start, name.end - @start) {
      every hit: Span {
        is_covered(hit, covers) or hit == name or not name.covers(hit)
      }
    }
  }
}

proof fn halves_cover_name(
  batch: Batch,
  earlier: [Span],
  covers: [Span],
  name: Span,
  ingredients: Ingredients,
) {
  require name.start < name.end, batch.are_covers(earlier, name.start, ingredients)
  require ingredients.is_longest(
    batch.codes,
    name.start - batch.start,
    name.end - name.start,
    batch.codes.size,
  )

  spec head = Span { start: name.start, end: u32(name.end - 1) }
  spec tail = Span { start: u32(name.start + 1), end: name.end }

  require covers == earlier + [head, tail]

  claim batch.are_covers(covers, name.start + 1, ingredients)
    and batch.lists(covers, name.start, ingredients)
  claim every hit: Span { is_covered(hit, covers) or not is_covered(hit, earlier) }

  unfold ingredients.is_longest(
    batch.codes,
    name.start - batch.start,
    name.end - name.start,
    batch.codes.size,
  )
  prove ingredients.is_name(batch.codes, name.start - batch.start, name.end - batch.start)
  prove ingredients.hides(batch.codes, batch.start, head)
    and ingredients.hides(batch.codes, batch.start, tail)
  prove covers[earlier.size] == head and covers[earlier.size + 1] == tail
}

proof fn hidden_hit_is_covered(batch: Batch, covers: [Span], hit: Span, ingredients: Ingredients) {
  require hit.start < hit.end
  require every start in hit.start - ingredients.longest..Int(hit.start) + 1 {
    batch.lists(covers, start, ingredients)
  }

  claim is_covered(hit, covers) or not ingredients.hides(batch.codes, batch.start, hit)

  prove every name: Span {
    if ingredients.is_name(batch.codes, name.start - batch.start, name.end - batch.start)
        and name.covers(hit)
        and name != hit {
      is_covered(hit, covers)
    }
  } by {
    prove batch.lists(covers, name.start, ingredients)
  }
}

proof fn covers_hide_just_those(
  batch: Batch,
  covers: [Span],
  last: Int,
  hits: [Span],
  ingredients: Ingredients,
) {
  require batch.are_covers(covers, last, ingredients)
  require every hit in hits {
    is_covered(hit, covers) or not ingredients.hides(batch.codes, batch.start, hit)
  }

  claim hits.filter(hit => not is_covered(hit, covers))
    == hits.filter(hit => not ingredients.hides(batch.codes, batch.start, hit))

  prove every hit in hits {
    is_covered(hit, covers) == ingredients.hides(batch.codes, batch.start, hit)
  }

  filter_same(
    hits,
    hit => not is_covered(hit, covers),
    hit => not ingredients.hides(batch.codes, batch.start, hit),
  )
}
