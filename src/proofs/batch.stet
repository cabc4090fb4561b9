// Why scanning a batch finds every hit, and every name that covers one.
part of batch

// A batch that ends a text has the text's last occurrences of a word.
pub proof fn found_in_whole(batch: Batch, starts: [u32], word: [Code], text: [Code]) {
  require batch.start <= text.size, text[batch.start..] == batch.codes, word.size > 0
  require batch.has_found(starts, word, batch.codes.size)
  claim are_starts(starts, text, word, batch.start, text.size)
}

// Whether the spans are in order, none starts after `last`, and all that they cover is hidden.
spec fn Batch.are_covers(self, covers: [Span], last: Int, ingredients: Ingredients) -> Bool {
  are_in_order(covers) and every cover in covers {
    cover.start <= last and ingredients.hides(@codes, @start, cover)
  }
}

// Whether the spans cover all that's hidden by names that start here.
spec fn Batch.lists(self, covers: [Span], start: Int, ingredients: Ingredients) -> Bool {
  opaque

  every name: Span {
    if name.start == start and ingredients.is_name(@codes, name.start - @start, name.end - @start) {
      every hit: Span {
        is_covered(hit, covers) or hit == name or not name.covers(hit)
      }
    }
  }
}

proof fn hidden_hit_is_covered(batch: Batch, covers: [Span], hit: Span, ingredients: Ingredients) {
  require hit.start < hit.end
  require every start in hit.start - ingredients.longest..Int(hit.start) + 1 {
    batch.lists(covers, start, ingredients)
  }

  claim is_covered(hit, covers) or not ingredients.hides(batch.codes, batch.start, hit)

  prove every name: Span {
    if ingredients.is_name(batch.codes, name.start - batch.start, name.end - batch.start)
        and name.covers(hit)
        and name != hit {
      is_covered(hit, covers)
    }
  } by {
    prove batch.lists(covers, name.start, ingredients)
  }
}

proof fn covers_hide_just_those(
  batch: Batch,
  covers: [Span],
  last: Int,
  hits: [Span],
  ingredients: Ingredients,
) {
  require batch.are_covers(covers, last, ingredients)
  require every hit in hits {
    is_covered(hit, covers) or not ingredients.hides(batch.codes, batch.start, hit)
  }

  claim hits.filter(hit => not is_covered(hit, covers))
    == hits.filter(hit => not ingredients.hides(batch.codes, batch.start, hit))

  prove every hit in hits {
    is_covered(hit, covers) == ingredients.hides(batch.codes, batch.start, hit)
  }
}
