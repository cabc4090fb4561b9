// Why following rows until nothing new turns up finds a term's kinds at every depth, and no others.
part of kinds

spec fn Kinds.has_kinds_of(self, found: Set<Spelling>, general: Spelling) -> Bool {
  every kind: Spelling {
    if @is_direct_kind(kind, general) { found.has(kind) }
  }
}

proof fn terms_stand_for_themselves(kinds: Kinds, terms: [Spelling]) {
  claim every term in terms { kinds.stands_for(term, term) }
}

proof fn one_row_deeper(
  kinds: Kinds,
  term: Spelling,
  general: Spelling,
  kind: Spelling,
  depth: Depth,
) {
  require kinds.is_within(general, term, depth.rows), kinds.is_direct_kind(kind, general)
  claim kinds.stands_for(term, kind)

  deeper = Depth { rows: max(depth.rows, 0) + 1 }
  prove kinds.is_within(general, term, deeper.rows - 1)
  prove kinds.is_within(kind, term, deeper.rows)
}

proof fn kinds_are_stood_for(kinds: Kinds, terms: [Spelling], general: Spelling) {
  require kinds.any_stands_for(terms, general)
  claim every kind: Spelling {
    if kinds.is_direct_kind(kind, general) {
      is_word(kind)
        and kinds.rows.flat_map(row => row).has(kind)
        and kinds.any_stands_for(terms, kind)
    }
  } by {
    prove every term in terms {
      every depth: Depth {
        if kinds.is_within(general, term, depth.rows) { kinds.stands_for(term, kind) }
      }
    } by {
      one_row_deeper(kinds, term, general, kind, depth)
    }
  }
}

proof fn closed_set_has_depth(kinds: Kinds, found: Set<Spelling>, term: Spelling, depth: Int) {
  require found.has(term), every general in found { kinds.has_kinds_of(found, general) }
  decreases max(depth, 0)
  claim every name: Spelling {
    if kinds.is_within(name, term, depth) { found.has(name) }
  }

  if depth > 0 { closed_set_has_depth(kinds, found, term, depth - 1) }
}

proof fn closed_set_has_all(kinds: Kinds, found: Set<Spelling>, terms: [Spelling]) {
  require every term in terms { found.has(term) }
  require every general in found { kinds.has_kinds_of(found, general) }
  claim every name: Spelling {
    if kinds.any_stands_for(terms, name) { found.has(name) }
  }

  prove every term in terms {
    every depth: Depth {
      every name: Spelling {
        if kinds.is_within(name, term, depth.rows) { found.has(name) }
      }
    }
  } by {
    closed_set_has_depth(kinds, found, term, depth.rows)
  }
}

proof fn deeper_kinds_count(
  kinds: Kinds,
  term: Spelling,
  kind: Spelling,
  name: Spelling,
  depth: Int,
) {
  require kinds.stands_for(term, kind), kinds.is_within(name, kind, depth)
  decreases max(depth, 0)
  claim kinds.stands_for(term, name)

  prove every general: Spelling {
    if depth > 0
        and kinds.is_direct_kind(name, general)
        and kinds.is_within(general, kind, depth - 1) {
      kinds.stands_for(term, name)
    }
  } by {
    deeper_kinds_count(kinds, term, kind, general, depth - 1)
    kinds_are_stood_for(kinds, [term], general)
  }
}

pub proof fn kinds_of_kinds_count(kinds: Kinds, term: Spelling, kind: Spelling, name: Spelling) {
  require kinds.stands_for(term, kind), kinds.stands_for(kind, name)
  claim kinds.stands_for(term, name)

  prove every depth: Depth {
    if kinds.is_within(name, kind, depth.rows) { kinds.stands_for(term, name) }
  } by {
    deeper_kinds_count(kinds, term, kind, name, depth.rows)
  }
}
