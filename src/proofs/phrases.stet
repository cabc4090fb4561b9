// Why sharing and pooling queries doesn't change which hits count for which terms.
part of phrases

spec fn lists(map: TermsByName, name: Spelling, term: Size) -> Bool {
  (map.get(name) else []).has(term)
}

spec fn has_query_for(map: TermsByQuery, term: Size, text: [Code], hit: Span) -> Bool {
  any parts, terms in map { terms.has(term) and spells(parts, text, hit.start, hit.end) }
}

spec fn has_pool_for(
  pools: Map<List<Size>, Set<Spelling>>,
  term: Size,
  text: [Code],
  hit: Span,
) -> Bool {
  any terms, pool in pools {
    terms.has(term) and spells([pool.keys()], text, hit.start, hit.end)
  }
}
