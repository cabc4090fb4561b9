// Finds one query in a part of the recipes.
part proofs/search

import ./cells { Byte, is_in_one_recipe, recipe_of, touches }
import ./corpus { Corpus, are_cells_of, name_stops_at_cut }
import ./finder { Finder, Workload, is_indexed_run }
import ./folded { end_mark, is_between_recipes }
import ./ingredients { name_in_part }
import ./lookup { Lookup }
import ./matches { Match, are_tidy, is_highlighted, matches_for, matches_join, shows }
import ./proofs/offsets { counts_rise }
import ./query { Query, are_hits, are_lookups }
import ./rules { is_hit }
import ./spans { Span, are_in_order, end_before, is_covered, is_inside_longer, tile }
import ./vocabulary { Spelling, are_words, spelled_has_no_end_mark }

pub type Search {
  pub readonly corpus: read Corpus,
  pub readonly query: Query,
  lookups: List<List<Lookup>>,
}
  claim are_lookups(@lookups, @query, @corpus.text, @corpus.waiting.start)

pub fn Search.new(corpus: Corpus, take query: Query) -> Search {
  claim identical(result.corpus, corpus) and result.query.pieces == query.pieces

  var lookups = List<List<Lookup>>()
  for turn, piece in query.pieces {
    invariant lookups.size == turn
      and every i, row in lookups { look_for(row, query.pieces[i], corpus) }

    var row = List<Lookup>()
    for at, spelling in piece {
      invariant look_for(row, piece[..at], corpus)

      row.push(corpus.pairs.look_up(spelling))
    }

    lookups.push(row)
  }

  Search { corpus, query, lookups }
}

// Whether the span is a hit, and isn't inside a longer name.
pub spec fn is_kept(hit: Span, query: [List<Spelling>], corpus: Corpus) -> Bool {
  is_hit(hit, query, corpus) and not corpus.ingredients.hides(corpus.text, 0, hit)
}

pub spec fn Search.answers(self, matches: [Match], from: Int, to: Int) -> Bool {
  Finder.phrase(self).answers(matches, from, to)
}

pub fn Search.matches_in(self, part: Span) -> List<Match> {
  claim never panics
  claim terminates
  proved require is_indexed_run(part, @corpus)
  claim @answers(result, part.start, part.end)

  hits = @query.find(:indexed(@lookups, part), @corpus.text, proof_only(part))
  proof hits_can_be_placed(self, hits, part)
  matches = matches_for(hits, @corpus.layout)
  proof indexed_matches_answer(self, hits, matches, part)
  matches
}

pub fn Search.waiting_matches(self) -> List<Match> {
  claim @answers(result, @corpus.waiting.start, @corpus.text.size)

  batch = @corpus.waiting
  spec part = Span { start: batch.start, end: batch.end() }
  hits = @query.find(:waiting(batch), @corpus.text, proof_only(part))
  proof hits_can_be_placed(self, hits, part)
  kept = batch.outside_names(hits, @corpus.ingredients)
  matches = matches_for(kept, @corpus.layout)
  proof waiting_matches_answer(self, hits, kept, matches, part)
  matches
}

pub fn Search.add_work(self, edit total: Workload) {
  for piece in @lookups {
    for lookup in piece { total.add(lookup) }
  }
}
