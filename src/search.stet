// Runs one query over all the recipes, a part at a time.
part proofs/search

import parallel
import ./cells { Byte, is_in_one_recipe, recipe_of, touches }
import ./corpus { Corpus, are_cells_of, name_stops_at_cut }
import ./folded { end_mark, is_between_recipes }
import ./highlights { is_lit }
import ./ingredients { name_in_part }
import ./lookup { Lookup }
import ./matches { Match, are_tidy, is_highlighted, matches_for, matches_join, shows }
import ./proofs/offsets { counts_rise }
import ./query { Query, are_hits, are_lookups }
import ./rules { is_hit }
import ./spans { Span, are_in_order, end_before, is_covered, is_inside_longer, tile }
import ./vocabulary { Spelling, are_words, spelled_has_no_end_mark }

pub type Search {
  pub readonly corpus: read Corpus,
  pub readonly query: Query,
  lookups: List<List<Lookup>>,
}
  claim are_lookups(@lookups, @query, @corpus.text, @corpus.waiting.start)

pub fn Search.new(corpus: Corpus, take query: Query) -> Search {
  claim identical(result.corpus, corpus) and result.query.pieces == query.pieces

  var lookups = List<List<Lookup>>()
  for turn, piece in query.pieces {
    invariant lookups.size == turn
      and every i, row in lookups { look_for(row, query.pieces[i], corpus) }

    var row = List<Lookup>()
    for at, spelling in piece {
      invariant look_for(row, piece[..at], corpus)

      row.push(corpus.pairs.look_up(spelling))
    }

    lookups.push(row)
  }

  Search { corpus, query, lookups }
}

// Whether the span is a hit, and isn't inside a longer name.
pub spec fn is_kept(hit: Span, query: [List<Spelling>], corpus: Corpus) -> Bool {
  is_hit(hit, query, corpus) and not corpus.ingredients.hides(corpus.text, 0, hit)
}

// Whether these are the matches for the hits that start from `from` up to `to`.
pub spec fn Search.answers(self, matches: [Match], from: Int, to: Int) -> Bool {
  opaque

  cells = @corpus.layout.cells
  are_tidy(matches, cells) and every byte: Byte {
    is_highlighted(matches, byte) == any hit: Span {
      from <= hit.start < to and is_kept(hit, @query.pieces, @corpus) and touches(cells, hit, byte)
    }
  }
}

pub fn Search.matches(self) -> List<Match> {
  claim @answers(result, 0, @corpus.text.size)

  parts = @parts(@part_count())
  (indexed, newest) = if parts is [only] {
    (@matches_in(only), @waiting_matches())
  } else {
    parallel.both_complete(() => @gather(parts), () => @waiting_matches())
  }

  proof answers_join(self, indexed, newest, 0, @corpus.waiting.start, @corpus.text.size)
  indexed + newest
}

fn Search.matches_in(self, part: Span) -> List<Match> {
  claim never panics
  claim terminates
  proved require part.end <= @corpus.waiting.start and is_between_recipes(@corpus.text, part.end)
  claim @answers(result, part.start, part.end)

  hits = @query.find(:indexed(@lookups, part), @corpus.text, proof_only(part))
  proof hits_can_be_placed(self, hits, part)
  matches = matches_for(hits, @corpus.layout)
  proof indexed_matches_answer(self, hits, matches, part)
  matches
}

fn Search.waiting_matches(self) -> List<Match> {
  claim @answers(result, @corpus.waiting.start, @corpus.text.size)

  batch = @corpus.waiting
  spec part = Span { start: batch.start, end: batch.end() }
  hits = @query.find(:waiting(batch), @corpus.text, proof_only(part))
  proof hits_can_be_placed(self, hits, part)
  kept = batch.outside_names(hits, @corpus.ingredients)
  matches = matches_for(kept, @corpus.layout)
  proof waiting_matches_answer(self, hits, kept, matches, part)
  matches
}

// A part of a search is small enough to stay in a core's cache, but large enough to be worth
// finding its place in each list.
const candidates_per_part = 8192
const candidates_per_list = 64

// This only affects speed, so its sums may saturate.
fn Search.part_count(self) -> Size {
  claim 1 <= result <= @corpus.batch_starts.size

  var candidates = 0, per_part = candidates_per_part
  for piece in @lookups {
    for lookup in piece {
      candidates = candidates.saturating_add(lookup.candidate_count())
      per_part = per_part.saturating_add(candidates_per_list * lookup.list_count())
    }
  }

  (candidates / per_part).clamp(1, @corpus.batch_starts.size)
}

spec fn Search.are_parts(self, parts: [Span]) -> Bool {
  tile(parts, 0, @corpus.waiting.start)
    and every part in parts { is_between_recipes(@corpus.text, part.end) }
}

// Cuts the indexed positions into runs of whole batches, which can be searched apart.
fn Search.parts(self, count: Size) -> List<Span> {
  require count > 0
  claim result.size == count and @are_parts(result)

  cuts = @corpus.batch_starts
  var parts = List<Span>(), last: Size = 0
  for number in 0..count {
    invariant parts.size == number and last < cuts.size and tile(parts, 0, cuts[last])
    invariant number < count or cuts[last] == @corpus.waiting.start

    ideal = i128(@corpus.waiting.start) * (number + 1) / count
    next = last + cuts[last..].partition_point(start => start < ideal)
    parts.push(Span { start: cuts[last], end: cuts[next] })
    last = next
  }

  parts
}

// With fewer parts than this, cores would spend much of a round waiting for each other.
const smallest_round = 16

// Returns the matches in each of the parts, in order, which it finds on all cores.
//
// Only one core can add to a list, and that takes about a quarter as long as finding the matches.
// So each round searches three quarters of the parts that are left, while the last round's matches
// are added.
fn Search.gather(self, parts: [Span]) -> List<Match> {
  claim never panics
  claim terminates
  proved require @are_parts(parts)
  claim @answers(result, 0, @corpus.waiting.start)

  var all = List<Match>(), found = List<List<Match>>(), done: Size = 0
  proof nothing_answers_nothing(self)
  while done < parts.size {
    // `all` has the earlier rounds' matches, and `found` has the last round's.
    invariant done <= parts.size and @have_gathered(all, found, parts, done)
    decreases parts.size - done

    left = parts.size - done
    round = parts[done..].first_items(max(smallest_round, left - left / 4))
    proof gathered_ones_join(self, all, found, parts, done)
    (later, _) =
      parallel.both_complete(() => @matches_in_each(round), () => move_all(edit found, edit all))

    found = later
    done += round.size

    if all.is_empty() {
      all.reserve_exact(likely_total(found, F64(done) / F64(parts.size)))
    }
  }

  move_all(edit found, edit all)
  all
}

fn Search.matches_in_each(self, parts: [Span]) -> List<List<Match>> {
  proved require every part in parts {
    part.end <= @corpus.waiting.start and is_between_recipes(@corpus.text, part.end)
  }

  claim result.size == parts.size
    and every at, matches in result { @answers(matches, parts[at].start, parts[at].end) }
  claim never panics
  claim terminates

  // With `parallel.map`, this proves here but not in a program that imports it (slow/importer.sh).
  parallel.filled_by(parts.size, at => @matches_in(parts[at]))
}

// The other parts probably match about as often as this share of them did. An eighth more leaves
// room for the newest recipes.
fn likely_total(found: [List<Match>], share: F64) -> Size {
  (found.sum(part => F64(part.size)) / share * 9.0 / 8.0).to_int_clamped(0, u32.max_value())
}

fn move_all(edit parts: List<List<Match>>, edit all: List<Match>) {
  claim all == old all + (old parts).flat_map(part => part)

  for part in parts.take() { all.append(part) }
}
