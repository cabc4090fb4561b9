// Runs a search over all the recipes, a part at a time.
part proofs/finder

import parallel
import ./cells { Byte, recipe_of, touches }
import ./corpus { Corpus }
import ./folded { is_between_recipes }
import ./line { LineSearch }
import ./lookup { Lookup }
import ./matches { Match, are_tidy, is_highlighted, matches_join }
import ./proofs/offsets { counts_rise }
import ./search { Search, is_kept }
import ./spans { Span, end_before, tile }

// A search that can be answered for each run of whole recipes apart. This isn't a trait, since a
// program that imports the package couldn't rely on the claims of generic code.
pub type Finder = phrase(read Search) | line(read LineSearch)

pub fn Finder.corpus(self) -> read Corpus {
  match self {
    :phrase(search) => search.corpus
    :line(search) => search.corpus
  }
}

// Whether the answer highlights this span.
pub spec fn Finder.keeps(self, hit: Span) -> Bool {
  match self {
    :phrase(search) => is_kept(hit, search.query.pieces, search.corpus)
    :line(search) => search.keeps(hit)
  }
}

pub spec fn is_indexed_run(part: Span, corpus: Corpus) -> Bool {
  part.end <= corpus.waiting.start
    and is_between_recipes(corpus.text, part.start)
    and is_between_recipes(corpus.text, part.end)
}

// Whether these are the matches for the hits that start from `from` up to `to`.
pub spec fn Finder.answers(self, matches: [Match], from: Int, to: Int) -> Bool {
  opaque

  cells = @corpus().layout.cells
  are_tidy(matches, cells) and every byte: Byte {
    is_highlighted(matches, byte) == any hit: Span {
      from <= hit.start < to and @keeps(hit) and touches(cells, hit, byte)
    }
  }
}

pub fn Finder.matches(self) -> List<Match> {
  claim @answers(result, 0, @corpus().text.size)

  parts = @parts(@part_count())
  (indexed, newest) = if parts is [only] {
    (@matches_in(only), @waiting_matches())
  } else {
    parallel.both_complete(() => @gather(parts), () => @waiting_matches())
  }

  proof answers_join(self, indexed, newest, 0, @corpus().waiting.start, @corpus().text.size)
  indexed + newest
}

fn Finder.matches_in(self, part: Span) -> List<Match> {
  claim never panics
  claim terminates
  proved require is_indexed_run(part, @corpus())
  claim @answers(result, part.start, part.end)

  match self {
    :phrase(search) => search.matches_in(part)
    :line(search) => search.matches_in(part)
  }
}

fn Finder.waiting_matches(self) -> List<Match> {
  claim @answers(result, @corpus().waiting.start, @corpus().text.size)

  match self {
    :phrase(search) => search.waiting_matches()
    :line(search) => search.waiting_matches()
  }
}

// A part of a search is small enough to stay in a core's cache, but large enough to be worth
// finding its place in each list.
const candidates_per_part = 8192
const candidates_per_list = 64

pub type Workload { candidates: Int = 0, per_part: Int = candidates_per_part } where per_part > 0

// This only affects speed, so its sums may saturate.
pub fn Workload.add(edit self, lookup: Lookup) {
  @candidates = @candidates.saturating_add(lookup.candidate_count())
  @per_part = @per_part.saturating_add(candidates_per_list * lookup.list_count())
}

fn Finder.part_count(self) -> Size {
  claim 1 <= result <= @corpus().batch_starts.size

  var work = Workload {}
  match self {
    :phrase(search) => search.add_work(edit work)
    :line(search) => search.add_work(edit work)
  }

  (work.candidates / work.per_part).clamp(1, @corpus().batch_starts.size)
}

spec fn Finder.are_parts(self, parts: [Span]) -> Bool {
  tile(parts, 0, @corpus().waiting.start)
    and every part in parts { is_indexed_run(part, @corpus()) }
}

// Cuts the indexed positions into runs of whole batches, which can be searched apart.
fn Finder.parts(self, count: Size) -> List<Span> {
  require count > 0
  claim result.size == count and @are_parts(result)

  cuts = @corpus().batch_starts
  var parts = List<Span>(), last: Size = 0
  for number in 0..count {
    invariant parts.size == number and last < cuts.size and tile(parts, 0, cuts[last])
    invariant number < count or cuts[last] == @corpus().waiting.start

    ideal = i128(@corpus().waiting.start) * (number + 1) / count
    next = last + cuts[last..].partition_point(start => start < ideal)
    parts.push(Span { start: cuts[last], end: cuts[next] })
    last = next
  }

  parts
}

// With fewer parts than this, cores would spend much of a round waiting for each other.
const smallest_round = 16

// Returns the matches in each of the parts, in order, which it finds on all cores.
//
// Only one core can add to a list, and that takes about a quarter as long as finding the matches.
// So each round searches three quarters of the parts that are left, while the last round's matches
// are added.
fn Finder.gather(self, parts: [Span]) -> List<Match> {
  claim never panics
  claim terminates
  proved require @are_parts(parts)
  claim @answers(result, 0, @corpus().waiting.start)

  var all = List<Match>(), found = List<List<Match>>(), done: Size = 0
  while done < parts.size {
    // `all` has the earlier rounds' matches, and `found` has the last round's.
    invariant done <= parts.size and @have_gathered(all, found, parts, done)
    decreases parts.size - done

    left = parts.size - done
    round = parts[done..].first_items(max(smallest_round, left - left / 4))
    proof gathered_ones_join(self, all, found, parts, done)
    (later, _) =
      parallel.both_complete(() => @matches_in_each(round), () => move_all(edit found, edit all))

    found = later
    done += round.size

    if all.is_empty() {
      all.reserve_exact(likely_total(found, F64(done) / F64(parts.size)))
    }
  }

  move_all(edit found, edit all)
  all
}

fn Finder.matches_in_each(self, parts: [Span]) -> List<List<Match>> {
  proved require every part in parts { is_indexed_run(part, @corpus()) }
  claim result.size == parts.size
    and every at, matches in result { @answers(matches, parts[at].start, parts[at].end) }
  claim never panics
  claim terminates

  // With `parallel.map`, this proves here but not in a program that imports it (slow/importer.sh).
  parallel.filled_by(parts.size, at => @matches_in(parts[at]))
}

// The other parts probably match about as often as this share of them did. An eighth more leaves
// room for the newest recipes.
fn likely_total(found: [List<Match>], share: F64) -> Size {
  (found.sum(part => F64(part.size)) / share * 9.0 / 8.0).to_int_clamped(0, u32.max_value())
}

fn move_all(edit parts: List<List<Match>>, edit all: List<Match>) {
  claim all == old all + (old parts).flat_map(part => part)

  for part in parts.take() { all.append(part) }
}
