// The newest recipes. They wait here until there are enough of them to index together, and until
// then a search scans them.
part proofs/batch

import masks { bitmask_x32, clear_first_set_bit, first_set_bit }
import ./folded { Code, are_starts, end_mark, is_between_recipes, occurs_at, rise }
import ./ingredients { Ingredients }
import ./spans { Span, are_in_order, end_before, is_covered, tile, uncovered }

pub type Batch {
  pub readonly start: u32,         // The position of the first code.
  pub readonly codes: List<Code>,  // Each recipe is followed by an end mark.
  recipes: List<Span>,
}
  claim @start + @codes.size <= u32.max_value() and is_between_recipes(@codes, @codes.size)
  claim tile(@recipes, @start, @start + @codes.size)
  claim every recipe in @recipes { is_between_recipes(@codes, recipe.end - @start) }

pub fn Batch.new() -> Batch { Batch { start: 0, codes: [], recipes: [] } }

pub fn Batch.end(self) -> u32 { u32(@start + @codes.size) }

pub fn Batch.add(edit self, recipe: [Code]) {
  proved require @start + @codes.size + recipe.size < u32.max_value()
  claim @start == old @start and @codes == old @codes + recipe + [end_mark]

  start = @end()
  @codes.extend(recipe)
  @codes.push(end_mark)
  @recipes.push(Span { start, end: start + u32(recipe.size + 1) })
}

const largest_size = 1 << 19

// Large batches are quicker to index, but every search scans the one that's waiting. So a batch is
// kept to a small share of the positions that are indexed already.
pub fn Batch.is_ready(self) -> Bool { @codes.size >= min(@start / 64, largest_size) }

// Forgets the recipes, and starts the next batch where they ended.
pub fn Batch.advance(edit self) {
  claim @start == old @start + old @codes.size and @codes == []

  @start = @end()
  @recipes.clear()

  // The room is kept for the next batch, unless a huge recipe stretched it.
  if @codes.size > 2 * largest_size { @codes = [] } else { @codes.clear() }
}

// Returns every position at which the word starts, in order. Occurrences may overlap.
pub simd fn Batch.find(self, word: [Code]) -> List<u32> {
  require word.size > 0
  claim @has_found(result, word, @codes.size)

  var starts = List<u32>(), at: Size = 0
  last = word.size - 1
  while at + last + 32 <= @codes.size {
    invariant at <= @codes.size and @has_found(starts, word, at)

    firsts = equal_to(word[0], @codes[at..])
    lasts = equal_to(word[last], @codes[at + last..])
    var likely = firsts & lasts
    spec var done = 0
    while likely != 0 {
      invariant 0 <= done <= 32 and @has_found(starts, word, at + done)
      invariant every k in 0..64 { done <= k < 32 or not has_bit(likely, k) }
      invariant every k in done..32 { has_bit(likely, k) or not occurs_at(@codes, word, at + k) }

      start = at + first_set_bit(likely)
      likely = clear_first_set_bit(likely)
      @try_start(edit starts, word, start)
      spec done = start - at + 1
    }

    at += 32
  }

  for start in at..@codes.size { @try_start(edit starts, word, start) }

  starts
}

// Whether these are, in order, the positions of the word's starts among the first `count` codes.
pub spec fn Batch.has_found(self, starts: [u32], word: [Code], count: Int) -> Bool {
  opaque

  rise(starts) and every start: u32 {
    starts.has(start) == (start - @start < count and occurs_at(@codes, word, start - @start))
  }
}

inline fn Batch.try_start(self, edit starts: List<u32>, word: [Code], at: Size) {
  proved require at < @codes.size and @has_found(starts, word, at)
  claim @has_found(starts, word, at + 1)

  is_there = @codes[at..].starts_with(word)
  if is_there { starts.push(u32(@start + at)) }
}

// Returns a bit for each of the first 32 codes that is the wanted one.
inline fn equal_to(wanted: Code, codes: [Code]) -> u64 {
  require codes.size >= 32
  claim every k in 0..64 { has_bit(result, k) == (k < 32 and codes[k] == wanted) }

  bitmask_x32(k => codes[k] == wanted)
}

// Returns the hits that aren't inside a longer name.
pub fn Batch.outside_names(self, hits: [Span], ingredients: Ingredients) -> List<Span> {
  proved require are_in_order(hits)
    and every hit in hits { @start <= hit.start < hit.end <= @start + @codes.size }
  claim result == hits.filter(hit => not ingredients.hides(@codes, @start, hit))

  var covers = List<Span>(), done = Int(@start)
  for at, hit in hits {
    invariant done == if at == 0 { Int(@start) } else { hits[at - 1].start + 1 }

    for start in max(done, hit.start - ingredients.longest)..Int(hit.start) + 1 {
      invariant every earlier in hit.start - ingredients.longest..start {
        @lists(covers, earlier, ingredients)
      }

      @add_covers(edit covers, start, ingredients)
    }

    proof hidden_hit_is_covered(self, covers, hit, ingredients)
    done = Int(hit.start) + 1
  }

  proof covers_hide_just_those(self, covers, done, hits, ingredients)
  uncovered(hits, covers)
}

// Adds spans that cover just the hits that a name which starts here would hide.
inline fn Batch.add_covers(self, edit covers: List<Span>, start: Int, ingredients: Ingredients) {
  proved require @start <= start < @start + @codes.size and @are_covers(covers, start, ingredients)
  claim @are_covers(covers, start + 1, ingredients) and @lists(covers, start, ingredients)
  claim every hit: Span { is_covered(hit, covers) or not is_covered(hit, old covers) }
  claim every other: Int {
    @lists(covers, other, ingredients) or not @lists(old covers, other, ingredients)
  }

  size = ingredients.longest_at(@codes, start - @start)
  if size == 0 { return }

  // A name is longer than a hit in it if the hit leaves out its last character or its first.
  name = Span { start: u32(start), end: u32(start + size) }
  covers.push(Span { start: name.start, end: name.end - 1 })
  covers.push(Span { start: name.start + 1, end: name.end })
}

// Cuts the batch into runs of whole recipes, to be shared among cores.
pub fn Batch.runs(self) -> List<Span> {
  claim tile(result, @start, @start + @codes.size)
  claim every run in result { is_between_recipes(@codes, run.end - @start) }

  var runs = List<Span>(), done: Size = 0
  while done < @recipes.size {
    invariant done <= @recipes.size and tile(runs, @start, end_before(@recipes, done, @start))

    end = min(done + recipes_per_run, @recipes.size)
    runs.push(Span { start: @recipes[done].start, end: @recipes[end - 1].end })
    done = end
  }

  runs
}

const recipes_per_run = 32

pub fn Batch.codes_of(self, span: Span) -> [Code] {
  proved require @start <= span.start <= span.end <= @start + @codes.size

  @codes[span.start - @start..span.end - @start]
}
