// The newest recipes. They wait here until there are enough of them to index together, and until
// then a search scans them.
import masks { bitmask_x32, clear_first_set_bit }
import ./folded { Code, end_mark }
import ./ingredients { Ingredients }
import ./spans { Span, uncovered }

pub type Batch {
  pub readonly start: u32,         // The position of the first code.
  pub readonly codes: List<Code>,  // Each recipe is followed by an end mark.
  recipes: List<Span>,
}

pub fn Batch.new() -> Batch { Batch { start: 0, codes: [], recipes: [] } }

pub fn Batch.end(self) -> u32 { u32(@start + @codes.size) }

pub fn Batch.add(edit self, recipe: [Code]) {
  start = @end()
  @codes.extend(recipe)
  @codes.push(end_mark)
  @recipes.push(Span { start, end: @end() })
}

const largest_size = 1 << 19

// Large batches are quicker to index, but every search scans the one that's waiting. So a batch is
// kept to a small share of the positions that are indexed already.
pub fn Batch.is_ready(self) -> Bool { @codes.size >= min(@start / 64, largest_size) }

// Forgets the recipes, and starts the next batch where they ended.
pub fn Batch.advance(edit self) {
  @start = @end()
  @recipes.clear()

  // The room is kept for the next batch, unless a huge recipe stretched it.
  if @codes.size > 2 * largest_size { @codes = [] } else { @codes.clear() }
}

// Returns every position at which the word starts, in order. Occurrences may overlap.
pub simd fn Batch.find(self, word: [Code]) -> List<u32> {
  require word.size > 0

  var starts = List<u32>(), at: Size = 0
  last = word.size - 1
  while at + last + 32 <= @codes.size {
    var likely = equal_to(word[0], @codes[at..]) & equal_to(word[last], @codes[at + last..])
    while likely != 0 {
      start = at + likely.trailing_zeros()
      likely = clear_first_set_bit(likely)
      if @codes[start..].starts_with(word) { starts.push(u32(@start + start)) }
    }

    at += 32
  }

  for start in at..@codes.size {
    if @codes[start..].starts_with(word) { starts.push(u32(@start + start)) }
  }

  starts
}

// Returns a bit for each of the first 32 codes that is the wanted one.
inline fn equal_to(wanted: Code, codes: [Code]) -> u64 {
  require codes.size >= 32

  bitmask_x32(k => codes[k] == wanted)
}

// Returns the hits that aren't inside a longer name. They have to be in order of start.
pub fn Batch.outside_names(self, hits: [Span], ingredients: Ingredients) -> List<Span> {
  var covers = List<Span>(), done = Int(@start)
  for hit in hits {
    for start in max(done, hit.start - ingredients.longest)..=Int(hit.start) {
      size = ingredients.longest_at(@codes, start - @start)
      if size == 0 { continue }

      // A name is longer than a hit in it if the hit leaves out its last character or its first.
      covers.push(Span { start: u32(start), end: u32(start + size - 1) })
      covers.push(Span { start: u32(start + 1), end: u32(start + size) })
    }

    done = hit.start + 1
  }

  // allow(slow-guard): checking the order takes one pass, which is little beside finding the hits.
  uncovered(hits, covers)
}

// Cuts the batch into runs of whole recipes, to be shared among cores.
pub fn Batch.runs(self) -> List<Span> {
  @recipes.chunks(recipes_per_run)
    .map(run => Span { start: run[0].start, end: run[run.size - 1].end })
}

const recipes_per_run = 32

pub fn Batch.codes_of(self, span: Span) -> [Code] { @codes[span.start - @start..span.end - @start] }
