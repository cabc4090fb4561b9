// Turns hits into a search's results.
import parallel
import ./highlights { Range, add_highlight }
import ./layout { Layout }
import ./spans { Span }

// A recipe that matched. It has at least one highlight, and they're in order and don't overlap.
pub data Match { recipe: Size, highlights: List<Range> }

// Groups the hits that no name covers by recipe. They have to be in order of start.
pub simd fn matches_for(hits: [Span], layout: Layout) -> List<Match> {
  if hits.is_empty() { return [] }
  spanned = layout.place(hits[hits.size - 1]).recipe - layout.place(hits[0]).recipe + 1

  var matches = List<Match>(), recipe: Size = 0, highlights = List<Range>()
  matches.reserve_exact(min(hits.size, spanned))
  layout.each_place(hits, place => {
    if place.recipe != recipe {
      finish(edit matches, recipe, edit highlights)
      recipe = place.recipe
    }

    add_highlight(edit highlights, Range { start: place.start, end: place.end })
  })

  finish(edit matches, recipe, edit highlights)
  matches
}

// The highlights are copied, so that each match takes one allocation of just the right size.
inline fn finish(edit matches: List<Match>, recipe: Size, edit highlights: List<Range>) {
  if highlights.is_empty() { return }
  matches.push(Match { recipe, highlights: copy highlights[..] })
  highlights.clear()
}

// With fewer parts than this, cores would spend much of a round waiting for each other.
const smallest_round = 16

// Returns the matches in each of the parts, in order, which it finds on all cores.
//
// Only one core can add to a list, and that takes about a quarter as long as finding the matches.
// So each round searches three quarters of the parts that are left, while the last round's matches
// are added.
pub fn gather(parts: [Span], matches_in: pure fn(Span) -> List<Match>) -> List<Match> {
  var all = List<Match>(), found = List<List<Match>>(), done: Size = 0
  while done < parts.size {
    left = parts.size - done
    round = parts[done..].first_items(max(smallest_round, left - left / 4))
    (later, _) = parallel.both_complete(
      () => parallel.map(round, part => matches_in(part)),
      () => move_all(edit found, edit all),
    )

    found = later
    done += round.size

    // The other parts probably match about as often. An eighth more leaves room for the newest
    // recipes.
    if all.is_empty() {
      all.reserve_exact(found.sum(part => part.size) * parts.size / done * 9 / 8)
    }
  }

  move_all(edit found, edit all)
  all
}

fn move_all(edit parts: List<List<Match>>, edit all: List<Match>) {
  for part in parts.take() { all.append(part) }
}
