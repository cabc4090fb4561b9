// Helpers that tests of several kinds share.
import random
import unspaced { Range }

// Returns the text from `start` to `end`, with its highlights in brackets.
pub fn marked(text: Str, highlights: [Range], start: Size, end: Size) -> Text {
  var shown = "", done = start
  for range in highlights {
    shown.add("{text[done..range.start]}[{text[range.start..range.end]}]")
    done = range.end
  }

  shown + text[done..end]
}

// New recipes wait in a batch, where a search scans them, until they come to a 64th of what's
// indexed (src/batch.stet). So a small site has none waiting, unless a long recipe comes first.
const indexed_per_waiting = 64

// Returns a first recipe after which later ones wait, for as long as they take at most this many
// positions in all.
pub fn long_recipe(positions: Size) -> Text { filler(indexed_per_waiting * (positions + 1)) }

// The same, for some number of positions below `limit`. A third of these are empty.
pub fn random_long_recipe(edit rng: random.Rng, limit: Size) -> Text {
  filler(rng.below(3) * rng.below(indexed_per_waiting * limit / 2))
}

// No test searches for this character.
fn filler(size: Int) -> Text { "#".repeat(size) }
