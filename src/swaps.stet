// Finds the parts of a name that can be swapped, and writes out each way to swap them. All the text
// here has been folded already.
import ./folded { Code, has_no_end_mark, is_word }
import ./vocabulary { Spelling, Vocabulary, are_words }

// Finds the swaps that one table allows, which is that of words or that of listed names.
pub type SwapFinder {
  vocabulary: read Vocabulary,
  sizes: Set<Size>,  // Only the sizes that its spellings have are tried, so a long name is quick.
}

pub fn SwapFinder.new(vocabulary: Vocabulary) -> SwapFinder {
  var sizes = Set<Size>()
  for row in vocabulary.rows {
    for spelling in row { sizes.add(spelling.size) }
  }

  SwapFinder { vocabulary, sizes }
}

// A part of a name, the number of the row that lists it, and that row's other spellings.
pub data Swap { start: Size, end: Size, row: Size, others: List<Spelling> }

pub spec fn Swap.fits(self, name: [Code]) -> Bool {
  @start <= @end <= name.size and are_words(@others)
}

// A spelling that's in two rows isn't swapped, or さけ缶 would be both 鮭缶 and 酒缶.
pub fn SwapFinder.swaps_in(self, name: [Code]) -> List<Swap> {
  claim every swap in result { swap.fits(name) }

  var swaps = List<Swap>()
  for start in 0..name.size {
    for size in @sizes {
      if size > name.size - start { continue }
      part = name[start..start + size]
      if @vocabulary.only_row_with(part) is some(row) {
        others = @vocabulary.rows[row].filter(other => other != part)
        swaps.push(Swap { start, end: start + size, row, others })
      }
    }
  }

  swaps
}

// A way to write a name as far as `end`, which is where a swap ends.
data Opening { codes: Spelling, end: Size }

spec fn Opening.fits(self, name: [Code]) -> Bool {
  @end <= name.size and has_no_end_mark(@codes) and (@end == 0 or @codes.size > 0)
}

// Returns the name with each choice of swaps that don't overlap. They're given in order of start.
pub fn swapped(name: [Code], swaps: [Swap]) -> List<Spelling> {
  proved require is_word(name) and every swap in swaps { swap.fits(name) }
  claim are_words(result)

  var openings = Set.of([Opening { codes: [], end: 0 }])
  for swap in swaps {
    invariant every opening in openings { opening.fits(name) }

    var longer = List<Opening>()
    for opening in openings {
      invariant every other in longer { other.fits(name) }

      if opening.end > swap.start { continue }
      lead = opening.codes + name[opening.end..swap.start]
      longer.append(swap.others.map(other => Opening { codes: lead + other, end: swap.end }))
    }

    openings.extend(longer)
  }

  openings.map(opening => opening.codes + name[opening.end..])
}
