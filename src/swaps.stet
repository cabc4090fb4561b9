// The names that an ingredient gains by swapping parts of its listed ones, as ごま油 gains 胡麻油
// from the row [ごま, 胡麻]. All the text here has been folded already.
import ./folded { Code, has_no_end_mark, is_word }
import ./vocabulary { Spelling, are_words }

// `listed` has the names that the site gave each ingredient, and `had` has those that each has so
// far. Returns those of `had`, and the ones that swaps add.
pub fn with_gained_names(
  had: [List<Spelling>],
  listed: [List<Spelling>],
  words: [List<Spelling>],
) -> List<List<Spelling>> {
  proved require had.size == listed.size and every row in had { are_words(row) }
  proved require (every row in listed { are_words(row) }) and every row in words { are_words(row) }
  claim result.size == had.size and every row in result { are_words(row) }

  // No ingredient loses a name, or gains one that another has.
  claim every own, row in result { only_gains(row, had[own], had) }

  taken = Set.of(had.flatten())
  word_table = Table.new(words)
  name_table = Table.new(listed)

  var rows = List<List<Spelling>>()
  for own, names in listed {
    invariant rows.size == own
      and every done, row in rows { are_words(row) and only_gains(row, had[done], had) }

    var row = Set.of(had[own])
    for name in names {
      invariant every kept in had[own] { row.has(kept) }
      invariant every kept in row {
        is_word(kept) and (had[own].has(kept) or not taken.has(kept))
      }

      by_names = name_table.swaps_in(name).filter(swap => swap.row != own)
      swaps = (word_table.swaps_in(name) + by_names).sorted_by(swap => swap.start)
      row.extend(swapped(name, swaps).filter(gained => not taken.has(gained)))
    }

    rows.push(row.keys())
  }

  rows
}

pub spec fn only_gains(row: [Spelling], earlier: [Spelling], had: [List<Spelling>]) -> Bool {
  (every name in earlier { row.has(name) }) and every name in row {
    earlier.has(name) or not any other in had { other.has(name) }
  }
}

// A site's table of words, or of ingredients.
type Table {
  rows: [List<Spelling>],
  rows_by_spelling: Map<Spelling, List<Size>>,
  sizes: Set<Size>,  // The sizes that its spellings have.
}
  claim every row in @rows { are_words(row) }
  claim every _, numbers in @rows_by_spelling {
    every number in numbers { number < @rows.size }
  }

fn Table.new(rows: [List<Spelling>]) -> Table {
  proved require every row in rows { are_words(row) }

  var rows_by_spelling = Map<Spelling, List<Size>>(), sizes = Set<Size>()
  for number, row in rows {
    for spelling in row {
      rows_by_spelling.get_or_insert(spelling, []).push(number)
      sizes.add(spelling.size)
    }
  }

  Table { rows, rows_by_spelling, sizes }
}

// A part of a name, the number of the row that lists it, and that row's other spellings.
data Swap { start: Size, end: Size, row: Size, others: List<Spelling> }

spec fn Swap.fits(self, name: [Code]) -> Bool { @start <= @end <= name.size and are_words(@others) }

// A spelling that's in two rows isn't swapped, or さけ缶 would be both 鮭缶 and 酒缶.
fn Table.swaps_in(self, name: [Code]) -> List<Swap> {
  claim every swap in result { swap.fits(name) }

  var swaps = List<Swap>()
  for start in 0..name.size {
    for size in @sizes {
      if size > name.size - start { continue }
      part = name[start..start + size]
      if @rows_by_spelling.get(part) is some([row]) {
        others = @rows[row].filter(other => other != part)
        swaps.push(Swap { start, end: start + size, row, others })
      }
    }
  }

  swaps
}

// A way to write a name as far as `end`, which is where a swap ends.
data Opening { codes: Spelling, end: Size }

spec fn Opening.fits(self, name: [Code]) -> Bool {
  @end <= name.size and has_no_end_mark(@codes) and (@end == 0 or @codes.size > 0)
}

// Returns the name with each choice of swaps that don't overlap. They're given in order of start.
fn swapped(name: [Code], swaps: [Swap]) -> List<Spelling> {
  proved require is_word(name) and every swap in swaps { swap.fits(name) }
  claim are_words(result)

  var openings = Set.of([Opening { codes: [], end: 0 }])
  for swap in swaps {
    invariant every opening in openings { opening.fits(name) }

    var longer = List<Opening>()
    for opening in openings {
      invariant every other in longer { other.fits(name) }

      if opening.end > swap.start { continue }
      lead = opening.codes + name[opening.end..swap.start]
      longer.append(swap.others.map(other => Opening { codes: lead + other, end: swap.end }))
    }

    openings.extend(longer)
  }

  openings.map(opening => opening.codes + name[opening.end..])
}
