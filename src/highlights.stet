// The parts of a recipe to highlight.

// A range of bytes in a recipe's text as it was added, so `text[range.start..range.end]` is what
// matched.
pub data Range { start: Size, end: Size } where start < end

// Adds a range that starts no earlier than any before it, and joins it to one that it overlaps.
pub fn add_highlight(edit highlights: List<Range>, range: Range) {
  require if highlights.last() is some(last) { last.start <= range.start }

  claim if are_apart(old highlights) { are_apart(highlights) }
  claim every byte: Int {
    is_lit(highlights, byte) == (is_lit(old highlights, byte) or range.start <= byte < range.end)
  }

  // Ranges that only touch stay separate.
  claim highlights
    == if (old highlights).last() is some(last) and range.start < last.end {
      (old highlights).with_item_at(old highlights.size - 1, Range {
        start: last.start,
        end: max(last.end, range.end),
      })
    } else {
      old highlights + [range]
    }

  if edit highlights.last() is some(last) and range.start < last.end {
    last.end = max(last.end, range.end)
  } else {
    highlights.push(range)
  }
}

// Whether the ranges are in order, and none overlaps the next.
pub spec fn are_apart(ranges: [Range]) -> Bool {
  every i in 1..ranges.size { ranges[i - 1].end <= ranges[i].start }
}

pub spec fn is_lit(ranges: [Range], byte: Int) -> Bool {
  any range in ranges { range.start <= byte < range.end }
}
