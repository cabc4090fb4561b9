// Picks the part of a recipe to show on a page of results.
import ./characters { can_cut, edge_from, fitting_size, is_edge }
import ./highlights { Range }

// `text[preview.start..preview.end]` is what to show. That can be empty, so it isn't a Range. The
// highlights count from the start of the recipe too.
pub data Preview { start: Size, end: Size, highlights: List<Range> } where start <= end

pub spec fn Preview.has_its_part_of(self, all: [Range]) -> Bool {
  begun = all.filter(range => @start <= range.start < @end)
  @highlights.size == begun.size and every at, range in @highlights {
    range.start == begun[at].start and range.end == min(begun[at].end, @end)
  }
}

pub spec fn Preview.fits(self, text: Str) -> Bool {
  can_cut(text, @start) and can_cut(text, @end) and can_cut_out(text, @highlights)
}

spec fn can_cut_out(text: Str, ranges: [Range]) -> Bool {
  every range in ranges { can_cut(text, range.start) and can_cut(text, range.end) }
}

// A match that can't have come from the text that it was passed with, and a highlight at fault.
pub type BadMatch = past_the_end(Range) | splits_a_character(Range)

BadMatch is Shown {
  fn text(self) -> Text {
    match self {
      :past_the_end(range) => "the highlight {range.start}..{range.end} ends after the recipe"
      :splits_a_character(range) => "the highlight {range.start}..{range.end} splits a character"
    }
  }
}

pub fn check_highlights(text: Str, highlights: [Range]) fails BadMatch {
  claim if succeeds { can_cut_out(text, highlights) }

  if highlights.first_where(range => range.end > text.size) is some(range) {
    fail :past_the_end(range)
  }

  var known: Size = 0  // The last edge that was checked.
  for range in highlights {
    // Only a match that a site made itself can be out of order.
    if range.start < known { known = 0 }
    if not is_edge(text[known..], range.start - known)
        or not is_edge(text[range.start..], range.end - range.start) {
      fail :splits_a_character(range)
    }

    known = range.end
  }
}

pub fn preview_of(text: Str, highlights: [Range], size: Size) -> Preview {
  proved require can_cut_out(text, highlights)

  first = highlights.first()
    else return Preview { start: 0, end: fitting_size(text, size), highlights: [] }

  // It begins a quarter before the first highlight, or later to show all of that, or earlier if it
  // would run out of text. But it never begins after the highlight's start.
  earliest = min(max(first.start - size / 4, first.end - size), text.size - size)
  start = edge_from(text[..first.start], earliest)

  // It takes the first highlight whole if that fits, and then as many more characters as do.
  shown = if first.end - start <= size { first.end } else { start }
  end = shown + fitting_size(text[shown..], size - (shown - start))
  Preview { start, end, highlights: highlights_within(highlights, start, end) }
}

fn highlights_within(highlights: [Range], start: Size, end: Size) -> List<Range> {
  begun = highlights.filter(range => start <= range.start < end)
  begun.map(range => Range { start: range.start, end: min(range.end, end) })
}
