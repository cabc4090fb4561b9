// Makes a preview plainly.
import unspaced { Preview, Range }
import ../text { edges_of }

// Follows a preview's rules one after another, moving its start a character at a time.
pub fn plain_preview(text: Str, highlights: [Range], size: Size) -> Preview {
  if text.size <= size { return Preview { start: 0, end: text.size, highlights } }

  edges = edges_of(text)
  var at = 0
  if highlights.first() is some(first) {
    while first.start - edges[at] > size / 4 { at += 1 }
    while first.end - edges[at] > size and edges[at] < first.start { at += 1 }
    while text.size - edges[at] < size and text.size - edges[at - 1] <= size { at -= 1 }
  }

  start = edges[at]
  end = edges.last_where(edge => edge - start <= size) else start

  var kept = List<Range>()
  for range in highlights {
    if range.end <= end {
      kept.push(range)
    } else if range.start < end {
      kept.push(Range { start: range.start, end })
    }
  }

  Preview { start, end, highlights: kept }
}
