// Runs of positions in an index.

pub data Span { start: u32, end: u32 }

// Returns, in order, each span that's one of `firsts` directly followed by one of `seconds`. The
// seconds have to be in order of start.
pub fn join(firsts: [Span], seconds: [Span]) -> List<Span> {
  var joined = List<Span>()
  for first in firsts {
    for second in seconds[seconds.partition_point(span => span.start < first.end)..] {
      if second.start != first.end { break }
      joined.push(Span { start: first.start, end: second.end })
    }
  }

  joined.sort_by(span => (span.start, span.end))
  joined.dedup()
  joined
}
