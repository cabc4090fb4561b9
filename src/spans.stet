// Runs of positions in an index.

pub data Span { start: u32, end: u32 }

// Returns, in order, each span that's one of `firsts` directly followed by one of `seconds`. The
// seconds have to be in order of start.
pub fn join(firsts: [Span], seconds: [Span]) -> List<Span> {
  var joined = List<Span>()
  for first in firsts {
    for second in seconds[seconds.partition_point(span => span.start < first.end)..] {
      if second.start != first.end { break }
      joined.push(Span { start: first.start, end: second.end })
    }
  }

  joined.sort_by(span => (span.start, span.end))
  joined.dedup()
  joined
}

// Returns the hits that don't lie wholly inside any one of the covers.
pub fn uncovered(hits: [Span], covers: [Span]) -> List<Span> {
  require hits.is_sorted_by(span => span.start), covers.is_sorted_by(span => span.start)

  claim result == hits.filter(hit => not is_covered(hit, covers))

  var kept = List<Span>(), next = 0
  var reach = -1  // The furthest end of the covers that have started.
  for at, hit in hits {
    invariant next == 0 or (at > 0 and covers[next - 1].start <= hits[at - 1].start)

    while next < covers.size and covers[next].start <= hit.start {
      invariant is_furthest_end(reach, covers[..next])

      reach = max(reach, covers[next].end)
      next += 1
    }

    prove is_covered(hit, covers) == (hit.end <= reach)
    if reach < hit.end { kept.push(hit) }
  }

  kept
}

spec fn is_covered(hit: Span, covers: [Span]) -> Bool {
  any cover in covers { cover.start <= hit.start and hit.end <= cover.end }
}

spec fn is_furthest_end(reach: Int, spans: [Span]) -> Bool {
  (every span in spans { span.end <= reach })
    and (reach == -1 or any span in spans { span.end == reach })
}
