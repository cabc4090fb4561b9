// Runs of positions in an index.

pub data Span { start: u32, end: u32 }

pub spec fn Span.covers(self, other: Span) -> Bool { @start <= other.start and other.end <= @end }

pub spec fn is_inside_longer(hit: Span, names: [Span]) -> Bool {
  opaque

  any name in names { name.covers(hit) and name != hit }
}

// Whether both the starts and the ends rise, so that no span lies inside another.
pub spec fn are_staggered(spans: [Span]) -> Bool {
  (every span in spans { span.start < span.end }) and every j in 0..spans.size {
    every i in 0..j {
      spans[i].start < spans[j].start and spans[i].end < spans[j].end
    }
  }
}

pub simd fn starting_at(starts: [u32], size: u32) -> List<Span> {
  starts.map(start => Span { start, end: start + size })
}

// Merges lists that are each in order of start. The shortest go first, so that the longest are
// copied least.
pub fn merge_all(take lists: List<List<Span>>) -> List<Span> {
  var queue = Heap<List<Span>>()
  for list in take lists { queue.push(list, is_shorter) }

  loop {
    shortest = queue.pop(is_shorter) else return []
    next = queue.pop(is_shorter) else return shortest
    queue.push(merge(shortest, next), is_shorter)
  }
}

fn is_shorter(a: List<Span>, b: List<Span>) -> Bool { a.size < b.size }

fn merge(a: [Span], b: [Span]) -> List<Span> {
  var merged = List.filled(a.size + b.size, Span { start: 0, end: 0 })
  var a_start = 0, b_start = 0, a_end = a.size, b_end = b.size

  // Each step waits for the one before, so working from both ends is twice as fast.
  while a_start + 1 < a_end and b_start + 1 < b_end {
    (a_first, b_first) = (a[a_start], b[b_start])
    is_a_first = a_first.start <= b_first.start
    merged[a_start + b_start] = if is_a_first { a_first } else { b_first }
    a_start += Int(is_a_first)
    b_start += Int(not is_a_first)

    (a_last, b_last) = (a[a_end - 1], b[b_end - 1])
    is_a_last = a_last.start > b_last.start
    merged[a_end + b_end - 1] = if is_a_last { a_last } else { b_last }
    a_end -= Int(is_a_last)
    b_end -= Int(not is_a_last)
  }

  for edit span in merged[a_start + b_start..a_end + b_end] {
    if b_start == b_end or (a_start < a_end and a[a_start].start <= b[b_start].start) {
      span = a[a_start]
      a_start += 1
    } else {
      span = b[b_start]
      b_start += 1
    }
  }

  merged
}

// Returns, in order, each span that's one of `firsts` directly followed by one of `seconds`. The
// seconds have to be in order of start.
pub fn join(firsts: [Span], seconds: [Span]) -> List<Span> {
  var joined = List<Span>()
  for first in firsts {
    for second in seconds[seconds.partition_point(span => span.start < first.end)..] {
      if second.start != first.end { break }
      joined.push(Span { start: first.start, end: second.end })
    }
  }

  joined.sort_by(span => (span.start, span.end))
  joined.dedup()
  joined
}

// Returns the hits that don't lie wholly inside any one of the covers.
pub fn uncovered(hits: [Span], covers: [Span]) -> List<Span> {
  proved require are_in_order(hits) and are_in_order(covers)
  claim result == hits.filter(hit => not is_covered(hit, covers))

  var kept = List<Span>(), next = 0
  var reach = -1  // The furthest end of the covers that have started.
  for at, hit in hits {
    invariant next == 0 or (at > 0 and covers[next - 1].start <= hits[at - 1].start)

    while next < covers.size and covers[next].start <= hit.start {
      invariant is_furthest_end(reach, covers[..next])

      reach = max(reach, covers[next].end)
      next += 1
    }

    prove is_covered(hit, covers) == (hit.end <= reach)
    if reach < hit.end { kept.push(hit) }
  }

  kept
}

pub spec fn is_covered(hit: Span, covers: [Span]) -> Bool {
  any cover in covers { cover.covers(hit) }
}

spec fn is_furthest_end(reach: Int, spans: [Span]) -> Bool {
  (every span in spans { span.end <= reach })
    and (reach == -1 or any span in spans { span.end == reach })
}

pub spec fn are_in_order(spans: [Span]) -> Bool {
  every j in 0..spans.size {
    every i in 0..j { spans[i].start <= spans[j].start }
  }
}

// Whether the spans follow each other from `from` to `to`, with no gaps.
pub spec fn tile(spans: [Span], from: Int, to: Int) -> Bool {
  to == end_before(spans, spans.size, from) and every at, span in spans {
    span.start == end_before(spans, at, from) and from <= span.start <= span.end <= to
  }
}

pub spec fn end_before(spans: [Span], at: Int, from: Int) -> Int {
  if 0 < at <= spans.size { spans[at - 1].end } else { from }
}
