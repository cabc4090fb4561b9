// Runs of positions in an index.
part proofs/spans

pub data Span { start: u32, end: u32 }

pub spec fn Span.covers(self, other: Span) -> Bool { @start <= other.start and other.end <= @end }

pub spec fn is_inside_longer(hit: Span, names: [Span]) -> Bool {
  opaque

  any name in names { name.covers(hit) and name != hit }
}

// Whether both the starts and the ends rise, so that no span lies inside another.
pub spec fn are_staggered(spans: [Span]) -> Bool {
  (every span in spans { span.start < span.end }) and every j in 0..spans.size {
    every i in 0..j {
      spans[i].start < spans[j].start and spans[i].end < spans[j].end
    }
  }
}

pub simd fn starting_at(starts: [u32], size: u32) -> List<Span> {
  proved require every start in starts { start + size <= u32.max_value() }
  claim result.size == starts.size
  claim every at, span in result { span.start == starts[at] and span.end == starts[at] + size }

  starts.map(start => Span { start, end: start + size })
}

// Merges lists that are each in order of start. The shortest go first, so that the longest are
// copied least.
pub fn merge_all(take lists: List<List<Span>>) -> List<Span> {
  proved require every list in lists { are_in_order(list) }
  claim are_in_order(result) and every span: Span { result.has(span) == is_in_any(lists, span) }

  var queue = Heap<List<Span>>()
  for at, list in take lists {
    invariant is_permutation(queue.items(), (old lists)[..at])

    queue.push(list, is_shorter)
  }

  loop {
    invariant every list in queue.items() { are_in_order(list) }
    invariant every span: Span { is_in_any(queue.items(), span) == is_in_any(old lists, span) }
    decreases queue.items().size

    spec all = queue.items()
    shortest = queue.pop(is_shorter) else return []
    spec others = queue.items()
    proof one_list_is_apart(all, others, shortest)
    next = queue.pop(is_shorter) else return shortest
    spec rest = queue.items()
    proof one_list_is_apart(others, rest, next)
    merged = merge(shortest, next)
    spec both = merged
    queue.push(merged, is_shorter)
    proof one_list_is_apart(queue.items(), rest, both)
  }
}

pub spec fn is_in_any(lists: [List<Span>], span: Span) -> Bool {
  any list in lists { list.has(span) }
}

fn is_shorter(a: List<Span>, b: List<Span>) -> Bool { a.size < b.size }

fn merge(a: [Span], b: [Span]) -> List<Span> {
  proved require are_in_order(a) and are_in_order(b)
  claim are_in_order(result)
    and every span: Span { result.has(span) == (a.has(span) or b.has(span)) }

  var merged = List.filled(a.size + b.size, Span { start: 0, end: 0 })
  var a_start = 0, b_start = 0, a_end = a.size, b_end = b.size

  // Each step waits for the one before, so working from both ends is twice as fast.
  while a_start + 1 < a_end and b_start + 1 < b_end {
    (a_first, b_first) = (a[a_start], b[b_start])
    is_a_first = a_first.start <= b_first.start
    merged[a_start + b_start] = if is_a_first { a_first } else { b_first }
    a_start += Int(is_a_first)
    b_start += Int(not is_a_first)

    (a_last, b_last) = (a[a_end - 1], b[b_end - 1])
    is_a_last = a_last.start > b_last.start
    merged[a_end + b_end - 1] = if is_a_last { a_last } else { b_last }
    a_end -= Int(is_a_last)
    b_end -= Int(not is_a_last)
  }

  for at in a_start + b_start..a_end + b_end {
    invariant at == a_start + b_start
      and is_merged_around(merged, a, a_start, a_end, b, b_start, b_end)

    is_a_first = b_start == b_end or (a_start < a_end and a[a_start].start <= b[b_start].start)
    if is_a_first {
      merged[at] = a[a_start]
      a_start += 1
    } else {
      merged[at] = b[b_start]
      b_start += 1
    }
  }

  merged
}

// Returns, in order, each span that's one of `firsts` directly followed by one of `seconds`.
pub fn join(firsts: [Span], seconds: [Span]) -> List<Span> {
  proved require are_in_order(seconds)
  claim are_in_order(result)
  claim every span: Span {
    result.has(span) == any first in firsts { continues(first, seconds, span) }
  }

  var joined = List<Span>()
  for at, first in firsts {
    invariant every span: Span {
      joined.has(span) == any i in 0..at { continues(firsts[i], seconds, span) }
    }

    add_joined(edit joined, first, seconds)
  }

  spec unsorted = joined
  joined.sort_by(span => (span.start, span.end))
  prove are_in_order(joined) and every span: Span { joined.has(span) == unsorted.has(span) }
  joined.dedup()
  joined
}

// Whether the span is `first` and then one of the seconds.
pub spec fn continues(first: Span, seconds: [Span], span: Span) -> Bool {
  span.start == first.start and seconds.has(Span { start: first.end, end: span.end })
}

inline fn add_joined(edit joined: List<Span>, first: Span, seconds: [Span]) {
  proved require are_in_order(seconds)
  claim every span: Span {
    joined.has(span) == ((old joined).has(span) or continues(first, seconds, span))
  }

  var at = seconds.partition_point(span => span.start < first.end)
  while at < seconds.size and seconds[at].start == first.end {
    joined.push(Span { start: first.start, end: seconds[at].end })
    at += 1
  }
}

// Returns the hits that don't lie wholly inside any one of the covers.
pub fn uncovered(hits: [Span], covers: [Span]) -> List<Span> {
  proved require are_in_order(hits) and are_in_order(covers)
  claim result == hits.filter(hit => not is_covered(hit, covers))

  var kept = List<Span>(), next = 0
  var reach = -1  // The furthest end of the covers that have started.
  for at, hit in hits {
    invariant next == 0 or (at > 0 and covers[next - 1].start <= hits[at - 1].start)

    while next < covers.size and covers[next].start <= hit.start {
      invariant is_furthest_end(reach, covers[..next])

      reach = max(reach, covers[next].end)
      next += 1
    }

    prove is_covered(hit, covers) == (hit.end <= reach)
    if reach < hit.end { kept.push(hit) }
  }

  kept
}

pub spec fn is_covered(hit: Span, covers: [Span]) -> Bool {
  any cover in covers { cover.covers(hit) }
}

spec fn is_furthest_end(reach: Int, spans: [Span]) -> Bool {
  (every span in spans { span.end <= reach })
    and (reach == -1 or any span in spans { span.end == reach })
}

pub spec fn are_in_order(spans: [Span]) -> Bool {
  every j in 0..spans.size {
    every i in 0..j { spans[i].start <= spans[j].start }
  }
}

// Whether the spans follow each other from `from` to `to`, with no gaps.
pub spec fn tile(spans: [Span], from: Int, to: Int) -> Bool {
  to == end_before(spans, spans.size, from) and every at, span in spans {
    span.start == end_before(spans, at, from) and from <= span.start <= span.end <= to
  }
}

pub spec fn end_before(spans: [Span], at: Int, from: Int) -> Int {
  if 0 < at <= spans.size { spans[at - 1].end } else { from }
}
