// Why merging and joining keep every span, in order.
part of spans

proof fn one_list_is_apart(all: [List<Span>], others: [List<Span>], one: List<Span>) {
  require is_permutation(all, others + [one])
  claim (every list in all { are_in_order(list) })
    == (are_in_order(one) and every list in others { are_in_order(list) })
  claim every span: Span {
    is_in_any(all, span) == (one.has(span) or is_in_any(others, span))
  }
}

spec fn has_outside(spans: [Span], start: Int, end: Int, span: Span) -> Bool {
  any at, other in spans { other == span and not start <= at < end }
}

// Whether all but a run of `a` and a run of `b` are in their places, at either end of `merged`.
spec fn is_merged_around(
  merged: [Span],
  a: [Span],
  a_start: Int,
  a_end: Int,
  b: [Span],
  b_start: Int,
  b_end: Int,
) -> Bool {
  opaque

  claim if result {
    0 <= a_start <= a_end <= a.size
      and 0 <= b_start <= b_end <= b.size
      and merged.size == a.size + b.size
  }

  start = a_start + b_start
  end = a_end + b_end
  0 <= a_start <= a_end <= a.size
    and 0 <= b_start <= b_end <= b.size
    and merged.size == a.size + b.size
    and are_in_order_outside(merged, start, end)
    and (every at in a_start..a_end { goes_between(a[at], merged, start, end) })
    and (every at in b_start..b_end { goes_between(b[at], merged, start, end) })
    and every span: Span {
      has_outside(merged, start, end, span)
        == (has_outside(a, a_start, a_end, span) or has_outside(b, b_start, b_end, span))
    }
}

spec fn are_in_order_outside(spans: [Span], start: Int, end: Int) -> Bool {
  every j in 0..spans.size {
    every i in 0..j {
      start <= i < end or start <= j < end or spans[i].start <= spans[j].start
    }
  }
}

spec fn goes_between(span: Span, spans: [Span], start: Int, end: Int) -> Bool {
  every at, other in spans {
    (at >= start or other.start <= span.start) and (at < end or span.start <= other.start)
  }
}
