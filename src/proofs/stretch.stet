part of stretch

proof fn one_more_bit(word: u64, bit: Bit) {
  require bit < stretch_size
  claim (word & bits_below(bit + 1)).count_ones()
    == (word & bits_below(bit)).count_ones() + Int(has_bit(word, bit))
}

pub proof fn counts_names(stretch: Stretch, origin: Int, names: [Span], more: Int, bit: Bit) {
  require stretch.has_names(origin, names, more)
  decreases bit
  claim stretch.names_started(bit) + more == started(names, origin + bit) - ended(names, origin)
  claim stretch.names_ended(bit) == ended(names, origin + bit) - ended(names, origin)

  if bit > 0 {
    counts_names(stretch, origin, names, more, bit - 1)
    one_more_bit(stretch.name_starts, bit - 1)
    one_more_bit(stretch.name_ends, bit - 1)
    prove stretch.marks(bit - 1, origin + bit - 1, names)
  }
}

pub proof fn same_marks(a: Stretch, b: Stretch, origin: Int, names: [Span]) {
  require a.marks_all(origin, names), b.has_same_marks(a)
  claim b.marks_all(origin, names)

  prove every bit in 0..stretch_size { b.marks(bit, origin + bit, names) } by {
    prove has_bit(a.name_starts, bit) == has_bit(b.name_starts, bit)
    prove has_bit(a.name_ends, bit) == has_bit(b.name_ends, bit)
    prove a.marks(bit, origin + bit, names)
  }
}

// `is_covered` gives the rule's answer, if it's told how many names are around the hit.
pub proof fn settles_hit(head: Stretch, tail: Stretch, hit: Span, names: [Span], around: Int) {
  spec first = Int(hit.start) % stretch_size
  spec last = (Int(hit.end) - 1) % stretch_size

  require are_staggered(names), hit.start < hit.end, -(1 << 40) < around < 1 << 40
  require head.marks_all(hit.start - first, names), tail.marks_all(hit.end - 1 - last, names)
  require around == started(names, hit.start) - ended(names, hit.end - 1)

  claim is_covered(around, head, first, tail, last) == is_inside_longer(hit, names)

  counting_finds_covers(names, hit)
  prove head.marks(first, hit.start, names) and tail.marks(last, hit.end - 1, names)
  prove Int((head.name_starts >> first) & ~(tail.name_ends >> last) & 1)
    == Int(has_bit(head.name_starts, first) and not has_bit(tail.name_ends, last))
}
