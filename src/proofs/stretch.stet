// Why counting a stretch's bits gives the same answers as going through its names and cells.
part of stretch

pub proof fn counts_names(stretch: Stretch, origin: Int, names: [Span], more: Int, bit: Bit) {
  require stretch.has_names(origin, names, more)
  decreases bit
  claim stretch.names_started(bit) + more == started(names, origin + bit) - ended(names, origin)
  claim stretch.names_ended(bit) == ended(names, origin + bit) - ended(names, origin)

  if bit > 0 {
    counts_names(stretch, origin, names, more, bit - 1)
    one_more_bit(stretch.name_starts, bit - 1)
    one_more_bit(stretch.name_ends, bit - 1)
    prove stretch.marks(bit - 1, origin + bit - 1, names)
  }
}

pub proof fn same_marks(a: Stretch, b: Stretch, origin: Int, names: [Span]) {
  require a.marks_all(origin, names), b.has_same_marks(a)
  claim b.marks_all(origin, names)

  prove every bit in 0..stretch_size { b.marks(bit, origin + bit, names) }
}

// `is_hidden` gives the rule's answer, if it's told how many names are around the hit.
pub proof fn settles_hit(head: Stretch, tail: Stretch, hit: Span, names: [Span], around: Int) {
  spec first = Int(hit.start) % stretch_size
  spec last = (Int(hit.end) - 1) % stretch_size

  require are_staggered(names), hit.start < hit.end, -(1 << 40) < around < 1 << 40
  require head.marks_all(hit.start - first, names), tail.marks_all(hit.end - 1 - last, names)
  require around == started(names, hit.start) - ended(names, hit.end - 1)

  claim is_hidden(around, head, first, tail, last) == is_inside_longer(hit, names)

  counting_finds_covers(names, hit)
}

pub spec fn Stretch.holds(self, detail: Detail) -> Bool {
  1 <= @next_recipe() <= stretch_size + 1
    and @number() == detail.recipe
    and @offset() == detail.offset
    and @has_sizes(detail)
}

spec fn Stretch.has_sizes(self, detail: Detail) -> Bool {
  opaque

  every bit in 0..stretch_size {
    has_bit(detail.end_marks, bit) == (bit + 1 == @next_recipe())
      and (has_bit(detail.end_marks, bit) or size_in(detail.planes, bit) == @size_at(bit))
  }
}

proof fn only_bit_is_lowest(word: u64, bit: Within) {
  require word.count_ones() <= 1
  claim has_bit(word, bit) == (bit == word.trailing_zeros())
}

proof fn usual_sizes_fit(stretch: Stretch, detail: Detail) {
  spec all = bits_below(stretch_size)

  require ((detail.planes[0] ^ detail.planes[2]) | detail.end_marks) == all
  require (stretch.plus_two ^ detail.planes[1]) & all == 0
  require (stretch.plus_three ^ detail.planes[2]) & all == 0
  require detail.end_marks.count_ones() <= 1
  require stretch.next_recipe() == min(detail.end_marks.trailing_zeros(), stretch_size) + 1

  claim stretch.has_sizes(detail)

  prove every bit in 0..stretch_size {
    has_bit(detail.end_marks, bit) == (bit + 1 == stretch.next_recipe())
      and (has_bit(detail.end_marks, bit) or size_in(detail.planes, bit) == stretch.size_at(bit))
  } by {
    only_bit_is_lowest(detail.end_marks, bit)
  }
}

pub proof fn same_places(a: Stretch, b: Stretch, origin: Int, cells: [Cell]) {
  require a.describes(origin, cells), b.has_same_places(a)
  claim b.describes(origin, cells)
}

pub proof fn holding_describes(stretch: Stretch, detail: Detail, origin: Int, cells: [Cell]) {
  require stretch.holds(detail), detail.describes(origin, stretch_size, cells)
  claim stretch.describes(origin, cells)
}

// The size of the characters from one bit up to another, if no recipe ends among them.
pub spec fn Stretch.bytes_between(self, from: Bit, to: Bit) -> Int {
  to - from + 2 * ones_between(@plus_two, from, to) + 3 * ones_between(@plus_three, from, to)
}

pub proof fn bytes_are_right(stretch: Stretch, origin: Int, cells: [Cell], from: Bit, to: Bit) {
  require stretch.describes(origin, cells), from <= to
  require every position in origin + from..origin + to { not cell_at(cells, position).ends_recipe }
  decreases to
  claim stretch.bytes_between(from, to)
    == offset_of(cells, origin + to) - offset_of(cells, origin + from)

  if from < to {
    bytes_are_right(stretch, origin, cells, from, to - 1)
    one_more_between(stretch.plus_two, from, to - 1)
    one_more_between(stretch.plus_three, from, to - 1)
    prove stretch.has_cell(to - 1, cell_at(cells, origin + to - 1))
  }
}

pub proof fn bytes_in_range(stretch: Stretch, from: Bit, to: Bit) {
  require from <= to
  claim stretch.bytes_in(bits_below(to) & ~bits_below(from)) == stretch.bytes_between(from, to)

  prove (bits_below(to) & ~bits_below(from)).count_ones() == to - from by bits
}

pub proof fn stretch_is_right(stretch: Stretch, origin: Int, cells: [Cell], bit: Bit) {
  require stretch.describes(origin, cells)
  claim stretch.recipe_at(bit) == recipe_of(cells, origin + bit)
  claim stretch.bytes_before(bit) == offset_of(cells, origin + bit)
  claim bit == stretch_size
    or cell_at(cells, origin + bit).ends_recipe
    or start_of(cells, origin + bit) == offset_of(cells, origin + bit)

  next = stretch.next_recipe()

  prove every position in origin..origin + stretch_size + 1 {
    recipe_of(cells, position) == stretch.number() + Int(position >= origin + next)
  }

  from = if bit >= next { next } else { 0 }
  bytes_are_right(stretch, origin, cells, from, bit)
  bytes_in_range(stretch, from, bit)
}

pub proof fn stretch_stays_right(stretch: Stretch, origin: Int, cells: [Cell], later: [Cell]) {
  require stretch.describes(origin, cells)
  claim stretch.describes(origin, cells + later)
}
