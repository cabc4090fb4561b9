// Why counting a detail's bits gives the same answers as adding up its cells.
part of detail

pub spec fn ones_below(word: u64, bit: Bit) -> Int { (word & bits_below(bit)).count_ones() }

pub spec fn ones_between(word: u64, from: Bit, to: Bit) -> Int {
  (word & (bits_below(to) & ~bits_below(from))).count_ones()
}

pub proof fn one_more_bit(word: u64, bit: Within) {
  claim ones_below(word, bit + 1) == ones_below(word, bit) + Int(has_bit(word, bit))
}

pub proof fn bits_between(word: u64, from: Bit, to: Bit) {
  require from <= to
  decreases to
  claim ones_between(word, from, to) == ones_below(word, to) - ones_below(word, from)

  if from < to {
    upper = word & ~bits_below(from)
    bits_between(word, from, to - 1)
    one_more_bit(upper, to - 1)
    prove has_bit(upper, to - 1) == has_bit(word, to - 1) by bits
    prove upper & bits_below(to) == word & (bits_below(to) & ~bits_below(from)) by bits
    prove upper & bits_below(to - 1) == word & (bits_below(to - 1) & ~bits_below(from)) by bits
  }
}

// These say what the code works out, in numbers that can't overflow.
pub spec fn Detail.exact_recipe(self, bit: Bit) -> Int { @recipe + ones_below(@end_marks, bit) }

pub spec fn Detail.exact_longs(self, bit: Bit) -> Int {
  @first_long + ones_below(@long_ones(), bit)
}

// Where the highest one that's below the bit ends.
spec fn width_below(word: u64, bit: Bit) -> Bit {
  claim result <= bit

  (word & bits_below(bit)).bit_width()
}

proof fn one_wider(word: u64, bit: Within) {
  claim width_below(word, bit + 1)
    == if has_bit(word, bit) { bit + 1 } else { width_below(word, bit) }
}

spec fn Detail.short_offset(self, bit: Bit) -> Int {
  from = width_below(@end_marks, bit)
  (if from == 0 { @offset } else { 0 })
    + ones_between(@planes[0], from, bit)
    + 2 * ones_between(@planes[1], from, bit)
    + 4 * ones_between(@planes[2], from, bit)
}

// How much longer than `long` the first few long sizes are, in all.
spec fn excess(long_sizes: [Size], count: Int) -> Int {
  if count <= 0 { return 0 }
  excess(long_sizes, count - 1) + (long_sizes.get(count - 1) else long) - long
}

pub spec fn Detail.exact_offset(self, bit: Bit, long_sizes: [Size]) -> Int {
  opaque

  @short_offset(bit)
    + excess(long_sizes, @exact_longs(bit))
    - excess(long_sizes, @exact_longs(width_below(@end_marks, bit)))
}

// Where the last character that starts before the bit starts.
pub spec fn Detail.exact_start(self, bit: Bit, long_sizes: [Size]) -> Int {
  opaque

  width = width_below(@planes[0] | @planes[1] | @planes[2], bit)
  if width == 0 { @carried_start } else { @exact_offset(width - 1, long_sizes) }
}

pub spec fn Detail.follows(self, last: Detail, long_sizes: [Size]) -> Bool {
  @recipe == last.exact_recipe(stretch_size)
    and @offset == last.exact_offset(stretch_size, long_sizes)
    and @carried_start == last.exact_start(stretch_size, long_sizes)
    and @first_long == last.exact_longs(stretch_size)
    and @is_blank_from(0)
}

proof fn counts_pass_cell(detail: Detail, bit: Within, cell: Cell) {
  require detail.has_cell(bit, cell)
  claim detail.exact_recipe(bit + 1) == detail.exact_recipe(bit) + Int(cell.ends_recipe)
  claim detail.exact_longs(bit + 1) == detail.exact_longs(bit) + Int(cell.size >= long)

  one_more_bit(detail.end_marks, bit)
  prove has_bit(detail.long_ones(), bit) == (size_in(detail.planes, bit) == long)
}

pub proof fn one_more_between(word: u64, from: Bit, bit: Within) {
  require from <= bit
  claim ones_between(word, from, bit + 1) == ones_between(word, from, bit) + Int(has_bit(word, bit))
  claim ones_between(word, bit + 1, bit + 1) == 0

  bits_between(word, from, bit)
  one_more_bit(word, bit)
}

proof fn offset_passes_cell(detail: Detail, bit: Within, cell: Cell, long_sizes: [Size]) {
  require detail.has_cell(bit, cell)
  require cell.size < long or long_sizes.get(detail.exact_longs(bit)) == cell.size
  claim detail.exact_offset(bit + 1, long_sizes)
    == if cell.ends_recipe { 0 } else { detail.exact_offset(bit, long_sizes) + cell.size }

  from = width_below(detail.end_marks, bit)
  counts_pass_cell(detail, bit, cell)
  one_wider(detail.end_marks, bit)
  one_more_between(detail.planes[0], from, bit)
  one_more_between(detail.planes[1], from, bit)
  one_more_between(detail.planes[2], from, bit)
}

proof fn start_passes_cell(detail: Detail, bit: Within, cell: Cell, long_sizes: [Size]) {
  require detail.has_cell(bit, cell)
  claim detail.exact_start(bit + 1, long_sizes)
    == if cell.size > 0 {
      detail.exact_offset(bit, long_sizes)
    } else {
      detail.exact_start(bit, long_sizes)
    }

  starts = detail.planes[0] | detail.planes[1] | detail.planes[2]
  one_wider(starts, bit)
  prove has_bit(starts, bit) == (size_in(detail.planes, bit) > 0)
}

pub proof fn detail_is_right(
  detail: Detail,
  origin: Int,
  count: Bit,
  cells: [Cell],
  long_sizes: [Size],
  bit: Bit,
) {
  require detail.describes(origin, count, cells), lists_longs(long_sizes, cells), bit <= count
  decreases bit
  claim detail.exact_recipe(bit) == recipe_of(cells, origin + bit)
  claim detail.exact_longs(bit) == longs_of(cells, origin + bit)
  claim detail.exact_offset(bit, long_sizes) == offset_of(cells, origin + bit)
  claim detail.exact_start(bit, long_sizes) == start_of(cells, origin + bit - 1)

  if bit > 0 {
    cell = cells[origin + bit - 1]
    detail_is_right(detail, origin, count, cells, long_sizes, bit - 1)
    counts_pass_cell(detail, bit - 1, cell)
    offset_passes_cell(detail, bit - 1, cell, long_sizes)
    start_passes_cell(detail, bit - 1, cell, long_sizes)
  }
}

pub proof fn detail_stays_right(
  detail: Detail,
  origin: Int,
  count: Bit,
  cells: [Cell],
  later: [Cell],
) {
  require detail.describes(origin, count, cells)
  claim detail.describes(origin, count, cells + later)

  later_cells_change_nothing(cells, later, origin)
}

pub spec fn Detail.adds_sizes(self, was: Detail, bit: Bit, planes: [u64; 3], count: Bit) -> Bool {
  self == Detail { ..was, planes: @planes } and every plane in 0..3 {
    @planes[plane] == spliced(was.planes[plane], bit, planes[plane], count)
  }
}

spec fn spliced(low: u64, bit: Bit, high: u64, count: Bit) -> u64 {
  low | ((high & bits_below(count)) <<% bit)
}

proof fn spliced_bits(low: u64, bit: Bit, high: u64, count: Bit, k: Bit) {
  require low >> bit == 0, bit + count <= stretch_size

  spec word = spliced(low, bit, high, count)
  claim word >> (bit + count) == 0
  claim if k < bit { has_bit(word, k) == has_bit(low, k) }
  claim if bit <= k < bit + count { has_bit(word, k) == has_bit(high, k - bit) }
}

pub spec fn has_size(planes: [u64; 3], bit: Int, cell: Cell) -> Bool {
  size_in(planes, bit) == min(cell.size, long) and not cell.ends_recipe
}

pub proof fn sizes_extend(
  was: Detail,
  now: Detail,
  origin: Int,
  filled: Bit,
  planes: [u64; 3],
  count: Bit,
  cells: [Cell],
) {
  require was.describes(origin, filled, cells), now.adds_sizes(was, filled, planes, count)
  require filled + count <= stretch_size, origin + filled + count <= cells.size
  require every k in 0..count { has_size(planes, k, cell_at(cells, origin + filled + k)) }
  claim now.describes(origin, filled + count, cells)

  unfold was.describes(origin, filled, cells)
  spliced_bits(was.planes[0], filled, planes[0], count, 0)
  spliced_bits(was.planes[1], filled, planes[1], count, 0)
  spliced_bits(was.planes[2], filled, planes[2], count, 0)
  blank_bits(was.end_marks, filled, filled + count)
}

proof fn blank_bits(word: u64, from: Bit, bit: Bit) {
  require word >> from == 0, from <= bit
  claim word >> bit == 0 and not has_bit(word, bit)
}

pub proof fn end_mark_extends(was: Detail, origin: Int, filled: Within, cells: [Cell]) {
  require was.describes(origin, filled, cells),
    cells.get(origin + filled) == Cell { ends_recipe: true }

  spec now = Detail { ..was, end_marks: was.end_marks | (u64(1) <<% filled) }
  claim now.describes(origin, filled + 1, cells)

  prove every bit in 0..filled { now.has_cell(bit, cell_at(cells, origin + bit)) }
}

pub proof fn next_describes(
  last: Detail,
  next: Detail,
  origin: Int,
  cells: [Cell],
  long_sizes: [Size],
) {
  require last.describes(origin, stretch_size, cells), lists_longs(long_sizes, cells)
  require next.follows(last, long_sizes)
  claim next.describes(origin + stretch_size, 0, cells)

  detail_is_right(last, origin, stretch_size, cells, long_sizes, stretch_size)
}

// Whether nothing overflows, or is out of range, in reading up to this bit.
pub spec fn Detail.can_read(self, last: Bit, long_sizes: [Size]) -> Bool {
  @offset <= Size.max_items()
    and (every size in long_sizes { size >= long })
    and every bit in 0..=last {
      @exact_recipe(bit) <= u32.max_value()
        and @exact_longs(bit) <= min(long_sizes.size, u32.max_value())
        and @exact_offset(bit, long_sizes) <= Size.max_items()
    }
}

proof fn excess_rises(long_sizes: [Size], earlier: Int, later: Int) {
  require 0 <= earlier <= later, every size in long_sizes { size >= long }
  decreases later
  claim excess(long_sizes, earlier) <= excess(long_sizes, later)

  if earlier < later { excess_rises(long_sizes, earlier, later - 1) }
}

pub proof fn detail_can_be_read(
  detail: Detail,
  origin: Int,
  count: Bit,
  cells: [Cell],
  long_sizes: [Size],
) {
  require detail.describes(origin, count, cells), lists_longs(long_sizes, cells), fit_index(cells)
  require every size in long_sizes { size >= long }
  claim detail.can_read(count, long_sizes)

  unfold detail.describes(origin, count, cells)
  prove every bit in 0..=count {
    detail.exact_recipe(bit) <= u32.max_value()
      and detail.exact_longs(bit) <= min(long_sizes.size, u32.max_value())
      and detail.exact_offset(bit, long_sizes) <= Size.max_items()
  } by {
    detail_is_right(detail, origin, count, cells, long_sizes, bit)
    counts_rise(cells, origin + bit, cells.size)
  }
}
