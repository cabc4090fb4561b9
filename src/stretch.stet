// All that a hit needs to know about 48 positions, in half a cache line.
part proofs/stretch

import ./cells { Cell, cell_at, offset_of, recipe_of, start_of }
import ./detail {
  Bit, Detail, Within, bits_below, one_more_between, one_more_bit, ones_between, size_in,
  stretch_size,
}
import ./proofs/counting { counting_finds_covers, ended, started }
import ./proofs/offsets { later_cells_change_nothing }
import ./spans { Span, are_staggered, is_inside_longer }

// Each word has a bit for every position, and 16 bits of something else above them. Nearly
// everything here is branchless arithmetic in 64 bits, so that it can run in vector lanes.
//
// In a usual stretch, at most one recipe ends, and each character has one position and 1, 3, 4 or
// 6 bytes. Any other stretch has only its names, and the number of a `Detail` that says the rest.
pub data Stretch {
  plus_two: u64 = 0,  // Characters of 3 or 6 bytes, and the low half of `number`.
  plus_three: u64 = 0,  // Characters of 4 or 6 bytes, and the high half of `number`.
  name_starts: u64 = 0,  // The first position of each ingredient's name, and `offset`.
  name_ends: u64 = unusual << stretch_size,  // The last, and `next_recipe` and `open_names`.
}

const unusual = 255

// `open_names` counts no further than this.
pub const many = 255

// That of the first position's recipe, or of an unusual stretch's detail.
pub inline fn Stretch.number(self) -> u64 {
  (@plus_two >> stretch_size) | ((@plus_three >> stretch_size) << 16)
}

// How many of the first position's recipe's bytes belong to earlier stretches.
inline fn Stretch.offset(self) -> u64 { @name_starts >> stretch_size }

// Where the next recipe starts, which is past the stretch if none ends here.
inline fn Stretch.next_recipe(self) -> Int { Int((@name_ends >> stretch_size) & 0xff) }

// How many names started in earlier stretches, and didn't end there.
pub inline fn Stretch.open_names(self) -> u64 { @name_ends >> 56 }

pub inline fn Stretch.is_usual(self) -> Bool { @next_recipe() != unusual }

// Takes the sizes and recipes from a finished stretch's detail, and returns false if it's unusual.
pub inline fn Stretch.try_to_hold(edit self, detail: Detail) -> Bool {
  proved require @is_unfinished() and detail.is_blank_from(stretch_size)
  claim if result { @holds(detail) } else { self == old self }
  claim @has_same_marks(old self) and @open_names() == (old self).open_names()

  [ones, twos, fours] = detail.planes

  // The usual sizes are those that have either the bit for 1 or the bit for 4.
  if ((ones ^ fours) | detail.end_marks) != bits_below(stretch_size) { return false }
  if detail.end_marks.count_ones() > 1 or detail.offset > u16.max_value() { return false }

  next_recipe = u64(min(detail.end_marks.trailing_zeros(), stretch_size) + 1)
  @plus_two = twos
  @plus_three = fours
  @set_number(detail.recipe)
  @name_starts |= u64(detail.offset) << stretch_size
  @name_ends ^= (unusual ^ next_recipe) << stretch_size

  proof {
    prove @next_recipe() == next_recipe by bits
    prove @number() == detail.recipe by bits
    prove (@plus_two ^ twos) & bits_below(stretch_size) == 0 by bits
    usual_sizes_fit(self, detail)
  }

  true
}

pub inline fn Stretch.set_number(edit self, number: u32) {
  claim if old @plus_two == 0 and old @plus_three == 0 { @number() == number }

  @plus_two |= u64(number & 0xffff) << stretch_size
  @plus_three |= u64(number >> 16) << stretch_size
}

pub inline fn Stretch.start_name(edit self, at: Within) {
  claim every bit in 0..stretch_size {
    has_bit(@name_starts, bit) == (bit == at or has_bit(old @name_starts, bit))
  }

  claim @name_ends == old @name_ends and @has_same_places(old self)

  @name_starts |= u64(1) << at
}

pub inline fn Stretch.end_name(edit self, at: Within) {
  claim every bit in 0..stretch_size {
    has_bit(@name_ends, bit) == (bit == at or has_bit(old @name_ends, bit))
  }

  claim @name_starts == old @name_starts and @open_names() == (old self).open_names()
  claim @has_same_places(old self)

  @name_ends |= u64(1) << at
}

// Returns false if it already has `many`.
pub inline fn Stretch.add_open_name(edit self) -> Bool {
  claim result == ((old self).open_names() != many) and @has_same_places(old self)
  claim @has_same_marks(old self) and @open_names() == (old self).open_names() + Int(result)

  if @open_names() == many { return false }
  @name_ends += 1 << 56
  true
}

pub inline fn Stretch.recipe_at(self, bit: Bit) -> u64 {
  @number() + if bit >= @next_recipe() { 1 } else { 0 }
}

// Returns the total size of the recipe's characters before the position.
pub inline fn Stretch.bytes_before(self, bit: Bit) -> Size {
  is_next = bit >= @next_recipe()
  own = bits_below(bit) & ~bits_below(if is_next { @next_recipe() } else { 0 })
  Int(if is_next { 0 } else { @offset() }) + @bytes_in(own)
}

pub inline fn Stretch.bytes_in(self, bits: u64) -> Size {
  threes = (@plus_three & bits).count_ones()

  // This avoids multiplying by 3, which is slow in lanes of 64 bits.
  bits.count_ones() + threes + 2 * (threes + (@plus_two & bits).count_ones())
}

pub inline fn Stretch.names_started(self, before: Bit) -> Int {
  Int(@open_names()) + (@name_starts & bits_below(before)).count_ones()
}

pub inline fn Stretch.names_ended(self, before: Bit) -> Int {
  (@name_ends & bits_below(before)).count_ones()
}

// Names end in the order that they start. So if `around` more have started before a hit's first
// position than have ended before its last, that many cover it, and start earlier. If that's 0, the
// next name covers it if it starts with the hit, and doesn't end with it.
pub inline fn is_hidden(around: Int, head: Stretch, first: Bit, tail: Stretch, last: Bit) -> Bool {
  around > -Int((head.name_starts >> first) & ~(tail.name_ends >> last) & 1)
}

// Whether the stretch that starts at `origin` has these names, with `more` open than it can count.
pub spec fn Stretch.has_names(self, origin: Int, names: [Span], more: Int) -> Bool {
  @marks_all(origin, names)
    and @open_names() + more == started(names, origin) - ended(names, origin)
    and (more == 0 or (more > 0 and @open_names() == many))
}

pub spec fn Stretch.marks_all(self, origin: Int, names: [Span]) -> Bool {
  opaque

  every bit in 0..stretch_size { @marks(bit, origin + bit, names) }
}

pub spec fn Stretch.has_same_marks(self, other: Stretch) -> Bool {
  ((@name_starts ^ other.name_starts) | (@name_ends ^ other.name_ends)) & bits_below(stretch_size)
    == 0
}

pub spec fn Stretch.marks(self, bit: Int, position: Int, names: [Span]) -> Bool {
  opaque

  started(names, position + 1) == started(names, position) + Int(has_bit(@name_starts, bit))
    and ended(names, position + 1) == ended(names, position) + Int(has_bit(@name_ends, bit))
}

// Whether this is the usual stretch for the positions from `origin` on.
pub spec fn Stretch.describes(self, origin: Int, cells: [Cell]) -> Bool {
  opaque

  0 <= origin <= cells.size - stretch_size
    and 1 <= @next_recipe() <= stretch_size + 1
    and @number() == recipe_of(cells, origin)
    and @offset() == offset_of(cells, origin)
    and every bit in 0..stretch_size { @has_cell(bit, cell_at(cells, origin + bit)) }
}

spec fn Stretch.has_cell(self, bit: Int, cell: Cell) -> Bool {
  opaque

  cell.ends_recipe == (bit + 1 == @next_recipe())
    and (cell.ends_recipe or cell.size == @size_at(bit))
}

spec fn Stretch.size_at(self, bit: Int) -> Int {
  1 + 2 * Int(has_bit(@plus_two, bit)) + 3 * Int(has_bit(@plus_three, bit))
}

// Whether it has nothing but names yet.
pub spec fn Stretch.is_unfinished(self) -> Bool {
  not @is_usual() and @plus_two == 0 and @plus_three == 0 and @offset() == 0
}

pub spec fn Stretch.has_same_places(self, other: Stretch) -> Bool {
  @plus_two == other.plus_two
    and @plus_three == other.plus_three
    and @offset() == other.offset()
    and @next_recipe() == other.next_recipe()
}
