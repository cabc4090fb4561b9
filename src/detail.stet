// Maps a stretch of positions to recipes and bytes, whatever text it holds.
part proofs/detail

import ./cells { Cell, cell_at, fit_index, offset_of, recipe_of, start_of }
import ./folded { long }
import ./proofs/offsets { counts_rise, later_cells_change_nothing, lists_longs, longs_of }

pub const stretch_size = 48

pub type Within = Int where 0 <= it < stretch_size

// A position within a stretch, or its end.
pub type Bit = Int where 0 <= it <= stretch_size

pub inline fn bits_below(bit: Bit) -> u64 { (u64(1) << bit) - 1 }

pub data Detail {
  recipe: u32 = 0,            // The recipe that the first position is in.
  offset: Size = 0,           // How many of that recipe's bytes belong to earlier stretches.
  carried_start: Size = 0,    // Where the last character to start in an earlier stretch starts.
  first_long: u32 = 0,        // How many `long` sizes the earlier stretches have.
  end_marks: u64 = 0,         // A bit for each position that ends a recipe.
  planes: [u64; 3] = [0; 3],  // The three bits of each position's size, as in `Folded.sizes`.
}

// Gives the positions from `bit` on the first `count` sizes in the planes.
pub inline fn Detail.add_sizes(edit self, bit: Bit, planes: [u64; 3], count: Bit) {
  require bit + count <= stretch_size
  claim @adds_sizes(old self, bit, planes, count)

  for plane in 0..3 { @planes[plane] |= (planes[plane] & bits_below(count)) << bit }
}

pub inline fn Detail.recipe_at(self, bit: Bit) -> u32 {
  proved require @exact_recipe(bit) <= u32.max_value()

  @recipe + u32((@end_marks & bits_below(bit)).count_ones())
}

// Returns the total size of the recipe's characters that start before the position. So if that's
// inside a character, this is where the character ends.
pub inline fn Detail.bytes_before(self, bit: Bit, long_sizes: [Size]) -> Size {
  proved require @can_read(bit, long_sizes)
  claim result == @exact_offset(bit, long_sizes)

  recipe_start = (@end_marks & bits_below(bit)).bit_width()
  own = bits_below(bit) & ~bits_below(recipe_start)
  var total = if recipe_start == 0 { @offset } else { 0 }
  for plane in 0..3 { total += (@planes[plane] & own).count_ones() << plane }

  proof bits_between(@long_ones(), recipe_start, bit)
  prove total == @short_offset(bit)
  if (@long_ones() & own) != 0 {
    sizes = long_sizes[@longs_before(recipe_start)..@longs_before(bit)]
    spec first = @exact_longs(recipe_start)
    for at, size in sizes {
      invariant total
        == @short_offset(bit) + excess(long_sizes, first + at) - excess(long_sizes, first)

      proof excess_rises(long_sizes, first + at + 1, @exact_longs(bit))
      total += size - long
    }
  }

  total
}

// Returns the offset at which the position's character starts.
pub inline fn Detail.character_start(self, bit: Within, long_sizes: [Size]) -> Size {
  proved require @can_read(bit, long_sizes)
  claim result == @exact_start(bit + 1, long_sizes)

  starts = (@planes[0] | @planes[1] | @planes[2]) & bits_below(bit + 1)
  if starts == 0 { @carried_start } else { @bytes_before(starts.bit_width() - 1, long_sizes) }
}

// Returns the stretch that follows this one, with no positions in it yet.
pub inline fn Detail.next(self, long_sizes: [Size]) -> Detail {
  proved require @can_read(stretch_size, long_sizes)
  claim result.follows(self, long_sizes)

  Detail {
    recipe: @recipe_at(stretch_size),
    offset: @bytes_before(stretch_size, long_sizes),
    carried_start: @character_start(stretch_size - 1, long_sizes),
    first_long: @longs_before(stretch_size),
  }
}

inline fn Detail.long_ones(self) -> u64 { @planes[0] & @planes[1] & @planes[2] }

inline fn Detail.longs_before(self, bit: Bit) -> u32 {
  proved require @exact_longs(bit) <= u32.max_value()
  claim result == @exact_longs(bit)

  @first_long + u32((@long_ones() & bits_below(bit)).count_ones())
}

// Whether this is the detail of `count` positions from `origin` on.
pub spec fn Detail.describes(self, origin: Int, count: Bit, cells: [Cell]) -> Bool {
  opaque

  0 <= origin <= cells.size - count
    and @recipe == recipe_of(cells, origin)
    and @offset == offset_of(cells, origin)
    and @carried_start == start_of(cells, origin - 1)
    and @first_long == longs_of(cells, origin)
    and @is_blank_from(count)
    and every bit in 0..count { @has_cell(bit, cell_at(cells, origin + bit)) }
}

pub spec fn Detail.is_blank_from(self, bit: Bit) -> Bool {
  @end_marks >> bit == 0
    and @planes[0] >> bit == 0
    and @planes[1] >> bit == 0
    and @planes[2] >> bit == 0
}

pub spec fn Detail.has_cell(self, bit: Int, cell: Cell) -> Bool {
  opaque

  has_bit(@end_marks, bit) == cell.ends_recipe and size_in(@planes, bit) == min(cell.size, long)
}

pub spec fn size_in(planes: [u64; 3], bit: Int) -> Int {
  Int(has_bit(planes[0], bit)) + 2 * Int(has_bit(planes[1], bit)) + 4 * Int(has_bit(planes[2], bit))
}
