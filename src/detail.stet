// Maps a stretch of positions to recipes and bytes, whatever text it holds.
import ./folded { long }

pub const stretch_size = 48

pub type Within = Int where 0 <= it < stretch_size

// A position within a stretch, or its end.
pub type Bit = Int where 0 <= it <= stretch_size

pub inline fn bits_below(bit: Bit) -> u64 { (u64(1) << bit) - 1 }

pub data Detail {
  recipe: u32 = 0,            // The recipe that the first position is in.
  offset: Size = 0,           // How many of that recipe's bytes belong to earlier stretches.
  carried_start: Size = 0,    // Where the last character to start in an earlier stretch starts.
  first_long: u32 = 0,        // How many `long` sizes the earlier stretches have.
  end_marks: u64 = 0,         // A bit for each position that ends a recipe.
  planes: [u64; 3] = [0; 3],  // The three bits of each position's size, as in `Folded.sizes`.
}

pub inline fn Detail.recipe_at(self, bit: Bit) -> u32 {
  @recipe + u32((@end_marks & bits_below(bit)).count_ones())
}

// Returns the total size of the recipe's characters that start before the position. So if that's
// inside a character, this is where the character ends.
pub inline fn Detail.bytes_before(self, bit: Bit, long_sizes: [Size]) -> Size {
  recipe_start = (@end_marks & bits_below(bit)).bit_width()
  own = bits_below(bit) & ~bits_below(recipe_start)
  var total = if recipe_start == 0 { @offset } else { 0 }
  for plane in 0..3 { total += (@planes[plane] & own).count_ones() << plane }

  if (@long_ones() & own) != 0 {
    for size in long_sizes[@longs_before(recipe_start)..@longs_before(bit)] { total += size - long }
  }

  total
}

// Returns the offset at which the position's character starts.
pub inline fn Detail.character_start(self, bit: Bit, long_sizes: [Size]) -> Size {
  starts = (@planes[0] | @planes[1] | @planes[2]) & bits_below(bit + 1)
  if starts == 0 { @carried_start } else { @bytes_before(starts.bit_width() - 1, long_sizes) }
}

// Returns the stretch that follows this one, with no positions in it yet.
pub inline fn Detail.next(self, long_sizes: [Size]) -> Detail {
  Detail {
    recipe: @recipe_at(stretch_size),
    offset: @bytes_before(stretch_size, long_sizes),
    carried_start: @character_start(stretch_size - 1, long_sizes),
    first_long: @longs_before(stretch_size),
  }
}

inline fn Detail.long_ones(self) -> u64 { @planes[0] & @planes[1] & @planes[2] }

inline fn Detail.longs_before(self, bit: Bit) -> u32 {
  @first_long + u32((@long_ones() & bits_below(bit)).count_ones())
}
