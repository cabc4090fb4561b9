// Says which recipe each position is in, and at which byte of the original.
//
// A large search mostly waits for memory, so all that a hit needs is in one small record,
// which serves a stretch of 48 positions. A stretch of unusual text points to a `Detail` instead.
import masks { bitmask_x64 }
import ./detail { Bit, Detail, bits_below, stretch_size }
import ./spans { Span }

// The bytes of a recipe that a hit came from, widened to whole characters.
pub data Place { recipe: Size = 0, start: Size = 0, end: Size = 0 }

// Two masks, each with a bit for every position in a stretch.
type MaskPair { bytes: [u8; 12] = [0; 12] }

inline fn MaskPair.first(self) -> u64 { @bytes.load_le64(0) & bits_below(stretch_size) }
inline fn MaskPair.second(self) -> u64 { @bytes.load_le64(4) >> 16 }

inline fn MaskPair.set(edit self, first: u64, second: u64) {
  @bytes.store_le64(0, first | (second <<% stretch_size))
  @bytes.store_le32(8, u32(second >> 16))
}

// In a usual stretch, at most one recipe ends, and each character has one position and 1, 3, 4 or
// 6 bytes. That's 1, plus 2 if it's in the first mask of `sizes`, plus 3 if it's in the second.
type Stretch {
  sizes: MaskPair = MaskPair {},
  number: u32 = 0,  // That of the first position's recipe, or of an unusual stretch's detail.
  offset: u16 = 0,  // How many of that recipe's bytes belong to earlier stretches.
  next_recipe: u8 = unusual,  // Where the next recipe starts, or 65 if none ends here.
}

const unusual = 255

// The last stretch is still being filled, and it has this detail.
const open = 0

pub type Layout {
  stretches: List<Stretch> = [Stretch {}],
  details: List<Detail> = [Detail {}],
  long_sizes: List<Size> = [],
  filled: Bit = 0,  // How many positions the last stretch has.
}

pub fn Layout.new() -> Layout { Layout {} }

// Adds a recipe, whose sizes are as in `Folded`. It takes a position for each, and an end mark.
pub simd fn Layout.add(edit self, sizes: [u8], long_sizes: [Size]) {
  @long_sizes.extend(long_sizes)
  var detail = @details[open], filled = @filled, rest = sizes
  loop {
    count = min(stretch_size - filled, rest.size)
    planes = planes_of(rest)
    for plane in 0..3 {
      detail.planes[plane] |= (planes[plane] & bits_below(count)) << filled
    }

    rest = rest[count..]
    filled += count

    is_done = filled < stretch_size
    if is_done {
      detail.end_marks |= u64(1) << filled
      filled += 1
    }

    if filled == stretch_size {
      @close_stretch(detail)
      detail = detail.next(@long_sizes)
      filled = 0
    }

    if is_done { break }
  }

  @details[open] = detail
  @filled = filled
}

// Returns the three bits of each of the first 64 sizes.
inline fn planes_of(sizes: [u8]) -> [u64; 3] {
  var row = [u8(0); 64], planes = [u64(0); 3]
  if sizes.size >= 64 { row.copy_from(sizes[..64]) } else { row[..sizes.size].copy_from(sizes) }
  for plane in 0..3 {
    planes[plane] = bitmask_x64(k => (row[k] & (u8(1) << plane)) != 0)
  }

  planes
}

inline fn Layout.close_stretch(edit self, detail: Detail) {
  edit stretch = @stretches[@stretches.size - 1]
  [ones, twos, fours] = detail.planes

  // The usual sizes are those that have either the bit for 1 or the bit for 4.
  has_usual_sizes = ((ones ^ fours) | detail.end_marks) == bits_below(stretch_size)
  if has_usual_sizes
      and detail.end_marks.count_ones() <= 1
      and u16.of(detail.offset) is some(offset) {
    stretch.sizes.set(twos, fours)
    stretch.number = detail.recipe
    stretch.offset = offset
    stretch.next_recipe = u8(detail.end_marks.trailing_zeros() + 1)
  } else {
    stretch.number = u32(@details.size)
    @details.push(detail)
  }

  @stretches.push(Stretch {})
}

// How many hits ahead their stretches are fetched from memory.
const lookahead = 24

// Returns the place of each hit.
pub simd fn Layout.places(self, hits: [Span]) -> List<Place> {
  var places = List.filled(hits.size, Place {})
  for at, hit in hits {
    if hits.get(at + lookahead) is some(later) { @stretches.prefetch(later.start / stretch_size) }

    stretch = @stretches[hit.start / stretch_size]
    first = Int(hit.start % stretch_size)
    end = first + Int(hit.end - hit.start)
    if end <= stretch_size and stretch.next_recipe != unusual {
      start = stretch.bytes_before(first)
      size = stretch.bytes_in(bits_below(end) & ~bits_below(first))
      places[at] = Place { recipe: stretch.recipe_at(first), start, end: start + size }
    } else {
      places[at] = @place(hit)
    }
  }

  places
}

inline fn Layout.place(self, hit: Span) -> Place {
  end = @character_end(hit.end - 1)
  stretch = @stretches[hit.start / stretch_size]
  bit = Int(hit.start % stretch_size)
  if stretch.next_recipe != unusual {
    return Place { recipe: stretch.recipe_at(bit), start: stretch.bytes_before(bit), end }
  }

  detail = @details[stretch.number]
  Place { recipe: detail.recipe_at(bit), start: detail.character_start(bit, @long_sizes), end }
}

inline fn Layout.character_end(self, position: u32) -> Size {
  stretch = @stretches[position / stretch_size]
  next = Int(position % stretch_size) + 1
  if stretch.next_recipe != unusual { return stretch.bytes_before(next) }
  @details[stretch.number].bytes_before(next, @long_sizes)
}

inline fn Stretch.recipe_at(self, bit: Bit) -> Size { Int(@number) + Int(bit >= @next_recipe) }

inline fn Stretch.bytes_before(self, bit: Bit) -> Size {
  // Multiplying by this chooses between the two recipes without a branch.
  is_next = Int(bit >= @next_recipe)
  own = bits_below(bit) & ~bits_below(is_next * @next_recipe)
  (1 - is_next) * @offset + @bytes_in(own)
}

inline fn Stretch.bytes_in(self, positions: u64) -> Size {
  positions.count_ones()
    + 2 * (@sizes.first() & positions).count_ones()
    + 3 * (@sizes.second() & positions).count_ones()
}
