// Says which recipe each position is in, at which byte of the original, and inside which names.
//
// A large search mostly waits for memory, so all that a hit needs is in one record of 32 bytes,
// which serves a stretch of 48 positions. A stretch of unusual text points to a `Detail` instead.
import masks { bitmask_x64 }
import ./detail { Bit, Detail, bits_below, stretch_size }
import ./spans { Span }

// The bytes of a recipe that a hit came from, widened to whole characters.
pub data Place { recipe: Size = 0, start: Size = 0, end: Size = 0 }

// Two masks, each with a bit for every position in a stretch.
type MaskPair { bytes: [u8; 12] = [0; 12] }

inline fn MaskPair.first(self) -> u64 { @bytes.load_le64(0) & bits_below(stretch_size) }
inline fn MaskPair.second(self) -> u64 { @bytes.load_le64(4) >> 16 }

inline fn MaskPair.set(edit self, first: u64, second: u64) {
  @bytes.store_le64(0, first | (second <<% stretch_size))
  @bytes.store_le32(8, u32(second >> 16))
}

inline fn MaskPair.set_first_at(edit self, bit: Int) { @bytes[bit / 8] |= u8(1) << (bit % 8) }
inline fn MaskPair.set_second_at(edit self, bit: Int) { @set_first_at(stretch_size + bit) }

// In a usual stretch, at most one recipe ends, and each character has one position and 1, 3, 4 or
// 6 bytes. That's 1, plus 2 if it's in the first mask of `sizes`, plus 3 if it's in the second.
type Stretch {
  sizes: MaskPair = MaskPair {},
  names: MaskPair = MaskPair {},  // The first position of each ingredient's name, and the last.
  number: u32 = 0,  // That of the first position's recipe, or of an unusual stretch's detail.
  offset: u16 = 0,  // How many of that recipe's bytes belong to earlier stretches.
  next_recipe: u8 = unusual,  // Where the next recipe starts, or 65 if none ends here.
  open_names: u8 = 0,  // How many names started in earlier stretches, and didn't end there.
}

const unusual = 255

// `open_names` stops here, and `Layout.more_open_names` has the rest.
const many = 255

// The last stretch is still being filled, and it has this detail.
const open = 0

pub type Layout {
  stretches: List<Stretch> = [Stretch {}],
  details: List<Detail> = [Detail {}],
  long_sizes: List<Size> = [],
  more_open_names: Map<Int, Int> = Map(),
  filled: Bit = 0,  // How many positions the last stretch has.
}

pub fn Layout.new() -> Layout { Layout {} }

// Adds a recipe, whose sizes are as in `Folded`. It takes a position for each, and an end mark.
pub simd fn Layout.add(edit self, sizes: [u8], long_sizes: [Size]) {
  @long_sizes.extend(long_sizes)
  var detail = @details[open], filled = @filled, rest = sizes
  loop {
    count = min(stretch_size - filled, rest.size)
    planes = planes_of(rest)
    for plane in 0..3 {
      detail.planes[plane] |= (planes[plane] & bits_below(count)) << filled
    }

    rest = rest[count..]
    filled += count

    is_done = filled < stretch_size
    if is_done {
      detail.end_marks |= u64(1) << filled
      filled += 1
    }

    if filled == stretch_size {
      @close_stretch(detail)
      detail = detail.next(@long_sizes)
      filled = 0
    }

    if is_done { break }
  }

  @details[open] = detail
  @filled = filled
}

// Returns the three bits of each of the first 64 sizes.
inline fn planes_of(sizes: [u8]) -> [u64; 3] {
  var row = [u8(0); 64], planes = [u64(0); 3]
  if sizes.size >= 64 { row.copy_from(sizes[..64]) } else { row[..sizes.size].copy_from(sizes) }
  for plane in 0..3 {
    planes[plane] = bitmask_x64(k => (row[k] & (u8(1) << plane)) != 0)
  }

  planes
}

inline fn Layout.close_stretch(edit self, detail: Detail) {
  edit stretch = @stretches[@stretches.size - 1]
  [ones, twos, fours] = detail.planes

  // The usual sizes are those that have either the bit for 1 or the bit for 4.
  has_usual_sizes = ((ones ^ fours) | detail.end_marks) == bits_below(stretch_size)
  if has_usual_sizes
      and detail.end_marks.count_ones() <= 1
      and u16.of(detail.offset) is some(offset) {
    stretch.sizes.set(twos, fours)
    stretch.number = detail.recipe
    stretch.offset = offset
    stretch.next_recipe = u8(detail.end_marks.trailing_zeros() + 1)
  } else {
    stretch.number = u32(@details.size)
    @details.push(detail)
  }

  @stretches.push(Stretch {})
}

// Records where ingredients' names are. None may lie inside another.
pub fn Layout.mark_names(edit self, names: [Span]) {
  for name in names {
    first = Int(name.start)
    last = Int(name.end - 1)
    @stretches[first / stretch_size].names.set_first_at(first % stretch_size)
    @stretches[last / stretch_size].names.set_second_at(last % stretch_size)

    for number in first / stretch_size + 1..=last / stretch_size {
      edit count = @stretches[number].open_names
      if count < many { count += 1 } else { @more_open_names.increment(number) }
    }
  }
}

// How many hits ahead their stretches are fetched from memory.
const lookahead = 24

// Returns the place of each hit that isn't inside a longer name.
pub simd fn Layout.places(self, hits: [Span]) -> List<Place> {
  var places = List.filled(hits.size, Place {}), kept = 0
  for at, hit in hits {
    if hits.get(at + lookahead) is some(later) { @stretches.prefetch(later.start / stretch_size) }

    stretch = @stretches[hit.start / stretch_size]
    first = Int(hit.start % stretch_size)
    last = first + Int(hit.end - 1 - hit.start)
    if last < stretch_size and stretch.next_recipe != unusual {
      start = stretch.bytes_before(first)
      size = stretch.bytes_in(bits_below(last + 1) & ~bits_below(first))
      places[kept] = Place { recipe: stretch.recipe_at(first), start, end: start + size }

      // Fewer than `many` names can end within a stretch, so any more that are open don't matter.
      around = stretch.names_started(first) - stretch.names_ended(last)
      kept += Int(not is_covered(around, stretch.starts_name(first), stretch.ends_name(last)))
    } else {
      places[kept] = @place(hit)
      kept += Int(not @is_inside_name(hit))
    }
  }

  places.truncate(kept)
  places
}

// Names end in the order that they start. So if `around` more have started before a hit's first
// position than have ended before its last, that many cover it, and start earlier. If that's 0, the
// next name covers it if it starts with the hit, and doesn't end with it.
inline fn is_covered(around: Int, starts_name: Bool, ends_name: Bool) -> Bool {
  around + Int(starts_name & (not ends_name)) > 0
}

inline fn Layout.is_inside_name(self, hit: Span) -> Bool {
  number = Int(hit.start / stretch_size)
  crossed = @stretches[number..=(hit.end - 1) / stretch_size]
  head = crossed[0]
  tail = crossed[crossed.size - 1]
  first = Int(hit.start % stretch_size)
  last = Int((hit.end - 1) % stretch_size)

  var around = head.names_started(first) - tail.names_ended(last)
  for stretch in crossed[..crossed.size - 1] { around -= stretch.names_ended(stretch_size) }
  if head.open_names == many and @more_open_names.get(number) is some(more) { around += more }
  is_covered(around, head.starts_name(first), tail.ends_name(last))
}

inline fn Layout.place(self, hit: Span) -> Place {
  end = @character_end(hit.end - 1)
  stretch = @stretches[hit.start / stretch_size]
  bit = Int(hit.start % stretch_size)
  if stretch.next_recipe != unusual {
    return Place { recipe: stretch.recipe_at(bit), start: stretch.bytes_before(bit), end }
  }

  detail = @details[stretch.number]
  Place { recipe: detail.recipe_at(bit), start: detail.character_start(bit, @long_sizes), end }
}

inline fn Layout.character_end(self, position: u32) -> Size {
  stretch = @stretches[position / stretch_size]
  next = Int(position % stretch_size) + 1
  if stretch.next_recipe != unusual { return stretch.bytes_before(next) }
  @details[stretch.number].bytes_before(next, @long_sizes)
}

inline fn Stretch.recipe_at(self, bit: Bit) -> Size { Int(@number) + Int(bit >= @next_recipe) }

inline fn Stretch.bytes_before(self, bit: Bit) -> Size {
  // Multiplying by this chooses between the two recipes without a branch.
  is_next = Int(bit >= @next_recipe)
  own = bits_below(bit) & ~bits_below(is_next * @next_recipe)
  (1 - is_next) * @offset + @bytes_in(own)
}

inline fn Stretch.bytes_in(self, positions: u64) -> Size {
  positions.count_ones()
    + 2 * (@sizes.first() & positions).count_ones()
    + 3 * (@sizes.second() & positions).count_ones()
}

inline fn Stretch.names_started(self, before: Bit) -> Int {
  Int(@open_names) + (@names.first() & bits_below(before)).count_ones()
}

inline fn Stretch.names_ended(self, before: Bit) -> Int {
  (@names.second() & bits_below(before)).count_ones()
}

inline fn Stretch.starts_name(self, bit: Bit) -> Bool { ((@names.first() >> bit) & 1) == 1 }
inline fn Stretch.ends_name(self, bit: Bit) -> Bool { ((@names.second() >> bit) & 1) == 1 }
