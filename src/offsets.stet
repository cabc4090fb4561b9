// Maps positions in folded text back to byte offsets in the original, in half a byte per position.
//
// A position's size is that of the character that starts there, or 0 if none does. Sizes are kept
// as three planes of bits, so the sum of up to 64 of them is three bit counts on one cache line.
// They hold `long` for any size from there up, and `excess` has the rest.
import ./folded { long }

const stretch_size = 64

type Stretch { bytes_before: Size, planes: [u64; 3] }

pub type Offsets {
  stretches: List<Stretch>,
  excess: Map<Int, Size>,
  position_count: Size,
  pub readonly byte_count: Size,
}

pub fn Offsets.new() -> Offsets {
  Offsets { stretches: [], excess: Map(), position_count: 0, byte_count: 0 }
}

// Adds a position for each size.
pub fn Offsets.extend(edit self, sizes: [u8], long_sizes: [Size]) {
  var long_count = 0
  for short in sizes {
    size: Size = if short == long { long_sizes[long_count] } else { short }
    long_count += Int(short == long)
    bit = @position_count % stretch_size
    if bit == 0 {
      @stretches.push(Stretch { bytes_before: @byte_count, planes: [0; 3] })
    }

    if size >= long { @excess[@position_count] = size - long }

    edit planes = @stretches[@position_count / stretch_size].planes
    for plane in 0..3 {
      planes[plane] |= ((u64(min(size, long)) >> plane) & 1) << bit
    }

    @position_count += 1
    @byte_count += size
  }
}

pub inline fn Offsets.prefetch(self, position: Size) {
  @stretches.prefetch(position / stretch_size)
}

// Returns the total size of the characters that start before the position. So if that's inside a
// character, this is where the character ends.
pub inline fn Offsets.bytes_before(self, position: Size) -> Size {
  stretch = @stretches[position / stretch_size]
  bit = position % stretch_size
  earlier = (u64(1) << bit) - 1
  var total = stretch.bytes_before, long_ones = earlier
  for plane in 0..3 {
    total += (stretch.planes[plane] & earlier).count_ones() << plane
    long_ones &= stretch.planes[plane]
  }

  while long_ones != 0 {
    total += @excess[position - bit + long_ones.trailing_zeros()]
    long_ones &= long_ones - 1
  }

  total
}

// Returns the offset at which the position's character starts.
pub inline fn Offsets.character_start(self, position: Size) -> Size {
  var number = position / stretch_size
  var starts = @stretches[number].starts() & (u64.max_value() >> (63 - position % stretch_size))
  if starts == 0 {
    // It's the last character of the last earlier stretch that has any bytes, however far back.
    end = @stretches[number].bytes_before
    number = @stretches[..number].partition_point(stretch => stretch.bytes_before < end) - 1
    starts = @stretches[number].starts()
  }

  @bytes_before(number * stretch_size + starts.bit_width() - 1)
}

// Has a bit for each position at which a character starts.
fn Stretch.starts(self) -> u64 { @planes[0] | @planes[1] | @planes[2] }
