// Places a row of hits side by side, in vector lanes.
part proofs/row

import masks { Lane32, bitmask_x32 }
import ./cells { Cell, cell_at, is_in_one_recipe, offset_of, recipe_of, start_of }
import ./detail { Within, bits_below, stretch_size }
import ./proofs/counting { names_are_few }
import ./spans { Span, are_staggered, is_inside_longer }
import ./stretch {
  Stretch, bytes_are_right, bytes_in_range, counts_names, is_hidden, settles_hit, stretch_is_right,
}

// The bytes of a recipe that a hit came from, widened to whole characters.
pub data Place { recipe: Size, start: Size, end: Size }

pub spec fn Place.is_of(self, hit: Span, cells: [Cell]) -> Bool {
  @recipe == recipe_of(cells, hit.start)
    and @start == start_of(cells, hit.start)
    and @end == offset_of(cells, hit.end)
}

pub const row_size = 32

pub type Row {
  firsts: [Within; row_size] = [0; row_size],  // Where each hit starts in its stretch.
  lasts: [Size; row_size] = [0; row_size],  // Its last position, which may be beyond the stretch.
  stretches: [[u64; row_size]; 4] = [[0; row_size]; 4],
  places: [[Size; row_size]; 3] = [[0; row_size]; 3],
}

// A bit for each hit that no longer name covers, and one for each that a lane couldn't settle,
// because its stretch is unusual or it runs into the next.
pub data Verdicts { kept: u64, hard: u64 }

pub inline fn Row.new() -> Row { Row {} }

pub inline fn Row.load(edit self, k: Lane32, hit: Span, stretch: Stretch) {
  proved require hit.start < hit.end
  claim @lane(k) == lane_for(hit, stretch)
  claim every other in 0..row_size { other == k or @lane(other) == (old self).lane(other) }

  @firsts[k] = hit.start % stretch_size
  @lasts[k] = @firsts[k] + (hit.end - 1 - hit.start)
  @stretches[0][k] = stretch.plus_two
  @stretches[1][k] = stretch.plus_three
  @stretches[2][k] = stretch.name_starts
  @stretches[3][k] = stretch.name_ends
}

// Places the first `count` hits, which have been loaded.
pub inline fn Row.place_all(edit self, count: Size) -> Verdicts {
  require count <= row_size
  claim every k in 0..64 {
    has_bit(result.hard, k) == (k < count and (old self).lane(k).is_hard())
  }

  claim every k in 0..64 {
    has_bit(result.kept, k)
      == (k < count and not (old self).lane(k).is_hard() and (old self).lane(k).is_kept())
  }

  claim every k in 0..row_size { (old self).lane(k).has_place(@place(k)) }

  var is_kept = [u64(0); row_size], is_hard = [u64(0); row_size]
  for k in 0..row_size {
    invariant every done in 0..k { (old self).lane(done).has_place(@place(done)) }

    stretch = Stretch {
      plus_two: @stretches[0][k],
      plus_three: @stretches[1][k],
      name_starts: @stretches[2][k],
      name_ends: @stretches[3][k],
    }

    first = @firsts[k]
    last = min(@lasts[k], stretch_size - 1)  // If that cuts it short, the hit is a hard one.
    start = stretch.bytes_before(first)
    @places[0][k] = Int(stretch.recipe_at(first))
    @places[1][k] = start
    @places[2][k] = start + stretch.bytes_in(bits_below(last + 1) & ~bits_below(first))

    // Fewer than `many` names can end within a stretch, so any more that are open don't matter.
    around = stretch.names_started(first) - stretch.names_ended(last)
    is_kept[k] = if is_hidden(around, stretch, first, stretch, last) { 0 } else { 1 }
    is_hard[k] = if (@lasts[k] < stretch_size) & stretch.is_usual() { 0 } else { 1 }
  }

  loaded = (u64(1) << count) - 1
  hard: u64 = bitmask_x32(k => is_hard[k] != 0)
  kept: u64 = bitmask_x32(k => is_kept[k] != 0)
  Verdicts { kept: kept & loaded & ~hard, hard: hard & loaded }
}

pub inline fn Row.place(self, k: Lane32) -> Place {
  Place { recipe: @places[0][k], start: @places[1][k], end: @places[2][k] }
}

pub inline fn Row.set_place(edit self, k: Lane32, place: Place) {
  claim every other in 0..row_size {
    @place(other) == if other == k { place } else { (old self).place(other) }
  }

  @places[0][k] = place.recipe
  @places[1][k] = place.start
  @places[2][k] = place.end
}
