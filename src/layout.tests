import random
import ./folded { long }
import ./spans { uncovered }

fn layout_of(recipes: [List<Size>]) -> Layout {
  var layout = Layout.new()
  for sizes in recipes {
    layout.add(sizes.map(size => ShortSize(min(size, long))), sizes.filter(size => size >= long))
  }

  layout
}

fn Layout.places(self, hits: [Span]) -> List<Place> {
  var row = Row.new()
  kept = @place_row(hits, edit row)
  List.filled_by(hits.size, k => k).filter(k => (kept >> k) & 1 == 1).map(k => row.place(k))
}

fn Layout.place_of(self, start: Int, size: Int = 1) -> Place {
  @places([Span { start: u32(start), end: u32(start + size) }])[0]
}

test "a position inside a character maps to that character's edges" {
  layout = layout_of([[1, 3, 0, 0, 25, 6]])
  expect List.filled_by(6, at => Int(layout.place_of(at).start)) == [0, 1, 1, 1, 4, 29]
  expect List.filled_by(6, at => Int(layout.place_of(at).end)) == [1, 4, 4, 4, 29, 35]
}

fn random_sizes(edit rng: random.Rng) -> List<Size> {
  odd_share = [0.0, 0.02, 1.0][rng.below(3)]
  List.filled_by(rng.below(1 << rng.below(9)), at => {
    Size(if at > 0 and rng.chance(odd_share) { rng.below(10) } else { [1, 3, 4, 6][rng.below(4)] })
  })
}

test "places agree with a running total" (seed: u32) {
  var rng = random.new(seed)
  recipes = List.filled_by(12, _ => random_sizes(edit rng))
  layout = layout_of(recipes)

  var position = 0
  for recipe, sizes in recipes {
    var total: Size = 0, start: Size = 0
    for at, size in sizes {
      if size > 0 { start = total }
      hit = sizes[at..].first_items(1 + rng.below(1 << rng.below(8)))
      expect layout.place_of(position + at, hit.size)
        == Place { recipe, start, end: total + hit.sum() }
      total += size
    }

    position += sizes.size + 1
  }
}

test "a character may span several stretches" {
  lead = each(0, 1, stretch_size - 1, stretch_size)
  layout = layout_of([List.filled(lead, Size(3)) + [500] + List.filled(200, Size(0)) + [3]])
  for position in lead..=lead + 200 { expect layout.place_of(position).start == 3 * lead }
  expect layout.place_of(lead + 201).start == 3 * lead + 500
}

test "a recipe may have more bytes than a usual stretch can count" {
  layout = layout_of([List.filled(12_000, Size(6)), [3]])
  for position in 10_800..11_100 { expect layout.place_of(position).start == 6 * position }
  expect layout.place_of(12_001) == Place { recipe: 1, start: 0, end: 3 }
}

test "usual text needs no details" {
  sizes: List<Size> = [1, 3, 4, 6]
  expect layout_of(List.filled(5, sizes.repeat(40))).details.size == 1
}

// Names whose starts and ends both rise. With a wide `longest`, hundreds of them overlap.
fn random_names(edit rng: random.Rng, size: Int, longest: Int) -> List<Span> {
  widest_gap = 1 + rng.below(2) * rng.below(longest)
  var names = List<Span>(), start = rng.below(9), end = 0
  loop {
    end = max(end + 1, start + 2 + rng.below(longest))
    if end > size { return names }
    names.push(Span { start: u32(start), end: u32(end) })
    start += 1 + rng.below(widest_gap)
  }
}

test "a hit is left out exactly when a longer name covers it" (seed: u32) {
  var rng = random.new(seed)
  size = 900
  sizes = List.filled_by(size, _ => Size(if rng.chance(0.01) { 2 } else { 3 }))
  longest = [3, 60, 500][rng.below(3)]
  names = random_names(edit rng, size, longest)
  unmarked = layout_of([sizes])
  var marked = copy unmarked
  for part in names.chunks(1 + rng.below(300)) { marked.mark_names(part) }

  for _ in 0..40 {
    // Most hits are a name, or nearly.
    near = rng.choice(names) else Span { start: 0, end: 1 }
    start = (Int(near.start) + rng.between(-1, 1)).clamp(0, size - 1)
    end = if rng.chance(0.3) { start + 1 } else { Int(near.end) + rng.between(-1, 1) }
    hit = Span { start: u32(start), end: u32(end.clamp(start + 1, size)) }
    expect marked.places([hit])
      == unmarked.places(uncovered([hit], names.filter(name => name != hit)))
  }
}
