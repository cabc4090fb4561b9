// Why walks down the trie find the longest name at each position, and so the outermost ones.
part of ingredients

// Whether this is the size of the longest name that starts here and ends by `limit`, or 0 for none.
pub spec fn Ingredients.is_longest(self, text: [Code], start: Int, size: Int, limit: Int) -> Bool {
  opaque

  (size == 0 or (start + size <= limit and @is_name(text, start, start + size)))
    and every end in start + size + 1..limit + 1 { not @is_name(text, start, end) }
}

spec fn Ingredients.has_walked(self, text: [Code], start: Int, end: Int, base: u32) -> Bool {
  opaque

  0 <= start <= end <= text.size and @trie.leads_to(text[start..end], base)
}

spec fn Ingredients.is_walking(self, text: [Code], walk: Walk, size: Int, longest: Int) -> Bool {
  end = walk.start + size
  end < text.size
    and @has_walked(text, walk.start, end, walk.base)
    and @is_longest(text, walk.start, longest, end)
}

spec fn has_walk(walks: [Walk; round_size], from: Int, to: Int, start: Int) -> Bool {
  any turn in max(from, 0)..min(to, round_size) { walks[turn].start == start }
}

spec fn starts_rise(walks: [Walk; round_size], count: Int) -> Bool {
  every j in 0..min(count, round_size) {
    every i in 0..j { walks[i].start < walks[j].start }
  }
}

spec fn reach_of(found: [Span]) -> Int {
  if found.size == 0 { 0 } else { found[found.size - 1].end }
}

proof fn walk_goes_on(
  names: Ingredients,
  text: [Code],
  start: Int,
  at: Int,
  base: u32,
  longest: Int,
) {
  require 0 <= start <= at < text.size
  require names.has_walked(text, start, at, base), names.is_longest(text, start, longest, at)

  spec code = text[at]
  spec node = child(names.trie.nodes, base, code)
  spec best = if node.ends_name_with(code) { at + 1 - start } else { longest }
  claim longest <= at - start and names.is_longest(text, start, best, at + 1)
  claim if node.has_code(code) {
    code != end_mark and names.has_walked(text, start, at + 1, node.base)
  }

  claim if not node.has_code(code) or node.base == childless {
    names.is_longest(text, start, best, text.size)
  }
}

proof fn first_two_steps(names: Ingredients, text: [Code], start: Int) {
  require 0 <= start < text.size - 1

  spec first = child(names.trie.nodes, root_base, text[start])
  spec second = child(names.trie.nodes, first.base, text[start + 1])
  claim if first.has_code(text[start]) and second.has_code(text[start + 1]) {
    names.has_walked(text, start, start + 1, first.base)
      and names.is_longest(text, start, 0, start + 1)
  } else {
    names.is_longest(text, start, 0, text.size)
  }
}

// A part of a text has the same names as the whole does there.
pub proof fn name_in_part(
  names: Ingredients,
  text: [Code],
  from: Int,
  to: Int,
  start: Int,
  end: Int,
) {
  require 0 <= from <= to <= text.size
  claim names.is_name(text[from..to], start - from, end - from)
    == (from <= start and end <= to and names.is_name(text, start, end))
}

proof fn longest_in_whole(names: Ingredients, text: [Code], first: Int, at: Int, size: Int) {
  require 0 <= first <= text.size,
    at >= 0,
    names.is_longest(text[first..], at, size, text.size - first)
  claim names.is_longest(text, first + at, size, text.size)

  prove every end in first + at + size + 1..text.size + 1 {
    not names.is_name(text, first + at, end)
  } by {
    name_in_part(names, text, first, text.size, first + at, end)
  }
}

proof fn none_start_between(
  names: Ingredients,
  found: [Span],
  text: [Code],
  position: Int,
  first: Int,
  sizes: [u32],
  from: Int,
  to: Int,
) {
  require names.are_outermost(found, text, position, first + from), 0 <= from <= to <= sizes.size
  require every k in from..to {
    sizes[k] == 0 and names.is_longest(text, first + k, sizes[k], text.size)
  }

  claim names.are_outermost(found, text, position, first + to)
}

proof fn one_more_starts(
  names: Ingredients,
  found: [Span],
  text: [Code],
  position: u32,
  at: Size,
  size: u32,
) {
  require names.are_outermost(found, text, position, at), position + text.size <= u32.max_value()
  require names.is_longest(text, at, size, text.size), size > 0

  spec start = position + at
  claim at + size <= text.size
    and if start + size > reach_of(found) {
      names.are_outermost(
        found + [Span { start: u32(start), end: u32(start + size) }],
        text,
        position,
        at + 1,
      )
    } else {
      names.are_outermost(found, text, position, at + 1)
    }
}
